// An order, and all that has come back from it. These are the rules for settling returns, with no
// files or servers.
part proofs/accounts

import ./histories { Answer, History, Wish }
import ./keys
import ./money { Cents }
import ./old_shares
import ./orders { Id, Order, Payment, ShoeSize }
import ./pricing
import ./scans { Scan, Tag }
import ./shares

// Returns that were settled together. It has what each of the order's payments gets back for them,
// and the payment that was chosen at the time.
pub data Settlement { refunds: List<Cents>, chosen: Id? = none }

// `histories` has one for each of the order's pairs. `confirmations` has the payment server's
// reference for each payout that it has made, by the payout's key. `chosen` is the payment that the
// customer wants their refunds on.
pub type Account {
  pub readonly order: Order,
  pub readonly histories: List<History>,
  pub readonly settlements: List<Settlement>,
  pub readonly confirmations: Map<Text, Text>,
  pub readonly chosen: Id?,
}
  claim @histories.size == @order.prices.size
  claim every settlement in @settlements { settlement.refunds.size == @order.paid.size }

  // A settlement's amounts follow from its returns, its choice and the settlements before it,
  // unless an older build split them.
  claim every history in @histories { history.is_within(@settlements.size) }
  claim is_allotted_in_turn(@order, @histories, @settlements, @settlements.size)

  // Until a payment is chosen, every refund is spread.
  claim is_allowed_choice(@order, @chosen)
  claim if @chosen is none {
    every settlement in @settlements { settlement.chosen is none }
  }

  // No card or voucher gets back more than it paid.
  claim every payment in 0..@order.paid.size {
    refunded_to(@settlements, payment) <= @order.paid[payment]
  }

  // Every confirmation is for a settlement that has been made.
  claim every key, _ in @confirmations { is_payout_key(@order, @settlements.size, key) }

  claim every method { follows(old self, self) }

// Nothing that has been settled or confirmed is ever changed.
pub spec fn follows(earlier: Account, later: Account) -> Bool {
  later.order == earlier.order
    and earlier.settlements.is_prefix_of(later.settlements)
    and (every pair in 0..later.histories.size {
      histories.follows(earlier.histories[pair], later.histories[pair])
    })
    and every key, reference in earlier.confirmations { later.confirmations.get(key) == reference }
}

pub spec fn is_payout_key(order: Order, settlement_count: Int, key: Str) -> Bool {
  any settlement in 0..settlement_count {
    any payment in order.sale.payments {
      key == keys.payout_key(order.sale.id, settlement, payment.id)
    }
  }
}

pub spec fn refunded_to(settlements: [Settlement], payment: Int) -> Int {
  settlements.sum(settlement => settlement.refunds.get(payment) else 0)
}

pub spec fn refunded_to_each(order: Order, settlements: [Settlement]) -> [Int] {
  claim result.size == order.paid.size
  claim every payment in 0..result.size { result[payment] == refunded_to(settlements, payment) }

  range_list(0, order.paid.size).map(payment => refunded_to(settlements, payment))
}

// All that a payment has back, once the settlement after these has brought the refunds to `total`.
pub spec fn allotment(
  order: Order,
  earlier: [Settlement],
  chosen: Id?,
  total: Int,
  payment: Int,
) -> Int {
  shares.allotment(
    total,
    order.paid,
    refunded_to_each(order, earlier),
    order.find_payment(chosen),
    payment,
  )
}

// Each of the first `count` settlements has just those amounts, or an older build's.
spec fn is_allotted_in_turn(
  order: Order,
  histories: [History],
  settlements: [Settlement],
  count: Size,
) -> Bool {
  require count <= settlements.size

  every at in 0..count {
    is_even_split(order, settlements, at, due_after(order, histories, at + 1))
      or is_old_split(order, settlements, at, due_after(order, histories, at + 1))
  }
}

spec fn is_even_split(order: Order, settlements: [Settlement], at: Size, total: Int) -> Bool {
  require at < settlements.size

  every payment in 0..order.paid.size {
    refunded_to(settlements[..at + 1], payment)
      == allotment(order, settlements[..at], settlements[at].chosen, total, payment)
  }
}

// An older build differs only in how the others shared what the chosen payment had no room for.
spec fn is_old_split(order: Order, settlements: [Settlement], at: Size, total: Int) -> Bool {
  require at < settlements.size

  order.find_payment(settlements[at].chosen) is some(first)
    and refunded_to(settlements[..at + 1], first)
      == allotment(order, settlements[..at], settlements[at].chosen, total, first)
    and refunded_to_each(order, settlements[..at + 1]).sum() == total
    and every payment, paid in order.paid { refunded_to(settlements[..at + 1], payment) <= paid }
}

// All that the customer should have back: what they paid, less the price of what they keep.
pub spec fn due(order: Order, histories: [History]) -> Int {
  kept = histories.map(history => not history.is_refunded())
  order.paid.sum() - pricing.cost(order.prices, kept, order.sale.offers)
}

// What was due after the first `count` settlements.
spec fn due_after(order: Order, histories: [History], count: Size) -> Int {
  kept = histories.map(history => history.is_kept_after(count))
  order.paid.sum() - pricing.cost(order.prices, kept, order.sale.offers)
}

pub type Refusal =
  | unknown_tag(Tag)
  | scanned_twice(Tag)
  | already_returned(Scan)
  | already_sold_out(Tag, ShoeSize)
  | unknown_payment(Id)

pub Refusal is Shown {
  fn text(self) -> Text {
    match self {
      :unknown_tag(tag) => "this order has no pair with the tag {tag}"
      :scanned_twice(tag) => "{tag} is scanned twice, for different things"
      :already_returned(earlier) => match earlier.wish {
        :refund => "{earlier.tag} has already been handed back for a refund"
        :exchange(size) => "{earlier.tag} has already been handed back in exchange for size {size}"
      }
      :already_sold_out(tag, size) =>
        "{tag} has already been handed back for a refund, as size {size} is sold out"
      :unknown_payment(id) => "this order has no payment with the id {id}"
    }
  }
}

pub fn Account.open(take order: Order) -> Account {
  claim result.order == old order and result.settlements.is_empty() and result.chosen is none
  claim every history in result.histories {
    history.state is :kept and history.exchanges.is_empty()
  }

  histories = order.prices.map(_ => History.new())
  Account { order, histories, settlements: [], confirmations: Map(), chosen: none }
}

// Puts a saved account back together. Returns none if its parts don't agree, since any refund that
// was worked out from them could be wrong.
pub fn Account.restore(
  take order: Order,
  take histories: List<History>,
  take settlements: List<Settlement>,
  take confirmations: Map<Text, Text>,
  take chosen: Id?,
) -> Account? {
  claim if result is some(account) {
    account.order == old order
      and account.histories == old histories
      and account.settlements == old settlements
      and identical(account.confirmations, old confirmations)
      and account.chosen == old chosen
  }

  if histories.size != order.prices.size { return none }
  if not histories.all(history => history.is_within(settlements.size)) { return none }
  if not settlements.all(settlement => settlement.refunds.size == order.paid.size) { return none }
  if not is_allowed_choice(order, chosen) { return none }
  if not settlements.all(settlement => is_allowed_choice(order, settlement.chosen)) { return none }
  if chosen is none and settlements.any(settlement => settlement.chosen is not none) { return none }

  var before = List.filled<Cents>(order.paid.size, 0)
  for at, settlement in settlements {
    invariant before.size == order.paid.size
    invariant every payment in 0..before.size {
      before[payment] == refunded_to(settlements[..at], payment)
    }

    invariant is_allotted_in_turn(order, histories, settlements, at)

    prove refunded_to_each(order, settlements[..at]) == before
    total = refund_due(order, histories, at + 1)
    first = order.find_payment(settlement.chosen)
    var after = shares.allot(total, order.paid, before, first)
    if not settlement.leads(before, after) {
      proof settlements_fit(order, histories, settlements, at)
      after = old_shares.allot(total, order.paid, before, try first)
      if not settlement.leads(before, after) { return none }
      prove refunded_to_each(order, settlements[..at + 1]) == after
    }

    before = after
  }

  proof settlements_fit(order, histories, settlements, settlements.size)
  account = Account { order, histories, settlements, confirmations: Map(), chosen }
  payout_keys = Set.of(account.unconfirmed_payouts().map(payout => payout.key))
  if not confirmations.all((key, _) => payout_keys.has(key)) { return none }

  Account { ..account, confirmations }
}

// Says whether its refunds take each payment from one amount to the other.
fn Settlement.leads(self, from: [Cents], to: [Cents]) -> Bool {
  require from.size == @refunds.size, to.size == @refunds.size

  for payment, cents in @refunds {
    if cents != to[payment] - from[payment] { return false }
  }

  true
}

fn is_allowed_choice(order: Order, chosen: Id?) -> Bool {
  chosen is none or order.find_payment(chosen) is not none
}

pub fn Account.id(self) -> Str { @order.sale.id }

// Sends the refunds of later settlements to this payment, as far as it has room for them.
pub fn Account.choose(edit self, id: Id) {
  claim succeeds == any payment in @order.sale.payments { payment.id == id }
  claim @chosen == if succeeds { id } else { old @chosen }
  claim @histories == old @histories and @settlements == old @settlements
  claim identical(@confirmations, old @confirmations)

  if @order.find_payment(id) is none { fail Refusal.unknown_payment(id) }
  @chosen = id
}

pub spec fn Account.has_taken_back(self, scan: Scan) -> Bool {
  any pair, bought in @order.sale.pairs {
    bought.tag == scan.tag.original and @histories[pair].wish(scan.tag.generation) == scan.wish
  }
}

pub fn Account.has_all(self, scanned: [Scan]) -> Bool {
  claim result == every scan in scanned { @has_taken_back(scan) }

  scanned.all(
    scan => @order.sale.pairs.find_where(bought => bought.tag == scan.tag.original) is some(pair)
      and @histories[pair].wish(scan.tag.generation) == scan.wish
  )
}

// Each pair has been handed back at most once, and nothing has been settled.
pub spec fn has_only_taken_back(earlier: Account, later: Account) -> Bool {
  later.order == earlier.order
    and later.settlements == earlier.settlements
    and later.chosen == earlier.chosen
    and identical(later.confirmations, earlier.confirmations)
    and every pair, history in later.histories {
      history == earlier.histories[pair]
        or (history.wish(history.exchanges.size) is some(wish)
          and histories.is_handed_back(earlier.histories[pair], wish, history))
    }
}

spec fn allows(history: History, scan: Scan) -> Bool {
  (scan.tag.generation == history.exchanges.size and history.state is :kept | :turned_down(_))
    or history.wish(scan.tag.generation) == scan.wish
}

// Takes a pair back, to be settled later. Returns false if this was the pair's latest scan too, so
// that a command can be repeated when nobody knows how far it got.
pub fn Account.take_back(edit self, scan: Scan) -> Bool {
  // A scan is accepted if the customer got that pair, and hasn't asked for anything else for it
  // but sizes that were turned down.
  claim succeeds == any pair, bought in @order.sale.pairs {
    bought.tag == scan.tag.original and allows((old @histories)[pair], scan)
  }

  // The scanned pair then waits for what was asked, and no other pair changes.
  claim every pair, bought in @order.sale.pairs {
    if succeeds and result and bought.tag == scan.tag.original {
      histories.is_handed_back((old @histories)[pair], scan.wish, @histories[pair])
        and @histories[pair].exchanges.size == scan.tag.generation
    } else {
      @histories[pair] == (old @histories)[pair]
    }
  }

  // It's skipped just if it repeats the pair's latest scan.
  claim every pair, bought in @order.sale.pairs {
    if succeeds and bought.tag == scan.tag.original {
      @histories[pair].wish(scan.tag.generation) == scan.wish
        and result == ((old @histories)[pair].wish(scan.tag.generation) != scan.wish)
    }
  }

  claim @settlements == old @settlements and identical(@confirmations, old @confirmations)
  claim @chosen == old @chosen

  pair = @order.sale.pairs.find_where(bought => bought.tag == scan.tag.original)
    else fail Refusal.unknown_tag(scan.tag)
  if scan.tag.generation > @histories[pair].generation() { fail Refusal.unknown_tag(scan.tag) }
  if @histories[pair].wish(scan.tag.generation) is some(wish) {
    if wish == scan.wish { return false }
    if wish is :exchange(size)
        and @histories[pair].outcome(scan.tag.generation) is some(:refunded(_)) {
      fail Refusal.already_sold_out(scan.tag, size)
    }

    if not @histories[pair].is_turned_down(scan.tag.generation) {
      fail Refusal.already_returned(Scan { tag: scan.tag, wish })
    }
  }

  @histories[pair].hand_back(scan.wish)
  prove @histories.map(history => not history.is_refunded())
    == (old @histories).map(history => not history.is_refunded())
  true
}

// The tags of a command's scans. A new scan that's given twice is both taken and repeated.
pub data Intake { taken: Set<Tag>, repeated: List<Tag> }

// Takes back the pairs of one command. If it fails, it may have taken some, so the account mustn't
// be saved.
pub fn Account.take_back_all(edit self, scanned: [Scan]) -> Intake {
  claim has_only_taken_back(old self, self)
  claim if succeeds { due(@order, @histories) == due(@order, old @histories) }
  claim if succeeds {
    every scan in scanned {
      @has_taken_back(scan) and Account.take_back(_, scan) returned _
    }
  }

  claim before Account.take_back(_, scan) { scanned.has(scan) }
  claim if succeeds { Account.take_back never failed }

  // Nothing is taken just if every scan is a repeat, and then nothing changes.
  claim if succeeds {
    result.taken.is_empty() == every scan in scanned { (old self).has_taken_back(scan) }
  }

  claim if succeeds and result.taken.is_empty() { @histories == old @histories }

  var wishes = Map<Tag, Wish>(), taken = Set<Tag>(), repeated = List<Tag>()
  for at, scan in scanned {
    invariant every done in 0..at { @has_taken_back(scanned[done]) }
    invariant every done in 0..at { wishes.get(scanned[done].tag) == scanned[done].wish }
    invariant has_only_taken_back(old self, self)
    invariant if taken.is_empty() { @histories == old @histories }

    if wishes.get_or_insert(scan.tag, scan.wish) != scan.wish {
      fail Refusal.scanned_twice(scan.tag)
    }

    if @take_back(scan) { taken.add(scan.tag) } else { repeated.push(scan.tag) }
  }

  prove @histories.map(history => not history.is_refunded())
    == (old @histories).map(history => not history.is_refunded())
  Intake { taken, repeated }
}

// Settles every waiting pair that can be, and reprices the rest. `answers` has what the warehouse
// said about each of the order's pairs, if anything.
pub fn Account.settle(edit self, answers: [Answer?]) {
  require answers.size == @histories.size
  claim every pair in 0..@histories.size {
    @histories[pair].is_refunded()
      == ((old @histories)[pair].is_refunded()
        or histories.earns_refund((old @histories)[pair].state, answers[pair]))
  }

  // Each pair gets its own answer, and no other pair's.
  claim every pair in 0..@histories.size {
    histories.is_settled_by(
      (old @histories)[pair],
      answers[pair],
      (old @settlements).size,
      @histories[pair],
    )
  }

  // There's a new settlement just if a pair has been exchanged or refunded.
  claim (@settlements == old @settlements) == every pair in 0..@histories.size {
    @histories[pair].exchanges == (old @histories)[pair].exchanges
      and @histories[pair].is_refunded() == (old @histories)[pair].is_refunded()
  }

  // The refund follows the choice that stands.
  claim @has_kept_to(@chosen, old @settlements)
  claim every count in 0..=(old @settlements).size {
    if (old self).has_kept_to(@chosen, (old @settlements)[..count]) {
      @has_kept_to(@chosen, (old @settlements)[..count])
    }
  }

  claim every payment in 0..@order.paid.size {
    refunded_to(@settlements, payment)
      == allotment(@order, old @settlements, @chosen, due(@order, @histories), payment)
  }

  claim identical(@confirmations, old @confirmations) and @chosen == old @chosen

  settled = settled_histories(@histories, answers, @settlements.size)

  // What was due after each earlier settlement stays as it was.
  prove every count in 0..=@settlements.size {
    due_after(@order, settled, count) == due_after(@order, @histories, count)
  } by {
    prove settled.map(history => history.is_kept_after(count))
      == @histories.map(history => history.is_kept_after(count))
  }

  // If no pair has a new outcome, there are only sizes that were turned down to record.
  if settled.all(history => history.is_within(@settlements.size)) {
    proof nothing_more_is_allotted(self)
    prove due(@order, settled) == due(@order, @histories)
    @histories = settled
    return
  }

  proof all_is_due_at_last(@order, settled, @settlements.size + 1)
  refunds = @next_refunds(refund_due(@order, settled, @settlements.size + 1))
  @histories = settled
  @settlements.push(Settlement { refunds, chosen: @chosen })
  proof one_more_settlement(old self, @histories, @settlements[@settlements.size - 1])
}

fn settled_histories(earlier: [History], answers: [Answer?], settlement: Size) -> List<History> {
  require answers.size == earlier.size
  claim result.size == earlier.size
  claim every pair in 0..earlier.size { histories.follows(earlier[pair], result[pair]) }
  claim every pair in 0..earlier.size {
    result[pair].is_refunded()
      == (earlier[pair].is_refunded() or histories.earns_refund(earlier[pair].state, answers[pair]))
  }

  claim every pair in 0..earlier.size {
    histories.is_settled_by(earlier[pair], answers[pair], settlement, result[pair])
  }

  var settled = copy earlier
  for pair, answer in answers { settled[pair].settle(answer, settlement) }
  settled
}

// Returns all that the customer should have back after the first `count` settlements.
fn refund_due(order: Order, histories: [History], count: Size) -> Cents {
  require histories.size == order.prices.size
  claim result == due_after(order, histories, count)

  kept = histories.map(history => history.is_kept_after(count))
  order.paid.sum() - pricing.bill(order.prices, kept, order.sale.offers).total()
}

// Returns what each payment would get from a settlement that brings the order's refunds to `total`.
pub fn Account.next_refunds(self, total: Cents) -> List<Cents> {
  claim result.size == @order.paid.size
  claim every payment, cents in result {
    refunded_to(@settlements, payment) + cents
      == allotment(@order, @settlements, @chosen, total, payment)
  }

  claim result.sum() == total - due(@order, @histories)

  before = List.filled_by<Cents>(
    @order.paid.size,
    payment => @settlements.sum(settlement => settlement.refunds[payment]),
  )
  prove refunded_to_each(@order, @settlements) == before
  after = shares.allot(total, @order.paid, before, @order.find_payment(@chosen))
  proof refunds_add_up(self)
  proof shares.allotments_add_up(total, @order.paid, before, @order.find_payment(@chosen), after)
  List.filled_by<Cents>(after.size, payment => after[payment] - before[payment])
}

// ## Work for the servers

// Asks for a pair to be set aside, and labeled with `tag`.
pub data Reservation { key: Text, order: Text, tag: Tag, sku: Text, size: ShoeSize }

// One payment's part of one settlement.
pub data Payout { key: Text, order: Text, settlement: Size, payment: Payment, cents: Cents }

// The reservation is for this pair's SKU, in the size that was asked for, under the next tag.
pub spec fn Account.wants(self, pair: Int, wanted: Reservation) -> Bool {
  0 <= pair < @histories.size
    and @histories[pair].state.unanswered() is some(attempt)
    and @histories[pair].wish(@histories[pair].exchanges.size) == :exchange(wanted.size)
    and wanted.order == @order.sale.id
    and wanted.sku == @order.sale.pairs[pair].sku
    and wanted.tag.original == @order.sale.pairs[pair].tag
    and wanted.tag.generation == @histories[pair].exchanges.size + 1
    and wanted.key == keys.reservation_key(
      @order.sale.id, wanted.tag.original, wanted.tag.generation, attempt.corrections,
    )
}

pub spec fn Account.awaits(self, wanted: Reservation) -> Bool {
  any pair in 0..@histories.size { @wants(pair, wanted) }
}

// Returns what to ask the warehouse, if this pair is waiting for an exchange.
pub fn Account.reservation_for(self, pair: Size) -> Reservation? {
  claim (result is none) == (@histories[pair].state is not :waiting(:exchange(_)) | :corrected(_))
  claim if result is some(wanted) { @wants(pair, wanted) }

  attempt = try @histories[pair].state.unanswered()
  bought = @order.sale.pairs[pair]
  tag = Tag { original: bought.tag, generation: @histories[pair].generation() + 1 }
  Reservation {
    key: keys.of_reservation(@order.sale.id, tag, attempt.corrections),
    order: @id(),
    tag,
    sku: bought.sku,
    size: attempt.size,
  }
}

// The payout is for just what its settlement allotted to its payment, and has that part's key.
pub spec fn Account.allots(self, payout: Payout) -> Bool {
  payout.order == @order.sale.id
    and payout.key == keys.payout_key(@order.sale.id, payout.settlement, payout.payment.id)
    and payout.settlement < @settlements.size
    and payout.cents > 0
    and any at, payment in @order.sale.payments {
      payout.payment == payment and payout.cents == @settlements[payout.settlement].refunds[at]
    }
}

pub spec fn Account.owes(self, payout: Payout) -> Bool {
  @allots(payout) and not @confirmations.has(payout.key)
}

pub spec fn cents_for(payouts: [Payout], payment: Payment) -> Int {
  payouts.sum(payout => if payout.payment.id == payment.id { payout.cents } else { 0 })
}

pub fn Account.payouts(self, settlement: Size) -> List<Payout> {
  require settlement < @settlements.size

  // Each cent that was allotted goes to its own payment, once.
  claim every at, payment in @order.sale.payments {
    cents_for(result, payment) == @settlements[settlement].refunds[at]
  }

  claim every payout: Payout {
    result.has(payout) == (@allots(payout) and payout.settlement == settlement)
  }

  claim result.all_distinct(payout => payout.key)

  var payouts = List<Payout>()
  for at, payment in @order.sale.payments {
    invariant every payout in payouts { @allots(payout) and payout.settlement == settlement }

    invariant every other, paying in @order.sale.payments {
      cents_for(payouts, paying)
        == if other < at { @settlements[settlement].refunds[other] } else { 0 }
    }

    invariant every payout: Payout {
      if @allots(payout)
          and payout.settlement == settlement
          and @order.sale.payments[..at].has(payout.payment) {
        payouts.has(payout)
      }
    }

    cents = @settlements[settlement].refunds[at]
    if cents == 0 { continue }
    key = keys.of_payout(@order.sale.id, settlement, payment.id)
    payouts.push(Payout { key, order: @id(), settlement, payment, cents })
  }

  payouts
}

pub fn Account.unconfirmed_payouts(self) -> List<Payout> {
  // It has all that's owed and nothing else, and no key comes twice.
  claim every payout in result { @owes(payout) }
  claim every payout: Payout {
    if @owes(payout) { result.has(payout) }
  }

  claim result.all_distinct(payout => payout.key)

  var payouts = List<Payout>()
  for settlement in 0..@settlements.size {
    invariant every payout in payouts { @allots(payout) and payout.settlement < settlement }
    invariant every payout: Payout {
      if @allots(payout) and payout.settlement < settlement { payouts.has(payout) }
    }

    invariant payouts.all_distinct(payout => payout.key)

    payouts.append(@payouts(settlement))
  }

  payouts.filter(payout => not @confirmations.has(payout.key))
}

pub fn Account.confirm(edit self, payout: Payout, take reference: Text) {
  proved require @owes(payout)
  claim @confirmations.get(payout.key) == old reference
  claim every key: Text {
    key == payout.key or @confirmations.get(key) == (old @confirmations).get(key)
  }

  claim @histories == old @histories and @settlements == old @settlements and @chosen == old @chosen

  @confirmations[payout.key] = reference
}

pub fn Account.is_finished(self) -> Bool {
  claim result
    == (not (any payout: Payout { @owes(payout) })
      and every history in @histories { history.state is :kept | :refunded(_) })

  not @needs_a_server() and not @histories.any(history => history.state is :turned_down(_))
}

// Says whether there's work that `resume` can do without a new scan.
pub fn Account.needs_a_server(self) -> Bool {
  not @unconfirmed_payouts().is_empty()
    or @histories.any(history => history.state is :waiting(_) | :corrected(_))
}

// Returns the tag of each pair that has to be scanned again, with the size that doesn't exist.
pub fn Account.turned_down(self) -> List<(Tag, ShoeSize)> {
  var to_scan_again = List<(Tag, ShoeSize)>()
  for pair, history in @histories {
    :turned_down(attempt) = history.state else continue
    tag = Tag { original: @order.sale.pairs[pair].tag, generation: history.generation() }
    to_scan_again.push((tag, attempt.size))
  }

  to_scan_again
}

// ## What accounts promise

// A payout that an earlier run sent is still the same payout, whatever has been returned since.
pub proof fn payouts_stand(earlier: Account, later: Account, payout: Payout) {
  require follows(earlier, later), earlier.allots(payout)
  claim later.allots(payout)
  claim if later.owes(payout) { earlier.owes(payout) }
}

// No payout is taken for sent before it exists, or it would never be paid.
pub proof fn later_payouts_are_unconfirmed(account: Account, settlement: Size, payment: Id) {
  require settlement >= account.settlements.size
  claim every key, _ in account.confirmations {
    key != keys.payout_key(account.order.sale.id, settlement, payment)
  }
}

// A server that has seen a key before has seen this very payout.
pub proof fn a_key_names_one_payout(account: Account, one: Payout, other: Payout) {
  about account.allots(one), account.allots(other)
  claim if account.allots(one) and account.allots(other) {
    (one.key == other.key) == (one == other)
      and (one == other)
        == (one.settlement == other.settlement and one.payment.id == other.payment.id)
  }
}

// The warehouse is asked for one size at a time for each pair, and under the same key until it has
// answered. So a pair can't be reserved twice.
pub proof fn a_pair_has_one_open_call(
  earlier: Account,
  later: Account,
  one: Reservation,
  other: Reservation,
) {
  require follows(earlier, later), earlier.awaits(one), later.awaits(other)
  claim (one.tag == other.tag) == (one == other)
  claim (one.key == other.key) == (one == other)
}

// The call that was turned down isn't made again, and no corrected size gets its key, or that of a
// size before it. The warehouse would only repeat its answer.
pub proof fn a_corrected_size_has_a_new_key(
  earlier: Account,
  later: Account,
  pair: Size,
  used: Size,
  wanted: Reservation,
) {
  require follows(earlier, later), later.wants(pair, wanted)
  require earlier.histories[pair].state is :turned_down(attempt) and used <= attempt.corrections
  claim wanted.key != keys.reservation_key(
    earlier.order.sale.id,
    earlier.order.sale.pairs[pair].tag,
    earlier.histories[pair].exchanges.size + 1,
    used,
  )
}

// `made` has whichever of an order's payouts the payment server has carried out, in any runs and in
// any order. Since it acts once on each key, no card or voucher gets more than it paid. Once it has
// made them all, each has got just what it was allotted.
pub proof fn no_payment_is_sent_too_much(account: Account, made: [Payout], at: Size) {
  require at < account.order.sale.payments.size
  require every payout in made { account.allots(payout) }
  require made.all_distinct(payout => payout.key)
  claim cents_for(made, account.order.sale.payments[at]) <= account.order.sale.payments[at].cents
  claim if account.is_covered_by(made, at) {
    cents_for(made, account.order.sale.payments[at]) == refunded_to(account.settlements, at)
  }

  sent_before(account, made, at, account.settlements.size)
}

pub spec fn Account.is_covered_by(self, made: [Payout], at: Size) -> Bool {
  require at < @order.sale.payments.size

  every number, settlement in @settlements {
    settlement.refunds[at] == 0 or has_payout(made, number, @order.sale.payments[at])
  }
}

pub spec fn has_payout(payouts: [Payout], settlement: Int, payment: Payment) -> Bool {
  payouts.any(payout => payout.settlement == settlement and payout.payment.id == payment.id)
}

pub spec fn has_same_returns(one: Account, other: Account) -> Bool {
  one.order == other.order and every pair in 0..one.histories.size {
    one.histories[pair].is_refunded() == other.histories[pair].is_refunded()
  }
}

// The account began with these settlements, and has made all its others under this choice, with no
// older build's uneven split among them.
pub spec fn Account.has_kept_to(self, chosen: Id?, earlier: [Settlement]) -> Bool {
  earlier.is_prefix_of(@settlements) and every at in earlier.size..@settlements.size {
    @settlements[at].chosen == chosen
      and is_even_split(@order, @settlements, at, due_after(@order, @histories, at + 1))
  }
}

// However two customers with the same order split up their returns, each card and voucher gets the
// same back once the same pairs have been refunded. That's so from the start or after any earlier
// settlements, if they've both chosen the same payment since then, or none.
pub proof fn separately_is_the_same_as_together(
  one: Account,
  other: Account,
  chosen: Id?,
  earlier: [Settlement],
) {
  require has_same_returns(one, other)
  require one.has_kept_to(chosen, earlier), other.has_kept_to(chosen, earlier)
  claim every payment in 0..one.order.paid.size {
    refunded_to(one.settlements, payment) == refunded_to(other.settlements, payment)
  }

  as_one_settlement(one, chosen, earlier, one.settlements.size)
  as_one_settlement(other, chosen, earlier, other.settlements.size)
  all_is_due_at_last(one.order, one.histories, one.settlements.size)
  all_is_due_at_last(other.order, other.histories, other.settlements.size)
  prove one.histories.map(history => not history.is_refunded())
    == other.histories.map(history => not history.is_refunded())
}

// Whatever each of them has chosen, and whenever, they get the same back in all.
pub proof fn no_choice_changes_the_total(one: Account, other: Account) {
  require has_same_returns(one, other)
  claim refunded_to_each(one.order, one.settlements).sum()
    == refunded_to_each(other.order, other.settlements).sum()

  refunds_add_up(one)
  refunds_add_up(other)
  prove one.histories.map(history => not history.is_refunded())
    == other.histories.map(history => not history.is_refunded())
}

// The customer gets back what they paid, less the price of what they keep.
pub proof fn refunds_add_up(account: Account) {
  claim refunded_to_each(account.order, account.settlements).sum()
    == due(account.order, account.histories)

  settlements_fit(account.order, account.histories, account.settlements, account.settlements.size)
}

// If no payment has ever been chosen, each has had just its share after every settlement.
pub proof fn refunds_are_spread_until_a_choice(account: Account, count: Size) {
  require account.chosen is none, count <= account.settlements.size
  claim every payment in 0..account.order.paid.size {
    refunded_to(account.settlements[..count], payment) == shares.share(
      due_after(account.order, account.histories, count),
      account.order.paid,
      payment,
    )
  } by {
    order = account.order
    as_one_settlement(account, none, [], count)
    due_grows(order, account.histories, count, count)
    first_refund_is_spread(order, due_after(order, account.histories, count), payment)
  }
}

// The chosen payment gets the whole of the next refund, or else all that it has left to get.
pub proof fn the_chosen_payment_is_filled_first(account: Account, total: Int, at: Size) {
  require account.order.sale.payments.get(at) is some(payment) and account.chosen == payment.id
  claim allotment(account.order, account.settlements, account.chosen, total, at) == min(
    refunded_to(account.settlements, at) + total - due(account.order, account.histories),
    account.order.sale.payments[at].cents,
  )

  refunds_add_up(account)
}
