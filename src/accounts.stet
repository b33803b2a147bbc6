// An order, and all that has come back from it. These are the rules for settling returns, with no
// files or servers.
part accounts/restoring, accounts/scanning, accounts/settling
part proofs/accounts

import ./histories { Answer, History, Wish }
import ./keys
import ./money { Cents }
import ./old_shares
import ./orders { Id, Order, Payment, ShoeSize }
import ./pricing
import ./scans { Scan, Tag }
import ./shares

// Returns that were settled together. It has what each of the order's payments gets back for them,
// and the payment that was chosen at the time.
pub data Settlement { refunds: List<Cents>, chosen: Id? = none }

// `histories` has one for each of the order's pairs. `confirmations` has the payment server's
// reference for each payout that it has made, by the payout's key. `chosen` is the payment that the
// customer wants their refunds on.
pub type Account {
  pub readonly order: Order,
  pub readonly histories: List<History>,
  pub readonly settlements: List<Settlement>,
  pub readonly confirmations: Map<Text, Text>,
  pub readonly chosen: Id?,
}
  claim @histories.size == @order.prices.size
  claim every settlement in @settlements { settlement.refunds.size == @order.paid.size }

  // A settlement's amounts follow from its returns, its choice and the settlements before it,
  // unless an older build split them.
  claim every history in @histories { history.is_within(@settlements.size) }
  claim is_allotted_in_turn(@order, @histories, @settlements, @settlements.size)

  // Until a payment is chosen, every refund is spread.
  claim is_allowed_choice(@order, @chosen)
  claim if @chosen is none {
    every settlement in @settlements { settlement.chosen is none }
  }

  // No card or voucher gets back more than it paid.
  claim every payment in 0..@order.paid.size {
    refunded_to(@settlements, payment) <= @order.paid[payment]
  }

  // Every confirmation is for a settlement that has been made.
  claim every key, _ in @confirmations { is_payout_key(@order, @settlements.size, key) }

  claim every method { follows(old self, self) }

pub fn Account.open(take order: Order) -> Account {
  claim result.order == old order and result.settlements.is_empty() and result.chosen is none
  claim every history in result.histories {
    history.state is :kept and history.exchanges.is_empty()
  }

  histories = order.prices.map(_ => History.new())
  Account { order, histories, settlements: [], confirmations: Map(), chosen: none }
}

pub fn Account.id(self) -> Str { @order.sale.id }

fn is_allowed_choice(order: Order, chosen: Id?) -> Bool {
  chosen is none or order.find_payment(chosen) is not none
}

// ## The terms that its claims use

// Nothing that has been settled or confirmed is ever changed.
pub spec fn follows(earlier: Account, later: Account) -> Bool {
  later.order == earlier.order
    and earlier.settlements.is_prefix_of(later.settlements)
    and (every pair in 0..later.histories.size {
      histories.follows(earlier.histories[pair], later.histories[pair])
    })
    and every key, reference in earlier.confirmations { later.confirmations.get(key) == reference }
}

pub spec fn is_payout_key(order: Order, settlement_count: Int, key: Str) -> Bool {
  any settlement in 0..settlement_count {
    any payment in order.sale.payments {
      key == keys.payout_key(order.sale.id, settlement, payment.id)
    }
  }
}

pub spec fn refunded_to(settlements: [Settlement], payment: Int) -> Int {
  settlements.sum(settlement => settlement.refunds.get(payment) else 0)
}

pub spec fn refunded_to_each(order: Order, settlements: [Settlement]) -> [Int] {
  claim result.size == order.paid.size
  claim every payment in 0..result.size { result[payment] == refunded_to(settlements, payment) }

  range_list(0, order.paid.size).map(payment => refunded_to(settlements, payment))
}

// All that a payment has back, once the settlement after these has brought the refunds to `total`.
pub spec fn allotment(
  order: Order,
  earlier: [Settlement],
  chosen: Id?,
  total: Int,
  payment: Int,
) -> Int {
  shares.allotment(
    total,
    order.paid,
    refunded_to_each(order, earlier),
    order.find_payment(chosen),
    payment,
  )
}

// Each of the first `count` settlements has just those amounts, or an older build's.
spec fn is_allotted_in_turn(
  order: Order,
  histories: [History],
  settlements: [Settlement],
  count: Size,
) -> Bool {
  require count <= settlements.size

  every at in 0..count {
    is_even_split(order, settlements, at, due_after(order, histories, at + 1))
      or is_old_split(order, settlements, at, due_after(order, histories, at + 1))
  }
}

spec fn is_even_split(order: Order, settlements: [Settlement], at: Size, total: Int) -> Bool {
  require at < settlements.size

  every payment in 0..order.paid.size {
    refunded_to(settlements[..at + 1], payment)
      == allotment(order, settlements[..at], settlements[at].chosen, total, payment)
  }
}

// An older build differs only in how the others shared what the chosen payment had no room for.
spec fn is_old_split(order: Order, settlements: [Settlement], at: Size, total: Int) -> Bool {
  require at < settlements.size

  order.find_payment(settlements[at].chosen) is some(first)
    and refunded_to(settlements[..at + 1], first)
      == allotment(order, settlements[..at], settlements[at].chosen, total, first)
    and refunded_to_each(order, settlements[..at + 1]).sum() == total
    and every payment, paid in order.paid { refunded_to(settlements[..at + 1], payment) <= paid }
}

// All that the customer should have back: what they paid, less the price of what they keep.
pub spec fn due(order: Order, histories: [History]) -> Int {
  kept = histories.map(history => not history.is_refunded())
  order.paid.sum() - pricing.cost(order.prices, kept, order.sale.offers)
}

// What was due after the first `count` settlements.
spec fn due_after(order: Order, histories: [History], count: Size) -> Int {
  kept = histories.map(history => history.is_kept_after(count))
  order.paid.sum() - pricing.cost(order.prices, kept, order.sale.offers)
}

// ## Work for the servers

// Asks for a pair to be set aside, and labeled with `tag`.
pub data Reservation { key: Text, order: Text, tag: Tag, sku: Text, size: ShoeSize }

// One payment's part of one settlement.
pub data Payout { key: Text, order: Text, settlement: Size, payment: Payment, cents: Cents }

// The reservation is for this pair's SKU, in the size that was asked for, under the next tag.
pub spec fn Account.wants(self, pair: Int, wanted: Reservation) -> Bool {
  0 <= pair < @histories.size
    and @histories[pair].state.unanswered() is some(attempt)
    and @histories[pair].wish(@histories[pair].exchanges.size) == :exchange(wanted.size)
    and wanted.order == @order.sale.id
    and wanted.sku == @order.sale.pairs[pair].sku
    and wanted.tag.original == @order.sale.pairs[pair].tag
    and wanted.tag.generation == @histories[pair].exchanges.size + 1
    and wanted.key == keys.reservation_key(
      @order.sale.id, wanted.tag.original, wanted.tag.generation, attempt.corrections,
    )
}

pub spec fn Account.awaits(self, wanted: Reservation) -> Bool {
  any pair in 0..@histories.size { @wants(pair, wanted) }
}

// Returns what to ask the warehouse, if this pair is waiting for an exchange.
pub fn Account.reservation_for(self, pair: Size) -> Reservation? {
  claim (result is none) == (@histories[pair].state is not :waiting(:exchange(_)) | :corrected(_))
  claim if result is some(wanted) { @wants(pair, wanted) }

  attempt = try @histories[pair].state.unanswered()
  bought = @order.sale.pairs[pair]
  tag = Tag { original: bought.tag, generation: @histories[pair].generation() + 1 }
  Reservation {
    key: keys.of_reservation(@order.sale.id, tag, attempt.corrections),
    order: @id(),
    tag,
    sku: bought.sku,
    size: attempt.size,
  }
}

// The payout is for just what its settlement allotted to its payment, and has that part's key.
pub spec fn Account.allots(self, payout: Payout) -> Bool {
  payout.order == @order.sale.id
    and payout.key == keys.payout_key(@order.sale.id, payout.settlement, payout.payment.id)
    and payout.settlement < @settlements.size
    and payout.cents > 0
    and any at, payment in @order.sale.payments {
      payout.payment == payment and payout.cents == @settlements[payout.settlement].refunds[at]
    }
}

pub spec fn Account.owes(self, payout: Payout) -> Bool {
  @allots(payout) and not @confirmations.has(payout.key)
}

pub spec fn cents_for(payouts: [Payout], payment: Payment) -> Int {
  payouts.sum(payout => if payout.payment.id == payment.id { payout.cents } else { 0 })
}

pub fn Account.payouts(self, settlement: Size) -> List<Payout> {
  require settlement < @settlements.size

  // Each cent that was allotted goes to its own payment, once.
  claim every at, payment in @order.sale.payments {
    cents_for(result, payment) == @settlements[settlement].refunds[at]
  }

  claim every payout: Payout {
    result.has(payout) == (@allots(payout) and payout.settlement == settlement)
  }

  claim result.all_distinct(payout => payout.key)

  var payouts = List<Payout>()
  for at, payment in @order.sale.payments {
    invariant every payout in payouts { @allots(payout) and payout.settlement == settlement }

    invariant every other, paying in @order.sale.payments {
      cents_for(payouts, paying)
        == if other < at { @settlements[settlement].refunds[other] } else { 0 }
    }

    invariant every payout: Payout {
      if @allots(payout)
          and payout.settlement == settlement
          and @order.sale.payments[..at].has(payout.payment) {
        payouts.has(payout)
      }
    }

    cents = @settlements[settlement].refunds[at]
    if cents == 0 { continue }
    key = keys.of_payout(@order.sale.id, settlement, payment.id)
    payouts.push(Payout { key, order: @id(), settlement, payment, cents })
  }

  payouts
}

pub fn Account.unconfirmed_payouts(self) -> List<Payout> {
  // It has all that's owed and nothing else, and no key comes twice.
  claim every payout in result { @owes(payout) }
  claim every payout: Payout {
    if @owes(payout) { result.has(payout) }
  }

  claim result.all_distinct(payout => payout.key)

  var payouts = List<Payout>()
  for settlement in 0..@settlements.size {
    invariant every payout in payouts { @allots(payout) and payout.settlement < settlement }
    invariant every payout: Payout {
      if @allots(payout) and payout.settlement < settlement { payouts.has(payout) }
    }

    invariant payouts.all_distinct(payout => payout.key)

    payouts.append(@payouts(settlement))
  }

  payouts.filter(payout => not @confirmations.has(payout.key))
}

pub fn Account.confirm(edit self, payout: Payout, take reference: Text) {
  proved require @owes(payout)
  claim @confirmations.get(payout.key) == old reference
  claim every key: Text {
    key == payout.key or @confirmations.get(key) == (old @confirmations).get(key)
  }

  claim @histories == old @histories and @settlements == old @settlements and @chosen == old @chosen

  @confirmations[payout.key] = reference
}

pub fn Account.is_finished(self) -> Bool {
  claim result
    == (not (any payout: Payout { @owes(payout) })
      and every history in @histories { history.state is :kept | :refunded(_) })

  not @needs_a_server() and not @histories.any(history => history.state is :turned_down(_))
}

// Says whether there's work that `resume` can do without a new scan.
pub fn Account.needs_a_server(self) -> Bool {
  not @unconfirmed_payouts().is_empty()
    or @histories.any(history => history.state is :waiting(_) | :corrected(_))
}

// Returns the tag of each pair that has to be scanned again, with the size that doesn't exist.
pub fn Account.turned_down(self) -> List<(Tag, ShoeSize)> {
  var to_scan_again = List<(Tag, ShoeSize)>()
  for pair, history in @histories {
    :turned_down(attempt) = history.state else continue
    tag = Tag { original: @order.sale.pairs[pair].tag, generation: history.generation() }
    to_scan_again.push((tag, attempt.size))
  }

  to_scan_again
}

// ## What accounts promise

// A payout that an earlier run sent is still the same payout, whatever has been returned since.
pub proof fn payouts_stand(earlier: Account, later: Account, payout: Payout) {
  require follows(earlier, later), earlier.allots(payout)
  claim later.allots(payout)
  claim if later.owes(payout) { earlier.owes(payout) }
}

// No payout is taken for sent before it exists, or it would never be paid.
pub proof fn later_payouts_are_unconfirmed(account: Account, settlement: Size, payment: Id) {
  require settlement >= account.settlements.size
  claim every key, _ in account.confirmations {
    key != keys.payout_key(account.order.sale.id, settlement, payment)
  }
}

// A server that has seen a key before has seen this very payout.
pub proof fn a_key_names_one_payout(account: Account, one: Payout, other: Payout) {
  about account.allots(one), account.allots(other)
  claim if account.allots(one) and account.allots(other) {
    (one.key == other.key) == (one == other)
      and (one == other)
        == (one.settlement == other.settlement and one.payment.id == other.payment.id)
  }
}

// The warehouse is asked for one size at a time for each pair, and under the same key until it has
// answered. So a pair can't be reserved twice.
pub proof fn a_pair_has_one_open_call(
  earlier: Account,
  later: Account,
  one: Reservation,
  other: Reservation,
) {
  require follows(earlier, later), earlier.awaits(one), later.awaits(other)
  claim (one.tag == other.tag) == (one == other)
  claim (one.key == other.key) == (one == other)
}

// The call that was turned down isn't made again, and no corrected size gets its key, or that of a
// size before it. The warehouse would only repeat its answer.
pub proof fn a_corrected_size_has_a_new_key(
  earlier: Account,
  later: Account,
  pair: Size,
  used: Size,
  wanted: Reservation,
) {
  require follows(earlier, later), later.wants(pair, wanted)
  require earlier.histories[pair].state is :turned_down(attempt) and used <= attempt.corrections
  claim wanted.key != keys.reservation_key(
    earlier.order.sale.id,
    earlier.order.sale.pairs[pair].tag,
    earlier.histories[pair].exchanges.size + 1,
    used,
  )
}

// `made` has whichever of an order's payouts the payment server has carried out, in any runs and in
// any order. Since it acts once on each key, no card or voucher gets more than it paid. Once it has
// made them all, each has got just what it was allotted.
pub proof fn no_payment_is_sent_too_much(account: Account, made: [Payout], at: Size) {
  require at < account.order.sale.payments.size
  require every payout in made { account.allots(payout) }
  require made.all_distinct(payout => payout.key)
  claim cents_for(made, account.order.sale.payments[at]) <= account.order.sale.payments[at].cents
  claim if account.is_covered_by(made, at) {
    cents_for(made, account.order.sale.payments[at]) == refunded_to(account.settlements, at)
  }

  sent_before(account, made, at, account.settlements.size)
}

pub spec fn Account.is_covered_by(self, made: [Payout], at: Size) -> Bool {
  require at < @order.sale.payments.size

  every number, settlement in @settlements {
    settlement.refunds[at] == 0 or has_payout(made, number, @order.sale.payments[at])
  }
}

pub spec fn has_payout(payouts: [Payout], settlement: Int, payment: Payment) -> Bool {
  payouts.any(payout => payout.settlement == settlement and payout.payment.id == payment.id)
}

pub spec fn has_same_returns(one: Account, other: Account) -> Bool {
  one.order == other.order and every pair in 0..one.histories.size {
    one.histories[pair].is_refunded() == other.histories[pair].is_refunded()
  }
}

// The account began with these settlements, and has made all its others under this choice, with no
// older build's uneven split among them.
pub spec fn Account.has_kept_to(self, chosen: Id?, earlier: [Settlement]) -> Bool {
  earlier.is_prefix_of(@settlements) and every at in earlier.size..@settlements.size {
    @settlements[at].chosen == chosen
      and is_even_split(@order, @settlements, at, due_after(@order, @histories, at + 1))
  }
}

// However two customers with the same order split up their returns, each card and voucher gets the
// same back once the same pairs have been refunded. That's so from the start or after any earlier
// settlements, if they've both chosen the same payment since then, or none.
pub proof fn separately_is_the_same_as_together(
  one: Account,
  other: Account,
  chosen: Id?,
  earlier: [Settlement],
) {
  require has_same_returns(one, other)
  require one.has_kept_to(chosen, earlier), other.has_kept_to(chosen, earlier)
  claim every payment in 0..one.order.paid.size {
    refunded_to(one.settlements, payment) == refunded_to(other.settlements, payment)
  }

  as_one_settlement(one, chosen, earlier, one.settlements.size)
  as_one_settlement(other, chosen, earlier, other.settlements.size)
  all_is_due_at_last(one.order, one.histories, one.settlements.size)
  all_is_due_at_last(other.order, other.histories, other.settlements.size)
  prove one.histories.map(history => not history.is_refunded())
    == other.histories.map(history => not history.is_refunded())
}

// Whatever each of them has chosen, and whenever, they get the same back in all.
pub proof fn no_choice_changes_the_total(one: Account, other: Account) {
  require has_same_returns(one, other)
  claim refunded_to_each(one.order, one.settlements).sum()
    == refunded_to_each(other.order, other.settlements).sum()

  refunds_add_up(one)
  refunds_add_up(other)
  prove one.histories.map(history => not history.is_refunded())
    == other.histories.map(history => not history.is_refunded())
}

// The customer gets back what they paid, less the price of what they keep.
pub proof fn refunds_add_up(account: Account) {
  claim refunded_to_each(account.order, account.settlements).sum()
    == due(account.order, account.histories)

  settlements_fit(account.order, account.histories, account.settlements, account.settlements.size)
}

// If no payment has ever been chosen, each has had just its share after every settlement.
pub proof fn refunds_are_spread_until_a_choice(account: Account, count: Size) {
  require account.chosen is none, count <= account.settlements.size
  claim every payment in 0..account.order.paid.size {
    refunded_to(account.settlements[..count], payment) == shares.share(
      due_after(account.order, account.histories, count),
      account.order.paid,
      payment,
    )
  } by {
    order = account.order
    as_one_settlement(account, none, [], count)
    due_grows(order, account.histories, count, count)
    first_refund_is_spread(order, due_after(order, account.histories, count), payment)
  }
}

// The chosen payment gets the whole of the next refund, or else all that it has left to get.
pub proof fn the_chosen_payment_is_filled_first(account: Account, total: Int, at: Size) {
  require account.order.sale.payments.get(at) is some(payment) and account.chosen == payment.id
  claim allotment(account.order, account.settlements, account.chosen, total, at) == min(
    refunded_to(account.settlements, at) + total - due(account.order, account.histories),
    account.order.sale.payments[at].cents,
  )

  refunds_add_up(account)
}
