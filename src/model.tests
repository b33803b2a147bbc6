// Compares accounts with a slow model, which is written from README.md and shares no code with
// them.
import ./accounts { Account }
import ./histories { Answer, Wish }
import ./money
import ./orders { Order, Pair, Payment, Sale }
import ./pricing { Offers, Percent, SpendAndSave }
import ./scans { Scan, Tag }
import ./statements

// Few positions and generations, so that steps often name the same pair.
type Position = Int where 0 <= it <= 4
type Generation = Int where 0 <= it <= 2
type Stock = in_stock | gone | unknown_size | no_answer
type Request = money_back | smaller | larger
type Choice = card | gift
type Step = hand_back(Position, Generation, Request) | settle(Stock) | choose(Choice)

table wish_for(request: Request) -> Wish {
  :money_back => :refund
  :smaller    => :exchange("40")
  :larger     => :exchange("42")
}

fn Stock.answer(self, reference: Str) -> Answer? {
  match self {
    :in_stock => :reserved(reference)
    :gone => :sold_out
    :unknown_size => :no_such_size
    :no_answer => none
  }
}

data Shop {
  prices: [u16; 5],
  second_pair: Percent,
  percent_off: Percent,
  minimum: Percent,  // of what the whole order costs after the other offers
  saving: Percent,   // of the minimum
  by_card: Percent,
}

fn after_percentages(shop: Shop, kept: [Int]) -> Int {
  var cents = 0
  for two in kept.sorted().reversed().chunks(2) {
    cents += two.sum()
    if two.size == 2 { cents -= nearest_cent(two[1], shop.second_pair) }
  }

  cents - nearest_cent(cents, shop.percent_off)
}

fn nearest_cent(cents: Int, percent: Int) -> Int {
  cents * percent / 100 + if cents * percent % 100 >= 50 { 1 } else { 0 }
}

fn Shop.offer(self) -> SpendAndSave {
  spend = after_percentages(self, @prices.map(price => Int(price))) * @minimum / 100
  SpendAndSave { spend, save: spend * @saving / 100 }
}

fn Shop.price_without(self, refunded: Set<Int>) -> Int {
  var kept = List<Int>()
  for position, price in @prices {
    if not refunded.has(position) { kept.push(price) }
  }

  spent = after_percentages(self, kept)
  min(spent, max(spent, @offer().spend) - @offer().save)
}

// All that the card and the voucher should have back.
fn Shop.due(self, refunded: Set<Int>) -> (Int, Int) {
  total = @price_without(Set())
  due = total - @price_without(refunded)
  to_card = if total == 0 { 0 } else { due * (total * @by_card / 100) / total }
  (to_card, due - to_card)
}

// The same, once they've had these amounts and the customer may have chosen one of them.
fn Shop.due_after(self, had: (Int, Int), chosen: Choice?, refunded: Set<Int>) -> (Int, Int) {
  total = @price_without(Set())
  card = total * @by_card / 100
  due = total - @price_without(refunded)
  to_card = match chosen {
    none => @due(refunded).0
    some(:card) => min(due - had.1, card)
    some(:gift) => max(had.0, due - (total - card))
  }

  (to_card, due - to_card)
}

fn Shop.order(self) -> Order {
  total = @price_without(Set())
  card = total * @by_card / 100
  Order.of(Sale {
    id: "1",
    customer: "Ann",
    pairs: List.filled_by(5, at => Pair {
      tag: "{at}",
      sku: "",
      name: "Shoe",
      size: "41",
      cents: @prices[at],
    }),
    offers: Offers {
      second_pair_percent: @second_pair,
      percent_off: @percent_off,
      spend_and_save: @offer(),
    },
    payments: [
      Payment { id: "card", kind: :card, cents: card },
      Payment { id: "gift", kind: :voucher, cents: total - card },
    ],
  })
}

fn got_back(account: Account, payment: Size) -> Int {
  account.settlements.sum(settlement => settlement.refunds[payment])
}

// Reads a statement as a customer with a calculator would. In each section, the items have to add
// up to the total below them, and so do the payments that it's split among.
fn expect_to_add_up(statement: Str) {
  for section in statement.split_text("\n\n") {
    var items = 0, total: Int? = none, payments = 0
    for line in section.lines() {
      cell = line.trim().split_text("  ").filter(part => not part.is_blank()).get(1) else continue
      cents = cell.trim().replace(",", "").replace(".", "").to_int() else continue
      if ["  Paid ", "  Refund ", "  Price of"].any(label => line.starts_with(label)) {
        total = cents
      } else if total is none {
        items += cents
      } else {
        payments += cents
      }
    }

    if section.starts_with("Bought") or section.starts_with("Settlement") {
      expect total == items and total == payments
    }

    if section.starts_with("Kept") { expect total == items }
  }
}

test "an account agrees with the model after every step" (shop: Shop, steps: List<Step>) {
  var account = Account.open(shop.order())
  var generations = [0; 5], refunded = Set<Int>()
  var waiting = Map<Int, Request>(), turned_down = Map<Int, Request>()
  var had = (0, 0), chosen: Choice? = none
  may_choose = each(false, true)
  for step in steps {
    match step {
      :hand_back(position, generation, request) => {
        scan = Scan { tag: Tag { original: "{position}", generation }, wish: wish_for(request) }
        is_new = generation == generations[position]
          and not waiting.has(position)
          and not refunded.has(position)
          and turned_down.get(position) != request
        was_taken = account.take_back(scan) catch _ { false }
        expect was_taken == is_new
        if is_new {
          waiting[position] = request
          _ = turned_down.swap_remove(position)
        }
      }
      :choose(choice) => if may_choose {
        account.choose(choice.name)
        chosen = choice
      }
      :settle(stock) => {
        account.settle(List.filled(5, stock.answer("R")))
        for position, request in waiting {
          if request is :money_back or stock is :gone {
            refunded.add(position)
          } else if stock is :in_stock {
            generations[position] += 1
          } else if stock is :unknown_size {
            turned_down[position] = request
          }
        }

        waiting.retain((_, request) => request is not :money_back and stock is :no_answer)
      }
    }

    had = shop.due_after(had, chosen, refunded)
    expect (got_back(account, 0), got_back(account, 1)) == had
    expect account.turned_down().size == turned_down.size
    expect_to_add_up(statements.statement(account))
  }
}

test "returning every pair, one at a time, gives each payment all of its money" (
  shop: Shop,
  first: Position,
) {
  var account = Account.open(shop.order())
  for turn in 0..5 {
    tag = Tag { original: "{(first + 2 * turn) % 5}", generation: 0 }
    expect account.take_back(Scan { tag, wish: :refund })
    account.settle(List.filled<Answer?>(5, none))
  }

  expect [got_back(account, 0), got_back(account, 1)] == account.order.paid.map(cents => Int(cents))
}

// ## Every line of the statement, and of a quote

// One of the order's pairs, as its customer knows it.
data Shoe {
  position: Int,
  sizes: List<Text> = ["41"],  // of the pair that was bought, and then of each replacement
  wish: Wish? = none,          // if it's waiting at the desk
  mistyped: Text? = none,      // if it has to be scanned again
}

fn Shoe.tag(self) -> Text {
  if @sizes.size == 1 { "{@position}" } else { "{@position}.{@sizes.size - 1}" }
}

fn Shoe.label(self) -> Text { "{@tag()} Shoe, size {@sizes[@sizes.size - 1]}" }

// A statement that's written as things happen, and never worked out afterward. Its lines have no
// padding, and a bar between their cells.
data Diary {
  shop: Shop,
  shoes: List<Shoe>,  // all but those that were refunded, dearest first
  past: List<Text>,
  settlement_count: Int = 0,
  refunded: Set<Int> = Set(),
  chosen: Choice? = none,
  allotted: (Int, Int) = (0, 0),  // to the card and the voucher
}

fn line_with(label: Str, cents: Int) -> Text { "{label}|{money.format(cents)}" }

fn Diary.new(shop: Shop) -> Diary {
  shoes = List
    .filled_by(5, position => Shoe { position })
    .sorted_by(shoe => -Int(shop.prices[shoe.position]))
  var diary = Diary { shop, shoes, past: ["Order 1 for Ann", "Bought"] }
  total = shop.price_without(Set())
  card = total * shop.by_card / 100
  diary.past += diary.priced_lines() + [
    line_with("Paid", total),
    line_with("by card card", card),
    line_with("by voucher gift", total - card),
  ]
  diary
}

// Each offer's name, and what it takes off the pairs that are kept.
fn Diary.savings(self) -> List<(Text, Int)> {
  kept = @shoes.map(shoe => Int(@shop.prices[shoe.position]))
  paired = after_percentages(Shop { ..@shop, percent_off: 0 }, kept)
  spent = after_percentages(@shop, kept)
  offer = @shop.offer()
  [
    ("Second pair {@shop.second_pair}% off", kept.sum() - paired),
    ("{@shop.percent_off}% off the order", paired - spent),
    (
      "Spend {money.format(offer.spend)}, save {money.format(offer.save)}",
      spent - @shop.price_without(@refunded),
    ),
  ]
}

fn Diary.priced_lines(self) -> List<Text> {
  var lines = @shoes.map(shoe => line_with(shoe.label(), @shop.prices[shoe.position]))
  for (offer, cents) in @savings() {
    if cents > 0 { lines.push(line_with(offer, -cents)) }
  }

  lines
}

// Only the card's refunds get confirmed.
fn Diary.settle(edit self, answer: Answer?) {
  before = copy self
  var lines = List<Text>()
  for edit shoe in @shoes {
    label = shoe.label()
    priced = line_with(label, @shop.prices[shoe.position])
    match (shoe.wish, answer) {
      (some(:refund), _) => {
        lines.push("{priced}|returned")
        @refunded.add(shoe.position)
      }
      (some(:exchange(size)), some(:sold_out)) => {
        lines.push("{priced}|returned, as size {size} is sold out")
        @refunded.add(shoe.position)
      }
      (some(:exchange(size)), some(:reserved(reference))) => {
        shoe.sizes.push(size)
        lines.push("{label}|exchanged for size {size}: tag {shoe.tag()}, reservation {reference}")
        shoe.wish = none
      }
      (some(:exchange(size)), some(:no_such_size)) => {
        shoe.mistyped = size
        shoe.wish = none
      }
      else => {}
    }
  }

  if lines.is_empty() { return }
  @shoes = @shoes.filter(shoe => not @refunded.has(shoe.position))
  for at, (offer, cents) in @savings() {
    lost = before.savings()[at].1 - cents
    if lost != 0 { lines.push(line_with("Offer unwound: {offer}", -lost)) }
  }

  @settlement_count += 1
  @allotted = @shop.due_after(before.allotted, @chosen, @refunded)
  card = @allotted.0 - before.allotted.0
  gift = @allotted.1 - before.allotted.1
  lines.push(line_with("Refund", card + gift))
  if card > 0 {
    lines.push(line_with("to card card", card) + "|sent, reference re_{@settlement_count}")
  }

  if gift > 0 {
    lines.push(line_with("to voucher gift", gift) + "|owed, not confirmed yet")
  }

  @past.push("Settlement {@settlement_count}")
  @past += lines
}

fn Diary.lines(self) -> List<Text> {
  var lines = copy @past
  if @shoes.any(shoe => shoe.wish is not none or shoe.mistyped is not none) {
    lines.push("Not settled yet")
  }

  for shoe in @shoes {
    if shoe.mistyped is some(size) {
      lines.push("{shoe.label()}|there's no size {size}, so scan this pair again")
    }

    match shoe.wish else continue {
      :refund => lines.push("{shoe.label()}|to be refunded")
      :exchange(size) =>
        lines.push("{shoe.label()}|waiting to hear whether size {size} is in stock")
    }
  }

  if @settlement_count == 0 { return lines }
  lines.push("Kept")
  lines += @priced_lines()
  lines.push(line_with("Price of what you keep", @shop.price_without(@refunded)))
  lines.push(line_with("Refunds in all", @allotted.0 + @allotted.1))
  lines
}

// A quote's section has the lines that its settlement would have, with other remarks.
fn Diary.supposing(self, heading: Str, answer: Answer?) -> List<Text> {
  var later = copy self, lines: List<Text> = [heading]
  later.settle(answer)
  for line in later.past[@past.size + 1..] {
    plain = line.cut_text(": tag ").0.cut_text("|sent").0.cut_text("|owed").0
    lines.push(
      plain
        .replace("|returned", "|to be returned")
        .replace("|exchanged", "|to be exchanged")
        .replace(", as size", ", if size")
    )
  }

  lines.push(line_with("Price of what you keep", @shop.price_without(later.refunded)))
  lines
}

fn Diary.quote_lines(self) -> List<Text> {
  var lines: List<Text> = ["Quote on order 1 for Ann"]
  if @shoes.all(shoe => shoe.wish is none) {
    lines.push("There's nothing new to settle.")
  } else if @shoes.all(shoe => shoe.wish is not some(:exchange(_))) {
    lines += @supposing("If you go ahead", none)
  } else {
    lines += @supposing("If every size is in stock", :reserved("R"))
    lines += @supposing("If every size is sold out", :sold_out)
  }

  lines
}

fn unpadded(statement: Str) -> List<Text> {
  statement.lines().filter(line => not line.is_blank()).map(line => {
    line.split_text("  ").map(cell => cell.trim()).filter(cell => not cell.is_empty()).join("|")
  })
}

// A customer hands back the pair that they have now, so that long chains of exchanges are common.
data Visit { position: Position, wants_exchange: Bool, stock: Stock?, choice: Choice? }

test "every line of a statement tells what happened" (shop: Shop, visits: List<Visit>) {
  var account = Account.open(shop.order()), diary = Diary.new(shop)
  may_choose = each(false, true)
  for number, visit in visits {
    if diary.shoes.is_empty() { break }
    edit shoe = diary.shoes[visit.position % diary.shoes.size]
    if shoe.wish is none {
      wish: Wish = if visit.wants_exchange { :exchange("{50 + number}") } else { :refund }
      tag = Tag { original: "{shoe.position}", generation: shoe.sizes.size - 1 }
      expect account.take_back(Scan { tag, wish })
      shoe.wish = wish
      shoe.mistyped = none
    }

    if may_choose and visit.choice is some(choice) {
      account.choose(choice.name)
      diary.chosen = choice
    }

    expect unpadded(statements.quote(account)) == diary.quote_lines()
    if visit.stock is some(stock) {
      answer = stock.answer("R-{number}")
      account.settle(List.filled(5, answer))
      diary.settle(answer)
      for payout in account.unconfirmed_payouts() {
        if payout.payment.kind is :card { account.confirm(payout, "re_{account.settlements.size}") }
      }
    }

    expect unpadded(statements.statement(account)) == diary.lines()

    // An account that's sound is never taken for a damaged one.
    order = Order.of(account.order.sale)
    expect Account.restore(
      order, account.histories, account.settlements, account.confirmations, account.chosen,
    ) == account
  }
}
