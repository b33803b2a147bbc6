// The customer's itemized explanation: what they bought, what each settlement did, and what they
// have now. A quote explains a settlement in the same way, before it's made.
import printf
import unicode
import ./accounts { Account }
import ./histories { Attempt, History }
import ./money
import ./orders { Pair, Payment }
import ./pricing { Bill, Offers }
import ./quotes { Stock }
import ./scans { Tag }

// A label, and then perhaps an amount and a remark.
type Row = List<Text>

// A heading and its rows.
type Section = (Text, List<Row>)

pub fn statement(account: Account) -> Text {
  var sections: List<Section> = [("Bought", purchase(account))]
  for settlement in 0..account.settlements.size {
    sections.push(("Settlement {settlement + 1}", settled(account, settlement)))
  }

  sections.push(("Not settled yet", waiting(account)))
  if not account.settlements.is_empty() { sections.push(("Kept", kept(account))) }

  "Order {account.id()} for {customer(account)}\n" + laid_out(sections)
}

// Tells what settling the account's waiting pairs would do.
pub fn quote(account: Account) -> Text {
  title = "Quote on order {account.id()} for {customer(account)}\n"
  if account.histories.any(history => history.state.unanswered() is not none) {
    title + laid_out([
      ("If every size is in stock", quoted(account, :in_stock)),
      ("If every size is sold out", quoted(account, :sold_out)),
    ])
  } else if account.histories.any(history => history.state is :waiting(:refund)) {
    title + laid_out([("If you go ahead", quoted(account, :in_stock))])
  } else {
    title + "\nThere's nothing new to settle.\n"
  }
}

fn customer(account: Account) -> Text { printf.replace_control_chars(account.order.sale.customer) }

// One table holds every section, so that all the amounts line up.
fn laid_out(take sections: List<Section>) -> Text {
  var rows = List<Row>()
  for (heading, items) in take sections {
    if items.is_empty() { continue }
    rows.push([])
    rows.push([heading])
    for item in take items { rows.push(indented(item)) }
  }

  unicode.format_table(rows, [:left, :right])
}

fn purchase(account: Account) -> List<Row> {
  sale = account.order.sale
  bill = bill_after(account, 0)
  var rows = sale.pairs.map(pair => amount(describe(pair, History.new(), 0), pair.cents))
  rows.append(discounts(sale.offers, bill))
  rows.push(amount("Paid", bill.total()))
  for payment in sale.payments { rows.push(amount("  by {name_of(payment)}", payment.cents)) }
  rows
}

fn settled(account: Account, settlement: Size) -> List<Row> {
  var rows = List<Row>()
  for at, history in account.histories {
    rows.append(outcomes(account.order.sale.pairs[at], history, settlement))
  }

  rows.append(unwound(account, settlement, bill_after(account, settlement + 1)))
  rows.push(amount("Refund", account.settlements[settlement].refunds.sum()))
  for payout in account.payouts(settlement) {
    status = if account.confirmations.get(payout.key) is some(reference) {
      "sent, reference {reference}"
    } else {
      "owed, not confirmed yet"
    }

    rows.push(["  to {name_of(payout.payment)}", money.format(payout.cents), status])
  }

  rows
}

// Describes what one settlement did with a pair, or with one of its replacements.
fn outcomes(pair: Pair, history: History, settlement: Size) -> List<Row> {
  var rows = List<Row>()
  for generation in 0..=history.generation() {
    match history.outcome(generation) {
      some(:exchanged(exchange)) if exchange.settlement == settlement => {
        tag = Tag { original: pair.tag, generation: generation + 1 }
        remark = "exchanged for size {exchange.size}: tag {tag}, reservation {exchange.reservation}"
        rows.push([describe(pair, history, generation), "", remark])
      }
      some(:refunded(refund)) if refund.settlement == settlement => {
        remark: Text = match refund.wish {
          :refund => "returned"
          :exchange(size) => "returned, as size {size} is sold out"
        }

        rows.push([describe(pair, history, generation), money.format(pair.cents), remark])
      }
      else => {}
    }
  }

  rows
}

fn quoted(account: Account, stock: Stock) -> List<Row> {
  sale = account.order.sale
  var rows = List<Row>()
  for at, history in account.histories {
    if prospect(sale.pairs[at], history, stock) is some(row) { rows.push(row) }
  }

  amounts = quotes.quote(account, stock)
  rows.append(unwound(account, account.settlements.size, amounts.bill))
  rows.push(amount("Refund", amounts.refund()))
  for at, cents in amounts.refunds {
    if cents > 0 {
      rows.push(amount("  to {name_of(sale.payments[at])}", cents))
    }
  }

  rows.push(amount("Price of what you keep", amounts.bill.total()))
  rows
}

// Describes what a settlement would do with a pair, if it's waiting for one.
fn prospect(pair: Pair, history: History, stock: Stock) -> Row? {
  label = describe(pair, history, history.generation())
  price = money.format(pair.cents)
  if history.state is :waiting(:refund) { return [label, price, "to be returned"] }

  attempt = try history.state.unanswered()
  match stock {
    :in_stock => [label, "", "to be exchanged for size {attempt.size}"]
    :sold_out => [label, price, "to be returned, if size {attempt.size} is sold out"]
  }
}

fn waiting(account: Account) -> List<Row> {
  var rows = List<Row>()
  for at, history in account.histories {
    remark: Text = match history.state {
      :kept | :refunded(_) => continue
      :waiting(:refund) => "to be refunded"
      :waiting(:exchange(size)) | :corrected(Attempt { size, .. }) =>
        "waiting to hear whether size {size} is in stock"
      :turned_down(attempt) => "there's no size {attempt.size}, so scan this pair again"
    }

    rows.push([describe(account.order.sale.pairs[at], history, history.generation()), "", remark])
  }

  rows
}

fn kept(account: Account) -> List<Row> {
  var rows = List<Row>()
  for at, history in account.histories {
    if history.is_refunded() { continue }
    pair = account.order.sale.pairs[at]
    rows.push(amount(describe(pair, history, history.generation()), pair.cents))
  }

  bill = bill_after(account, account.settlements.size)
  rows.append(discounts(account.order.sale.offers, bill))
  rows.push(amount("Price of what you keep", bill.total()))
  rows.push(
    amount("Refunds in all", account.settlements.sum(settlement => settlement.refunds.sum()))
  )
  rows
}

// Prices what was left after the first `count` settlements.
fn bill_after(account: Account, count: Size) -> Bill {
  is_kept = account.histories.map(history => history.is_kept_after(count))
  pricing.bill(account.order.prices, is_kept, account.order.sale.offers)
}

// Lists how each offer changes in a settlement that leaves this bill.
fn unwound(account: Account, settlement: Size, bill: Bill) -> List<Row> {
  offers = account.order.sale.offers
  after = savings(offers, bill)
  var rows = List<Row>()
  for at, (offer, before) in savings(offers, bill_after(account, settlement)) {
    change = after[at].1 - before
    if change != 0 { rows.push(amount("Offer unwound: {offer}", change)) }
  }

  rows
}

fn discounts(offers: Offers, bill: Bill) -> List<Row> {
  earned = savings(offers, bill).filter(((_, cents)) => cents != 0)
  earned.map(((offer, cents)) => amount(offer, -cents))
}

// Names each offer, with what it takes off this bill.
fn savings(offers: Offers, bill: Bill) -> List<(Text, Int)> {
  var named: List<(Text, Int)> = [
    ("Second pair {offers.second_pair_percent}% off", bill.second_pair),
    ("{offers.percent_off}% off the order", bill.percent_off),
  ]
  if offers.spend_and_save is some(offer) {
    name = "Spend {money.format(offer.spend)}, save {money.format(offer.save)}"
    named.push((name, bill.spend_and_save))
  }

  named
}

fn describe(pair: Pair, history: History, generation: Size) -> Text {
  size = if generation == 0 { pair.size } else { history.exchanges[generation - 1].size }
  "{Tag { original: pair.tag, generation }} {pair.name}, size {size}"
}

fn name_of(payment: Payment) -> Text { "{payment.kind.name} {payment.id}" }

fn amount(take label: Text, cents: Int) -> Row { [label, money.format(cents)] }

fn indented(take row: Row) -> Row {
  row[0].insert(0, "  ")
  row
}
