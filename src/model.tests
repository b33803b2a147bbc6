// Compares accounts with a slow model, which is written from README.md and shares no code with
// them.
import ./accounts { Account }
import ./histories { Answer, Wish }
import ./orders { Order, Pair, Payment, Sale }
import ./pricing { Offers, Percent, SpendAndSave }
import ./scans { Scan, Tag }
import ./statements

// Few positions and generations, so that steps often name the same pair.
type Position = Int where 0 <= it <= 4
type Generation = Int where 0 <= it <= 2
type Stock = in_stock | gone | no_answer
type Step = hand_back(Position, Generation, wants_exchange: Bool) | settle(Stock)

data Shop {
  prices: [u16; 5],
  second_pair: Percent,
  percent_off: Percent,
  minimum: Percent,  // of what the whole order costs after the other offers
  saving: Percent,   // of the minimum
  by_card: Percent,
}

fn after_percentages(shop: Shop, kept: [Int]) -> Int {
  var cents = 0
  for two in kept.sorted().reversed().chunks(2) {
    cents += two.sum()
    if two.size == 2 { cents -= nearest_cent(two[1], shop.second_pair) }
  }

  cents - nearest_cent(cents, shop.percent_off)
}

fn nearest_cent(cents: Int, percent: Int) -> Int {
  cents * percent / 100 + if cents * percent % 100 >= 50 { 1 } else { 0 }
}

fn Shop.offer(self) -> SpendAndSave {
  spend = after_percentages(self, @prices.map(price => Int(price))) * @minimum / 100
  SpendAndSave { spend, save: spend * @saving / 100 }
}

fn Shop.price_without(self, refunded: Set<Int>) -> Int {
  var kept = List<Int>()
  for position, price in @prices {
    if not refunded.has(position) { kept.push(price) }
  }

  spent = after_percentages(self, kept)
  min(spent, max(spent, @offer().spend) - @offer().save)
}

fn Shop.order(self) -> Order {
  total = @price_without(Set())
  card = total * @by_card / 100
  Order.of(Sale {
    id: "1",
    customer: "",
    pairs: List.filled_by(5, at => Pair {
      tag: "{at}",
      sku: "",
      name: "",
      size: "41",
      cents: @prices[at],
    }),
    offers: Offers {
      second_pair_percent: @second_pair,
      percent_off: @percent_off,
      spend_and_save: @offer(),
    },
    payments: [
      Payment { id: "card", kind: :card, cents: card },
      Payment { id: "gift", kind: :voucher, cents: total - card },
    ],
  })
}

fn got_back(account: Account, payment: Size) -> Int {
  account.settlements.sum(settlement => settlement.refunds[payment])
}

// Reads a statement as a customer with a calculator would. In each section, the items have to add
// up to the total below them, and so do the payments that it's split among.
fn expect_to_add_up(statement: Str) {
  for section in statement.split_text("\n\n") {
    var items = 0, total: Int? = none, payments = 0
    for line in section.lines() {
      cell = line.trim().split_text("  ").filter(part => not part.is_blank()).get(1) else continue
      cents = cell.trim().replace(",", "").replace(".", "").to_int() else continue
      if ["  Paid ", "  Refund ", "  Price of"].any(label => line.starts_with(label)) {
        total = cents
      } else if total is none {
        items += cents
      } else {
        payments += cents
      }
    }

    if section.starts_with("Bought") or section.starts_with("Settlement") {
      expect total == items and total == payments
    }

    if section.starts_with("Kept") { expect total == items }
  }
}

test "an account agrees with the model after every step" (shop: Shop, steps: List<Step>) {
  var account = Account.open(shop.order())
  var generations = [0; 5], waiting = Map<Int, Bool>(), refunded = Set<Int>()
  for step in steps {
    match step {
      :hand_back(position, generation, wants_exchange) => {
        wish: Wish = if wants_exchange { :exchange("42") } else { :refund }
        scan = Scan { tag: Tag { original: "{position}", generation }, wish }
        is_owned = generation == generations[position]
          and not waiting.has(position)
          and not refunded.has(position)
        was_taken = account.take_back(scan) catch _ { false }
        expect was_taken == is_owned
        if is_owned { waiting[position] = wants_exchange }
      }
      :settle(stock) => {
        answer: Answer? = match stock {
          :in_stock => :reserved("R")
          :gone => :sold_out
          :no_answer => none
        }

        account.settle(List.filled(5, answer))
        for position, wants_exchange in waiting {
          if not wants_exchange or stock is :gone {
            refunded.add(position)
          } else if stock is :in_stock {
            generations[position] += 1
          }
        }

        waiting.retain((_, wants_exchange) => wants_exchange and stock is :no_answer)
      }
    }

    total = shop.price_without(Set())
    due = total - shop.price_without(refunded)
    to_card = if total == 0 { 0 } else { due * (total * shop.by_card / 100) / total }
    expect got_back(account, 0) == to_card and got_back(account, 1) == due - to_card
    expect_to_add_up(statements.statement(account))
  }
}

test "returning every pair, one at a time, gives each payment all of its money" (
  shop: Shop,
  first: Position,
) {
  var account = Account.open(shop.order())
  for turn in 0..5 {
    tag = Tag { original: "{(first + 2 * turn) % 5}", generation: 0 }
    expect account.take_back(Scan { tag, wish: :refund })
    account.settle(List.filled<Answer?>(5, none))
  }

  expect [got_back(account, 0), got_back(account, 1)] == account.order.paid.map(cents => Int(cents))
}
