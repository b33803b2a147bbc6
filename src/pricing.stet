// Prices the pairs that a customer keeps, under the offers that their order had.
//
// Every offer is built so that keeping fewer pairs never costs more. Otherwise a late return could
// leave the customer owing money, and would refund more than the same return made all at once.
part proofs/pricing

import json { Json }
import ./money { Cents }

pub type Percent = Int where 0 <= it <= 100

// The offers apply in this order, each to what the one before has left to pay.
pub data Offers {
  second_pair_percent: Percent = 0,  // off every second pair, counting from the dearest
  percent_off: Percent = 0,
  spend_and_save: SpendAndSave? = none,
}

pub Offers is Json

pub data SpendAndSave { spend: Cents, save: Cents }
  where save <= spend, "can't save more than is spent"

// What some pairs cost before any offer, and what each offer takes off that.
pub data Bill { list_price: Cents, second_pair: Cents, percent_off: Cents, spend_and_save: Cents }

pub fn Bill.total(self) -> Int { @list_price - @second_pair - @percent_off - @spend_and_save }

// `prices` has all of the order's pairs, dearest first, and `kept` says which ones to charge for.
pub fn bill(prices: [Cents], kept: [Bool], offers: Offers) -> Bill {
  require kept.size == prices.size
  claim result.total() == cost(prices, kept, offers)

  var list_price: Cents = 0, second_pair: Cents = 0, is_second = false
  for at, price in prices {
    invariant list_price
        - second_pair
        + paired_cost(prices[at..], kept[at..], offers.second_pair_percent, is_second)
      == paired_cost(prices, kept, offers.second_pair_percent, false)

    if not kept[at] { continue }
    list_price += price
    if is_second { second_pair += percent_of(price, offers.second_pair_percent) }
    is_second = not is_second
  }

  percent_off = percent_of(list_price - second_pair, offers.percent_off)
  spent = list_price - second_pair - percent_off
  spend_and_save = if offers.spend_and_save is some(offer) { offer.saving(spent) } else { 0 }
  Bill { list_price, second_pair, percent_off, spend_and_save }
}

// Rounds to the nearest cent, and a half goes to the customer.
fn percent_of(amount: Cents, percent: Percent) -> Cents { (amount * percent + 50) / 100 }

// Below the minimum, the saving shrinks cent by cent. If it vanished at once, the customer would
// pay more for fewer shoes.
fn SpendAndSave.saving(self, spent: Cents) -> Cents {
  shortfall = max(@spend - spent, 0)
  max(@save - shortfall, 0)
}

// ## What the offers promise

pub spec fn cost(prices: [Cents], kept: [Bool], offers: Offers) -> Int {
  paired = paired_cost(prices, kept, offers.second_pair_percent, false)
  spent = discounted(paired, offers.percent_off)
  offer = offers.spend_and_save else return spent
  if spent >= offer.spend { spent - offer.save } else { min(spent, offer.spend - offer.save) }
}

// The kept pairs take turns at full price and at a discount. `is_second` says whose turn is first.
spec fn paired_cost(prices: [Cents], kept: [Bool], percent: Percent, is_second: Bool) -> Int {
  claim result >= 0

  if prices.size == 0 or kept.size == 0 { return 0 }
  if not kept[0] {
    return paired_cost(prices[1..], kept[1..], percent, is_second)
  }

  first = if is_second { discounted(prices[0], percent) } else { prices[0] }
  first + paired_cost(prices[1..], kept[1..], percent, not is_second)
}

spec fn discounted(amount: Int, percent: Percent) -> Int { amount - (amount * percent + 50) / 100 }

pub spec fn is_dearest_first(prices: [Cents]) -> Bool {
  every at in 1..prices.size { prices[at - 1] >= prices[at] }
}

pub spec fn is_subset(fewer: [Bool], more: [Bool]) -> Bool {
  fewer.size == more.size and every at in 0..fewer.size {
    if fewer[at] { more[at] }
  }
}

// A return never leaves the customer owing money.
pub proof fn keeping_less_never_costs_more(
  prices: [Cents],
  fewer: [Bool],
  more: [Bool],
  offers: Offers,
) {
  require is_dearest_first(prices), is_subset(fewer, more), more.size == prices.size
  claim 0 <= cost(prices, fewer, offers) <= cost(prices, more, offers)

  percent = offers.second_pair_percent
  pairing_fewer(prices, fewer, more, percent, money.max_cents)
}

pub proof fn keeping_nothing_is_free(prices: [Cents], kept: [Bool], offers: Offers) {
  require every is_kept in kept { not is_kept }
  claim cost(prices, kept, offers) == 0
}
