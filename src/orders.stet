// What a customer bought and how they paid. An order never changes once it's been added.
import json { Json }
import ./money { Cents }
import ./pricing

// An id goes into file names, idempotency keys and scans, so it has none of their separators.
pub type Id = Text where is_id(it), "must be letters, digits, - and _"

pub fn is_id(text: Str) -> Bool {
  not text.is_empty() and text.bytes.all(c => c.is_letter() or c.is_digit() or c is '-' | '_')
}

// This keeps every key short enough for the servers. Orders that were saved before there was a
// limit may have longer ids.
const max_new_id_size = 64

// A size as the warehouse spells it, such as 42 or 9.5W.
pub type ShoeSize = Text where not it.is_blank(), "can't be blank"

// `cents` is the price before any offer.
pub data Pair { tag: Id, sku: Text, name: Text, size: ShoeSize, cents: Cents }

pub type PaymentKind = card | voucher
pub data Payment { id: Id, kind: PaymentKind, cents: Cents }

// An order as the till describes it, before it's been checked.
pub data Sale {
  id: Id,
  customer: Text,
  pairs: List<Pair>,
  offers: pricing.Offers = pricing.Offers {},
  payments: List<Payment>,
}

pub Sale is Json

pub type Problem =
  | long_id(Id)
  | no_pairs
  | repeated_tag(Id)
  | repeated_payment(Id)
  | too_large
  | minimum_not_spent
  | wrong_total(paid: Cents, price: Int)

pub Problem is Shown {
  fn text(self) -> Text {
    match self {
      :long_id(id) => "an order id, a tag or a payment id can have at most "
        + "{max_new_id_size} characters, and {id} has {id.size}"
      :no_pairs => "it has no pairs"
      :repeated_tag(tag) => "two pairs have the tag {tag}"
      :repeated_payment(id) => "two payments have the id {id}"
      :too_large => "its amounts add up to more than {money.format(money.max_cents)}"
      :minimum_not_spent => "it doesn't reach the minimum of its spend-and-save offer"
      :wrong_total(paid, price) =>
        "its payments add up to {money.format(paid)}, but its price is {money.format(price)}"
    }
  }
}

// A sale whose payments match its price. Its pairs are in the order that pricing needs.
pub type Order {
  pub readonly sale: Sale,
  pub readonly prices: List<Cents>,
  pub readonly paid: List<Cents>,
}
  claim @prices == @sale.pairs.map(pair => pair.cents) and pricing.is_dearest_first(@prices)
  claim @paid == @sale.payments.map(payment => payment.cents)
  claim @paid.sum() == pricing.cost(@prices, @prices.map(_ => true), @sale.offers)

  // A tag names one pair, and an id names one payment.
  claim @sale.pairs.all_distinct(pair => pair.tag)
  claim @sale.payments.all_distinct(payment => payment.id)

// Checks a sale that's about to be added.
pub fn Order.of_new(take sale: Sale) -> Order {
  check_size(sale.id)
  for pair in sale.pairs { check_size(pair.tag) }
  for payment in sale.payments { check_size(payment.id) }
  Order.of(sale)
}

fn check_size(id: Id) {
  if id.size > max_new_id_size { fail Problem.long_id(id) }
}

pub fn Order.of(take sale: Sale) -> Order {
  // Only the order of the pairs changes.
  claim if succeeds {
    result.sale == Sale { ..old sale, pairs: result.sale.pairs }
      and is_permutation(result.sale.pairs, (old sale).pairs)
  }

  if sale.pairs.is_empty() { fail Problem.no_pairs }
  if repeated(sale.pairs.map(pair => pair.tag)) is some(tag) { fail Problem.repeated_tag(tag) }
  if repeated(sale.payments.map(payment => payment.id)) is some(id) {
    fail Problem.repeated_payment(id)
  }

  sale.pairs.sort_by(pair => -pair.cents)
  prices = sale.pairs.map(pair => pair.cents)
  paid = sale.payments.map(payment => payment.cents)
  _ = money.total(prices) else fail Problem.too_large
  total_paid = money.total(paid) else fail Problem.too_large

  bill = pricing.bill(prices, prices.map(_ => true), sale.offers)
  if sale.offers.spend_and_save is some(offer) and bill.spend_and_save < offer.save {
    fail Problem.minimum_not_spent
  }

  if total_paid != bill.total() { fail Problem.wrong_total(total_paid, bill.total()) }

  Order { sale, prices, paid }
}

// Returns none if no payment has this id.
pub fn Order.find_payment(self, id: Id?) -> Size? {
  @sale.payments.find_where(payment => payment.id == id)
}

fn repeated(ids: [Id]) -> Id? {
  claim if result is none { ids.all_distinct(id => id) }

  var seen = Set<Id>()
  for id in ids {
    if seen.has(id) { return id }
    seen.add(id)
  }

  none
}
