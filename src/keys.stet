// The idempotency keys of calls. A server acts only once on each key, so a call needs the same one
// in every run, and one that no other call has.
//
// A key is made only of things that never change. Saved accounts and the servers both remember
// them, so a key that's spelled differently would have its call carried out again.
import ./orders { Id, Sale }
import ./scans { Tag }

// `replacement` is the tag that the reserved pair will have, and `corrections` counts the sizes
// that have been turned down for it.
pub fn of_reservation(order: Id, replacement: Tag, corrections: Size) -> Text {
  claim result == reservation_key(order, replacement.original, replacement.generation, corrections)

  first = "{order}:{replacement.original}.{replacement.generation}"
  if corrections == 0 { first } else { "{first}:{corrections}" }
}

// `settlement` is its position among the order's.
pub fn of_payout(order: Id, settlement: Size, payment: Id) -> Text {
  claim result == payout_key(order, settlement, payment)

  "{order}:{settlement + 1}:{payment}"
}

// ## What the keys promise
// An id has no colon or dot, so a key can be taken apart again in only one way.

pub spec fn reservation_key(order: Id, original: Id, generation: Int, corrections: Int) -> [u8] {
  number = signed_decimal(generation)
  numbers = if corrections == 0 { number } else { number + [':'] + signed_decimal(corrections) }
  order.bytes + [':'] + (original.bytes + ['.'] + numbers)
}

pub spec fn payout_key(order: Id, settlement: Int, payment: Id) -> [u8] {
  order.bytes + [':'] + (signed_decimal(settlement + 1) + [':'] + payment.bytes)
}

// Both servers take keys of up to this many characters.
const max_size = 255

// However many returns, exchanges and corrections the order has, the servers take all its keys.
pub spec fn all_fit(sale: Sale) -> Bool {
  every one: Size {
    every other: Size {
      (every pair in sale.pairs {
        reservation_key(sale.id, pair.tag, one, other).size <= max_size
      })
        and every payment in sale.payments { payout_key(sale.id, one, payment.id).size <= max_size }
    }
  }
}

pub proof fn different_reservations_have_different_keys(
  order: Id,
  tag: Tag,
  corrections: Size,
  other_order: Id,
  other_tag: Tag,
  other_corrections: Size,
) {
  require reservation_key(order, tag.original, tag.generation, corrections)
    == reservation_key(other_order, other_tag.original, other_tag.generation, other_corrections)
  claim order == other_order and tag == other_tag and corrections == other_corrections
}

pub proof fn no_reservation_has_a_payouts_key(
  order: Id,
  tag: Tag,
  corrections: Size,
  other_order: Id,
  settlement: Size,
  payment: Id,
) {
  claim reservation_key(order, tag.original, tag.generation, corrections)
    != payout_key(other_order, settlement, payment)
}

pub proof fn different_payouts_have_different_keys(
  order: Id,
  settlement: Size,
  payment: Id,
  other_order: Id,
  other_settlement: Size,
  other_payment: Id,
) {
  require payout_key(order, settlement, payment)
    == payout_key(other_order, other_settlement, other_payment)
  claim order == other_order and settlement == other_settlement and payment == other_payment
}
