// The idempotency keys of calls. A server acts only once on each key, so a call needs the same one
// in every run, and one that no other call has.
//
// A key is made only of things that never change. Saved accounts and the servers both remember
// them, so a key that's spelled differently would have its call carried out again.
import ./orders { Id }
import ./scans { Tag }

// `replacement` is the tag that the reserved pair will have.
pub fn of_reservation(order: Id, replacement: Tag) -> Text {
  claim result == reservation_key(order, replacement.original, replacement.generation)

  "{order}:{replacement.original}.{replacement.generation}"
}

// `settlement` is its position among the order's.
pub fn of_payout(order: Id, settlement: Size, payment: Id) -> Text {
  claim result == payout_key(order, settlement, payment)

  "{order}:{settlement + 1}:{payment}"
}

// ## What the keys promise
// An id has no colon or dot, so a key can be taken apart again in only one way.

pub spec fn reservation_key(order: Id, original: Id, generation: Int) -> [u8] {
  order.bytes + [':'] + (original.bytes + ['.'] + signed_decimal(generation))
}

pub spec fn payout_key(order: Id, settlement: Int, payment: Id) -> [u8] {
  order.bytes + [':'] + (signed_decimal(settlement + 1) + [':'] + payment.bytes)
}

pub proof fn different_reservations_have_different_keys(
  order: Id,
  tag: Tag,
  other_order: Id,
  other_tag: Tag,
) {
  require reservation_key(order, tag.original, tag.generation)
    == reservation_key(other_order, other_tag.original, other_tag.generation)
  claim order == other_order and tag == other_tag
}

pub proof fn different_payouts_have_different_keys(
  order: Id,
  settlement: Size,
  payment: Id,
  other_order: Id,
  other_settlement: Size,
  other_payment: Id,
) {
  require payout_key(order, settlement, payment)
    == payout_key(other_order, other_settlement, other_payment)
  claim order == other_order and settlement == other_settlement and payment == other_payment
}
