// The idempotency keys of calls. A server acts only once on each key, so a call needs the same one
// in every run, and one that no other call has.
//
// A key is made only of things that never change. Saved accounts and the servers both remember
// them, so a key that's spelled differently would have its call carried out again.
part proofs/keys

import ./orders { Id }
import ./scans { Tag }

// `replacement` is the tag that the reserved pair will have.
pub fn of_reservation(order: Id, replacement: Tag) -> Text {
  claim result == reservation_key(order, replacement.original, replacement.generation)

  "{order}:{replacement.original}.{replacement.generation}"
}

// `settlement` is its position among the order's.
pub fn of_payout(order: Id, settlement: Size, payment: Id) -> Text {
  claim result == payout_key(order, settlement, payment)

  "{order}:{settlement + 1}:{payment}"
}

// ## What the keys promise

pub spec fn reservation_key(order: Id, original: Id, generation: Int) -> [u8] {
  order.bytes + [':'] + (original.bytes + ['.'] + signed_decimal(generation))
}

pub spec fn payout_key(order: Id, settlement: Int, payment: Id) -> [u8] {
  order.bytes + [':'] + (signed_decimal(settlement + 1) + [':'] + payment.bytes)
}

pub proof fn different_reservations_have_different_keys(
  order: Id,
  tag: Tag,
  other_order: Id,
  other_tag: Tag,
) {
  require reservation_key(order, tag.original, tag.generation)
    == reservation_key(other_order, other_tag.original, other_tag.generation)
  claim order == other_order and tag == other_tag

  has_no_separator(order)
  has_no_separator(other_order)
  has_no_separator(tag.original)
  has_no_separator(other_tag.original)
  same_parts(
    order.bytes,
    tag.original.bytes + ['.'] + signed_decimal(tag.generation),
    other_order.bytes,
    other_tag.original.bytes + ['.'] + signed_decimal(other_tag.generation),
    ':',
  )
  same_parts(
    tag.original.bytes,
    signed_decimal(tag.generation),
    other_tag.original.bytes,
    signed_decimal(other_tag.generation),
    '.',
  )
  distinct_ints_print_differently(tag.generation, other_tag.generation)
}

pub proof fn different_payouts_have_different_keys(
  order: Id,
  settlement: Size,
  payment: Id,
  other_order: Id,
  other_settlement: Size,
  other_payment: Id,
) {
  require payout_key(order, settlement, payment)
    == payout_key(other_order, other_settlement, other_payment)
  claim order == other_order and settlement == other_settlement and payment == other_payment

  has_no_separator(order)
  has_no_separator(other_order)
  number = signed_decimal(settlement + 1)
  other_number = signed_decimal(other_settlement + 1)
  same_parts(
    order.bytes,
    number + [':'] + payment.bytes,
    other_order.bytes,
    other_number + [':'] + other_payment.bytes,
    ':',
  )
  same_parts(number, payment.bytes, other_number, other_payment.bytes, ':')
  distinct_ints_print_differently(settlement + 1, other_settlement + 1)
}
