// Spreads a refund over an order's payments, in proportion to what each paid, unless the customer
// has chosen one of them.
//
// It's always the order's whole refund so far that's spread, and a payment is sent what its share
// has grown by. So no share may shrink as the refund grows, which rules out the usual trick of
// giving the odd cents to the largest remainders.
part proofs/shares

import ./money { Cents }

// Returns each payment's share of `refund`, which includes what they've each `had` already. The
// chosen payment gets all that's new, up to what it paid, and the others share the rest.
pub fn allot(refund: Cents, paid: [Cents], had: [Cents], chosen: Size?) -> List<Cents> {
  require had.size == paid.size, had.sum() <= refund <= paid.sum()
  claim result.size == paid.size
  claim every payment in 0..paid.size {
    result[payment] == allotment(refund, paid, had, chosen, payment)
  }

  claim result.sum() == refund

  at = chosen else return spread(refund, paid, had)
  var others_paid = copy paid, others_had = copy had
  others_paid[at] = 0
  others_had[at] = 0

  part = min(refund - others_had.sum(), paid[at])
  var shares = spread(refund - part, others_paid, others_had)
  shares[at] = part
  shares
}

fn spread(refund: Cents, paid: [Cents], had: [Cents]) -> List<Cents> {
  require had.size == paid.size, had.sum() <= refund <= paid.sum()
  claim result.size == paid.size
  claim every at in 0..paid.size { result[at] == share_after(refund, paid, had, at) }
  claim result.sum() == refund

  var shares = List<Cents>(), refund_left = refund
  var paid_left: Int = paid.sum(), had_later: Int = had.sum()
  for at, cents in paid {
    // A payment that was once chosen may have had more than its proportion, and it keeps that.
    had_later -= had[at]
    part = proportion(refund_left, cents, paid_left).clamp(had[at], refund_left - had_later)
    shares.push(part)
    refund_left -= part
    paid_left -= cents
  }

  shares
}

fn proportion(refund: Cents, paid: Cents, total: Int) -> Cents {
  require refund <= total, paid <= total
  claim result == exact_proportion(refund, paid, total)

  if total == 0 { return 0 }
  refund.mul_div(paid, total, :floor) else never
}

// ## What the shares promise

// The first payment takes its proportion, rounded down, and the others share what's left in the
// same way.
pub spec fn share(refund: Int, paid: [Cents], at: Int) -> Int {
  if paid.size == 0 { return 0 }
  first = exact_proportion(refund, paid[0], paid.sum())
  if at <= 0 { first } else { share(refund - first, paid[1..], at - 1) }
}

// The same, as nearly as it can be without taking back what any payment has had.
spec fn share_after(refund: Int, paid: [Cents], had: [Int], at: Int) -> Int {
  if paid.size == 0 or had.size == 0 { return 0 }
  first = first_share(refund, paid, had)
  if at <= 0 { first } else { share_after(refund - first, paid[1..], had[1..], at - 1) }
}

spec fn first_share(refund: Int, paid: [Cents], had: [Int]) -> Int {
  require paid.size > 0, had.size > 0

  max(had[0], min(exact_proportion(refund, paid[0], paid.sum()), refund - had[1..].sum()))
}

// The chosen payment is filled first. The others share the rest as if it had paid nothing.
pub spec fn allotment(refund: Int, paid: [Cents], had: [Int], chosen: Size?, at: Int) -> Int {
  if chosen is some(first) and first < paid.size and first < had.size {
    part = min(had[first] + refund - had.sum(), paid[first])
    if at == first { return part }
    return share_after(refund - part, paid.with_item_at(first, 0), had.with_item_at(first, 0), at)
  }

  share_after(refund, paid, had, at)
}

spec fn exact_proportion(refund: Int, paid: Int, total: Int) -> Int {
  if total <= 0 { 0 } else { refund * paid / total }
}

// A larger refund never gives a payment less, and none gives it more than it paid.
pub proof fn shares_grow_within_paid(less: Int, more: Int, paid: [Cents], at: Int) {
  require 0 <= less <= more <= paid.sum(), 0 <= at < paid.size
  claim 0 <= share(less, paid, at) <= share(more, paid, at) <= paid[at]

  total = paid.sum()

  // What's left for the later payments grows too, so the same argument holds for them.
  proportion_grows(less, more, paid[0], total)
  if at > 0 {
    shares_grow_within_paid(
      less - exact_proportion(less, paid[0], total),
      more - exact_proportion(more, paid[0], total),
      paid[1..],
      at - 1,
    )
  }
}

pub proof fn shares_add_up(refund: Int, paid: [Cents]) {
  require 0 <= refund <= paid.sum()
  claim range_list(0, paid.size).sum(at => share(refund, paid, at)) == refund

  if paid.size > 0 {
    rest = refund - exact_proportion(refund, paid[0], paid.sum())
    shares_add_up(rest, paid[1..])
    later_shares_add_up(refund, rest, paid, paid.size - 1)
  }
}

pub proof fn no_refund_has_no_shares(paid: [Cents], at: Int) { claim share(0, paid, at) == 0 }
