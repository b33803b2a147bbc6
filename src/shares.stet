// Spreads a refund over an order's payments, in proportion to what each paid.
//
// It's always the order's whole refund so far that's spread, and a payment is sent what its share
// has grown by. So no share may shrink as the refund grows, which rules out the usual trick of
// giving the odd cents to the largest remainders.
part proofs/shares

import ./money { Cents }

pub fn spread(refund: Cents, paid: [Cents]) -> List<Cents> {
  require refund <= paid.sum()
  claim result.size == paid.size
  claim every at in 0..paid.size { result[at] == share(refund, paid, at) }
  claim result.sum() == refund

  var shares = List<Cents>(), refund_left = refund, paid_left: Int = paid.sum()
  for at, cents in paid {
    invariant shares.size == at and paid_left == paid[at..].sum() and refund_left <= paid_left
    invariant shares.sum() + refund_left == refund
    invariant every done in 0..at { shares[done] == share(refund, paid, done) }
    invariant every later in at..paid.size {
      share(refund, paid, later) == share(refund_left, paid[at..], later - at)
    }

    part = proportion(refund_left, cents, paid_left)
    shares.push(part)
    refund_left -= part
    paid_left -= cents
  }

  shares
}

fn proportion(refund: Cents, paid: Cents, total: Int) -> Cents {
  require refund <= total, paid <= total
  claim result == exact_proportion(refund, paid, total)

  if total == 0 { return 0 }
  refund.mul_div(paid, total, :floor) else never
}

// ## What the shares promise

// The first payment takes its proportion, rounded down, and the others share what's left in the
// same way.
pub spec fn share(refund: Int, paid: [Cents], at: Int) -> Int {
  if paid.size == 0 { return 0 }
  first = exact_proportion(refund, paid[0], paid.sum())
  if at <= 0 { first } else { share(refund - first, paid[1..], at - 1) }
}

spec fn exact_proportion(refund: Int, paid: Int, total: Int) -> Int {
  if total <= 0 { 0 } else { refund * paid / total }
}

// A larger refund never gives a payment less, and none gives it more than it paid.
pub proof fn shares_grow_within_paid(less: Int, more: Int, paid: [Cents], at: Int) {
  require 0 <= less <= more <= paid.sum(), 0 <= at < paid.size
  claim 0 <= share(less, paid, at) <= share(more, paid, at) <= paid[at]

  total = paid.sum()

  // What's left for the later payments grows too, so the same argument holds for them.
  proportion_grows(less, more, paid[0], total)
  if at > 0 {
    shares_grow_within_paid(
      less - exact_proportion(less, paid[0], total),
      more - exact_proportion(more, paid[0], total),
      paid[1..],
      at - 1,
    )
  }
}

pub proof fn shares_add_up(refund: Int, paid: [Cents]) {
  require 0 <= refund <= paid.sum()
  claim range_list(0, paid.size).sum(at => share(refund, paid, at)) == refund

  if paid.size > 0 {
    rest = refund - exact_proportion(refund, paid[0], paid.sum())
    shares_add_up(rest, paid[1..])
    later_shares_add_up(refund, rest, paid, paid.size - 1)
  }
}

pub proof fn no_refund_has_no_shares(paid: [Cents], at: Int) { claim share(0, paid, at) == 0 }
