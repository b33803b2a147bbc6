// Spreads a refund over an order's payments, in proportion to what each paid, unless the customer
// has chosen one of them.
//
// It's always the order's whole refund so far that's spread, and a payment is sent what its share
// has grown by. So no share may shrink as the refund grows, which rules out the usual trick of
// giving the odd cents to the largest remainders.
part proofs/shares

import ./money { Cents }

// Returns each payment's share of `refund`, which includes what they've each `had` already. The
// chosen payment gets all that's new, up to what it paid, and the others share the rest.
pub fn allot(refund: Cents, paid: [Cents], had: [Cents], chosen: Size?) -> List<Cents> {
  require had.size == paid.size, had.sum() <= refund <= paid.sum()
  claim result.size == paid.size
  claim every payment in 0..paid.size {
    result[payment] == allotment(refund, paid, had, chosen, payment)
  }

  at = chosen else return spread(refund, paid, had)
  var others_paid = copy paid, others_had = copy had
  others_paid[at] = 0
  others_had[at] = 0

  part = min(refund - others_had.sum(), paid[at])
  var shares = spread(refund - part, others_paid, others_had)
  shares[at] = part
  shares
}

// Each payment gets its share of one sum, or keeps what it has had if that's more, as one that was
// once chosen may have. This looks for a sum that makes the total right.
fn spread(refund: Cents, paid: [Cents], had: [Cents]) -> List<Cents> {
  require had.size == paid.size, had.sum() <= refund <= paid.sum()
  claim result.size == paid.size
  claim every at in 0..paid.size { result[at] == share_after(refund, paid, had, at) }
  claim terminates

  // Usually there's nothing new to share, or else no payment is ahead of its share.
  var sum: Cents = if refund == had.sum() { 0 } else { refund }
  var low: Cents = 0, high = refund
  proof total_is_bounded(refund, paid, had)
  loop {
    invariant low <= sum <= high <= refund
    invariant total_with(low, paid, had) <= refund <= total_with(high, paid, had)
    decreases high - low

    shares = spread_sum(sum, paid, had)
    total: Int = shares.sum()
    if total == refund {
      prove every at in 0..paid.size { shares[at] == share_after(refund, paid, had, at) } by {
        any_right_sum_will_do(sum, refund, paid, had, at)
      }

      return shares
    }

    if total < refund {
      proof total_grows(sum, sum + 1, paid, had)
      low = sum + 1
    } else {
      proof total_grows(sum - 1, sum, paid, had)
      high = sum - 1
    }

    sum = (low + high) / 2
  }
}

fn spread_sum(sum: Cents, paid: [Cents], had: [Cents]) -> List<Cents> {
  require had.size == paid.size, sum <= paid.sum()
  claim result.size == paid.size and result.sum() == total_with(sum, paid, had)
  claim every at in 0..paid.size { result[at] == max(had[at], share(sum, paid, at)) }

  var shares = List<Cents>(), sum_left = sum, paid_left: Int = paid.sum()
  for at, cents in paid {
    invariant shares.size == at and paid_left == paid[at..].sum()
    invariant shares.sum() + total_with(sum_left, paid[at..], had[at..])
      == total_with(sum, paid, had)
    invariant every done in 0..at { shares[done] == max(had[done], share(sum, paid, done)) }
    invariant every later in at..paid.size {
      share(sum, paid, later) == share(sum_left, paid[at..], later - at)
    }

    part = proportion(sum_left, cents, paid_left)
    shares.push(max(had[at], part))
    sum_left -= part
    paid_left -= cents
  }

  shares
}

fn proportion(refund: Cents, paid: Cents, total: Int) -> Cents {
  require refund <= total, paid <= total
  claim result == exact_proportion(refund, paid, total)

  if total == 0 { return 0 }
  refund.mul_div(paid, total, :floor) else never
}

// ## What the shares promise

// The first payment takes its proportion, rounded down, and the others share what's left in the
// same way.
pub spec fn share(refund: Int, paid: [Cents], at: Int) -> Int {
  if paid.size == 0 { return 0 }
  first = exact_proportion(refund, paid[0], paid.sum())
  if at <= 0 { first } else { share(refund - first, paid[1..], at - 1) }
}

// What the payments come to, if each has its share of `sum`, or what it has had if that's more.
spec fn total_with(sum: Int, paid: [Cents], had: [Int]) -> Int {
  if paid.size == 0 or had.size == 0 { return 0 }
  first = exact_proportion(sum, paid[0], paid.sum())
  max(had[0], first) + total_with(sum - first, paid[1..], had[1..])
}

// The largest sum, up to `most`, with which they come to no more than the refund.
spec fn right_sum(most: Int, refund: Int, paid: [Cents], had: [Int]) -> Int {
  if most <= 0 or total_with(most, paid, had) <= refund { return most }
  right_sum(most - 1, refund, paid, had)
}

spec fn share_after(refund: Int, paid: [Cents], had: [Int], at: Int) -> Int {
  max(had.get(at) else 0, share(right_sum(refund, refund, paid, had), paid, at))
}

// The chosen payment is filled first. The others share the rest as if it had paid nothing.
pub spec fn allotment(refund: Int, paid: [Cents], had: [Int], chosen: Size?, at: Int) -> Int {
  if chosen is some(first) and first < paid.size and first < had.size {
    part = chosen_share(refund, paid, had, first)
    if at == first { return part }
    return share_after(refund - part, paid.with_item_at(first, 0), had.with_item_at(first, 0), at)
  }

  share_after(refund, paid, had, at)
}

spec fn chosen_share(refund: Int, paid: [Cents], had: [Int], chosen: Size) -> Int {
  require chosen < paid.size, chosen < had.size

  min(had[chosen] + refund - had.sum(), paid[chosen])
}

spec fn exact_proportion(refund: Int, paid: Int, total: Int) -> Int {
  if total <= 0 { 0 } else { refund * paid / total }
}

// A larger refund never gives a payment less, and none gives it more than it paid.
pub proof fn shares_grow_within_paid(less: Int, more: Int, paid: [Cents], at: Int) {
  require 0 <= less <= more <= paid.sum(), 0 <= at < paid.size
  claim 0 <= share(less, paid, at) <= share(more, paid, at) <= paid[at]

  total = paid.sum()

  // What's left for the later payments grows too, so the same argument holds for them.
  proportion_grows(less, more, paid[0], total)
  if at > 0 {
    shares_grow_within_paid(
      less - exact_proportion(less, paid[0], total),
      more - exact_proportion(more, paid[0], total),
      paid[1..],
      at - 1,
    )
  }
}

// No payment has had more than it paid, and the refund covers what they've had.
pub spec fn fits(refund: Int, paid: [Cents], had: [Int]) -> Bool {
  had.size == paid.size
    and had.sum() <= refund <= paid.sum()
    and every at in 0..paid.size { 0 <= had[at] <= paid[at] }
}

// Whatever is chosen, no payment loses what it has had or gets more than it paid.
pub proof fn allotments_fit(refund: Int, paid: [Cents], had: [Int], chosen: Size?, at: Int) {
  require fits(refund, paid, had), 0 <= at < paid.size
  claim had[at] <= allotment(refund, paid, had, chosen, at) <= paid[at]
  claim if refund == had.sum() { allotment(refund, paid, had, chosen, at) == had[at] }

  if chosen is some(first) and first < paid.size {
    rest = refund - chosen_share(refund, paid, had, first)
    shares_after_fit(rest, paid.with_item_at(first, 0), had.with_item_at(first, 0), at)
  } else {
    shares_after_fit(refund, paid, had, at)
  }
}

// Whatever is chosen, every cent goes somewhere.
pub proof fn allotments_add_up(refund: Int, paid: [Cents], had: [Int], chosen: Size?, got: [Int]) {
  require fits(refund, paid, had), got.size == paid.size
  require every at in 0..paid.size { got[at] == allotment(refund, paid, had, chosen, at) }
  claim got.sum() == refund

  if chosen is some(first) and first < paid.size {
    rest = refund - chosen_share(refund, paid, had, first)
    others_paid = paid.with_item_at(first, 0)
    others_had = had.with_item_at(first, 0)
    shares_after_fit(rest, others_paid, others_had, first)
    shares_after_add_up(rest, others_paid, others_had, got.with_item_at(first, 0))
  } else {
    shares_after_add_up(refund, paid, had, got)
  }
}

// Under one choice, it makes no difference if part of a refund is allotted first.
pub proof fn two_allotments_are_as_one(
  less: Int,
  more: Int,
  paid: [Cents],
  had: [Int],
  chosen: Size?,
  got: [Int],
  at: Int,
) {
  require fits(less, paid, had),
    less <= more <= paid.sum(),
    got.size == paid.size,
    0 <= at < paid.size
  require every other in 0..paid.size { got[other] == allotment(less, paid, had, chosen, other) }
  claim allotment(more, paid, got, chosen, at) == allotment(more, paid, had, chosen, at)

  if chosen is some(first) and first < paid.size {
    less_rest = less - chosen_share(less, paid, had, first)
    more_rest = more - chosen_share(more, paid, had, first)
    others_paid = paid.with_item_at(first, 0)
    others_had = had.with_item_at(first, 0)
    allotments_add_up(less, paid, had, chosen, got)
    shares_after_fit(less_rest, others_paid, others_had, first)
    two_spreads_are_as_one(
      less_rest,
      more_rest,
      others_paid,
      others_had,
      got.with_item_at(first, 0),
      at,
    )
  } else {
    two_spreads_are_as_one(less, more, paid, had, got, at)
  }
}

// If no payment is chosen, and none is ahead of its proportion, each gets just its share.
pub proof fn no_choice_gives_each_its_share(refund: Int, paid: [Cents], had: [Int], at: Int) {
  require 0 <= refund <= paid.sum(), had.size == paid.size, 0 <= at < paid.size
  require every other in 0..paid.size { had[other] <= share(refund, paid, other) }
  claim allotment(refund, paid, had, none, at) == share(refund, paid, at)

  none_is_ahead(refund, paid, had)
}
