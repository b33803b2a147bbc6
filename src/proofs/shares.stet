part of shares

// Both a payment's part of a refund and the rest of it grow with the refund, and both fit.
proof fn proportion_grows(less: Int, more: Int, paid: Int, total: Int) {
  require 0 <= less <= more <= total, 0 <= paid <= total
  claim 0 <= exact_proportion(less, paid, total) <= exact_proportion(more, paid, total) <= paid
  claim 0
    <= less - exact_proportion(less, paid, total)
    <= more - exact_proportion(more, paid, total)
    <= total - paid
}

// A cent more in the sum adds a cent to the total, or nothing. So no total is skipped.
proof fn total_grows(less: Int, more: Int, paid: [Cents], had: [Int]) {
  require 0 <= less <= more <= paid.sum(), had.size == paid.size
  claim 0 <= total_with(more, paid, had) - total_with(less, paid, had) <= more - less
  claim every at in 0..paid.size {
    0
      <= max(had[at], share(more, paid, at)) - max(had[at], share(less, paid, at))
      <= total_with(more, paid, had) - total_with(less, paid, had)
  }

  if paid.size > 0 {
    proportion_grows(less, more, paid[0], paid.sum())
    total_grows(
      less - exact_proportion(less, paid[0], paid.sum()),
      more - exact_proportion(more, paid[0], paid.sum()),
      paid[1..],
      had[1..],
    )
  }
}

proof fn total_is_bounded(sum: Int, paid: [Cents], had: [Int]) {
  require 0 <= sum <= paid.sum(), had.size == paid.size, every cents in had { cents >= 0 }
  claim total_with(0, paid, had) == had.sum() and total_with(sum, paid, had) >= sum
  claim every at in 0..paid.size { share(0, paid, at) == 0 }

  if paid.size > 0 {
    total_is_bounded(sum - exact_proportion(sum, paid[0], paid.sum()), paid[1..], had[1..])
  }
}

proof fn total_is_a_sum(sum: Int, paid: [Cents], had: [Int], got: [Int]) {
  require had.size == paid.size, got.size == paid.size
  require every at in 0..paid.size { got[at] == max(had[at], share(sum, paid, at)) }
  claim got.sum() == total_with(sum, paid, had)

  if paid.size > 0 {
    total_is_a_sum(sum - exact_proportion(sum, paid[0], paid.sum()), paid[1..], had[1..], got[1..])
  }
}

proof fn a_sum_is_right(most: Int, refund: Int, paid: [Cents], had: [Int]) {
  require 0 <= most <= paid.sum(), had.size == paid.size
  require total_with(0, paid, had) <= refund <= total_with(most, paid, had)
  claim 0 <= right_sum(most, refund, paid, had) <= most
  claim total_with(right_sum(most, refund, paid, had), paid, had) == refund

  if total_with(most, paid, had) > refund {
    total_grows(most - 1, most, paid, had)
    a_sum_is_right(most - 1, refund, paid, had)
  }
}

proof fn any_right_sum_will_do(sum: Int, refund: Int, paid: [Cents], had: [Int], at: Int) {
  require 0 <= sum <= paid.sum(), had.size == paid.size, every cents in had { cents >= 0 }
  require total_with(sum, paid, had) == refund, refund <= paid.sum(), 0 <= at < paid.size
  claim share_after(refund, paid, had, at) == max(had[at], share(sum, paid, at))

  total_is_bounded(sum, paid, had)
  total_is_bounded(refund, paid, had)
  total_grows(0, sum, paid, had)
  a_sum_is_right(refund, refund, paid, had)
  found = right_sum(refund, refund, paid, had)
  total_grows(min(sum, found), max(sum, found), paid, had)
}

proof fn shares_after_fit(refund: Int, paid: [Cents], had: [Int], at: Int) {
  require fits(refund, paid, had), 0 <= at < paid.size
  claim had[at] <= share_after(refund, paid, had, at) <= paid[at]
  claim if refund == had.sum() { share_after(refund, paid, had, at) == had[at] }

  total_is_bounded(refund, paid, had)
  a_sum_is_right(refund, refund, paid, had)
  sum = right_sum(refund, refund, paid, had)
  shares_grow_within_paid(sum, sum, paid, at)
  total_grows(0, sum, paid, had)
}

proof fn shares_after_add_up(refund: Int, paid: [Cents], had: [Int], got: [Int]) {
  require fits(refund, paid, had), got.size == paid.size
  require every at in 0..paid.size { got[at] == share_after(refund, paid, had, at) }
  claim got.sum() == refund

  total_is_bounded(refund, paid, had)
  a_sum_is_right(refund, refund, paid, had)
  total_is_a_sum(right_sum(refund, refund, paid, had), paid, had, got)
}

proof fn two_spreads_are_as_one(
  less: Int,
  more: Int,
  paid: [Cents],
  had: [Int],
  got: [Int],
  at: Int,
) {
  require fits(less, paid, had),
    less <= more <= paid.sum(),
    got.size == paid.size,
    0 <= at < paid.size
  require every other in 0..paid.size { got[other] == share_after(less, paid, had, other) }
  claim share_after(more, paid, got, at) == share_after(more, paid, had, at)

  total_is_bounded(less, paid, had)
  total_is_bounded(more, paid, had)
  a_sum_is_right(less, less, paid, had)
  a_sum_is_right(more, more, paid, had)
  first = right_sum(less, less, paid, had)
  second = right_sum(more, more, paid, had)
  sum = max(first, second)
  total_grows(second, sum, paid, had)

  // The larger sum would give each payment at least what it has got anyway.
  total_grows(first, sum, paid, had)
  ends = range_list(0, paid.size).map(other => max(had[other], share(sum, paid, other)))
  total_is_a_sum(sum, paid, had, ends)
  total_is_a_sum(sum, paid, got, ends)
  any_right_sum_will_do(sum, more, paid, got, at)
}

proof fn none_is_ahead(refund: Int, paid: [Cents], had: [Int]) {
  require 0 <= refund <= paid.sum(), had.size == paid.size
  require every at in 0..paid.size { had[at] <= share(refund, paid, at) }
  claim total_with(refund, paid, had) == refund

  if paid.size > 0 {
    first = exact_proportion(refund, paid[0], paid.sum())
    none_is_ahead(refund - first, paid[1..], had[1..])
  }
}
