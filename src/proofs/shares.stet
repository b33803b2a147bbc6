part of shares

// Both a payment's part of an amount and the rest of it grow with the amount, and both fit.
proof fn proportion_grows(less: Int, more: Int, paid: Int, all_paid: Int) {
  require 0 <= less <= more <= all_paid, 0 <= paid <= all_paid
  claim 0
    <= exact_proportion(less, paid, all_paid)
    <= exact_proportion(more, paid, all_paid)
    <= paid
  claim 0
    <= less - exact_proportion(less, paid, all_paid)
    <= more - exact_proportion(more, paid, all_paid)
    <= all_paid - paid
}

// A cent more in the base adds a cent to the topped-up total, or nothing. So no total is skipped.
proof fn total_grows(less: Int, more: Int, paid: [Cents], had: [Int]) {
  require 0 <= less <= more <= paid.sum(), had.size == paid.size
  claim 0 <= topped_up_total(more, paid, had) - topped_up_total(less, paid, had) <= more - less
  claim every at in 0..paid.size {
    0
      <= max(had[at], usual_share(more, paid, at)) - max(had[at], usual_share(less, paid, at))
      <= topped_up_total(more, paid, had) - topped_up_total(less, paid, had)
  }

  if paid.size > 0 {
    proportion_grows(less, more, paid[0], paid.sum())
    total_grows(
      less - exact_proportion(less, paid[0], paid.sum()),
      more - exact_proportion(more, paid[0], paid.sum()),
      paid[1..],
      had[1..],
    )
  }
}

proof fn total_is_bounded(base: Int, paid: [Cents], had: [Int]) {
  require 0 <= base <= paid.sum(), had.size == paid.size, every cents in had { cents >= 0 }
  claim topped_up_total(0, paid, had) == had.sum() and topped_up_total(base, paid, had) >= base
  claim every at in 0..paid.size { usual_share(0, paid, at) == 0 }

  if paid.size > 0 {
    total_is_bounded(base - exact_proportion(base, paid[0], paid.sum()), paid[1..], had[1..])
  }
}

proof fn total_adds_up_the_shares(base: Int, paid: [Cents], had: [Int], got: [Int]) {
  require had.size == paid.size, got.size == paid.size
  require every at in 0..paid.size { got[at] == max(had[at], usual_share(base, paid, at)) }
  claim got.sum() == topped_up_total(base, paid, had)

  if paid.size > 0 {
    total_adds_up_the_shares(
      base - exact_proportion(base, paid[0], paid.sum()),
      paid[1..],
      had[1..],
      got[1..],
    )
  }
}

proof fn the_even_base_is_right(most: Int, due: Int, paid: [Cents], had: [Int]) {
  require 0 <= most <= paid.sum(), had.size == paid.size
  require topped_up_total(0, paid, had) <= due <= topped_up_total(most, paid, had)
  claim 0 <= even_base(most, due, paid, had) <= most
  claim topped_up_total(even_base(most, due, paid, had), paid, had) == due

  if topped_up_total(most, paid, had) > due {
    total_grows(most - 1, most, paid, had)
    the_even_base_is_right(most - 1, due, paid, had)
  }
}

proof fn any_right_base_will_do(base: Int, due: Int, paid: [Cents], had: [Int], at: Int) {
  require 0 <= base <= paid.sum(), had.size == paid.size, every cents in had { cents >= 0 }
  require topped_up_total(base, paid, had) == due, due <= paid.sum(), 0 <= at < paid.size
  claim even_share(due, paid, had, at) == max(had[at], usual_share(base, paid, at))

  total_is_bounded(base, paid, had)
  total_is_bounded(due, paid, had)
  total_grows(0, base, paid, had)
  the_even_base_is_right(due, due, paid, had)
  found = even_base(due, due, paid, had)
  total_grows(min(base, found), max(base, found), paid, had)
}

proof fn even_shares_fit(due: Int, paid: [Cents], had: [Int], at: Int) {
  require fits(due, paid, had), 0 <= at < paid.size
  claim had[at] <= even_share(due, paid, had, at) <= paid[at]
  claim if due == had.sum() { even_share(due, paid, had, at) == had[at] }

  total_is_bounded(due, paid, had)
  the_even_base_is_right(due, due, paid, had)
  base = even_base(due, due, paid, had)
  shares_grow_within_paid(base, base, paid, at)
  total_grows(0, base, paid, had)
}

proof fn even_shares_add_up(due: Int, paid: [Cents], had: [Int], got: [Int]) {
  require fits(due, paid, had), got.size == paid.size
  require every at in 0..paid.size { got[at] == even_share(due, paid, had, at) }
  claim got.sum() == due

  total_is_bounded(due, paid, had)
  the_even_base_is_right(due, due, paid, had)
  total_adds_up_the_shares(even_base(due, due, paid, had), paid, had, got)
}

proof fn two_even_splits_are_as_one(
  less: Int,
  more: Int,
  paid: [Cents],
  had: [Int],
  got: [Int],
  at: Int,
) {
  require fits(less, paid, had),
    less <= more <= paid.sum(),
    got.size == paid.size,
    0 <= at < paid.size
  require every other in 0..paid.size { got[other] == even_share(less, paid, had, other) }
  claim even_share(more, paid, got, at) == even_share(more, paid, had, at)

  total_is_bounded(less, paid, had)
  total_is_bounded(more, paid, had)
  the_even_base_is_right(less, less, paid, had)
  the_even_base_is_right(more, more, paid, had)
  first = even_base(less, less, paid, had)
  second = even_base(more, more, paid, had)
  base = max(first, second)
  total_grows(second, base, paid, had)

  // The larger sum would give each payment at least what it has got anyway.
  total_grows(first, base, paid, had)
  ends = range_list(0, paid.size).map(other => max(had[other], usual_share(base, paid, other)))
  total_adds_up_the_shares(base, paid, had, ends)
  total_adds_up_the_shares(base, paid, got, ends)
  any_right_base_will_do(base, more, paid, got, at)
}

proof fn none_is_ahead(due: Int, paid: [Cents], had: [Int]) {
  require 0 <= due <= paid.sum(), had.size == paid.size
  require every at in 0..paid.size { had[at] <= usual_share(due, paid, at) }
  claim topped_up_total(due, paid, had) == due

  if paid.size > 0 {
    first = exact_proportion(due, paid[0], paid.sum())
    none_is_ahead(due - first, paid[1..], had[1..])
  }
}
