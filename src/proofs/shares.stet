part of shares

// Both a payment's part of a refund and the rest of it grow with the refund, and both fit.
proof fn proportion_grows(less: Int, more: Int, paid: Int, total: Int) {
  require 0 <= less <= more <= total, 0 <= paid <= total
  claim 0 <= exact_proportion(less, paid, total) <= exact_proportion(more, paid, total) <= paid
  claim 0
    <= less - exact_proportion(less, paid, total)
    <= more - exact_proportion(more, paid, total)
    <= total - paid
}

proof fn totals_fit(paid: [Cents], had: [Int]) {
  require had.size == paid.size, every at in 0..paid.size { 0 <= had[at] <= paid[at] }
  claim 0 <= had.sum() <= paid.sum()

  if paid.size > 0 { totals_fit(paid[1..], had[1..]) }
}

proof fn shares_after_fit(refund: Int, paid: [Cents], had: [Int], at: Int) {
  require fits(refund, paid, had), 0 <= at < paid.size
  claim had[at] <= share_after(refund, paid, had, at) <= paid[at]
  claim if refund == had.sum() { share_after(refund, paid, had, at) == had[at] }

  if at > 0 {
    shares_after_fit(refund - first_share(refund, paid, had), paid[1..], had[1..], at - 1)
  }
}

proof fn shares_after_add_up(refund: Int, paid: [Cents], had: [Int], got: [Int]) {
  require fits(refund, paid, had), got.size == paid.size
  require every at in 0..paid.size { got[at] == share_after(refund, paid, had, at) }
  claim got.sum() == refund

  if paid.size > 0 {
    shares_after_add_up(refund - first_share(refund, paid, had), paid[1..], had[1..], got[1..])
  }
}

proof fn two_spreads_are_as_one(
  less: Int,
  more: Int,
  paid: [Cents],
  had: [Int],
  got: [Int],
  at: Int,
) {
  require fits(less, paid, had),
    less <= more <= paid.sum(),
    got.size == paid.size,
    0 <= at < paid.size
  require every other in 0..paid.size { got[other] == share_after(less, paid, had, other) }
  claim share_after(more, paid, got, at) == share_after(more, paid, had, at)

  totals_fit(paid, had)
  shares_after_add_up(less, paid, had, got)
  proportion_grows(less, more, paid[0], paid.sum())

  // The larger refund would give the first payment and the rest at least what they've got anyway.
  prove first_share(more, paid, got) == first_share(more, paid, had)
  if at > 0 {
    two_spreads_are_as_one(
      less - first_share(less, paid, had),
      more - first_share(more, paid, had),
      paid[1..],
      had[1..],
      got[1..],
      at - 1,
    )
  }
}

proof fn none_is_ahead(refund: Int, paid: [Cents], had: [Int]) {
  require 0 <= refund <= paid.sum(), had.size == paid.size
  require every at in 0..paid.size { had[at] <= share(refund, paid, at) }
  claim had.sum() <= refund
  claim every at in 0..paid.size {
    share_after(refund, paid, had, at) == share(refund, paid, at)
  }

  if paid.size > 0 {
    first = exact_proportion(refund, paid[0], paid.sum())
    none_is_ahead(refund - first, paid[1..], had[1..])
  }
}
