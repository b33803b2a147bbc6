part of shares

// Both a payment's part of a refund and the rest of it grow with the refund, and both fit.
proof fn proportion_grows(less: Int, more: Int, paid: Int, total: Int) {
  require 0 <= less <= more <= total, 0 <= paid <= total
  claim 0 <= exact_proportion(less, paid, total) <= exact_proportion(more, paid, total) <= paid
  claim 0
    <= less - exact_proportion(less, paid, total)
    <= more - exact_proportion(more, paid, total)
    <= total - paid
}

proof fn later_shares_add_up(refund: Int, rest: Int, paid: [Cents], count: Int) {
  require 0 <= count < paid.size, rest == refund - exact_proportion(refund, paid[0], paid.sum())
  claim range_list(0, count + 1).sum(at => share(refund, paid, at))
    == refund - rest + range_list(0, count).sum(at => share(rest, paid[1..], at))

  if count > 0 { later_shares_add_up(refund, rest, paid, count - 1) }
}
