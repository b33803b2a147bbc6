part of pricing

// Leaving a pair out swaps the turns of all the cheaper ones. The second claim bounds what that can
// add by one discount on the dearest of them, which is less than the pair that was left out.
proof fn pairing_fewer(prices: [Cents], fewer: [Bool], more: [Bool], percent: Percent, top: Cents) {
  require is_dearest_first(prices), is_subset(fewer, more), more.size == prices.size
  require prices.size == 0 or prices[0] <= top
  claim paired_cost(prices, fewer, percent, false) <= paired_cost(prices, more, percent, false)
  claim paired_cost(prices, fewer, percent, false)
    <= paired_cost(prices, more, percent, true) + top - discounted(top, percent)
  claim paired_cost(prices, fewer, percent, true) <= paired_cost(prices, more, percent, true)
  claim paired_cost(prices, fewer, percent, true) <= paired_cost(prices, more, percent, false)

  if prices.size > 0 {
    pairing_fewer(prices[1..], fewer[1..], more[1..], percent, prices[0])
  }
}
