part of pricing

// A larger amount has at least as large a discount, and at least as much left to pay.
proof fn discount_keeps_order(low: Int, high: Int, percent: Percent) {
  require 0 <= low <= high
  claim 0 <= discounted(low, percent) <= discounted(high, percent)
  claim 0 <= low - discounted(low, percent) <= high - discounted(high, percent)
}

// Leaving a pair out swaps the turns of all the cheaper ones. The second claim bounds what that can
// add by one discount on the dearest of them, which is less than the pair that was left out.
proof fn pairing_fewer(prices: [Cents], fewer: [Bool], more: [Bool], percent: Percent, top: Cents) {
  require is_dearest_first(prices), is_subset(fewer, more), more.size == prices.size
  require prices.size == 0 or prices[0] <= top
  claim paired_cost(prices, fewer, percent, false) <= paired_cost(prices, more, percent, false)
  claim paired_cost(prices, fewer, percent, false)
    <= paired_cost(prices, more, percent, true) + top - discounted(top, percent)
  claim paired_cost(prices, fewer, percent, true) <= paired_cost(prices, more, percent, true)
  claim paired_cost(prices, fewer, percent, true) <= paired_cost(prices, more, percent, false)

  discount_keeps_order(0, top, percent)
  if prices.size > 0 {
    discount_keeps_order(prices[0], top, percent)
    pairing_fewer(prices[1..], fewer[1..], more[1..], percent, prices[0])
  }
}

proof fn pairing_nothing(prices: [Cents], kept: [Bool], percent: Percent) {
  require every is_kept in kept { not is_kept }
  claim paired_cost(prices, kept, percent, false) == 0
}
