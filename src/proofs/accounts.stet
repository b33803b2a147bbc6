part of accounts

proof fn shares_grow(order: Order, earlier: [History], later: [History]) {
  require earlier.size == later.size == order.prices.size
  require every pair in 0..earlier.size {
    if earlier[pair].is_refunded() { later[pair].is_refunded() }
  }

  claim 0 <= due(order, earlier) <= due(order, later) <= order.paid.sum()
  claim every payment in 0..order.paid.size {
    0
      <= shares.share(due(order, earlier), order.paid, payment)
      <= shares.share(due(order, later), order.paid, payment)
      <= order.paid[payment]
  } by {
    shares.shares_grow_within_paid(due(order, earlier), due(order, later), order.paid, payment)
  }

  all = order.prices.map(_ => true)
  more = earlier.map(history => not history.is_refunded())
  fewer = later.map(history => not history.is_refunded())
  pricing.keeping_less_never_costs_more(order.prices, more, all, order.sale.offers)
  pricing.keeping_less_never_costs_more(order.prices, fewer, more, order.sale.offers)
}
