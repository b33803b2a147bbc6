part of accounts

proof fn shares_grow(order: Order, earlier: [History], later: [History]) {
  require earlier.size == later.size == order.prices.size
  require every pair in 0..earlier.size {
    if earlier[pair].is_refunded() { later[pair].is_refunded() }
  }

  claim 0 <= due(order, earlier) <= due(order, later) <= order.paid.sum()
  claim every payment in 0..order.paid.size {
    0
      <= shares.share(due(order, earlier), order.paid, payment)
      <= shares.share(due(order, later), order.paid, payment)
      <= order.paid[payment]
  } by {
    shares.shares_grow_within_paid(due(order, earlier), due(order, later), order.paid, payment)
  }

  all = order.prices.map(_ => true)
  more = earlier.map(history => not history.is_refunded())
  fewer = later.map(history => not history.is_refunded())
  pricing.keeping_less_never_costs_more(order.prices, more, all, order.sale.offers)
  pricing.keeping_less_never_costs_more(order.prices, fewer, more, order.sale.offers)
}

proof fn nothing_is_due_at_first(order: Order, pairs: [History]) {
  require pairs.size == order.prices.size
  claim every payment in 0..order.paid.size {
    shares.share(due_after(order, pairs, 0), order.paid, payment) == 0
  } by {
    shares.no_refund_has_no_shares(order.paid, payment)
  }

  prove pairs.map(history => history.is_kept_after(0)) == order.prices.map(_ => true)
}

proof fn all_is_due_at_last(order: Order, pairs: [History], count: Size) {
  require every history in pairs { history.is_within(count) }
  claim due_after(order, pairs, count) == due(order, pairs)
}

// What these payouts give a payment for a range of settlements.
spec fn cents_from(payouts: [Payout], payment: Payment, from: Int, to: Int) -> Int {
  payouts.sum(payout => if payout.payment.id == payment.id and from <= payout.settlement < to {
    payout.cents
  } else {
    0
  })
}

// Adds up the settlements one at a time.
proof fn sent_before(account: Account, made: [Payout], at: Size, count: Size) {
  require at < account.order.sale.payments.size, count <= account.settlements.size
  require every payout in made { account.allots(payout) }
  require made.all_distinct(payout => payout.key)
  claim cents_from(made, account.order.sale.payments[at], 0, count)
    <= refunded_to(account.settlements[..count], at)
  claim if account.is_covered_by(made, at) {
    cents_from(made, account.order.sale.payments[at], 0, count)
      == refunded_to(account.settlements[..count], at)
  }

  if count > 0 {
    sent_before(account, made, at, count - 1)
    sent_for_one(account, made, at, count - 1)
  }
}

// A settlement has just one key for each payment.
proof fn sent_for_one(account: Account, made: [Payout], at: Size, settlement: Size) {
  require at < account.order.sale.payments.size, settlement < account.settlements.size
  require every payout in made { account.allots(payout) }
  require made.all_distinct(payout => payout.key)
  claim cents_from(made, account.order.sale.payments[at], settlement, settlement + 1)
    == if has_payout(made, settlement, account.order.sale.payments[at]) {
      account.settlements[settlement].refunds[at]
    } else {
      0
    }

  if made.size > 0 { sent_for_one(account, made[..made.size - 1], at, settlement) }
}
