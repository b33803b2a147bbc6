part of accounts

proof fn due_grows(order: Order, histories: [History], earlier: Size, later: Size) {
  require histories.size == order.prices.size, earlier <= later
  claim 0
    <= due_after(order, histories, earlier)
    <= due_after(order, histories, later)
    <= order.paid.sum()

  all = order.prices.map(_ => true)
  more = histories.map(history => history.is_kept_after(earlier))
  fewer = histories.map(history => history.is_kept_after(later))
  pricing.keeping_less_never_costs_more(order.prices, more, all, order.sale.offers)
  pricing.keeping_less_never_costs_more(order.prices, fewer, more, order.sale.offers)
}

proof fn nothing_is_due_at_first(order: Order, histories: [History]) {
  require histories.size == order.prices.size
  claim due_after(order, histories, 0) == 0
}

// After each settlement, the refunds add up and no payment has had too much.
proof fn settlements_fit(
  order: Order,
  histories: [History],
  settlements: [Settlement],
  count: Size,
) {
  require histories.size == order.prices.size, count <= settlements.size
  require is_allotted_in_turn(order, histories, settlements, count)
  claim refunded_to_each(order, settlements[..count]).sum() == due_after(order, histories, count)
  claim every payment in 0..order.paid.size {
    0 <= refunded_to(settlements[..count], payment) <= order.paid[payment]
  }

  got = refunded_to_each(order, settlements[..count])
  if count == 0 {
    nothing_is_due_at_first(order, histories)
  } else {
    total = due_after(order, histories, count)
    had = refunded_to_each(order, settlements[..count - 1])
    chosen = order.find_payment(settlements[count - 1].chosen)
    settlements_fit(order, histories, settlements, count - 1)
    due_grows(order, histories, count - 1, count)
    if is_even_split(order, settlements, count - 1, total) {
      shares.allotments_add_up(total, order.paid, had, chosen, got)
      prove every payment in 0..order.paid.size {
        refunded_to(settlements[..count], payment) <= order.paid[payment]
      } by {
        shares.allotments_fit(total, order.paid, had, chosen, payment)
      }
    }
  }
}

proof fn nothing_more_is_allotted(account: Account) {
  claim every payment in 0..account.order.paid.size {
    refunded_to(account.settlements, payment) == allotment(
      account.order,
      account.settlements,
      account.chosen,
      due(account.order, account.histories),
      payment,
    )
  } by {
    order = account.order
    had = refunded_to_each(order, account.settlements)
    refunds_add_up(account)
    shares.allotments_fit(had.sum(), order.paid, had, order.find_payment(account.chosen), payment)
  }
}

proof fn one_more_settlement(account: Account, histories: [History], next: Settlement) {
  require account.settlements.size < Size.max_items()
  require histories.size == account.histories.size, next.refunds.size == account.order.paid.size
  require every count in 0..=account.settlements.size {
    due_after(account.order, histories, count) == due_after(account.order, account.histories, count)
  }

  require every payment, cents in next.refunds {
    refunded_to(account.settlements, payment) + cents == allotment(
      account.order,
      account.settlements,
      next.chosen,
      due_after(account.order, histories, account.settlements.size + 1),
      payment,
    )
  }

  claim is_allotted_in_turn(
    account.order,
    histories,
    account.settlements + [next],
    account.settlements.size + 1,
  )
  claim every payment, paid in account.order.paid {
    refunded_to(account.settlements + [next], payment) <= paid
  }

  all = account.settlements + [next]
  settlements_fit(account.order, histories, all, all.size)
}

// Settlements under one choice give each payment what a single one would.
proof fn as_one_settlement(account: Account, chosen: Id?, earlier: [Settlement], count: Size) {
  require account.has_kept_to(chosen, earlier), earlier.size <= count <= account.settlements.size
  claim every payment in 0..account.order.paid.size {
    refunded_to(account.settlements[..count], payment) == allotment(
      account.order,
      earlier,
      chosen,
      due_after(account.order, account.histories, count),
      payment,
    )
  } by {
    order = account.order
    histories = account.histories
    had = refunded_to_each(order, earlier)
    total = due_after(order, histories, count)
    prove account.settlements[..earlier.size] == earlier
    settlements_fit(order, histories, account.settlements, earlier.size)
    if count == earlier.size {
      shares.allotments_fit(total, order.paid, had, order.find_payment(chosen), payment)
    } else {
      less = due_after(order, histories, count - 1)
      got = refunded_to_each(order, account.settlements[..count - 1])
      due_grows(order, histories, earlier.size, count - 1)
      due_grows(order, histories, count - 1, count)
      shares.two_allotments_are_as_one(
        less,
        total,
        order.paid,
        had,
        order.find_payment(chosen),
        got,
        payment,
      )
    }
  }

  if count > earlier.size { as_one_settlement(account, chosen, earlier, count - 1) }
}

proof fn first_refund_is_spread(order: Order, total: Int, payment: Int) {
  require 0 <= total <= order.paid.sum(), 0 <= payment < order.paid.size
  claim allotment(order, [], none, total, payment) == shares.usual_share(total, order.paid, payment)

  prove every other in 0..order.paid.size { shares.usual_share(total, order.paid, other) >= 0 } by {
    shares.shares_grow_within_paid(total, total, order.paid, other)
  }

  shares.no_choice_gives_each_its_share(total, order.paid, refunded_to_each(order, []), payment)
}

proof fn all_is_due_at_last(order: Order, histories: [History], count: Size) {
  require every history in histories { history.is_within(count) }
  claim due_after(order, histories, count) == due(order, histories)
}

// What these payouts give a payment for a range of settlements.
spec fn cents_from(payouts: [Payout], payment: Payment, from: Int, to: Int) -> Int {
  payouts.sum(payout => if payout.payment.id == payment.id and from <= payout.settlement < to {
    payout.cents
  } else {
    0
  })
}

// Adds up the settlements one at a time.
proof fn sent_before(account: Account, made: [Payout], at: Size, count: Size) {
  require at < account.order.sale.payments.size, count <= account.settlements.size
  require every payout in made { account.allots(payout) }
  require made.all_distinct(payout => payout.key)
  claim cents_from(made, account.order.sale.payments[at], 0, count)
    <= refunded_to(account.settlements[..count], at)
  claim if account.is_covered_by(made, at) {
    cents_from(made, account.order.sale.payments[at], 0, count)
      == refunded_to(account.settlements[..count], at)
  }

  if count > 0 {
    sent_before(account, made, at, count - 1)
    sent_for_one(account, made, at, count - 1)
  }
}

// A settlement has just one key for each payment.
proof fn sent_for_one(account: Account, made: [Payout], at: Size, settlement: Size) {
  require at < account.order.sale.payments.size, settlement < account.settlements.size
  require every payout in made { account.allots(payout) }
  require made.all_distinct(payout => payout.key)
  claim cents_from(made, account.order.sale.payments[at], settlement, settlement + 1)
    == if has_payout(made, settlement, account.order.sale.payments[at]) {
      account.settlements[settlement].refunds[at]
    } else {
      0
    }

  if made.size > 0 { sent_for_one(account, made[..made.size - 1], at, settlement) }
}
