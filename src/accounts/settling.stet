// Gives each waiting pair its outcome, and allots the refund to the payments.
part of accounts

// Settles every waiting pair that can be, and reprices the rest. `answers` has what the warehouse
// said about each of the order's pairs, if anything.
pub fn Account.settle(edit self, answers: [Answer?]) {
  require answers.size == @histories.size
  claim every pair in 0..@histories.size {
    @histories[pair].is_refunded()
      == ((old @histories)[pair].is_refunded()
        or histories.earns_refund((old @histories)[pair].state, answers[pair]))
  }

  // Each pair gets its own answer, and no other pair's.
  claim every pair in 0..@histories.size {
    histories.is_settled_by(
      (old @histories)[pair],
      answers[pair],
      (old @settlements).size,
      @histories[pair],
    )
  }

  // There's a new settlement just if a pair has been exchanged or refunded.
  claim (@settlements == old @settlements) == every pair in 0..@histories.size {
    @histories[pair].exchanges == (old @histories)[pair].exchanges
      and @histories[pair].is_refunded() == (old @histories)[pair].is_refunded()
  }

  // The refund follows the choice that stands.
  claim @has_kept_to(@chosen, old @settlements)
  claim every count in 0..=(old @settlements).size {
    if (old self).has_kept_to(@chosen, (old @settlements)[..count]) {
      @has_kept_to(@chosen, (old @settlements)[..count])
    }
  }

  claim every payment in 0..@order.paid.size {
    refunded_to(@settlements, payment)
      == allotment(@order, old @settlements, @chosen, due(@order, @histories), payment)
  }

  claim identical(@confirmations, old @confirmations) and @chosen == old @chosen

  settled = settled_histories(@histories, answers, @settlements.size)

  // What was due after each earlier settlement stays as it was.
  prove every count in 0..=@settlements.size {
    due_after(@order, settled, count) == due_after(@order, @histories, count)
  } by {
    prove settled.map(history => history.is_kept_after(count))
      == @histories.map(history => history.is_kept_after(count))
  }

  // If no pair has a new outcome, there are only sizes that were turned down to record.
  if settled.all(history => history.is_within(@settlements.size)) {
    proof nothing_more_is_allotted(self)
    prove due(@order, settled) == due(@order, @histories)
    @histories = settled
    return
  }

  proof all_is_due_at_last(@order, settled, @settlements.size + 1)
  refunds = @next_refunds(refund_due(@order, settled, @settlements.size + 1))
  @histories = settled
  @settlements.push(Settlement { refunds, chosen: @chosen })
  proof one_more_settlement(old self, @histories, @settlements[@settlements.size - 1])
}

fn settled_histories(earlier: [History], answers: [Answer?], settlement: Size) -> List<History> {
  require answers.size == earlier.size
  claim result.size == earlier.size
  claim every pair in 0..earlier.size { histories.follows(earlier[pair], result[pair]) }
  claim every pair in 0..earlier.size {
    result[pair].is_refunded()
      == (earlier[pair].is_refunded() or histories.earns_refund(earlier[pair].state, answers[pair]))
  }

  claim every pair in 0..earlier.size {
    histories.is_settled_by(earlier[pair], answers[pair], settlement, result[pair])
  }

  var settled = copy earlier
  for pair, answer in answers { settled[pair].settle(answer, settlement) }
  settled
}

// Returns all that the customer should have back after the first `count` settlements.
fn refund_due(order: Order, histories: [History], count: Size) -> Cents {
  require histories.size == order.prices.size
  claim result == due_after(order, histories, count)

  kept = histories.map(history => history.is_kept_after(count))
  order.paid.sum() - pricing.bill(order.prices, kept, order.sale.offers).total()
}

// Returns what each payment would get from a settlement that brings the order's refunds to `total`.
pub fn Account.next_refunds(self, total: Cents) -> List<Cents> {
  claim result.size == @order.paid.size
  claim every payment, cents in result {
    refunded_to(@settlements, payment) + cents
      == allotment(@order, @settlements, @chosen, total, payment)
  }

  claim result.sum() == total - due(@order, @histories)

  before = List.filled_by<Cents>(
    @order.paid.size,
    payment => @settlements.sum(settlement => settlement.refunds[payment]),
  )
  prove refunded_to_each(@order, @settlements) == before
  after = shares.allot(total, @order.paid, before, @order.find_payment(@chosen))
  proof refunds_add_up(self)
  proof shares.allotments_add_up(total, @order.paid, before, @order.find_payment(@chosen), after)
  List.filled_by<Cents>(after.size, payment => after[payment] - before[payment])
}
