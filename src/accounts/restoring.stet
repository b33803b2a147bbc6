// Checks a saved record, and makes an account of it.
part of accounts

// Puts a saved account back together. Returns none if its parts don't agree, since any refund that
// was worked out from them could be wrong.
pub fn Account.restore(
  take order: Order,
  take histories: List<History>,
  take settlements: List<Settlement>,
  take confirmations: Map<Text, Text>,
  take chosen: Id?,
) -> Account? {
  claim if result is some(account) {
    account.order == old order
      and account.histories == old histories
      and account.settlements == old settlements
      and identical(account.confirmations, old confirmations)
      and account.chosen == old chosen
  }

  if histories.size != order.prices.size { return none }
  if not histories.all(history => history.is_within(settlements.size)) { return none }
  if not settlements.all(settlement => settlement.refunds.size == order.paid.size) { return none }
  if not is_allowed_choice(order, chosen) { return none }
  if not settlements.all(settlement => is_allowed_choice(order, settlement.chosen)) { return none }
  if chosen is none and settlements.any(settlement => settlement.chosen is not none) { return none }

  var before = List.filled<Cents>(order.paid.size, 0)
  for at, settlement in settlements {
    invariant before.size == order.paid.size
    invariant every payment in 0..before.size {
      before[payment] == refunded_to(settlements[..at], payment)
    }

    invariant is_allotted_in_turn(order, histories, settlements, at)

    prove refunded_to_each(order, settlements[..at]) == before
    total = refund_due(order, histories, at + 1)
    first = order.find_payment(settlement.chosen)
    var after = shares.allot(total, order.paid, before, first)
    if not settlement.leads(before, after) {
      proof settlements_fit(order, histories, settlements, at)
      after = old_shares.allot(total, order.paid, before, try first)
      if not settlement.leads(before, after) { return none }
      prove refunded_to_each(order, settlements[..at + 1]) == after
    }

    before = after
  }

  proof settlements_fit(order, histories, settlements, settlements.size)
  account = Account { order, histories, settlements, confirmations: Map(), chosen }
  payout_keys = Set.of(account.unconfirmed_payouts().map(payout => payout.key))
  if not confirmations.all((key, _) => payout_keys.has(key)) { return none }

  Account { ..account, confirmations }
}

// Says whether its refunds take each payment from one amount to the other.
fn Settlement.leads(self, from: [Cents], to: [Cents]) -> Bool {
  require from.size == @refunds.size, to.size == @refunds.size

  for payment, cents in @refunds {
    if cents != to[payment] - from[payment] { return false }
  }

  true
}
