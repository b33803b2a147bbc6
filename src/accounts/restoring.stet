// Checks a saved record, and makes an account of it.
part of accounts

// Puts a saved account back together. Returns none if its parts don't agree, since any refund that
// was worked out from them could be wrong.
pub fn Account.restore(
  take order: Order,
  take histories: List<History>,
  take settlements: List<Settlement>,
  take confirmations: Map<Text, Text>,
  take chosen: Id?,
) -> Account? {
  claim if result is some(account) {
    account.order == old order
      and account.histories == old histories
      and account.settlements == old settlements
      and identical(account.confirmations, old confirmations)
      and account.chosen == old chosen
  }

  if not are_sizes_matched(order, histories, settlements) { return none }
  if not are_choices_possible(order, settlements, chosen) { return none }
  if not are_refunds_right(order, histories, settlements) { return none }
  proof settlements_fit(order, histories, settlements, settlements.size)

  // Each confirmation has to be for a payout. Only an account can list its payouts, but its claims
  // don't let it hold a stray confirmation even briefly. So it starts with none, and owes them all.
  unconfirmed = Account { order, histories, settlements, confirmations: Map(), chosen }
  payout_keys = Set.of(unconfirmed.unconfirmed_payouts().map(payout => payout.key))
  if not confirmations.all((key, _) => payout_keys.has(key)) { return none }

  Account { ..unconfirmed, confirmations }
}

// There's a history for each pair, a settlement for each outcome and a refund for each payment.
fn are_sizes_matched(order: Order, histories: [History], settlements: [Settlement]) -> Bool {
  histories.size == order.prices.size
    and histories.all(history => history.is_within(settlements.size))
    and settlements.all(settlement => settlement.refunds.size == order.paid.size)
}

// A choice names one of the order's payments. It can be replaced, but never withdrawn.
fn are_choices_possible(order: Order, settlements: [Settlement], chosen: Id?) -> Bool {
  is_allowed_choice(order, chosen)
    and settlements.all(settlement => is_allowed_choice(order, settlement.chosen))
    and (chosen is not none or settlements.all(settlement => settlement.chosen is none))
}

// Works each settlement out again, from its returns, its choice and the settlements before it.
fn are_refunds_right(order: Order, histories: [History], settlements: [Settlement]) -> Bool {
  proved require are_sizes_matched(order, histories, settlements)
  claim if result {
    is_allotted_in_turn(order, histories, settlements, settlements.size)
  }

  var before = List.filled<Cents>(order.paid.size, 0)
  for at, settlement in settlements {
    invariant before.size == order.paid.size
    invariant every payment in 0..before.size {
      before[payment] == refunded_to(settlements[..at], payment)
    }

    invariant is_allotted_in_turn(order, histories, settlements, at)

    prove refunded_to_each(order, settlements[..at]) == before
    proof settlements_fit(order, histories, settlements, at)
    after = settlement.replay(order, before, refund_due(order, histories, at + 1)) else return false
    prove refunded_to_each(order, settlements[..at + 1]) == after
    before = after
  }

  true
}

// Returns all that each payment has back, once this settlement has brought the refunds to `total`.
// Returns none if neither this build nor an older one would have split it as it is.
fn Settlement.replay(self, order: Order, before: [Cents], total: Cents) -> List<Cents>? {
  proved require shares.fits(before.sum(), order.paid, before)
  claim if result is some(after) {
    after.size == before.size
      and every payment, cents in after { cents == before[payment] + @refunds[payment] }
  }

  chosen = order.find_payment(@chosen)
  even_split = shares.allot(total, order.paid, before, chosen)
  if @refunds_the_difference(before, even_split) { return even_split }

  // Older builds only split a refund differently under a choice.
  if chosen is some(payment) {
    old_split = old_shares.allot(total, order.paid, before, payment)
    if @refunds_the_difference(before, old_split) { return old_split }
  }

  none
}

// Says whether it gives each payment just what that has in `after`, less what it has in `before`.
fn Settlement.refunds_the_difference(self, before: [Cents], after: [Cents]) -> Bool {
  require before.size == @refunds.size, after.size == @refunds.size

  for payment, cents in @refunds {
    if cents != after[payment] - before[payment] { return false }
  }

  true
}
