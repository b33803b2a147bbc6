// What accounts promise across calls and runs. The lemmas behind these are in proofs/accounts.stet.
part of accounts

// A payout that an earlier run sent is still the same payout, whatever has been returned since.
pub proof fn payouts_stand(earlier: Account, later: Account, payout: Payout) {
  require follows(earlier, later), earlier.allots(payout)
  claim later.allots(payout)
  claim if later.owes(payout) { earlier.owes(payout) }
}

// No payout is taken for sent before it exists, or it would never be paid.
pub proof fn later_payouts_are_unconfirmed(account: Account, settlement: Size, payment: Id) {
  require settlement >= account.settlements.size
  claim every key, _ in account.confirmations {
    key != keys.payout_key(account.order.sale.id, settlement, payment)
  }
}

// A server that has seen a key before has seen this very payout.
pub proof fn a_key_names_one_payout(account: Account, one: Payout, other: Payout) {
  about account.allots(one), account.allots(other)
  claim if account.allots(one) and account.allots(other) {
    (one.key == other.key) == (one == other)
      and (one == other)
        == (one.settlement == other.settlement and one.payment.id == other.payment.id)
  }
}

// The warehouse is asked for one size at a time for each pair, and under the same key until it has
// answered. So a pair can't be reserved twice.
pub proof fn a_pair_has_one_open_call(
  earlier: Account,
  later: Account,
  one: Reservation,
  other: Reservation,
) {
  require follows(earlier, later), earlier.awaits(one), later.awaits(other)
  claim (one.tag == other.tag) == (one == other)
  claim (one.key == other.key) == (one == other)
}

// The call that was turned down isn't made again, and no corrected size gets its key, or that of a
// size before it. The warehouse would only repeat its answer.
pub proof fn a_corrected_size_has_a_new_key(
  earlier: Account,
  later: Account,
  pair: Size,
  used: Size,
  wanted: Reservation,
) {
  require follows(earlier, later), later.wants(pair, wanted)
  require earlier.histories[pair].state is :turned_down(attempt) and used <= attempt.corrections
  claim wanted.key != keys.reservation_key(
    earlier.order.sale.id,
    earlier.order.sale.pairs[pair].tag,
    earlier.histories[pair].exchanges.size + 1,
    used,
  )
}

// `made` has whichever of an order's payouts the payment server has carried out, in any runs and in
// any order. Since it acts once on each key, no card or voucher gets more than it paid. Once it has
// made them all, each has got just what it was allotted.
pub proof fn no_payment_is_sent_too_much(account: Account, made: [Payout], at: Size) {
  require at < account.order.sale.payments.size
  require every payout in made { account.allots(payout) }
  require made.all_distinct(payout => payout.key)
  claim cents_for(made, account.order.sale.payments[at]) <= account.order.sale.payments[at].cents
  claim if account.is_covered_by(made, at) {
    cents_for(made, account.order.sale.payments[at]) == refunded_to(account.settlements, at)
  }

  sent_before(account, made, at, account.settlements.size)
}

pub spec fn Account.is_covered_by(self, made: [Payout], at: Size) -> Bool {
  require at < @order.sale.payments.size

  every number, settlement in @settlements {
    settlement.refunds[at] == 0 or has_payout(made, number, @order.sale.payments[at])
  }
}

pub spec fn has_payout(payouts: [Payout], settlement: Int, payment: Payment) -> Bool {
  payouts.any(payout => payout.settlement == settlement and payout.payment.id == payment.id)
}

pub spec fn has_same_returns(one: Account, other: Account) -> Bool {
  one.order == other.order and every pair in 0..one.histories.size {
    one.histories[pair].is_refunded() == other.histories[pair].is_refunded()
  }
}

// The account began with these settlements, and has made all its others under this choice, with no
// older build's uneven split among them.
pub spec fn Account.has_kept_to(self, chosen: Id?, earlier: [Settlement]) -> Bool {
  earlier.is_prefix_of(@settlements) and every at in earlier.size..@settlements.size {
    @settlements[at].chosen == chosen
      and is_even_split(@order, @settlements, at, due_after(@order, @histories, at + 1))
  }
}

// However two customers with the same order split up their returns, each card and voucher gets the
// same back once the same pairs have been refunded. That's so from the start or after any earlier
// settlements, if they've both chosen the same payment since then, or none.
pub proof fn separately_is_the_same_as_together(
  one: Account,
  other: Account,
  chosen: Id?,
  earlier: [Settlement],
) {
  require has_same_returns(one, other)
  require one.has_kept_to(chosen, earlier), other.has_kept_to(chosen, earlier)
  claim every payment in 0..one.order.paid.size {
    refunded_to(one.settlements, payment) == refunded_to(other.settlements, payment)
  }

  as_one_settlement(one, chosen, earlier, one.settlements.size)
  as_one_settlement(other, chosen, earlier, other.settlements.size)
  all_is_due_at_last(one.order, one.histories, one.settlements.size)
  all_is_due_at_last(other.order, other.histories, other.settlements.size)
  prove one.histories.map(history => not history.is_refunded())
    == other.histories.map(history => not history.is_refunded())
}

// Whatever each of them has chosen, and whenever, they get the same back in all.
pub proof fn no_choice_changes_the_total(one: Account, other: Account) {
  require has_same_returns(one, other)
  claim refunded_to_each(one.order, one.settlements).sum()
    == refunded_to_each(other.order, other.settlements).sum()

  refunds_add_up(one)
  refunds_add_up(other)
  prove one.histories.map(history => not history.is_refunded())
    == other.histories.map(history => not history.is_refunded())
}

// The customer gets back what they paid, less the price of what they keep.
pub proof fn refunds_add_up(account: Account) {
  claim refunded_to_each(account.order, account.settlements).sum()
    == due(account.order, account.histories)

  settlements_fit(account.order, account.histories, account.settlements, account.settlements.size)
}

// If no payment has ever been chosen, each has had just its share after every settlement.
pub proof fn refunds_are_spread_until_a_choice(account: Account, count: Size) {
  require account.chosen is none, count <= account.settlements.size
  claim every payment in 0..account.order.paid.size {
    refunded_to(account.settlements[..count], payment) == shares.usual_share(
      due_after(account.order, account.histories, count),
      account.order.paid,
      payment,
    )
  } by {
    order = account.order
    as_one_settlement(account, none, [], count)
    due_grows(order, account.histories, count, count)
    first_refund_is_spread(order, due_after(order, account.histories, count), payment)
  }
}

// The chosen payment gets the whole of the next refund, or else all that it has left to get.
pub proof fn the_chosen_payment_is_filled_first(account: Account, total: Int, at: Size) {
  require account.order.sale.payments.get(at) is some(payment) and account.chosen == payment.id
  claim allotment(account.order, account.settlements, account.chosen, total, at) == min(
    refunded_to(account.settlements, at) + total - due(account.order, account.histories),
    account.order.sale.payments[at].cents,
  )

  refunds_add_up(account)
}
