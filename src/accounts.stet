// An order, and all that has come back from it. These are the rules for settling returns, with no
// files or servers.
//
// This file says what's true of every account. Its parts are listed in the order that a return goes
// through them, and then come the promises about them all.
part accounts/restoring, accounts/scanning, accounts/settling, accounts/server_work
part accounts/promises, proofs/accounts

import ./histories { Answer, History, Wish }
import ./keys
import ./money { Cents }
import ./old_shares
import ./orders { Id, Order, Payment, ShoeSize }
import ./pricing
import ./scans { Scan, Tag }
import ./shares

// Returns that were settled together. It has what each of the order's payments gets back for them,
// and the payment that was chosen at the time.
pub data Settlement { refunds: List<Cents>, chosen: Id? = none }

// `histories` has one for each of the order's pairs. `confirmations` has the payment server's
// reference for each payout that it has made, by the payout's key. `chosen` is the payment that the
// customer wants their refunds on.
pub type Account {
  pub readonly order: Order,
  pub readonly histories: List<History>,
  pub readonly settlements: List<Settlement>,
  pub readonly confirmations: Map<Text, Text>,
  pub readonly chosen: Id?,
}
  claim @histories.size == @order.prices.size
  claim every settlement in @settlements { settlement.refunds.size == @order.paid.size }

  // A settlement's amounts follow from its returns, its choice and the settlements before it,
  // unless an older build split them.
  claim every history in @histories { history.is_within(@settlements.size) }
  claim is_allotted_in_turn(@order, @histories, @settlements, @settlements.size)

  // Until a payment is chosen, every refund is spread.
  claim is_allowed_choice(@order, @chosen)
  claim if @chosen is none {
    every settlement in @settlements { settlement.chosen is none }
  }

  // No card or voucher gets back more than it paid.
  claim every payment in 0..@order.paid.size {
    refunded_to(@settlements, payment) <= @order.paid[payment]
  }

  // Every confirmation is for a settlement that has been made.
  claim every key, _ in @confirmations { is_payout_key(@order, @settlements.size, key) }

  claim every method { follows(old self, self) }

pub fn Account.open(take order: Order) -> Account {
  claim result.order == old order and result.settlements.is_empty() and result.chosen is none
  claim every history in result.histories {
    history.state is :kept and history.exchanges.is_empty()
  }

  histories = order.prices.map(_ => History.new())
  Account { order, histories, settlements: [], confirmations: Map(), chosen: none }
}

pub fn Account.id(self) -> Str { @order.sale.id }

fn is_allowed_choice(order: Order, chosen: Id?) -> Bool {
  chosen is none or order.find_payment(chosen) is not none
}

// ## The terms that its claims use

// Nothing that has been settled or confirmed is ever changed.
pub spec fn follows(earlier: Account, later: Account) -> Bool {
  later.order == earlier.order
    and earlier.settlements.is_prefix_of(later.settlements)
    and (every pair in 0..later.histories.size {
      histories.follows(earlier.histories[pair], later.histories[pair])
    })
    and every key, reference in earlier.confirmations { later.confirmations.get(key) == reference }
}

pub spec fn is_payout_key(order: Order, settlement_count: Int, key: Str) -> Bool {
  any settlement in 0..settlement_count {
    any payment in order.sale.payments {
      key == keys.payout_key(order.sale.id, settlement, payment.id)
    }
  }
}

pub spec fn refunded_to(settlements: [Settlement], payment: Int) -> Int {
  settlements.sum(settlement => settlement.refunds.get(payment) else 0)
}

pub spec fn refunded_to_each(order: Order, settlements: [Settlement]) -> [Int] {
  claim result.size == order.paid.size
  claim every payment in 0..result.size { result[payment] == refunded_to(settlements, payment) }

  range_list(0, order.paid.size).map(payment => refunded_to(settlements, payment))
}

// All that a payment has back, once the settlement after these has brought the refunds to `total`.
pub spec fn allotment(
  order: Order,
  earlier: [Settlement],
  chosen: Id?,
  total: Int,
  payment: Int,
) -> Int {
  shares.allotment(
    total,
    order.paid,
    refunded_to_each(order, earlier),
    order.find_payment(chosen),
    payment,
  )
}

// Each of the first `count` settlements has just those amounts, or an older build's.
spec fn is_allotted_in_turn(
  order: Order,
  histories: [History],
  settlements: [Settlement],
  count: Size,
) -> Bool {
  require count <= settlements.size

  every at in 0..count {
    is_even_split(order, settlements, at, due_after(order, histories, at + 1))
      or is_old_split(order, settlements, at, due_after(order, histories, at + 1))
  }
}

spec fn is_even_split(order: Order, settlements: [Settlement], at: Size, total: Int) -> Bool {
  require at < settlements.size

  every payment in 0..order.paid.size {
    refunded_to(settlements[..at + 1], payment)
      == allotment(order, settlements[..at], settlements[at].chosen, total, payment)
  }
}

// An older build differs only in how the others shared what the chosen payment had no room for.
spec fn is_old_split(order: Order, settlements: [Settlement], at: Size, total: Int) -> Bool {
  require at < settlements.size

  order.find_payment(settlements[at].chosen) is some(first)
    and refunded_to(settlements[..at + 1], first)
      == allotment(order, settlements[..at], settlements[at].chosen, total, first)
    and refunded_to_each(order, settlements[..at + 1]).sum() == total
    and every payment, paid in order.paid { refunded_to(settlements[..at + 1], payment) <= paid }
}

// All that the customer should have back: what they paid, less the price of what they keep.
pub spec fn due(order: Order, histories: [History]) -> Int {
  kept = histories.map(history => not history.is_refunded())
  order.paid.sum() - pricing.cost(order.prices, kept, order.sale.offers)
}

// What was due after the first `count` settlements.
spec fn due_after(order: Order, histories: [History], count: Size) -> Int {
  kept = histories.map(history => history.is_kept_after(count))
  order.paid.sum() - pricing.cost(order.prices, kept, order.sale.offers)
}
