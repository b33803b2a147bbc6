// Works out what settling an order's waiting pairs would do, without settling them. So no answer
// that the warehouse didn't give ever gets into an account.
import ./accounts { Account }
import ./histories { Answer, State }
import ./money { Cents }
import ./pricing { Bill }

// What a quote supposes of every size that's wanted.
pub type Stock = in_stock | sold_out

// `bill` is for the pairs that would be kept. `refunds` has what each payment would get back.
pub data Quote { bill: Bill, refunds: List<Cents> }

pub fn Quote.refund(self) -> Cents { @refunds.sum() }

pub fn quote(account: Account, stock: Stock) -> Quote {
  claim result.refunds.size == account.order.paid.size
  claim every payment, cents in result.refunds { cents == quoted_to(account, stock, payment) }

  // The refund is what was paid, less earlier refunds and the price of what would be kept.
  claim result.bill.total() == account.order.paid.sum() - due_if(account, stock)
  claim result.refunds.sum()
    == due_if(account, stock) - accounts.due(account.order, account.histories)

  order = account.order
  kept = account.histories.map(history => stays_paid_for(history.state, stock))
  bill = pricing.bill(order.prices, kept, order.sale.offers)
  Quote { bill, refunds: account.next_refunds(order.paid.sum() - bill.total()) }
}

fn stays_paid_for(state: State, stock: Stock) -> Bool {
  match state {
    :kept | :turned_down(_) => true
    :waiting(:exchange(_)) | :corrected(_) => stock is :in_stock
    :waiting(:refund) | :refunded(_) => false
  }
}

// ## What quotes promise

// All that the customer would have back once the waiting pairs were settled.
pub spec fn due_if(account: Account, stock: Stock) -> Int {
  kept = account.histories.map(history => stays_paid_for(history.state, stock))
  account.order.paid.sum() - pricing.cost(account.order.prices, kept, account.order.sale.offers)
}

pub spec fn quoted_to(account: Account, stock: Stock, payment: Int) -> Int {
  accounts.allotment(
    account.order,
    account.settlements,
    account.chosen,
    due_if(account, stock),
    payment,
  ) - accounts.refunded_to(account.settlements, payment)
}

// The warehouse has answered for every size that's wanted, and as the quote supposed.
pub spec fn is_as_supposed(account: Account, answers: [Answer?], stock: Stock) -> Bool {
  answers.size == account.histories.size and every pair, history in account.histories {
    history.state.unanswered() is none or match stock {
      :in_stock => answers[pair] is some(:reserved(_))
      :sold_out => answers[pair] is some(:sold_out)
    }
  }
}

pub spec fn is_allotted_as_quoted(quoted: Account, stock: Stock, settled: Account) -> Bool {
  every payment in 0..quoted.order.paid.size {
    accounts.refunded_to(settled.settlements, payment)
      == accounts.refunded_to(quoted.settlements, payment) + quoted_to(quoted, stock, payment)
  }
}

// If stock is as a quote supposed, each card and voucher is allotted just what it was quoted.
pub proof fn settles_as_quoted(
  quoted: Account,
  answers: [Answer?],
  stock: Stock,
  settled: Account,
) {
  require settled.order == quoted.order, answers.size == quoted.histories.size
  require every pair, history in quoted.histories {
    settled.histories[pair].is_refunded()
      == (history.is_refunded() or histories.earns_refund(history.state, answers[pair]))
  }

  require every payment in 0..quoted.order.paid.size {
    accounts.refunded_to(settled.settlements, payment) == accounts.allotment(
      quoted.order,
      quoted.settlements,
      quoted.chosen,
      accounts.due(settled.order, settled.histories),
      payment,
    )
  }

  claim if is_as_supposed(quoted, answers, stock) { is_allotted_as_quoted(quoted, stock, settled) }

  if is_as_supposed(quoted, answers, stock) {
    prove settled.histories.map(history => not history.is_refunded())
      == quoted.histories.map(history => stays_paid_for(history.state, stock))
  }
}

// Once its scans are saved, a quote's first section is the least that the customer gets, whatever
// the warehouse says and whatever else comes back.
pub proof fn a_saved_quote_stands(saved: Account, later: Account) {
  require accounts.follows(saved, later)
  claim due_if(later, :in_stock) >= due_if(saved, :in_stock)
  claim if every history in later.histories { history.state is not :waiting(:refund) } {
    accounts.due(later.order, later.histories) >= due_if(saved, :in_stock)
  }

  more = saved.histories.map(history => stays_paid_for(history.state, :in_stock))
  fewer = later.histories.map(history => stays_paid_for(history.state, :in_stock))
  pricing.keeping_less_never_costs_more(saved.order.prices, fewer, more, saved.order.sale.offers)
  if every history in later.histories { history.state is not :waiting(:refund) } {
    prove fewer == later.histories.map(history => not history.is_refunded())
  }
}
