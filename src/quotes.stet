// Works out what settling an order's waiting pairs would do, without settling them. So no answer
// that the warehouse didn't give ever gets into an account.
import ./accounts { Account }
import ./histories { State }
import ./money { Cents }
import ./pricing { Bill }
import ./shares

// What a quote supposes of every size that's wanted.
pub type Stock = in_stock | sold_out

// `bill` is for the pairs that would be kept. `refunds` has what each payment would get back.
pub data Quote { bill: Bill, refunds: List<Cents> }

pub fn Quote.refund(self) -> Cents { @refunds.sum() }

pub fn quote(account: Account, stock: Stock) -> Quote {
  order = account.order
  kept = account.histories.map(history => stays_paid_for(history.state, stock))
  bill = pricing.bill(order.prices, kept, order.sale.offers)
  due = shares.spread(order.paid.sum() - bill.total(), order.paid)
  var refunds = List<Cents>()
  for payment, cents in due {
    refunds.push(cents - account.settlements.sum(settlement => settlement.refunds[payment]))
  }

  Quote { bill, refunds }
}

fn stays_paid_for(state: State, stock: Stock) -> Bool {
  match state {
    :kept | :turned_down(_) => true
    :waiting(:exchange(_)) | :corrected(_) => stock is :in_stock
    :waiting(:refund) | :refunded(_) => false
  }
}
