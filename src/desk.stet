// Carries out a return: saves what's been decided, and then asks the servers to do it.
//
// Each call is saved before it's made, and has the same idempotency key in every run. So after any
// failure, the next run can make every unanswered call again.
import ./accounts { Account }
import ./histories { Answer }
import ./orders { Id }
import ./payments { Payments }
import ./scans { Scan }
import ./store { Store }

pub data Desk { store: Store, payments: Payments }

// Takes back all of the scanned pairs or none, and then does all that it can of the order's
// unfinished work.
pub fn Desk.settle(self, id: Id, scanned: [Scan]) -> Account {
  _lock = @store.lock(id)
  var account = @store.load(id)
  for scan in scanned {
    if not account.take_back(scan) { Log.line("returns: {scan.tag} has already been handed back") }
  }

  account.settle(List.filled<Answer?>(account.histories.size, none))
  @store.save(account)

  for payout in account.unconfirmed_payouts() {
    reference = @payments.refund(payout) catch e {
      Log.line("returns: order {id}: the refund to {payout.payment.id} isn't confirmed: {e}")
      continue
    }

    account.confirm(payout, reference)
  }

  @store.save(account)
  account
}
