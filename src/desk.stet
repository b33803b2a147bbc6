// Carries out a return: saves what's been decided, and then asks the servers to do it.
//
// Each call is saved before it's made, and has the same idempotency key in every run. So after any
// failure, the next run can make every unanswered call again.
import ./accounts { Account }
import ./histories { Answer }
import ./orders { Id }
import ./payments { Payments }
import ./scans { Scan }
import ./store { Store }
import ./warehouse { Warehouse }

pub data Desk { store: Store, warehouse: Warehouse, payments: Payments }

// Takes back all of the scanned pairs or none, and then does all that it can of the order's
// unfinished work.
pub fn Desk.settle(self, id: Id, scanned: [Scan]) -> Account {
  // The servers are only asked for work that's on the disk, where a later run will find it.
  claim before Desk.ask_warehouse(_, asked) {
    last Store.save(_, saved) returned _ and identical(saved, asked)
  }

  claim before Desk.send_payouts(_, paying) {
    last Store.save(_, saved) returned _ and identical(saved, paying)
  }

  claim never uses network except [Desk.ask_warehouse, Desk.send_payouts]

  // The account hears only what the servers said.
  claim before Account.settle(_, heard) { last Desk.ask_warehouse returned said and said == heard }
  claim never uses Account.confirm except [Desk.send_payouts]

  _lock = @store.lock(id)
  var account = @store.load(id)
  for scan in scanned {
    if not account.take_back(scan) { Log.line("returns: {scan.tag} has already been handed back") }
  }

  @store.save(account)
  answers = @ask_warehouse(account)
  account.settle(answers)
  @store.save(account)
  @send_payouts(edit account)
  @store.save(account)
  account
}

// Returns the answer for each of the order's pairs, or none if it needs none or didn't get one.
fn Desk.ask_warehouse(self, account: Account) -> List<Answer?> {
  // No answer is made up, so a failed call can't be taken for a size that's gone.
  claim every pair, answer in result {
    if answer is some(said) {
      any Warehouse.reserve(_, wanted) returned reply {
        reply == said and account.reservation_for(pair) == wanted
      }
    }
  }

  var answers = List.filled<Answer?>(account.histories.size, none)
  for pair in 0..answers.size {
    wanted = account.reservation_for(pair) else continue
    answers[pair] = @warehouse.reserve(wanted) catch e {
      Log.line(
        "returns: order {wanted.order}: size {wanted.size} of {wanted.sku} isn't confirmed: {e}"
      )
      continue
    }
  }

  answers
}

fn Desk.send_payouts(self, edit account: Account) {
  claim before Account.confirm(_, confirmed, receipt) {
    last Payments.refund(_, sent) returned reply and sent == confirmed and reply == receipt
  }

  owed = account.unconfirmed_payouts()
  for at, payout in owed {
    invariant every later in at..owed.size { account.owes(owed[later]) }

    reference = @payments.refund(payout) catch e {
      Log.line(
        "returns: order {payout.order}: the refund to {payout.payment.id} isn't confirmed: {e}"
      )
      continue
    }

    account.confirm(payout, reference)
  }
}
