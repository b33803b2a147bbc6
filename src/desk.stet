// Carries out a return: saves what's been decided, and then asks the servers to do it.
//
// Each call is saved before it's made, and has the same idempotency key in every run. So after any
// failure, the next run can make every unanswered call again.
import io
import ./accounts { Account, Payout, Reservation }
import ./histories { Answer }
import ./money { Amount }
import ./orders { Id }
import ./payments { Payments }
import ./quotes { Stock }
import ./scans { Scan, Tag }
import ./store { Store }
import ./warehouse { Warehouse }

pub data Desk { store: Store, warehouse: Warehouse, payments: Payments }

pub data NotAsAgreed { refund: Amount, agreed: Amount }

pub NotAsAgreed is Shown {
  fn text(self) -> Text { "the refund would be {@refund}, not {@agreed}" }
}

// A fault that came after the scans and the choice were saved.
pub data Stopped { cause: io.Error }

pub Stopped is Shown {
  fn text(self) -> Text { "{@cause}" }
}

// Takes back all of the scanned pairs or none, and then does all that it can of the order's
// unfinished work. `agreed` is the refund that the customer expects if every size is in stock, and
// `chosen` is the payment that they want their refunds on from now on.
pub fn Desk.settle(self, id: Id, scanned: [Scan], agreed: Amount?, chosen: Id?) -> Account {
  // The servers are only asked for work that's on the disk, where a later run will find it.
  claim before Desk.ask_warehouse(_, asked) {
    last Store.save(_, saved) returned _ and identical(saved, asked)
  }

  claim before Desk.send_payouts(_, paying) {
    last Store.save(_, saved) returned _ and identical(saved, paying)
  }

  claim never uses network except [Desk.ask_warehouse, Desk.send_payouts]

  // The account hears only what the servers said.
  claim before Account.settle(_, heard) { last Desk.ask_warehouse returned said and said == heard }
  claim never uses Account.confirm except [Desk.send_payouts]

  // Each save builds on the one before, and the caller is told only what's been saved.
  claim before Store.load(_, wanted) { wanted == id and Store.lock(_, id) returned _ }
  claim before Store.save(_, saving) {
    last Store.load returned loaded and accounts.follows(loaded, saving)
  }

  claim if succeeds {
    last Store.save(_, saved) returned _ and identical(saved, result)
  }

  // A size that may have been reserved is never given up, for another or for a refund, until the
  // warehouse has answered that very call.
  claim before Store.save(_, saving) {
    last Store.load returned found and every wanted: Reservation {
      if found.awaits(wanted) {
        saving.awaits(wanted) or Warehouse.reserve(_, wanted) returned _
      }
    }
  }

  // Every scan is recorded, or else none is, and no other pair is taken back.
  claim before Account.take_back(_, scan) { scanned.has(scan) }
  claim if succeeds {
    every scan in scanned { result.has_taken_back(scan) }
  }

  claim before Store.save(_, _) {
    Account.take_back never failed
      and every scan in scanned { Account.take_back(_, scan) returned _ }
  }

  // Every save has the new choice, or else the one that stood. A refused command saves nothing.
  claim before Store.save(_, saving) {
    last Store.load returned loaded and saving.chosen == (chosen else loaded.chosen)
  }

  claim if fails accounts.Refusal(_) { Store.save never called }

  // A failure says whether a save had gone through.
  claim if fails { (fails Stopped(_)) == (Store.save returned _) }

  // A new scan is saved only if its quote is for just the agreed amount, and no later save leaves
  // the customer with less.
  claim before Store.save(_, saving) {
    last Store.load returned loaded
      and if agreed is some(amount) and has_new_scan(loaded, scanned) {
        assured_since(loaded, saving) == amount.cents
          or (Store.save returned _ and assured_since(loaded, saving) > amount.cents)
      }
  }

  claim if succeeds and agreed is some(amount) {
    last Store.load returned loaded
      and if has_new_scan(loaded, scanned) {
        accounts.due(result.order, result.histories)
          >= accounts.due(loaded.order, loaded.histories) + amount.cents
      }
  }

  // An amount is refused only if it's wrong and a scan is new. Then nothing is saved, and so
  // nothing is sent.
  claim if fails NotAsAgreed(_) { Store.save never called }
  claim if fails NotAsAgreed(_) {
    last Store.load returned loaded
      and has_new_scan(loaded, scanned)
      and agreed is some(amount)
      and any Account.take_back_all(taken, _) returned _ {
        assured_since(loaded, taken) != amount.cents
      }
  }

  // If stock is as a quote supposes, each payment is allotted just what it would be quoted.
  claim if succeeds {
    last Desk.ask_warehouse(_, asked) returned said and every stock: Stock {
      if quotes.is_as_supposed(asked, said, stock) {
        quotes.is_allotted_as_quoted(asked, stock, result)
      }
    }
  }

  // Work is only left unfinished if this run has asked a server for it.
  claim if succeeds {
    every payout: Payout {
      if result.owes(payout) { Payments.refund(_, payout) called }
    }
  }

  claim if succeeds {
    every wanted: Reservation {
      if result.awaits(wanted) { Warehouse.reserve(_, wanted) called }
    }
  }

  claim if succeeds {
    every history in result.histories { history.state is not :waiting(:refund) }
  }

  _lock = @store.lock(id)
  var account = @store.load(id)
  intake = account.take_back_all(scanned)
  if chosen is some(payment) { account.choose(payment) }

  // A command that's run again takes nothing back, and its refund may have been allotted already.
  if agreed is some(amount) and not intake.taken.is_empty() {
    refund = Amount { cents: quotes.quote(account, :in_stock).refund() }
    if refund != amount { fail NotAsAgreed { refund, agreed: amount } }
  }

  // A scan may repeat one in this same command, which isn't handed back until it's saved.
  @store.save(account)
  note_repeats(intake.repeated)

  spec asked = account
  answers = @ask_warehouse(account)
  account.settle(answers)
  proof quotes.a_saved_quote_stands(asked, account)
  prove every stock: Stock {
    if quotes.is_as_supposed(asked, answers, stock) {
      quotes.is_allotted_as_quoted(asked, stock, account)
    }
  } by {
    quotes.settles_as_quoted(asked, answers, stock, account)
  }

  @store.save(account) catch e { fail Stopped { cause: e } }
  @send_payouts(edit account)
  @store.save(account) catch e { fail Stopped { cause: e } }
  account
}

spec fn has_new_scan(account: Account, scanned: [Scan]) -> Bool {
  any scan in scanned { not account.has_taken_back(scan) }
}

// What the customer is sure to get back, on top of what they'd been allotted earlier.
spec fn assured_since(earlier: Account, later: Account) -> Int {
  quotes.due_if(later, :in_stock) - accounts.due(earlier.order, earlier.histories)
}

pub fn note_repeats(tags: [Tag]) {
  for tag in tags { Log.line("returns: {tag} has already been handed back") }
}

// Returns the answer for each of the order's pairs, or none if it needs none or didn't get one.
fn Desk.ask_warehouse(self, account: Account) -> List<Answer?> {
  // No answer is made up, so a failed call can't be taken for a size that's gone.
  claim every pair, answer in result {
    if answer is some(said) {
      any Warehouse.reserve(_, wanted) returned reply {
        reply == said and account.reservation_for(pair) == wanted
      }
    }
  }

  // Every waiting exchange is asked for, whatever becomes of the others, and nothing else is.
  claim before Warehouse.reserve(_, wanted) { account.awaits(wanted) }
  claim every wanted: Reservation {
    if account.awaits(wanted) { Warehouse.reserve(_, wanted) called }
  }

  // No answer is dropped.
  claim result.size == account.histories.size
  claim every Warehouse.reserve(_, wanted) returned reply {
    any pair, answer in result { account.wants(pair, wanted) and answer == reply }
  }

  var answers = List.filled<Answer?>(account.histories.size, none)
  for pair in 0..answers.size {
    invariant every other: Reservation {
      every done in 0..pair {
        if account.wants(done, other) { Warehouse.reserve(_, other) called }
      }
    }

    wanted = account.reservation_for(pair) else continue
    answers[pair] = @warehouse.reserve(wanted) catch e {
      Log.line(
        "returns: order {wanted.order}: size {wanted.size} of {wanted.sku} isn't confirmed: {e}"
      )
      continue
    }
  }

  answers
}

fn Desk.send_payouts(self, edit account: Account) {
  claim before Account.confirm(_, confirmed, receipt) {
    last Payments.refund(_, sent) returned reply and sent == confirmed and reply == receipt
  }

  // Every payout that's owed is sent, whatever becomes of the others, and nothing else is.
  claim before Payments.refund(_, payout) { (old account).owes(payout) }
  claim every payout: Payout {
    if (old account).owes(payout) { Payments.refund(_, payout) called }
  }

  // No confirmation is dropped.
  claim every Payments.refund(_, sent) returned reply {
    account.confirmations.get(sent.key) == reply
  }

  claim accounts.follows(old account, account)
  claim account.histories == (old account).histories
    and account.settlements == (old account).settlements
    and account.chosen == (old account).chosen

  owed = account.unconfirmed_payouts()
  for at, payout in owed {
    invariant every later in at..owed.size { account.owes(owed[later]) }

    reference = @payments.refund(payout) catch e {
      Log.line(
        "returns: order {payout.order}: the refund to {payout.payment.id} isn't confirmed: {e}"
      )
      continue
    }

    account.confirm(payout, reference)
  }
}
