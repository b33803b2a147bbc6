// The command line of a shoe store's returns desk. README.md describes each command.
import cli
import error
import file_details
import io
import json
import settings
import system
import ./accounts { Account }
import ./desk { Desk }
import ./keys
import ./money { Amount }
import ./orders { Id, Order, Sale }
import ./payments { Payments }
import ./scans { Scan }
import ./statements
import ./store { Store }
import ./warehouse { Warehouse }

// Whatever the command, a server is only asked for work that the latest save has as unfinished.
claim before Payments.refund(_, payout) {
  last Store.save(_, saved) returned _ and saved.owes(payout)
}

claim before Warehouse.reserve(_, wanted) {
  last Store.save(_, saved) returned _ and saved.awaits(wanted)
}

claim never uses network except [Payments.refund, Warehouse.reserve]

// No command saves an account without what it had before, so no return is forgotten.
claim before Store.save(_, saving) {
  last Store.load returned loaded and accounts.follows(loaded, saving)
}

// An order is only started by `add`, whose claims say when.
claim never uses io.save_new except [Store.add]

// Nothing else writes to a file or removes one.
claim never uses files except [
  files.read,
  Store.save,
  io.save_new,
  file_details.make_folder,
  io.sync_parent,
  io.open_to_write,
  io.lock,
  io.File.lock,
]

// No command starts a new folder of orders. The only folder that's made is an order's own.
claim never uses file_details.make_folder except [Store.add]

// No order is added if a server could refuse one of its keys as too long.
claim before Store.add(_, order) { keys.all_fit(order.sale) }

// An order is locked before it's saved. That the lock is still held then is only tested.
claim before Store.save(_, saving) { Store.lock(_, saving.order.sale.id) returned _ }

// Accounts are only changed at the desk, whose claims say when. A quote tries its scans and its
// choice on one that it can't save.
claim never uses Account.take_back except [Desk.settle, quote]
claim never uses Account.choose except [Desk.settle, quote]
claim never uses Account.settle except [Desk.settle]
claim never uses Account.confirm except [Desk.settle]

// Settles returns and size exchanges.
type Command =
  // add an order from a JSON file
  | add(file: cli.File)
  // print what settle would do; to hold it to that refund, give it --agreed AMOUNT
  | quote(order: Id, pairs: Scans, QuoteTerms)
  // take pairs back: TAG for a refund, TAG=SIZE for an exchange; --to PAYMENT directs refunds
  | settle(order: Id, pairs: Scans, Terms)
  // finish every order's unconfirmed exchanges and refunds
  | resume
  // print an order's statement
  | show(order: Id)

data QuoteTerms {
  to: Id?,  // suppose that refunds go to this card or voucher, up to what it paid
}

data Terms {
  agreed: Amount?,  // go ahead only if this is still the refund in the quote's first section
  to: Id?,          // send this and later refunds to this card or voucher, up to what it paid
}

Command is cli.Cli
QuoteTerms is cli.Cli { to as "--to PAYMENT" }
Terms is cli.Cli { agreed as "--agreed AMOUNT", to as "--to PAYMENT" }

type Scans = List<Scan> where it.size > 0

// The exit codes.
const done = 0
const refused = 1
const failed = 2
const unfinished = 3

// `resume` has other customers to get to, so it soon gives up on a desk that may have stalled.
const resume_lock_wait = 5s

data BadOrder { reason: Text }

fn add(orders_store: Store, file: Path) {
  contents = io.read(file)
  order = Order.of_new(json.decode_strict<Sale>(contents)) catch e {
    fail BadOrder { reason: "{e}" }
  }

  id = copy order.sale.id
  orders_store.add(order)
  io.write_stdout("Order {id} is on file.\n")
}

// It needs no lock, since each save replaces an order's file all at once.
fn quote(orders_store: Store, id: Id, scanned: [Scan], chosen: Id?) {
  // A quote changes no file, takes no lock and calls no server.
  claim never uses files except [io.read, io.exists, io.sync_parent]
  claim never uses network

  var account = orders_store.load(id)
  intake = account.take_back_all(scanned)
  if chosen is some(payment) { account.choose(payment) }

  // `Desk.settle` notes a new scan that's given twice, since it has saved the first by then. A
  // quote saves nothing, so it mustn't say that such a pair has already been handed back.
  desk.note_repeats(intake.repeated.filter(tag => not intake.taken.has(tag)))
  io.write_stdout(statements.quote(account))
}

fn open_desk(take orders_store: Store) -> Desk {
  Desk { store: orders_store, warehouse: warehouse.configured(), payments: payments.configured() }
}

// Has the desk settle an order, for `settle` or `resume`. It then prints the statement, and says
// what's left to do.
fn settle_and_print(
  returns_desk: Desk,
  id: Id,
  scanned: [Scan],
  agreed: Amount?,
  chosen: Id?,
) -> u8 {
  account = returns_desk.settle(id, scanned, agreed, chosen)
  var exit_code: u8 = if account.is_finished() { done } else { unfinished }
  io.write_stdout(statements.statement(account)) catch e {
    exit_code = report(failed, "order {id} is saved, but its statement wasn't printed: {e}")
  }

  for (tag, size) in account.turned_down() {
    _ = report(exit_code, "order {id} isn't finished: there's no size {size}, so scan {tag} again")
  }

  if not account.needs_a_server() { return exit_code }
  report(exit_code, "order {id} isn't finished, so run `returns resume` later")
}

// How much of a `settle` command is known to be on the disk, after a fault.
type KnownSaved = nothing | all_but_choice(Id) | everything

// The `settle` command. After a fault, the clerk has to know whether to hand the pairs back.
fn settle_or_explain_fault(returns_desk: Desk, id: Id, scanned: [Scan], terms: Terms) -> u8 {
  // The order is only said to be saved if a save went through, or its record has every scan.
  claim before report_saved(_) {
    Store.save returned _
      or any Store.load_after_fault(_, wanted) returned found {
        wanted == id
          and found is some(account)
          and every scan in scanned { account.has_taken_back(scan) }
      }
  }

  // It's always said if a fault stops the desk after a save.
  claim not (Store.save returned _) or Desk.settle returned _ or report_saved(id) called

  settle_and_print(returns_desk, id, scanned, terms.agreed, terms.to) catch e {
    (fault, is_after_save) = match e {
      desk.Stopped(stopped) => (stopped.cause, true)
      io.Error(cause) => (cause, false)
      else => fail e
    }

    _ = report(failed, "{fault}")
    saved: KnownSaved = if is_after_save {
      :everything
    } else {
      find_saved(returns_desk.store, id, scanned, terms.to)
    }

    advise_clerk(id, saved)
    failed
  }
}

// Even if no save went through, the record may have the scans. An earlier run may have saved them,
// or this run's save may have failed only at its last step.
fn find_saved(orders_store: Store, id: Id, scanned: [Scan], chosen: Id?) -> KnownSaved {
  account = orders_store.load_after_fault(id) else return :nothing
  if not account.has_all(scanned) { return :nothing }
  if chosen is some(payment) and account.chosen != payment { return :all_but_choice(payment) }
  :everything
}

fn advise_clerk(id: Id, saved: KnownSaved) {
  if saved is :all_but_choice(payment) {
    _ = report(failed, "--to {payment} isn't saved, so run this command again before `resume`")
  }

  if saved is not :nothing { report_saved(id) }
}

fn report_saved(id: Id) {
  _ = report(failed, "order {id} is saved, so keep the pairs and run `returns resume` later")
}

// An order that can't be finished, or even read, holds up no other.
fn resume(returns_desk: Desk) -> u8 {
  claim if fails { Store.order_ids failed _ }
  claim if succeeds {
    any Store.order_ids returned listed {
      every id in listed { Store.load(_, id) called }
    }
  }

  claim every id: Id {
    not (any Store.load(_, loaded) returned account { loaded == id and not account.is_finished() })
      or Desk.settle(_, id, _) called
  }

  var exit_code: u8 = done
  ids = returns_desk.store.order_ids()
  for at, id in ids {
    invariant every earlier in 0..at { Store.load(_, ids[earlier]) called }

    outcome = {
      if returns_desk.store.load(id).is_finished() { continue }
      settle_and_print(returns_desk, id, [], agreed: none, chosen: none)
    } catch e {
      match e {
        io.Error { reason: :busy, .. } =>
          report(unfinished, "order {id} is busy, so run `returns resume` later")
        else => report(failed, "order {id} wasn't resumed: {e}")
      }
    }

    if outcome != done and exit_code != failed { exit_code = outcome }
  }

  exit_code
}

fn run(command: Command) -> u8 {
  lock_wait = if command is :resume { resume_lock_wait } else { forever }
  orders_store = Store.open(settings.path("RETURNS_DIR") else "data", lock_wait)
  match command {
    :add(file) => add(orders_store, file.path())
    :quote(id, scanned, terms) => quote(orders_store, id, scanned, terms.to)
    :settle(id, scanned, terms) =>
      return settle_or_explain_fault(open_desk(orders_store), id, scanned, terms)
    :resume => return resume(open_desk(orders_store))
    :show(id) => io.write_stdout(statements.statement(orders_store.load(id)))
  }

  done
}

fn report(exit_code: u8, message: Str) -> u8 {
  io.report(exit_code, "returns: {system.unquoted_line(message)}")
}

fn main() -> u8 {
  command = cli.read<Command>("returns", reject_repeats: true) catch e { return cli.report(e) }
  run(command) catch e {
    match e {
      BadOrder(bad) => report(refused, "can't add the order: {bad.reason}")
      accounts.Refusal(reason) => report(refused, "nothing was taken back: {reason}")
      desk.NotAsAgreed(reason) => report(refused, "nothing was taken back: {reason}")
      store.Refusal(reason) => report(refused, "{reason}")
      store.Damaged(reason) => report(failed, "{reason}")
      store.MissingFolder(missing) =>
        report(failed, "there's no folder of orders at \"{missing.folder}\", so check RETURNS_DIR")
      io.Error(reason) => report(failed, "{reason}")
      error.Error(reason) => report(failed, reason.operator_message())
      settings.Invalid(reason) => report(failed, "{reason}")
    }
  }
}
