// Keeps each order's account in a folder of its own, as ID/account.json.
//
// The empty files `added` and `lock` are only made once that record is on the disk. So a folder
// with either of them and no record has lost it, and wasn't just left by an interrupted `add`.
import file_details
import io
import json { Json }
import ./accounts { Account, Settlement }
import ./histories { History }
import ./orders { Id, Order, Sale }

// `lock_wait` is how long to wait for an order that another run has locked.
pub type Store { folder: Path, lock_wait: Duration }

pub data MissingFolder { folder: Text }

// The folder is made once, by hand. A new one would know of no returns, so each could be paid
// again.
pub fn Store.open(take folder: Path, lock_wait: Duration) -> Store {
  claim if succeeds {
    any io.stat(path) returned found { path == result.folder and found?.kind is some(:folder) }
  }

  if io.stat(folder)?.kind is not some(:folder) { fail MissingFolder { folder: folder.display() } }
  Store { folder, lock_wait }
}

pub type Refusal = unknown_order(Id) | id_taken(Id)

pub Refusal is Shown {
  fn text(self) -> Text {
    match self {
      :unknown_order(id) => "there's no order {id}"
      :id_taken(id) => "a different order has the id {id}"
    }
  }
}

pub data Damaged { order: Id, reason: Text }

pub Damaged is Shown {
  fn text(self) -> Text { "the file of order {@order} is damaged: {@reason}" }
}

data Saved {
  sale: Sale,
  histories: List<History>,
  settlements: List<Settlement>,
  confirmations: Map<Text, Text>,
  chosen: Id?,
}

Saved is Json { is_saved = true }

fn Saved.of(account: Account) -> Saved {
  Saved {
    sale: account.order.sale,
    histories: account.histories,
    settlements: account.settlements,
    confirmations: account.confirmations,
    chosen: account.chosen,
  }
}

spec fn Saved.describes(self, account: Account) -> Bool {
  @sale == account.order.sale
    and @histories == account.histories
    and @settlements == account.settlements
    and identical(@confirmations, account.confirmations)
    and @chosen == account.chosen
}

// Adding the same order again keeps its returns.
pub fn Store.add(self, take order: Order) {
  claim before file_details.make_folder(path, _, _) { path == @order_folder((old order).sale.id) }

  id = copy order.sale.id
  folder = @order_folder(id)
  file_details.make_folder(folder, 0o777, durable: false) catch io.Error { reason: :exists, .. } {}
  io.sync_parent(folder)  // Even if it was there, since whoever made it may have been killed.

  @start_if_unknown(order)
  _lock = @lock(id)
  if @load(id).order != order { fail Refusal.id_taken(id) }
  @mark_as_added(id)
  io.sync_parent(@file(id))
}

// A desk on another machine may be adding the same id, and then the first record stands.
fn Store.start_if_unknown(self, order: Order) {
  claim before io.save_new(path, _, _) {
    path == @file(order.sale.id) and Store.read(_, order.sale.id) failed Refusal
  }

  _lock = @lock_folder(order.sale.id)
  _ = @read(order.sale.id) catch Refusal(_) {
    contents = json.encode(Saved.of(Account.open(order)))
    io.save_new(@file(order.sale.id), contents) catch io.Error { reason: :exists, .. } {}
    return
  }
}

fn Store.mark_as_added(self, id: Id) {
  path: Path = "{@folder}/{id}/added"
  if not io.exists(path) { _ = io.open_to_write(path, durable: false) }
}

// An older build left no `added`, and someone may clear a `lock`.
fn Store.was_added(self, id: Id) -> Bool {
  io.exists("{@folder}/{id}/added") or io.exists(@lock_file(id))
}

// Leaves out stray files, and any folder that an interrupted `add` left empty. An order that
// can't be looked at is listed, so that loading it reports the fault and the others aren't held up.
pub fn Store.order_ids(self) -> List<Id> {
  ids = io.list_names(@folder).filter_map(name => Id.of(name))
  ids.filter(id => (io.exists(@file(id)) or @was_added(id)) catch _ { true })
}

// Keeps other runs from changing this order, until the result is dropped. Fails with `busy` if
// another run doesn't let go in time.
//
// It locks the order's folder, since someone may delete or replace a file in it. It locks a file
// too, since other machines may not see a lock on a shared folder. `io.lock` would make one that no
// other user could open.
pub fn Store.lock(self, id: Id) -> (io.Lock, io.File) {
  folder = @lock_folder(id)
  if not io.exists(@lock_file(id)) { _ = @read(id) }  // It mustn't be made without a record.
  file = io.open_to_write(@lock_file(id), durable: false)
  file.lock(@lock_wait)
  (folder, file)
}

fn Store.lock_folder(self, id: Id) -> io.Lock {
  io.lock("{@folder}/{id}/", @lock_wait) catch io.Error { reason: :missing, .. } {
    fail Refusal.unknown_order(id)
  }
}

fn Store.read(self, id: Id) -> List<u8> {
  // `add` starts an unknown order afresh, so one whose record is lost or merely can't be read
  // mustn't count as that.
  claim if fails Refusal(_) {
    io.read failed io.Error { reason: :missing, .. }
      and any Store.was_added(_, wanted) returned was_added { wanted == id and not was_added }
  }

  contents = io.read(@file(id)) catch io.Error { reason: :missing, .. } {
    if not @was_added(id) { fail Refusal.unknown_order(id) }

    // It may have been added only just now.
    io.read(@file(id)) catch io.Error { reason: :missing, .. } {
      fail Damaged { order: id, reason: "account.json is missing from its folder" }
    }
  }

  // An earlier run may have died halfway through a save. A power cut mustn't undo that save once
  // this run has reported it, or refused something because of it.
  io.sync_parent(@file(id))
  contents
}

pub fn Store.load(self, id: Id) -> Account {
  claim if succeeds { result.order.sale.id == id }
  claim before io.read(path, _) { path == @file(id) }
  claim if succeeds {
    any io.read returned text {
      any found: Saved {
        json.means_as_saved(json.unmarked(text), found) and found.describes(result)
      }
    }
  }

  claim if fails Refusal(_) { io.read failed io.Error { reason: :missing, .. } }

  decode(id, @read(id))
}

// Returns what the next run would load, for a caller that has just met a fault. A save can fail in
// its last sync, when its record has already replaced the old one.
pub fn Store.load_after_fault(self, id: Id) -> Account? {
  contents = io.read(@file(id)) catch _ { return none }
  io.sync_parent(@file(id)) catch _ {}
  decode(id, contents) catch _ { none }
}

fn decode(id: Id, contents: [u8]) -> Account {
  claim if succeeds { result.order.sale.id == id }
  claim if succeeds {
    any found: Saved {
      json.means_as_saved(json.unmarked(contents), found) and found.describes(result)
    }
  }

  saved = json.decode_saved<Saved>(contents) catch e { fail Damaged { order: id, reason: "{e}" } }
  Saved { sale, histories, settlements, confirmations, chosen } = take saved

  // On a disk that ignores case, this is how another order's file turns up.
  if sale.id != id {
    fail Damaged { order: id, reason: "it's for order {sale.id}" }
  }

  order = Order.of(sale) catch e { fail Damaged { order: id, reason: "{e}" } }

  // A history belongs to the pair at its position, so sorting mustn't have moved any.
  if order.sale != sale {
    fail Damaged { order: id, reason: "its pairs aren't dearest first" }
  }

  Account.restore(order, histories, settlements, confirmations, chosen)
    else fail Damaged { order: id, reason: "its refunds don't match its returns" }
}

// The caller has to hold the order's lock.
pub fn Store.save(self, account: Account) {
  claim io.save.calls.size <= 1
  claim never uses files except [io.save, Store.mark_as_added]
  claim if succeeds {
    any io.save(path, contents, durable) returned _ {
      path == @file(account.order.sale.id) and durable and json.spells(contents, Saved {
        sale: account.order.sale,
        histories: account.histories,
        settlements: account.settlements,
        confirmations: account.confirmations,
        chosen: account.chosen,
      })
    }
  }

  @mark_as_added(account.order.sale.id)  // An older build's `add` didn't.
  io.save(@file(account.order.sale.id), json.encode(Saved.of(account)))
}

fn Store.order_folder(self, id: Id) -> Path { "{@folder}/{id}" }

fn Store.file(self, id: Id) -> Path { "{@folder}/{id}/account.json" }

fn Store.lock_file(self, id: Id) -> Path { "{@folder}/{id}/lock" }
