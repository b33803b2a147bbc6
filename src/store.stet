// Keeps each order's account in a folder of its own, as ID/account.json.
//
// Two empty files go beside that record: `added`, and `lock`, which desks take turns by. They're
// only made once the record is on the disk, so they show whether a missing one was ever there.
import file_details
import io
import json { Json }
import ./accounts { Account, Settlement }
import ./histories { History }
import ./orders { Id, Order, Sale }

// `lock_wait` is how long to wait for an order that another run has locked.
pub type Store { folder: Path, lock_wait: Duration }

pub data MissingFolder { folder: Text }

// The folder is made once, by hand. A new one would know of no returns, so each could be paid
// again.
pub fn Store.open(take folder: Path, lock_wait: Duration) -> Store {
  claim if succeeds {
    any io.stat(path) returned found { path == result.folder and found?.kind is some(:folder) }
  }

  if io.stat(folder)?.kind is not some(:folder) { fail MissingFolder { folder: folder.display() } }
  Store { folder, lock_wait }
}

pub type Refusal = unknown_order(Id) | id_taken(Id)

pub Refusal is Shown {
  fn text(self) -> Text {
    match self {
      :unknown_order(id) => "there's no order {id}"
      :id_taken(id) => "a different order has the id {id}"
    }
  }
}

pub data Damaged { order: Id, reason: Text }

pub Damaged is Shown {
  fn text(self) -> Text { "the file of order {@order} is damaged: {@reason}" }
}

data Saved {
  sale: Sale,
  histories: List<History>,
  settlements: List<Settlement>,
  confirmations: Map<Text, Text>,
  chosen: Id?,
}

Saved is Json { is_saved = true }

fn Saved.of(account: Account) -> Saved {
  Saved {
    sale: account.order.sale,
    histories: account.histories,
    settlements: account.settlements,
    confirmations: account.confirmations,
    chosen: account.chosen,
  }
}

spec fn Saved.describes(self, account: Account) -> Bool {
  @sale == account.order.sale
    and @histories == account.histories
    and @settlements == account.settlements
    and identical(@confirmations, account.confirmations)
    and @chosen == account.chosen
}

// ## Whether an order is on file

type Status =
  // There's no record, `added` or `lock`, as after an interrupted `add`.
  | unknown
  // There's `added` or `lock`, but no record.
  | lost
  // There's a record, though it may turn out to be damaged.
  | on_file(record: List<u8>)

fn Store.look_up(self, id: Id) -> Status {
  // `add` starts an unknown order afresh, so one whose record is lost or merely can't be read
  // mustn't count as that.
  claim if succeeds and result is :unknown {
    io.read failed io.Error { reason: :missing, .. }
      and any Store.was_added(_, wanted) returned was_added { wanted == id and not was_added }
  }

  record = io.read(@record_path(id)) catch io.Error { reason: :missing, .. } {
    if not @was_added(id) { return :unknown }

    // It may have been added only just now.
    io.read(@record_path(id)) catch io.Error { reason: :missing, .. } { return :lost }
  }

  // An earlier run may have died halfway through a save. A power cut mustn't undo that save once
  // this run has reported it, or refused something because of it.
  io.sync_parent(@record_path(id))
  :on_file(record)
}

// An older build left no `added`, and someone may clear a `lock`.
fn Store.was_added(self, id: Id) -> Bool { io.exists(@added_path(id)) or io.exists(@lock_path(id)) }

fn lost_record(id: Id) -> Damaged {
  Damaged { order: id, reason: "account.json is missing from its folder" }
}

// Leaves out stray files, and any folder that an interrupted `add` left empty. An order that
// can't be looked at is listed, so that loading it reports the fault and the others aren't held up.
pub fn Store.order_ids(self) -> List<Id> {
  ids = io.list_names(@folder).filter_map(name => Id.of(name))
  ids.filter(id => (io.exists(@record_path(id)) or @was_added(id)) catch _ { true })
}

// ## Adding

// Adding the same order again keeps its returns.
pub fn Store.add(self, take order: Order) {
  claim before file_details.make_folder(path, _, _) { path == @folder_path((old order).sale.id) }

  id = copy order.sale.id
  folder = @folder_path(id)
  file_details.make_folder(folder, 0o777, durable: false) catch io.Error { reason: :exists, .. } {}
  io.sync_parent(folder)  // Even if it was there, since whoever made it may have been killed.

  // These are the two locks of `Store.lock`, with the record saved before `lock` is made.
  _folder_lock = @lock_folder(id)
  @start_if_unknown(order)
  _file_lock = @lock_file(id)

  if @load(id).order != order { fail Refusal.id_taken(id) }
  @mark_as_added(id)
  io.sync_parent(@record_path(id))
}

fn Store.start_if_unknown(self, order: Order) {
  claim before io.save_new(path, _, _) {
    path == @record_path(order.sale.id) and Store.look_up(_, order.sale.id) returned :unknown
  }

  id = order.sale.id
  match @look_up(id) {
    :unknown => {
      // A desk on another machine may be adding the same id, and then the first record stands.
      record = json.encode(Saved.of(Account.open(order)))
      io.save_new(@record_path(id), record) catch io.Error { reason: :exists, .. } {}
    }
    :lost => fail lost_record(id)
    :on_file(_) => {}
  }
}

fn Store.mark_as_added(self, id: Id) {
  path = @added_path(id)
  if not io.exists(path) { _ = io.open_to_write(path, durable: false) }
}

// ## Locking

// Keeps other runs from changing this order, until the result is dropped. Fails with `busy` if
// another run doesn't let go in time.
//
// It locks the order's folder, since someone may delete or replace a file in it. It locks a file
// too, since other machines may not see a lock on a shared folder.
pub fn Store.lock(self, id: Id) -> (io.Lock, io.File) { (@lock_folder(id), @lock_file(id)) }

fn Store.lock_folder(self, id: Id) -> io.Lock {
  // Without the slash, `io.lock` would make a file in place of a missing folder.
  io.lock("{@folder_path(id)}/", @lock_wait) catch io.Error { reason: :missing, .. } {
    fail Refusal.unknown_order(id)
  }
}

fn Store.lock_file(self, id: Id) -> io.File {
  claim if fails Refusal(_) { Store.look_up(_, id) returned :unknown }

  // The file is only made beside a record, or it would turn an unknown order into a lost one.
  if not io.exists(@lock_path(id)) {
    match @look_up(id) {
      :unknown => fail Refusal.unknown_order(id)
      :lost => fail lost_record(id)
      :on_file(_) => {}
    }
  }

  // This lock doesn't use `io.lock`, which would make a file that no other user could open.
  file = io.open_to_write(@lock_path(id), durable: false)
  file.lock(@lock_wait)
  file
}

// ## Loading and saving

pub fn Store.load(self, id: Id) -> Account {
  claim if succeeds { result.order.sale.id == id }
  claim before io.read(path, _) { path == @record_path(id) }
  claim if succeeds {
    any io.read returned text {
      any found: Saved {
        json.means_as_saved(json.unmarked(text), found) and found.describes(result)
      }
    }
  }

  claim if fails Refusal(_) { io.read failed io.Error { reason: :missing, .. } }
  claim if fails Refusal(_) { Store.look_up(_, id) returned :unknown }

  match @look_up(id) {
    :unknown => fail Refusal.unknown_order(id)
    :lost => fail lost_record(id)
    :on_file(record) => decode(id, record)
  }
}

// Returns what the next run would load, for a caller that has just met a fault. A save can fail in
// its last sync, when its record has already replaced the old one.
pub fn Store.load_after_fault(self, id: Id) -> Account? {
  record = io.read(@record_path(id)) catch _ { return none }

  // It tries the same sync as `look_up`, but that may be the very thing that's failing. The next
  // run will find this record all the same, so the caller still has to be told of it.
  io.sync_parent(@record_path(id)) catch _ {}
  decode(id, record) catch _ { none }
}

fn decode(id: Id, record: [u8]) -> Account {
  claim if succeeds { result.order.sale.id == id }
  claim if succeeds {
    any found: Saved {
      json.means_as_saved(json.unmarked(record), found) and found.describes(result)
    }
  }

  saved = json.decode_saved<Saved>(record) catch e { fail Damaged { order: id, reason: "{e}" } }
  Saved { sale, histories, settlements, confirmations, chosen } = take saved

  // On a disk that ignores case, this is how another order's file turns up.
  if sale.id != id {
    fail Damaged { order: id, reason: "it's for order {sale.id}" }
  }

  order = Order.of(sale) catch e { fail Damaged { order: id, reason: "{e}" } }

  // A history belongs to the pair at its position, so sorting mustn't have moved any.
  if order.sale != sale {
    fail Damaged { order: id, reason: "its pairs aren't dearest first" }
  }

  Account.restore(order, histories, settlements, confirmations, chosen)
    else fail Damaged { order: id, reason: "its refunds don't match its returns" }
}

// The caller has to hold the order's lock.
pub fn Store.save(self, account: Account) {
  claim io.save.calls.size <= 1
  claim never uses files except [io.save, Store.mark_as_added]
  claim if succeeds {
    any io.save(path, contents, durable) returned _ {
      path == @record_path(account.order.sale.id) and durable and json.spells(contents, Saved {
        sale: account.order.sale,
        histories: account.histories,
        settlements: account.settlements,
        confirmations: account.confirmations,
        chosen: account.chosen,
      })
    }
  }

  @mark_as_added(account.order.sale.id)  // An older build's `add` didn't.
  io.save(@record_path(account.order.sale.id), json.encode(Saved.of(account)))
}

// ## Paths

fn Store.folder_path(self, id: Id) -> Path { "{@folder}/{id}" }

fn Store.record_path(self, id: Id) -> Path { "{@folder}/{id}/account.json" }

fn Store.added_path(self, id: Id) -> Path { "{@folder}/{id}/added" }

fn Store.lock_path(self, id: Id) -> Path { "{@folder}/{id}/lock" }
