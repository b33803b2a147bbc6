// Keeps each order's account in a folder of its own, as ID/account.json.
import file_details
import io
import json { Json }
import ./accounts { Account, Settlement }
import ./histories { History }
import ./orders { Id, Order, Sale }

// `lock_wait` is how long to wait for an order that another run has locked.
pub type Store { folder: Path, lock_wait: Duration }

pub data MissingFolder { folder: Text }

// The folder is made once, by hand. A new one would know of no returns, so each could be paid
// again.
pub fn Store.open(take folder: Path, lock_wait: Duration) -> Store {
  claim if succeeds {
    any io.stat(path) returned found { path == result.folder and found?.kind is some(:folder) }
  }

  if io.stat(folder)?.kind is not some(:folder) { fail MissingFolder { folder: folder.display() } }
  Store { folder, lock_wait }
}

pub type Refusal = unknown_order(Id) | id_taken(Id)

pub Refusal is Shown {
  fn text(self) -> Text {
    match self {
      :unknown_order(id) => "there's no order {id}"
      :id_taken(id) => "a different order has the id {id}"
    }
  }
}

pub data Damaged { order: Id, reason: Text }

pub Damaged is Shown {
  fn text(self) -> Text { "the file of order {@order} is damaged: {@reason}" }
}

data Saved {
  sale: Sale,
  histories: List<History>,
  settlements: List<Settlement>,
  confirmations: Map<Text, Text>,
  chosen: Id?,
}

Saved is Json { is_saved = true }

spec fn Saved.describes(self, account: Account) -> Bool {
  @sale == account.order.sale
    and @histories == account.histories
    and @settlements == account.settlements
    and identical(@confirmations, account.confirmations)
    and @chosen == account.chosen
}

// Adding the same order again keeps its returns.
pub fn Store.add(self, take order: Order) {
  claim before file_details.make_folder(path, _, _) { path == @order_folder((old order).sale.id) }

  id = copy order.sale.id
  folder = @order_folder(id)
  file_details.make_folder(folder, 0o777, durable: false) catch io.Error { reason: :exists, .. } {}
  io.sync_parent(folder)  // Even if it was there, since whoever made it may have been killed.

  _lock = @lock(id)
  account = @load(id) catch Refusal(_) { Account.open(order) }
  if account.order != order { fail Refusal.id_taken(id) }
  @save(account)
}

// Leaves out stray files, and any folder that an interrupted `add` left empty. An order that
// can't be looked at is listed, so that loading it reports the fault and the others aren't held up.
pub fn Store.order_ids(self) -> List<Id> {
  ids = io.list_names(@folder).filter_map(name => Id.of(name))
  ids.filter(id => io.exists(@file(id)) catch _ { true })
}

// Keeps other runs from changing this order, until the result is dropped. Fails with `busy` if
// another run doesn't let go in time.
//
// It locks the order's folder, since someone may delete or replace a file in it. It locks a file
// too, since other machines may not see a lock on a shared folder. `io.lock` would make one that no
// other user could open.
pub fn Store.lock(self, id: Id) -> (io.Lock, io.File) {
  folder = io.lock("{@folder}/{id}/", @lock_wait) catch io.Error { reason: :missing, .. } {
    fail Refusal.unknown_order(id)
  }

  file = io.open_to_write("{@folder}/{id}/lock", durable: false)
  file.lock(@lock_wait)
  (folder, file)
}

pub fn Store.load(self, id: Id) -> Account {
  claim if succeeds { result.order.sale.id == id }
  claim before io.read(path, _) { path == @file(id) }
  claim if succeeds {
    any io.read returned text {
      any found: Saved {
        json.means_as_saved(json.unmarked(text), found) and found.describes(result)
      }
    }
  }

  // `add` starts an unknown order afresh, so one that merely can't be read mustn't count as that.
  claim if fails Refusal(_) { io.read failed io.Error { reason: :missing, .. } }

  contents = io.read(@file(id)) catch io.Error { reason: :missing, .. } {
    fail Refusal.unknown_order(id)
  }

  // An earlier run may have died halfway through a save. A power cut mustn't undo that save once
  // this run has reported it, or refused something because of it.
  io.sync_parent(@file(id))

  saved = json.decode_saved<Saved>(contents) catch e { fail Damaged { order: id, reason: "{e}" } }
  Saved { sale, histories, settlements, confirmations, chosen } = take saved

  // On a disk that ignores case, this is how another order's file turns up.
  if sale.id != id {
    fail Damaged { order: id, reason: "it's for order {sale.id}" }
  }

  order = Order.of(sale) catch e { fail Damaged { order: id, reason: "{e}" } }

  // A history belongs to the pair at its position, so sorting mustn't have moved any.
  if order.sale != sale {
    fail Damaged { order: id, reason: "its pairs aren't dearest first" }
  }

  Account.restore(order, histories, settlements, confirmations, chosen)
    else fail Damaged { order: id, reason: "its refunds don't match its returns" }
}

// The caller has to hold the order's lock.
pub fn Store.save(self, account: Account) {
  claim io.save.calls.size <= 1
  claim never uses files except [io.save]
  claim if succeeds {
    any io.save(path, contents, durable) returned _ {
      path == @file(account.order.sale.id) and durable and json.spells(contents, Saved {
        sale: account.order.sale,
        histories: account.histories,
        settlements: account.settlements,
        confirmations: account.confirmations,
        chosen: account.chosen,
      })
    }
  }

  saved = Saved {
    sale: account.order.sale,
    histories: account.histories,
    settlements: account.settlements,
    confirmations: account.confirmations,
    chosen: account.chosen,
  }

  io.save(@file(account.order.sale.id), json.encode(saved))
}

fn Store.order_folder(self, id: Id) -> Path { "{@folder}/{id}" }

fn Store.file(self, id: Id) -> Path { "{@folder}/{id}/account.json" }
