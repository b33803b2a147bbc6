// Takes a customer's scans and their choice of payment, or refuses them. Nothing is settled here.
part of accounts

pub type Refusal =
  | unknown_tag(Tag)
  | scanned_twice(Tag)
  | already_returned(Scan)
  | already_sold_out(Tag, ShoeSize)
  | unknown_payment(Id)

pub Refusal is Shown {
  fn text(self) -> Text {
    match self {
      :unknown_tag(tag) => "this order has no pair with the tag {tag}"
      :scanned_twice(tag) => "{tag} is scanned twice, for different things"
      :already_returned(earlier) => match earlier.wish {
        :refund => "{earlier.tag} has already been handed back for a refund"
        :exchange(size) => "{earlier.tag} has already been handed back in exchange for size {size}"
      }
      :already_sold_out(tag, size) =>
        "{tag} has already been handed back for a refund, as size {size} is sold out"
      :unknown_payment(id) => "this order has no payment with the id {id}"
    }
  }
}

// Sends the refunds of later settlements to this payment, as far as it has room for them.
pub fn Account.choose(edit self, id: Id) {
  claim succeeds == any payment in @order.sale.payments { payment.id == id }
  claim @chosen == if succeeds { id } else { old @chosen }
  claim @histories == old @histories and @settlements == old @settlements
  claim identical(@confirmations, old @confirmations)

  if @order.find_payment(id) is none { fail Refusal.unknown_payment(id) }
  @chosen = id
}

pub spec fn Account.has_taken_back(self, scan: Scan) -> Bool {
  any pair, bought in @order.sale.pairs {
    bought.tag == scan.tag.original and @histories[pair].wish(scan.tag.generation) == scan.wish
  }
}

pub fn Account.has_all(self, scanned: [Scan]) -> Bool {
  claim result == every scan in scanned { @has_taken_back(scan) }

  scanned.all(
    scan => @order.sale.pairs.find_where(bought => bought.tag == scan.tag.original) is some(pair)
      and @histories[pair].wish(scan.tag.generation) == scan.wish
  )
}

// Each pair has been handed back at most once, and nothing has been settled.
pub spec fn has_only_taken_back(earlier: Account, later: Account) -> Bool {
  later.order == earlier.order
    and later.settlements == earlier.settlements
    and later.chosen == earlier.chosen
    and identical(later.confirmations, earlier.confirmations)
    and every pair, history in later.histories {
      history == earlier.histories[pair]
        or (history.wish(history.exchanges.size) is some(wish)
          and histories.is_handed_back(earlier.histories[pair], wish, history))
    }
}

spec fn allows(history: History, scan: Scan) -> Bool {
  (scan.tag.generation == history.exchanges.size and history.state is :kept | :turned_down(_))
    or history.wish(scan.tag.generation) == scan.wish
}

// Takes a pair back, to be settled later. Returns false if this was the pair's latest scan too, so
// that a command can be repeated when nobody knows how far it got.
pub fn Account.take_back(edit self, scan: Scan) -> Bool {
  // A scan is accepted if the customer got that pair, and hasn't asked for anything else for it
  // but sizes that were turned down.
  claim succeeds == any pair, bought in @order.sale.pairs {
    bought.tag == scan.tag.original and allows((old @histories)[pair], scan)
  }

  // The scanned pair then waits for what was asked, and no other pair changes.
  claim every pair, bought in @order.sale.pairs {
    if succeeds and result and bought.tag == scan.tag.original {
      histories.is_handed_back((old @histories)[pair], scan.wish, @histories[pair])
        and @histories[pair].exchanges.size == scan.tag.generation
    } else {
      @histories[pair] == (old @histories)[pair]
    }
  }

  // It's skipped just if it repeats the pair's latest scan.
  claim every pair, bought in @order.sale.pairs {
    if succeeds and bought.tag == scan.tag.original {
      @histories[pair].wish(scan.tag.generation) == scan.wish
        and result == ((old @histories)[pair].wish(scan.tag.generation) != scan.wish)
    }
  }

  claim @settlements == old @settlements and identical(@confirmations, old @confirmations)
  claim @chosen == old @chosen

  pair = @order.sale.pairs.find_where(bought => bought.tag == scan.tag.original)
    else fail Refusal.unknown_tag(scan.tag)
  if scan.tag.generation > @histories[pair].generation() { fail Refusal.unknown_tag(scan.tag) }
  if @histories[pair].wish(scan.tag.generation) is some(wish) {
    if wish == scan.wish { return false }
    if wish is :exchange(size)
        and @histories[pair].outcome(scan.tag.generation) is some(:refunded(_)) {
      fail Refusal.already_sold_out(scan.tag, size)
    }

    if not @histories[pair].is_turned_down(scan.tag.generation) {
      fail Refusal.already_returned(Scan { tag: scan.tag, wish })
    }
  }

  @histories[pair].hand_back(scan.wish)
  prove @histories.map(history => not history.is_refunded())
    == (old @histories).map(history => not history.is_refunded())
  true
}

// The tags of a command's scans. A new scan that's given twice is both taken and repeated.
pub data Intake { taken: Set<Tag>, repeated: List<Tag> }

// Takes back the pairs of one command. If it fails, it may have taken some, so the account mustn't
// be saved.
pub fn Account.take_back_all(edit self, scanned: [Scan]) -> Intake {
  claim has_only_taken_back(old self, self)
  claim if succeeds { due(@order, @histories) == due(@order, old @histories) }
  claim if succeeds {
    every scan in scanned {
      @has_taken_back(scan) and Account.take_back(_, scan) returned _
    }
  }

  claim before Account.take_back(_, scan) { scanned.has(scan) }
  claim if succeeds { Account.take_back never failed }

  // Nothing is taken just if every scan is a repeat, and then nothing changes.
  claim if succeeds {
    result.taken.is_empty() == every scan in scanned { (old self).has_taken_back(scan) }
  }

  claim if succeeds and result.taken.is_empty() { @histories == old @histories }

  var wishes = Map<Tag, Wish>(), taken = Set<Tag>(), repeated = List<Tag>()
  for at, scan in scanned {
    invariant every done in 0..at { @has_taken_back(scanned[done]) }
    invariant every done in 0..at { wishes.get(scanned[done].tag) == scanned[done].wish }
    invariant has_only_taken_back(old self, self)
    invariant if taken.is_empty() { @histories == old @histories }

    if wishes.get_or_insert(scan.tag, scan.wish) != scan.wish {
      fail Refusal.scanned_twice(scan.tag)
    }

    if @take_back(scan) { taken.add(scan.tag) } else { repeated.push(scan.tag) }
  }

  prove @histories.map(history => not history.is_refunded())
    == (old @histories).map(history => not history.is_refunded())
  Intake { taken, repeated }
}
