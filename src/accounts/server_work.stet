// Lists the reservations and payouts that an account needs, and records the confirmed payouts.
part of accounts

// Asks for a pair to be set aside, and labeled with `tag`.
pub data Reservation { key: Text, order: Text, tag: Tag, sku: Text, size: ShoeSize }

// One payment's part of one settlement.
pub data Payout { key: Text, order: Text, settlement: Size, payment: Payment, cents: Cents }

// The reservation is for this pair's SKU, in the size that was asked for, under the next tag.
pub spec fn Account.wants(self, pair: Int, wanted: Reservation) -> Bool {
  0 <= pair < @histories.size
    and @histories[pair].state.unanswered() is some(attempt)
    and @histories[pair].wish(@histories[pair].exchanges.size) == :exchange(wanted.size)
    and wanted.order == @order.sale.id
    and wanted.sku == @order.sale.pairs[pair].sku
    and wanted.tag.original == @order.sale.pairs[pair].tag
    and wanted.tag.generation == @histories[pair].exchanges.size + 1
    and wanted.key == keys.reservation_key(
      @order.sale.id, wanted.tag.original, wanted.tag.generation, attempt.corrections,
    )
}

pub spec fn Account.awaits(self, wanted: Reservation) -> Bool {
  any pair in 0..@histories.size { @wants(pair, wanted) }
}

// Returns what to ask the warehouse, if this pair is waiting for an exchange.
pub fn Account.reservation_for(self, pair: Size) -> Reservation? {
  claim (result is none) == (@histories[pair].state is not :waiting(:exchange(_)) | :corrected(_))
  claim if result is some(wanted) { @wants(pair, wanted) }

  attempt = try @histories[pair].state.unanswered()
  bought = @order.sale.pairs[pair]
  tag = Tag { original: bought.tag, generation: @histories[pair].generation() + 1 }
  Reservation {
    key: keys.of_reservation(@order.sale.id, tag, attempt.corrections),
    order: @id(),
    tag,
    sku: bought.sku,
    size: attempt.size,
  }
}

// The payout is for just what its settlement allotted to its payment, and has that part's key.
pub spec fn Account.allots(self, payout: Payout) -> Bool {
  payout.order == @order.sale.id
    and payout.key == keys.payout_key(@order.sale.id, payout.settlement, payout.payment.id)
    and payout.settlement < @settlements.size
    and payout.cents > 0
    and any at, payment in @order.sale.payments {
      payout.payment == payment and payout.cents == @settlements[payout.settlement].refunds[at]
    }
}

pub spec fn Account.owes(self, payout: Payout) -> Bool {
  @allots(payout) and not @confirmations.has(payout.key)
}

pub spec fn cents_for(payouts: [Payout], payment: Payment) -> Int {
  payouts.sum(payout => if payout.payment.id == payment.id { payout.cents } else { 0 })
}

pub fn Account.payouts(self, settlement: Size) -> List<Payout> {
  require settlement < @settlements.size

  // Each cent that was allotted goes to its own payment, once.
  claim every at, payment in @order.sale.payments {
    cents_for(result, payment) == @settlements[settlement].refunds[at]
  }

  claim every payout: Payout {
    result.has(payout) == (@allots(payout) and payout.settlement == settlement)
  }

  claim result.all_distinct(payout => payout.key)

  var payouts = List<Payout>()
  for at, payment in @order.sale.payments {
    invariant every payout in payouts { @allots(payout) and payout.settlement == settlement }

    invariant every other, paying in @order.sale.payments {
      cents_for(payouts, paying)
        == if other < at { @settlements[settlement].refunds[other] } else { 0 }
    }

    invariant every payout: Payout {
      if @allots(payout)
          and payout.settlement == settlement
          and @order.sale.payments[..at].has(payout.payment) {
        payouts.has(payout)
      }
    }

    cents = @settlements[settlement].refunds[at]
    if cents == 0 { continue }
    key = keys.of_payout(@order.sale.id, settlement, payment.id)
    payouts.push(Payout { key, order: @id(), settlement, payment, cents })
  }

  payouts
}

pub fn Account.unconfirmed_payouts(self) -> List<Payout> {
  // It has all that's owed and nothing else, and no key comes twice.
  claim every payout in result { @owes(payout) }
  claim every payout: Payout {
    if @owes(payout) { result.has(payout) }
  }

  claim result.all_distinct(payout => payout.key)

  var payouts = List<Payout>()
  for settlement in 0..@settlements.size {
    invariant every payout in payouts { @allots(payout) and payout.settlement < settlement }
    invariant every payout: Payout {
      if @allots(payout) and payout.settlement < settlement { payouts.has(payout) }
    }

    invariant payouts.all_distinct(payout => payout.key)

    payouts.append(@payouts(settlement))
  }

  payouts.filter(payout => not @confirmations.has(payout.key))
}

pub fn Account.confirm(edit self, payout: Payout, take reference: Text) {
  proved require @owes(payout)
  claim @confirmations.get(payout.key) == old reference
  claim every key: Text {
    key == payout.key or @confirmations.get(key) == (old @confirmations).get(key)
  }

  claim @histories == old @histories and @settlements == old @settlements and @chosen == old @chosen

  @confirmations[payout.key] = reference
}

pub fn Account.is_finished(self) -> Bool {
  claim result
    == (not (any payout: Payout { @owes(payout) })
      and every history in @histories { history.state is :kept | :refunded(_) })

  not @needs_a_server() and not @histories.any(history => history.state is :turned_down(_))
}

// Says whether there's work that `resume` can do without a new scan.
pub fn Account.needs_a_server(self) -> Bool {
  not @unconfirmed_payouts().is_empty()
    or @histories.any(history => history.state is :waiting(_) | :corrected(_))
}

// Returns the tag of each pair that has to be scanned again, with the size that doesn't exist.
pub fn Account.turned_down(self) -> List<(Tag, ShoeSize)> {
  var to_scan_again = List<(Tag, ShoeSize)>()
  for pair, history in @histories {
    :turned_down(attempt) = history.state else continue
    tag = Tag { original: @order.sale.pairs[pair].tag, generation: history.generation() }
    to_scan_again.push((tag, attempt.size))
  }

  to_scan_again
}
