# Shoe Return Settlement

`returns` is the command for a shoe store's returns desk. It takes pairs back, reprices what the
customer keeps, reserves exchange sizes at the warehouse, and spreads each refund over the cards and
vouchers that paid. If a size is gone, the pair is refunded. The customer gets an itemized statement.

## Try it

Build it, make the folder of orders, and start the stand-in for the two servers:

    stet build -o tmp/returns
    mkdir data
    python3 examples/servers.py 8099 &

Then add an order. Its customer wants pair A in size 43, and pair B in size 45, which is sold out:

    export WAREHOUSE_URL=http://127.0.0.1:8099 WAREHOUSE_TOKEN=demo
    export PAYMENTS_URL=http://127.0.0.1:8099 PAYMENTS_TOKEN=demo
    tmp/returns add examples/order.json
    tmp/returns settle 1001 A=43 B=45

Between what was bought and what's kept, the statement says:

    Settlement 1
      A Trail Runner, size 42                          exchanged for size 43: tag A.1, reservation R-1
      B City Loafer, size 41                    80.00  returned, as size 45 is sold out
      Offer unwound: Second pair 50% off       -10.00
      Offer unwound: Spend 200.00, save 20.00  -20.00
      Refund                                    50.00
        to card visa-4242                       37.50  sent, reference re_1
        to voucher gift-77                      12.50  sent, reference re_2

Now they wonder about returning pair C too. `tmp/returns quote 1001 C` tells them first:

    Quote on order 1001 for Ann Lee

    If you go ahead
      C Beach Sandal, size 42              60.00  to be returned
      Offer unwound: Second pair 50% off  -30.00
      Refund                               30.00
        to card visa-4242                  22.50
        to voucher gift-77                  7.50
      Price of what you keep              100.00

If they agree, `tmp/returns settle 1001 C --agreed 30.00` takes it back for that amount or not at all.
If they've thrown the voucher away, add `--to visa-4242`, and the card gets all 30.00.

## Commands

| Command | What it does |
|-|-|
| `add FILE` | Adds an order. It's refused unless its payments equal its price. |
| `quote ORDER PAIRS...` | Prints what `settle` would now do, along with any pairs that are already waiting. If there's an exchange, it has one section for every size in stock, and one for every size sold out. It changes nothing, needs no servers and doesn't wait for another desk. |
| `settle ORDER PAIRS...` | Takes pairs back, and prints the statement. Give `TAG` for a refund, or `TAG=SIZE` for an exchange. The replacement for `A` is tagged `A.1`, and can be returned in its turn. |
| `settle ORDER PAIRS... --agreed AMOUNT` | The same, but it's refused unless a quote's first section would now refund just AMOUNT, written as `1250.00` or `1,250.00`. A size that's sold out may add to that. If every scan is a repeat, the amount isn't compared. |
| `settle ORDER PAIRS... --to PAYMENT` | Sends the refund to the order's card or voucher with that id, up to what it paid. The others get any more. The choice is saved, even if every scan is a repeat, and stands for later settlements, quotes and `resume` until another replaces it. Refunds that are already allotted stay where they are. It can be given with `--agreed`. |
| `quote ORDER PAIRS... --to PAYMENT` | Prints what that would do, and saves no choice. |
| `resume` | Makes every order's unconfirmed calls again, and prints the statement of each order that was unfinished. |
| `show ORDER` | Prints the statement. |

An option that's given twice is a wrong argument, even with the same value.

Every command is safe to repeat. Orders are kept in the folder `RETURNS_DIR`, or else `data`. Make it
once, by hand: if it's missing, every command does nothing and exits with 2. All the desks have to
share that folder, since it's the only record of what has come back. If it's on a network disk, that
has to support file locks between machines.

**Another folder that exists, or a restored backup, goes unnoticed.** So once an order has had
returns, don't add it again in another folder, or put back an old copy of it. A pair could then be
settled twice, a card overpaid, or a refund called sent that never was.

**An order whose folder has lost `account.json` is damaged.** Every command says so, leaves it alone
and exits with 2, though `resume` goes on with the other orders. Putting the latest record back mends
it. The loss is noticed by the empty files `added` and `lock`, so leave them there. It can't be
noticed if the whole folder goes, or all of those files do, and the order then counts as never added.
An older build doesn't notice it at all. An order that one saved has only `lock`, until it's next
added or saved. If an older build's `add` was interrupted, it may have left `lock` and no record. That
counts as damaged too, so remove the folder if you're sure that the order has had no returns.

**Between machines, desks depend on the file `lock` in each order's folder.** Desks on one machine
take turns even if it's deleted or replaced, since they lock the folder too. Another machine may not
see that lock, and an older build doesn't take it. With either of those, deleting or replacing the file
during a run can get a paid refund forgotten, and a pair settled twice. There's never a stale lock to
clear, since a lock ends with its run.

| Exit code | Meaning |
|-|-|
| 0 | It's done. |
| 1 | The order, a scan, the chosen payment or the agreed amount was refused, and nothing has changed. |
| 2 | An argument, a setting or a file is at fault. Mend that, and run the command again. The return may be saved all the same. |
| 3 | The return is saved, but isn't finished. If a size doesn't exist, scan the tag that's named again. If a server hasn't confirmed part of it, or `resume` found another desk busy with it, run `resume` later. |

**After any failed or interrupted `settle`, check `show` before you hand shoes back.** Keep each pair
that it lists in a settlement or under "Not settled yet", and keep them all until it can be shown. If a
fault stops `settle` after its scans are saved, it gives the fault and adds "order 1001 is saved, so
keep the pairs and run `returns resume` later". But a run that's killed says nothing, and neither does
one that can't tell, as when the disk fails in the middle of the first save and then can't be read.

If the warehouse says that there's no such size, as it does here for `A=4e`, nothing is reserved or
refunded. The pair is listed under "Not settled yet" until it's scanned for another size, or for a
refund. Only that answer lets a pair be scanned for something else. A build from before this answer
existed calls such an order damaged, and leaves it alone, until the pair is settled.

**Update every desk before using `--to`.** An older build may call an order with a choice damaged, and
then leaves it alone. That includes one that knows `--to`, but would have split a refund differently.

## Orders

[examples/order.json](examples/order.json) shows the format. Amounts are whole cents, and each pair
has a tag of its own. The order's id, its tags and its payments' ids can have up to 64 characters.
The offers are optional, and each applies to what the one before leaves to pay:

1. `second_pair_percent` comes off every second pair, counting from the dearest.
2. `percent_off` comes off the total. Both percentages round to the nearest cent, a half in the
   customer's favor.
3. `spend_and_save` takes `save` off a total of `spend` or more. If returns bring the total below
   that, the saving shrinks by the shortfall. For a plain coupon, make the two equal.

A customer's refunds add up to what they paid, less the price of what they keep under those offers.
The first payment gets its proportion of that, rounded down, and the others share the rest likewise.
Once a payment is chosen, it gets each refund until it has had all that it paid. The others then share
the rest. Each ends with its usual share of some sum spread over them, or with what it has already had
if that's more, and the sum is one that makes the total right. So on a new order 1001,
`settle 1001 B --to gift-77` puts 45.00 on the voucher and 5.00 on the card.

An older build could split that rest unevenly, after a change of choice. What it allotted stays, and
later refunds go first to the payments that are behind.

## The servers

Each call is a POST of JSON, with a bearer token and an `Idempotency-Key` header. Both servers have
to take keys of up to 255 characters.

| Call | Body | Answer, with a 2xx status |
|-|-|-|
| `$WAREHOUSE_URL/reservations` | `order`, `sku`, `size`, and the replacement's `tag` | `{"status": "reserved", "reference": "R-1"}`, `{"status": "sold_out"}` or `{"status": "no_such_size"}` |
| `$PAYMENTS_URL/refunds` | `order`, `payment`, `cents` | `{"status": "refunded", "reference": "re_1"}` |

**Once a server has given one of these answers to a key, it has to repeat it for good, and do nothing
more.** That includes `sold_out` and `no_such_size`, which reserve nothing. Any other reply, even a
422, or none, leaves the call unconfirmed.

## What's proved, and what's tested

A *payment* is a card or a voucher, and a *choice* is the payment named with `--to`. A refund is
*allotted* when the order's record says how much of it each payment gets. It's sent after that.

These are proved of that record, for any prices, offers, payments, choices and returns:

- A scan is accepted if the customer got that pair and hasn't asked for anything else for it, apart
  from sizes that were turned down. Any other is refused. A scan changes that pair and no other.
- A returned pair has at most one outcome, an exchange or a refund, and that never changes.
- A size is turned down only if the reply to its own reservation was read as "no such size". That
  refunds nothing, and makes no settlement.
- No card or voucher is allotted more than it paid.
- The same pairs refund the same total, together or separately, whatever payments are chosen.
- Each card and voucher is allotted the same too, if those pairs are all settled under the same choice,
  or none, and after the same earlier settlements. An older build's uneven split has to be one of those
  earlier ones.
- The refunds add up to what was paid, less the price of what's kept. Keeping fewer pairs never costs
  more, so a return never leaves the customer owing money.
- Until a payment is chosen, each has been allotted exactly its share of all the refunds so far.
- A refund goes to the chosen payment, until that has been allotted all that it paid. No choice changes
  an earlier settlement.
- In each new settlement, the other payments end with their shares of one sum, or with what they've had
  if that's more. There's always a sum that makes the total right, and every such sum gives the same.
- Any of the order's payments can be chosen, and nothing else can.
- `settle` saves the choice that it's given, or else keeps the earlier one. If a scan or the choice is
  refused, nothing is saved.
- A pair that's handed back for an exchange is refunded only if the reply to its own reservation was
  read as "sold out", or if its size was turned down and it was then scanned for a refund.
- A refund is marked as sent only after the reply to its own call was read as "refunded". That mark
  stays.

These are proved of what's sent:

- A server is only asked for work that has been saved and is unfinished. So a pair that's been
  refunded is never reserved, and a call whose answer was saved is never made again.
- A pair waits for one size at a time. That size isn't given up, for another or for a refund, until the
  warehouse has answered that very call.
- A refund's request has just the cents that one settlement allotted to that payment. A reservation's
  has the pair's SKU, and the size that was asked for.
- A refund or a reservation always has the same key. No two calls share one, even on different
  orders, and that includes each corrected size.
- No order is added that could ever need a key of over 255 characters.
- If the payment server acts once on each key, then whichever of an order's refunds it makes, no card
  or voucher gets back more than it paid. Once it has made them all, each has just what it was allotted.
- A `settle` that gets to its end has tried every call that its order still needs, even if others
  failed. `resume` tries every order that it has listed and finds unfinished.

These are proved of quotes and agreed amounts:

- `quote` writes no file, takes no lock and calls no server.
- If every size is in stock, or every size is sold out, `settle` allots each card and voucher just what
  a quote works out for that case, given the same pairs, choice and earlier returns. That `quote` uses
  the pairs and the choice that you typed, and prints those amounts, is only tested.
- With `--agreed`, a new scan is saved only if the refund with every size in stock is just that amount.
  The order's refunds then grow by at least that much, whatever the warehouse says. This holds the
  total only. Unless you give `--to` as well, another desk's choice since the quote decides who gets it.
- An amount is refused only if it's wrong and a scan is new. Nothing is then saved or sent.

These are proved of what `settle` says after a fault:

- If a fault stops it after a save has gone through, it goes on to report that the order is saved.
- It only reports that if a save went through, or if the record that it then reads has every scan.
  That it finds scans there, after a save that failed at its last step, is only tested.

It's also proved that the only folder a command makes is an order's own, by a call that makes none
above it. What it says and does without the folder of orders is only tested.

### Where the proofs stop

- They're about one run at a time. A save is proved to keep every outcome and confirmation that the
  run loaded, and a load to return just what the order's file holds. It says that there's no such
  order only if that file is missing and no sign was found that it had been added, and only then does
  `add` start a record. That the signs are there is only tested. That the next run reads what this one
  saved, despite crashes and other desks, is only tested, and only on one machine. No test uses a
  network disk.
- So it's also only tested that an agreed amount or a choice stands after a crash, and that no other
  desk can get in between its check and the save.
- They can't cover the servers. One that forgets a key may pay twice.
- An order that was saved with ids of over 64 characters may need keys that are too long for a server.
- They don't rule out a panic, or say that a sound order is always accepted, loaded and saved. Nor do
  they say that a command goes ahead whenever each of its scans would be accepted.
- Prices and shares in them are formulas, in src/pricing.stet and src/shares.stet. That those match
  "Orders" above is only tested.
- An older build's uneven split is proved to add up, to fill the chosen payment first and to overpay
  none. That src/old_shares.stet accepts just what that build saved is only tested.

### Only tested

- Reading the command line, and handing its scans, `--agreed` and `--to` to the proved code.
- That `resume` makes no scan or choice of its own.
- Reading the order's file, listing the orders, and the files' names, locks and syncs.
- The calls' addresses, tokens and retries, and the JSON's field names.
- The exit codes, the reasons for a refusal, the whole statement and a quote's text.

So it's tests that show that no refund is lost or paid twice when something fails. They use simulated
crashes, power cuts, lost replies and rival desks, with two orders that share their tags and payments.
A separate model checks the prices and every line of a statement or a quote, for orders paid by one card
and one voucher. Another follows a pair through mistyped sizes and lost answers, a third shares what a
chosen payment has no room for among four others, and a real run has 10,000 pairs.

### Checked at run time

Whenever a saved order is read, its payments are checked against its price, each settlement's refunds
against its returns and the choice that it followed, and each confirmation against the refunds. Under a
choice, a settlement may be split as this build or an older one would have. The pairs have to be
dearest first, and a choice has to name one of the order's payments.
An edit that keeps all of those true, such as putting back an old copy, isn't noticed.
