# Shoe Return Settlement

`returns` is the command for a shoe store's returns desk. It settles the pairs that come back from an
order, even if that order had discounts and was paid with several cards and vouchers.

It reprices what the customer keeps, and has a payment server refund the difference to the cards and
vouchers that paid. For an exchange, it has a warehouse server reserve the new size, and refunds the
pair if that size is sold out. The customer gets an itemized statement.

## Try it

You need `stet` and Python 3. From the top of a new checkout, build the program, make the folder of
orders, and start a stand-in for the two servers:

```sh
stet build -o tmp/returns
mkdir data
python3 examples/servers.py 8099 &
sleep 1
export WAREHOUSE_URL=http://127.0.0.1:8099 WAREHOUSE_TOKEN=demo
export PAYMENTS_URL=http://127.0.0.1:8099 PAYMENTS_TOKEN=demo
```

Then add an order. Its customer wants pair A in size 43, and pair B in size 45, which is sold out:

```sh
tmp/returns add examples/order.json
tmp/returns settle 1001 A=43 B=45
```

Between what was bought and what's kept, the statement says:

```text
Settlement 1
  A Trail Runner, size 42                          exchanged for size 43: tag A.1, reservation R-1
  B City Loafer, size 41                    80.00  returned, as size 45 is sold out
  Offer unwound: Second pair 50% off       -10.00
  Offer unwound: Spend 200.00, save 20.00  -20.00
  Refund                                    50.00
    to card visa-4242                       37.50  sent, reference re_1
    to voucher gift-77                      12.50  sent, reference re_2
```

Now they wonder about returning pair C too, so tell them first what they would get:

```sh
tmp/returns quote 1001 C
```

```text
Quote on order 1001 for Ann Lee

If you go ahead
  C Beach Sandal, size 42              60.00  to be returned
  Offer unwound: Second pair 50% off  -30.00
  Refund                               30.00
    to card visa-4242                  22.50
    to voucher gift-77                  7.50
  Price of what you keep              100.00
```

They agree, but they've thrown the voucher away. Take the pair back for just that amount, with all of
it going to the card, and then stop the stand-in:

```sh
tmp/returns settle 1001 C --agreed 30.00 --to visa-4242
kill $!
```

## Daily use

| Command | What it does |
|-|-|
| `add FILE` | It adds an order, if its payments equal its price. |
| `quote ORDER PAIRS...` | It prints what `settle` would now do. |
| `settle ORDER PAIRS...` | It takes pairs back, and prints the statement. |
| `resume` | It retries every unfinished order, and prints their statements. |
| `show ORDER` | It prints the statement. |

For each pair, give `TAG` for a refund, or `TAG=SIZE` for an exchange. The replacement for `A` is
tagged `A.1`, and can be returned in its turn. An option that's given twice is a wrong argument, even
with the same value.

Every command is safe to repeat, with one caution: repeating an old `settle --to` brings its choice
back, in place of any later one.

| Exit code | Meaning |
|-|-|
| 0 | It's done. |
| 1 | The order, a scan, `--to` or `--agreed` was refused, and nothing has changed. |
| 2 | An argument, a setting or a file is at fault. The return may be saved all the same. |
| 3 | The return is saved, but isn't finished. |

[Recovery](#recovery) says what to do after a 2 or a 3.

### Quotes and agreed amounts

A quote covers the pairs that you give it, along with any that are already waiting. If there's an
exchange, its first section supposes that every size is in stock, and its second that every size is
sold out. It changes nothing, needs no servers and doesn't wait for another desk.

A quote holds neither a size nor a price, and another return can change its amounts. To hold `settle`
to one, add `--agreed AMOUNT`, written as `1250.00` or `1,250.00`. The command is then refused unless a
quote's first section would now refund just that amount. If every scan is a repeat, the amount isn't
compared.

`--agreed` doesn't hold a quote's sold-out section. A size that's sold out may add to the agreed amount,
but after another return it may add less than the quote said, or nothing.

### Choosing where refunds go

A refund is usually spread over all of the order's cards and vouchers. With `--to PAYMENT`, `settle`
sends it to the one with that id, up to what that paid, and the others get any more.

The choice is saved, even if every scan is a repeat. It stands for later settlements, quotes and
`resume`, until another replaces it. Earlier settlements' refunds stay where they are, even if they're
still owed. `quote` takes `--to` as well, and shows what it would do without saving it.

## Setup

Copy the program to each desk **along with the stet-tls file** that the build puts beside it. They have
to stay in the same folder, or even `show` stops with exit code 101.

Each desk needs these environment variables, though only `settle` and `resume` use the servers:

| Variable | What it holds |
|-|-|
| `RETURNS_DIR` | This is the folder of orders. If it's unset or empty, that's `data`. |
| `WAREHOUSE_URL`, `WAREHOUSE_TOKEN` | These are the warehouse server's address and token. |
| `PAYMENTS_URL`, `PAYMENTS_TOKEN` | These are the payment server's address and token. |

### The folder of orders

Make the folder once, by hand. If it's missing, every command does nothing and exits with 2. All the
desks have to share it, since it's the only record of what has come back. Each order has a folder in
it, with its record, `account.json`, and the empty files `added` and `lock`. Leave all three there.

**Another folder that exists, or a restored backup, goes unnoticed.** So once an order has had
returns, don't add it again in another folder, or put back an old copy of it. A pair could then be
settled twice, a card overpaid, or a refund called sent that never was.

**Between machines, desks take turns by the file `lock`,** so a network disk has to support file locks.
Deleting or replacing that file during a run can get a paid refund forgotten, and a pair settled twice.
Desks on one machine are safe from that, since they lock the order's folder too.

### The servers

A server on another machine needs an `https://` address. Each try of a call has five seconds, so a
server that always takes longer is never heard.

Each call is a POST of JSON, with a bearer token and an `Idempotency-Key` header. Both servers have
to take keys of up to 255 characters.

| Call | Body | Answer, with a 2xx status |
|-|-|-|
| `$WAREHOUSE_URL/reservations` | `order`, `sku`, `size`, and the replacement's `tag` | `{"status": "reserved", "reference": "R-1"}`, `{"status": "sold_out"}` or `{"status": "no_such_size"}` |
| `$PAYMENTS_URL/refunds` | `order`, `payment`, `cents` | `{"status": "refunded", "reference": "re_1"}` |

**Once a server has given one of these answers to a key, it has to repeat it for good, and do nothing
more.** That includes `sold_out` and `no_such_size`, which reserve nothing. Any other reply, even a
422, or none, leaves the call unconfirmed.

## Recovery

**After any failed or interrupted `settle`, check `show` before you hand shoes back.** Keep each pair
that it lists in a settlement or under "Not settled yet", and keep them all until it can be shown.

**If a command reports a fault,** mend that, and run it again. If the fault stops `settle` after its
scans are saved, it adds "order 1001 is saved, so keep the pairs and run `returns resume` later". But a
run that's killed says nothing, and neither does one that can't tell, as when the disk fails in the
middle of the first save and then can't be read.

**If a server hasn't confirmed part of a return,** run `resume` later, which makes every unconfirmed
call again. Do the same if `resume` finds another desk busy with an order. There's never a stale lock to
clear, since a lock ends with its run.

**If the warehouse says that there's no such size,** as the stand-in does for `A=4e`, scan the pair
again, for another size or for a refund. Nothing is reserved or refunded for it until then, and `settle`
and `resume` list it under "Not settled yet", name its tag and exit with 3. Only that answer lets a pair
be scanned for something else. An unanswered exchange can't be canceled, since its size may be reserved.

**If an order is called damaged,** put its latest `account.json` back, and never an older one. The
record is either missing, or has failed the [checks at run time](#checked-at-run-time). Every command
says so, leaves the order alone and exits with 2, though `resume` goes on with the others. A missing
record is noticed by `added` or `lock`. If those go too, the order counts as never added.

## Upgrading

**Update all the desks together, whether or not they use `--to`.** An older build that shares the
folder of orders can go wrong in these ways:

- It takes only one of an order's two locks. Most lock just the file `lock`, and so depend on it even
  on one machine. The earliest lock just the folder, which another machine may not see. Either way, a
  paid refund could be forgotten, and a pair settled twice.
- It doesn't notice that an order has lost its record.
- It may call a sound order damaged, and leave it alone. That can happen while a mistyped size is being
  put right, or once a payment has been chosen, even in a build that knows `--to`.

This build opens the orders that older ones saved, but you may notice these things:

- Such an order has `lock` and no `added`, until it's next added or saved.
- An interrupted `add` may have left `lock` and no record. That counts as damaged, so remove the order's
  folder if you're sure that it has had no returns.
- An order with ids of over 64 characters may need keys that are too long for a server.
- After a change of choice, what the chosen payment had no room for may have been split unevenly. That
  split stays, and later refunds go first to the payments that are behind.

An uneven split is proved to add up, to fill the chosen payment first and to overpay none. But each card
and voucher is only proved to get the same, together or separately, from the settlement after it. That
src/old_shares.stet accepts just what those builds saved is only tested.

## Orders and their refunds

[examples/order.json](examples/order.json) shows the format. Amounts are whole cents, and each pair
has a tag of its own. The order's id, its tags and its payments' ids can have up to 64 characters.
The offers are optional, and each applies to what the one before leaves to pay:

1. `second_pair_percent` comes off every second pair, counting from the dearest.
2. `percent_off` comes off the total. Both percentages round to the nearest cent, a half in the
   customer's favor.
3. `spend_and_save` takes `save` off a total of `spend` or more. If returns bring the total below
   that, the saving shrinks by the shortfall. So with "spend 200, save 50", 190.00 of shoes cost
   150.00, and 140.00 cost 140.00. For a plain coupon, make the two equal.

A customer's refunds add up to what they paid, less the price of what they keep under those offers.
The first payment gets its proportion of that, rounded down, and the others share the rest likewise.

Once a payment is chosen, it gets each refund until it has had all that it paid. The others then share
the rest. Each ends with its usual share of one base amount, or with what it has already had if that's
more, and the base is one that makes the refunds add up. So on a new order 1001,
`settle 1001 B --to gift-77` puts 45.00 on the voucher and 5.00 on the card.

## What's proved, and what's tested

What's proved holds for every input, and what's only tested holds for the cases that were tried.

A *payment* is a card or a voucher, and a *choice* is the payment named with `--to`. A refund is
*allotted* when the order's record says how much of it each payment gets. It's sent after that.

These are proved of that record, for any prices, offers, payments, choices and returns:

- A scan is accepted if the customer got that pair and hasn't asked for anything else for it, apart
  from sizes that were turned down. Any other is refused. A scan changes that pair and no other.
- A returned pair has at most one outcome, an exchange or a refund, and that never changes.
- A size is turned down only if the reply to its own reservation was read as "no such size". That
  refunds nothing, and makes no settlement.
- No card or voucher is allotted more than it paid.
- The same pairs refund the same total, together or separately, whatever payments are chosen.
- Each card and voucher is allotted the same too, if those pairs are all settled under the same choice,
  or none, and after the same earlier settlements. [Upgrading](#upgrading) has the one exception.
- The refunds add up to what was paid, less the price of what's kept. Keeping fewer pairs never costs
  more, so a return never leaves the customer owing money.
- Until a payment is chosen, each has been allotted exactly its share of all the refunds so far.
- A refund goes to the chosen payment, until that has been allotted all that it paid. No choice changes
  an earlier settlement.
- In each new settlement, the other payments end with their shares of one base, or with what they've had
  if that's more. There's always a base that makes the refunds add up, and all such bases give the same.
- Any of the order's payments can be chosen, and nothing else can.
- `settle` saves the choice that it's given, or else keeps the earlier one. If a scan or the choice is
  refused, nothing is saved.
- A pair that's handed back for an exchange is refunded only if the reply to its own reservation was
  read as "sold out", or if its size was turned down and it was then scanned for a refund.
- A refund is marked as sent only after the reply to its own call was read as "refunded". That mark
  stays.

These are proved of what's sent:

- A server is only asked for work that has been saved and is unfinished. So a pair that's been
  refunded is never reserved, and a call whose answer was saved is never made again.
- A pair waits for one size at a time. That size isn't given up, for another or for a refund, until the
  warehouse has answered that very call.
- A refund's request has just the cents that one settlement allotted to that payment. A reservation's
  has the pair's SKU, and the size that was asked for.
- A refund or a reservation always has the same key. No two calls share one, even on different
  orders, and that includes each corrected size.
- No order is added that could ever need a key of over 255 characters.
- If the payment server acts once on each key, then whichever of an order's refunds it makes, no card
  or voucher gets back more than it paid. Once it has made them all, each has just what it was allotted.
- A `settle` that gets to its end has tried every call that its order still needs, even if others
  failed. `resume` tries every order that it has listed and finds unfinished.

These are proved of quotes and agreed amounts:

- `quote` writes no file, takes no lock and calls no server.
- If every size is in stock, or every size is sold out, `settle` allots each card and voucher just what
  a quote works out for that case, given the same pairs, choice and earlier returns. That `quote` uses
  the pairs and the choice that you typed, and prints those amounts, is only tested.
- With `--agreed`, a new scan is saved only if the refund with every size in stock is just that amount.
  The order's refunds then grow by at least that much, whatever the warehouse says. This holds the
  total only. Unless you give `--to` as well, another desk's choice since the quote decides who gets it.
- An amount is refused only if it's wrong and a scan is new. Nothing is then saved or sent.

These are proved of what `settle` says after a fault:

- If a fault stops it after a save has gone through, it goes on to report that the order is saved.
- It only reports that if a save went through, or if the record that it then reads has every scan.
  That it finds scans there, after a save that failed at its last step, is only tested.

It's also proved that the only folder a command makes is an order's own, by a call that makes none
above it. What it says and does without the folder of orders is only tested.

### Where the proofs stop

- They're about one run at a time. A save is proved to keep every outcome and confirmation that the
  run loaded, and a load to return just what the order's file holds. It says that there's no such
  order only if that file is missing and no sign was found that it had been added, and only then does
  `add` start a record. That the signs are there is only tested. That the next run reads what this one
  saved, despite crashes and other desks, is only tested, and only on one machine. No test uses a
  network disk.
- So it's also only tested that an agreed amount or a choice stands after a crash, and that no other
  desk can get in between its check and the save.
- They can't cover the servers. One that forgets a key may pay twice.
- They don't rule out a panic, or say that a sound order is always accepted, loaded and saved. Nor do
  they say that a command goes ahead whenever each of its scans would be accepted.
- Prices and shares in them are formulas, in src/pricing.stet and src/shares.stet. That those match
  [Orders and their refunds](#orders-and-their-refunds) is only tested.

### Only tested

- The command line is read correctly, and its scans, `--agreed` and `--to` reach the proved code.
- `resume` makes no scan or choice of its own.
- An order's file is read correctly, every order is listed, and files are named, locked and synced as
  they should be.
- The calls have the right addresses, tokens and retries, and the JSON has the right field names.
- The exit codes, the reasons for a refusal, the whole statement and a quote's text are right.

So it's tests that show that no refund is lost or paid twice when something fails. They use simulated
crashes, power cuts, lost replies and rival desks, with two orders that share their tags and payments.
A separate model checks the prices and every line of a statement or a quote, for orders paid by one card
and one voucher. Another follows a pair through mistyped sizes and lost answers, a third shares what a
chosen payment has no room for among four others, and a real run has 10,000 pairs.

### Checked at run time

Whenever a saved order is read, its payments are checked against its price, each settlement's refunds
against its returns and the choice that it followed, and each confirmation against the refunds. Under a
choice, a settlement may be split as this build or an older one would have. The pairs have to be
dearest first, and a choice has to name one of the order's payments.
An edit that keeps all of those true, such as putting back an old copy, isn't noticed.

## Finding your way in the code

src/main.stet reads the command line. It hands a return to src/desk.stet, which saves each step through
src/store.stet and then calls the servers. The rules use no files or servers. They're in
src/accounts.stet and its parts in src/accounts/, with prices in src/pricing.stet and each payment's
share in src/shares.stet.

A module's tests are beside it. Those in src/scenes/ run whole commands on a simulated machine, and
test/run.py runs the built program. To check everything, run `stet prove --thorough`, and then
`stet test --thorough --scripts`.
