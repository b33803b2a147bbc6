# Reviews

## 2027-01-07, at 1ecf60c

Two bugs, both seen in the built program. Order 1001 is examples/order.json, new in each case.

### Bug 1: a paid refund is forgotten if the order's lock file is deleted while it's in use

It takes someone deleting or replacing that file, as they might to clear an order that's "busy".
Neither README.md nor NOTES.md warned against that.

- **Input:** have the warehouse take 3 seconds over its first call, and answer later ones at once.
  1. Start `settle 1001 A=43`.
  2. Half a second later, run `rm data/1001/lock`. Renaming a copy over it has the same effect.
  3. Run `settle 1001 B`, which sends 50.00 and ends before the first run does.
  4. Once both have ended, run `show 1001` and `settle 1001 B=43`.
- **Right answer:** if B's 50.00 was sent, the order keeps that, and `B=43` is refused. SPEC.md gives a
  pair "one exchange or one refund, never both". That's what happens if the lock file is left alone.
- **What it did:** every run exited with 0, and none gave a warning. `show` had no trace of the 50.00,
  and `B=43` reserved a pair. So B was both refunded and exchanged.

### Bug 2: what the chosen payment has no room for isn't always shared by what the others paid

The total is right, and no payment gets more than it paid.

- **Input:** add this order. Run `settle 7 B --to amex`, and then `settle 7 C --to gift-2`.

      {"id": "7", "customer": "X",
       "pairs": [{"tag": "A", "sku": "S", "name": "Shoe", "size": "42", "cents": 15000},
                 {"tag": "B", "sku": "S", "name": "Shoe", "size": "42", "cents": 10000},
                 {"tag": "C", "sku": "S", "name": "Shoe", "size": "42", "cents": 6000}],
       "payments": [{"id": "gift-1", "kind": "voucher", "cents": 10000},
                    {"id": "visa", "kind": "card", "cents": 10000},
                    {"id": "amex", "kind": "card", "cents": 10000},
                    {"id": "gift-2", "kind": "voucher", "cents": 1000}]}

- **Right answer:** C's 60.00 gives gift-2 10.00, and gift-1 and visa 25.00 each. NOTES.md spreads the
  rest "by what each of them paid, as nearly as their earlier refunds allow". amex is full, while
  gift-1 and visa paid the same and have had nothing.
- **What it did:** it sent 10.00 to gift-2, **50.00 to gift-1 and nothing to visa**, and `quote` said
  the same. If the order lists visa first, visa gets all 50.00. If it lists amex first, they get 25.00
  each.

### For the owner to decide

These look deliberate, or are gaps that README.md or NOTES.md names. Each was tried, and could hurt.

- **`--agreed` holds the total, and not where it goes.** `quote 1001 B` showed 37.50 for the card.
  Another desk then chose gift-77, and `settle 1001 B --agreed 50.00` gave the card 5.00.
- **Repeating an old command brings back its choice.** Settle `C --to gift-77`, `A=43 --to visa-4242`
  and the first again: refunds now go to the voucher. No statement says which choice stands, and
  README.md calls every command safe to repeat.
- **A later choice takes a waiting pair's refund with it.** After an unanswered `A=45 --to visa-4242`,
  `C --to gift-77` put 45.00 on the voucher, though C alone refunds 40.00.
- **A voucher that's gone can still be allotted money,** once the chosen card is full. If the server
  refuses a voucher's refund, it stays owed, `--to` can't move it, and the order stays unfinished.
- **An option that's given twice takes its last value.** `--to visa-4242 --to gift-77` paid the voucher
  without a word. `--agreed` is the same, though two scans that disagree are refused.
- **`--agreed` isn't compared on a repeat.** After C had got 30.00, `C --agreed 40.00` exited with 0.
- **A silent warehouse delays a plain refund** by 15 seconds for each waiting exchange on its order.
  With four of them, the command took 61 seconds.
- **An old copy of an order goes unnoticed.** After C was settled and the earlier file put back,
  settling A called 70.00 sent, under C's references. The server paid none of it.
- **A server that forgets its keys pays twice.** After lost replies, `resume` got B's 50.00 paid again.
- **A saved order with a very long id can't finish.** With a voucher id of 260 characters, and a server
  that takes keys of 255, that voucher's refund stays owed.

### Tried, with nothing found

- 500 random orders with up to five payments, against a separate model: totals, each payment's limit,
  the chosen payment's part and each quote, through exchanges, mistyped sizes and changed choices.
- 100 orders with eight desks at once, random kills and lost replies, and then `resume`.
- Server errors, redirects, Retry-After, and replies that are empty, pending or say two things.
- Odd arguments, the order of refusals, ids that look like options, control characters, free orders
  and 2^53 - 1 cents.
- Files that are cut short, doubled, edited or reached through links, account.json replaced during a
  run, one folder of orders inside another, and `show` piped into `add`.
- 50,000 pairs and 1,000 payments settle in 2.6 s. The 500th settlement on 10,000 pairs takes 0.06 s.

Not tried: a network disk, desks run by different users, or an older build.

## 2027-01-07, second review, at 5f4c242

No new bug. Bugs 1 and 2 above are still there, and both were seen again. This review looked where that
one didn't.

### For the owner to decide

Each was seen in the built program. They look deliberate, or lie in gaps that README.md or NOTES.md
names, and could hurt.

- **`--agreed` doesn't hold a quote's sold-out section.** Take pairs A, B and C at 100.00, 80.00 and
  60.00, with the second pair free. `quote 8 C=45` showed 0.00 in stock and 60.00 sold out. Another desk
  took B back, and `settle 8 C=45 --agreed 0.00` then took C for no shoes and 0.00, and exited with 0.
  The total is right, but the customer was told 60.00, and can't have the pair back.
- **A return can stand though the command seems to have failed.** With a limit on file size standing in
  for a full disk, `settle 1001 A=43 B` paid 50.00, printed no statement, said only that account.json
  was too large, and exited with 2. Ctrl-C during a call says nothing at all, and `resume` then pays.
  A clerk who takes either for a refusal may hand the shoes back.
- **A lost account.json goes unnoticed.** With that file deleted and a refund owed, `resume` exited with
  0, and `show` said there was no such order. `add` then started it afresh. After C had been paid 40.00,
  settling A called 70.00 sent, and the server paid none of it. README.md warns only of another folder
  or an old copy.
- **An empty `RETURNS_DIR` means `data`.** If that folder has the order too, a pair that was refunded in
  the real folder can be exchanged there.
- **A build from before de8c744 doesn't keep out today's.** With one running at 99fbfdc, bug 1 happened
  with nobody touching the lock file. README.md asks for every desk to be updated only before `--to`.
- **A silent warehouse holds up other orders' refunds.** Behind 12 orders with a waiting exchange,
  `resume` took 183 seconds to reach a plain refund, though the payment server was well.
- **A server that always takes over five seconds is never heard.** At 5.5 seconds, 50.00 was paid once,
  but was still "owed" after `resume`. No setting changes the limit.
- **A suspended desk stops `settle` and `add` on its order,** with no limit. After 10 seconds, the
  waiting `settle` names the lock file, which may tempt a clerk into bug 1.
- **A customer can't just keep a pair whose size was turned down.** Every `resume` exits with 3 until the
  pair is refunded or exchanged. Asking for its own size ends that, but reserves another pair.
- **README.md leaves out two things that a store needs to set it up.** An `http://` server on another
  machine is refused with exit code 2, so both need `https://`. And if the program is copied without
  the stet-tls file beside it, even `show` stops, with exit code 101.

### Tried, with nothing found

- Four older builds: finishing their unconfirmed work, and taking turns with them on one order. Each
  leaves alone an order that it can't read, and the three that lock a file keep out today's build.
- HTTPS with a trusted, an untrusted and a wrongly named certificate. Addresses with a path or a query,
  and odd tokens. A token that a server echoed wasn't printed.
- Replies that are chunked, doubled, compressed, dripped or 2 GB long, closed connections, odd or huge
  references, and `resume` against a rate limit or a server that fails every first try.
- SIGINT, SIGTERM and SIGHUP during each call, saves that fail before and after a payout, too few file
  descriptors, and closed or full outputs. No saved refund was lost, and none was paid twice.
- 100 races of four different `add`s for one id with `settle`, `quote` and `resume`.
- Order files with odd numbers, repeated fields or other encodings, 5,000 pairs at four prices, sizes
  with invisible characters, empty options, and stray files or a copied order in the folder.
- `resume` over 100,000 finished orders takes 5 s. The 3,000th settlement of an order takes 0.1 s, and a
  pair that's been exchanged 1,000 times is refunded correctly.

Still not tried: a network disk, desks run by different users, or a disk that's really full. Those need
a mount or another user, which this review wasn't allowed.
