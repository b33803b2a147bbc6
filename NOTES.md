# Notes

## Open questions
- An older build's interrupted `add` can leave a folder with just `lock`, and so does an order of that
  build's that has lost its record. Should `add` refuse it or start it? It refuses it as damaged, since
  rule 13 outranks repeating that `add`. This build's own interrupted `add` can always be repeated.

## Rules that must always hold
1. A pair that I return gets me one exchange or one refund, never both, and never two, however
   often its size is corrected and whatever crashes or times out.
2. No card or voucher gets back more cents than it paid.
3. Returning my pairs separately refunds the same as returning them together. Under one choice, or
   none, each card and voucher gets the same too. An older build's uneven split stays as it was
   allotted, so that counts from the settlement after it.
4. I get back what I paid, less the price of what I kept, and a return never leaves me owing money.
5. Whatever crashes or times out, a refund is neither lost nor paid twice.
6. I get a refund in place of my exchange only if the warehouse has said that the size is gone,
   or has said that there's no such size and I've then asked for a refund.
7. My statement adds up, and calls a refund sent only if the payment server has confirmed it.
8. No command starts a new folder of orders.
9. A quote changes nothing.
10. If I settle straight after a quote, and stock is as a section supposes, each card and voucher is
    allotted just what that section shows.
11. My pairs are never taken back for less than I agreed, whatever other desks do meanwhile.
12. Choosing where my refunds go never changes how much I get back.
13. Losing one file of my order never gets a pair settled twice, or a refund called sent that wasn't,
    within the limits that README.md gives.
14. If `settle` reports a fault after saving my return, it says that the return is saved.

The servers must remember their answer to each key for good, and offer nothing more: they don't refuse
a second return of a pair, or list what they've done. So rules 1, 2, 5 and 7 also need the one folder
of orders to be shared, and never rolled back.

## Other rules
- Orders come only from files, by `add`.
- There's no tax, shipping or deadline for returns. A price includes any tax.
- A spend-and-save offer is never lost all at once, which could leave a customer owing money. With
  "spend 200, save 50", 190.00 of shoes cost 150.00, and 140.00 cost 140.00.
- Until an order is settled with `--to`, a refund is spread in proportion to what each payment paid, so
  neither cards nor vouchers come first.
- `settle --to` saves its choice with its scans, even if they're all repeats. The choice stands until
  another replaces it, and there's no way back to spreading. A quote or a refused command saves none.
- A refund follows the choice that stands when it's allotted, even if its pair was scanned earlier or
  at another desk. Once it's allotted it stays where it is, and counts toward rule 2 while it's owed.
- A refund that the chosen payment has no room for fills it, and the others share the rest, even a
  voucher that was thrown away. The choice still stands, and the command says nothing extra.
- A payment that the order doesn't have is refused with exit code 1, after a refused scan and ahead of
  a wrong agreed amount. One that isn't spelled like an id is a wrong argument, as a tag would be.
- A refund to a closed card or an expired voucher stays owed to it, and is tried again. It's never
  moved to another payment.
- A missing folder of orders is reported before anything else but a wrong argument. So is a file in
  its place.
- One bad scan refuses the whole command. A scan that repeats an earlier one is noted and skipped, and
  one that asks for something else for the same pair is refused, unless its size was turned down.
  Two scans of a pair in one command always have to agree. A refused command gives just its reason.
- An exchange that the warehouse hasn't answered can't be canceled, since the size may be reserved.
- "No such size" makes no settlement, and that call is never made again once its answer is saved.
  Until the pair is scanned anew, `settle` and `resume` print the statement, name the tag and exit
  with 3. Once it's settled, the statement shows no trace of the mistake.
- A size can be corrected as often as it takes. Repeating the one just turned down is noted and
  skipped, while one from before that is asked for again.
- Each corrected size has a key of its own: `1001:A.1`, then `1001:A.1:1`, `1001:A.1:2` and so on. The
  replacement is still `A.1`.
- An exchange is for the same SKU, at no charge. Any size may be asked for, even the same one.
- A scan is refused, with exit code 2, if its size has a space at either end, a control character or
  an `=`.
- A pair that's waiting for the warehouse, or to be scanned again, is priced and listed as kept, and
  holds up no other return.
- A return can refund 0.00, if the offers that it unwinds are worth as much as the pair.
- Each payment gets at most one refund for each settlement, and none of 0.00.
- `settle` also retries its order's unconfirmed calls. Each run tries a call up to three times, for
  five seconds each, and waits up to about 30 seconds between them if the server sends Retry-After.
  Another desk that wants the same order waits its turn, even if the file `lock` has been deleted.
- Adding the same order again changes nothing, and a different order with the same id is refused. So
  is one that lists a saving without reaching its minimum, or that has an unknown field. An order
  counts as different if its payments, or pairs of the same price, are listed in another order.
- Ids and tags are ASCII letters, digits, - and _, and their case matters. `add` refuses one of over
  64 characters, even in an order that's already on file. Such an order still loads and settles,
  under keys that aren't shortened.
- An order's amounts may add up to 2^53 - 1 cents, the most that every JSON reader carries exactly.
- A damaged order is reported and never overwritten. That includes one with a confirmation for a
  refund that it doesn't have, and one whose folder has lost its record. A folder that has no record,
  `added` or `lock` is no order, whatever else is in it.
- `resume` goes on past an order that's damaged, can't be read or stays unfinished, and exits with 2
  if any was damaged or unreadable.
- `resume` waits five seconds for an order that another desk has, and then counts it as unfinished. If
  a desk on another machine has it next, that's another five.
- If a statement can't be printed, the return stands. The command says so, and exits with 2.
- After a fault with an order's files, `settle` says that the order is saved if its record has every
  scan, even from an earlier run or a save whose last sync failed. If only its `--to` is missing, it
  says that too. `resume` gives just the fault.
- `quote` needs no server settings, and doesn't wait for another desk. It refuses what `settle` would.
  It holds neither a size nor a price, so only `--agreed` makes it binding. It never opens the order's
  lock or saves it, so it doesn't meet the faults that `settle` may have with those.
- A quote includes the pairs that are already waiting, and leaves out refunds that are already
  allotted, even if they're owed. It notes a scan that repeats a saved one, but not a new one that's
  given twice.
- `settle --agreed` goes ahead only if a quote's first section would now refund just that amount.
  Otherwise it saves nothing, calls no server and exits with 1. A refused scan is reported first.
- If every scan is a repeat, the agreed amount isn't compared, even if it was another desk that took
  those pairs back, for another amount. The statement says what they got.
- If a run dies after saving agreed scans, another desk's pairs may join them in one settlement. That
  refunds at least the agreed amount.
- An agreed amount has all of its commas or none, and no sign or extra zeros in front. One that's more
  than any order can hold is a wrong argument too.
