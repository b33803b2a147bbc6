# Notes

## Rules that must always hold
1. A pair that I return gets me one exchange or one refund, never both, and never two, however
   often its size is corrected and whatever crashes or times out.
2. No card or voucher gets back more cents than it paid.
3. Returning my pairs separately refunds the same total as returning them together, wherever I choose
   to have my refunds go. Under one choice, or none, each card and voucher gets the same too. If an
   older build split a refund unevenly, that counts from the settlement after it.
4. I get back what I paid, less the price of what I kept, and a return never leaves me owing money.
5. Whatever crashes or times out, a refund is neither lost nor paid twice.
6. I get a refund in place of my exchange only if the warehouse has said that the size is gone,
   or has said that there's no such size and I've then asked for a refund.
7. My statement adds up, and calls a refund sent only if the payment server has confirmed it.
8. No command starts a new folder of orders.
9. A quote changes nothing.
10. If I settle straight after a quote, and stock is as a section supposes, each card and voucher is
    allotted just what that section shows.
11. My pairs are never taken back for less than I agreed, whatever other desks do meanwhile.
12. Losing one file of my order never gets a pair settled twice, or a refund called sent that wasn't,
    within the limits that README.md gives.
13. If `settle` reports a fault after saving my return, it says that the return is saved.

The servers must remember their answer to each key for good, and offer nothing more: they don't refuse
a second return of a pair, or list what they've done. So rules 1, 2, 5 and 7 also need the one folder
of orders to be shared, and never rolled back.

## Other rules

### Orders
- Orders come only from files, by `add`. It refuses one that has an unknown field, or that lists a
  saving without reaching its minimum.
- Adding the same order again changes nothing, and a different order with the same id is refused. An
  order counts as different if its payments, or pairs of the same price, are listed in another order.
- Ids and tags are ASCII letters, digits, - and _, and their case matters. On the command line, one
  that's spelled any other way is a wrong argument. `add` refuses one of over 64 characters even in an
  order that's already on file. Such an order still loads and settles, under keys that aren't shortened.
- An order's amounts may add up to 2^53 - 1 cents, the most that every JSON reader carries exactly.
- There's no tax, shipping or deadline for returns. A price includes any tax.

### Scans and exchanges
- One bad scan refuses the whole command. A scan that repeats an earlier one is noted and skipped. Two
  scans of a pair in one command always have to agree.
- An exchange is for the same SKU, at no charge. Any size may be asked for, even the same one. A size
  with a space at either end, a control character or an `=` is a wrong argument.
- A size that doesn't exist can be corrected as often as it takes. Only the one just turned down counts
  as a repeat, so one from before that is asked for again. Each size has a key of its own: `1001:A.1`,
  then `1001:A.1:1`, `1001:A.1:2` and so on. The replacement is still `A.1`, and once the pair is
  settled, the statement shows no trace of the mistake.
- A pair that's waiting for the warehouse, or to be scanned again, is priced and listed as kept, and
  holds up no other return.

### Refunds and quotes
- A return can refund 0.00, if the offers that it unwinds are worth as much as the pair. Each payment
  gets at most one refund for each settlement, and none of 0.00.
- A refund to a closed card or an expired voucher stays owed to it, counts toward rule 2, and is tried
  again. It's never moved to another payment.
- A refund follows the choice that stands when it's allotted, even if its pair was scanned earlier or
  at another desk. There's no way back from a choice to spreading. It stands even once its payment is
  full. The others then get the rest without a warning, even a voucher that was thrown away.
- A quote refuses what `settle` would, but doesn't meet the faults that `settle` may have in locking or
  saving the order. It leaves out refunds that are already allotted, even if they're owed. It notes a
  scan that repeats a saved one, but not a new one that's given twice.
- An agreed amount has all of its commas or none, no sign or extra zeros in front, and is no more than
  an order can hold. Any other is a wrong argument. It isn't compared for repeated scans even if it was
  another desk that took those pairs back, for another amount, and the statement says what they got. If
  a run dies after saving agreed scans, another desk's pairs may join them in one settlement.

### Faults and waits
- A refused command gives just one reason. A wrong argument comes first, and then a missing folder of
  orders, or a file in its place. A refused scan comes ahead of a payment that the order doesn't have,
  and that comes ahead of a wrong agreed amount.
- `resume` goes on past any order that it can't read or finish, and exits with 2 if one was damaged or
  unreadable. A folder that has no record, `added` or `lock` is no order, whatever else is in it.
- `settle` also retries its order's unconfirmed calls. Each run tries a call up to three times, and
  waits up to about 30 seconds between them if the server sends Retry-After.
- `add` and `settle` wait their turn for an order that another desk has. `resume` waits five seconds,
  and then counts it as unfinished. If a desk on another machine has it next, that's another five.
- If a statement can't be printed, the return stands. The command says so, and exits with 2.
- After a fault with an order's files, `settle` says that the order is saved if its record has every
  scan, even from an earlier run or a save whose last sync failed. If only its `--to` is missing, it
  says that too. `resume` gives just the fault.
