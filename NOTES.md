# Notes

## Open questions
The spec is a short brief, so each of these was decided here.

1. **Should a spend-and-save offer be lost all at once?** It isn't. With "spend 200, save 50", a
   customer who keeps 200.00 of shoes has paid 150.00. If they then return a 10.00 pair, losing the
   offer would leave them owing 40.00, while returning it together with an earlier pair would take
   that out of the refund. The spec wants the two totals equal, and the desk can't charge. So the
   saving shrinks cent by cent below the minimum: 190.00 of shoes cost 150.00, and 140.00 cost 140.00.
2. **What do the two servers' APIs look like?** The spec gives none, so README.md defines them. Rules
   1 and 5 below need both servers to remember their answer to an idempotency key for good.
3. **Where do orders come from?** The spec names no order server, so the desk adds each from a file.
4. **Should vouchers be refunded before cards, or after?** Neither: a refund is spread in proportion
   to what each paid.
5. **What if a card is closed, or a voucher has expired?** The refund stays owed to it, and is tried
   again. It's never moved to another payment, which could then get back more than it paid.

## Rules that must always hold
1. A pair that I return gets me one exchange or one refund, never both, and never two.
2. No card or voucher gets back more cents than it paid.
3. Returning my pairs separately refunds the same as returning them together.
4. I get back what I paid, less the price of what I kept, and a return never leaves me owing money.
5. Whatever crashes or times out, a refund is neither lost nor paid twice.
6. I get a refund in place of my exchange only if the warehouse has said that the size is gone.
7. My statement adds up, and calls a refund sent only if the payment server has confirmed it.
