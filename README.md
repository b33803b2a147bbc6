# Shoe Return Settlement

`returns` is the command for a shoe store's returns desk. It takes pairs back, reprices what the
customer keeps, reserves exchange sizes at the warehouse, and spreads each refund over the cards and
vouchers that paid. If a size is gone, the pair is refunded. The customer gets an itemized statement.

## Try it

Build it, and start the stand-in for the two servers:

    stet build -o tmp/returns
    python3 examples/servers.py 8099 &

Then add an order. Its customer wants pair A in size 43, and pair B in size 45, which is sold out:

    export WAREHOUSE_URL=http://127.0.0.1:8099 WAREHOUSE_TOKEN=demo
    export PAYMENTS_URL=http://127.0.0.1:8099 PAYMENTS_TOKEN=demo
    tmp/returns add examples/order.json
    tmp/returns settle 1001 A=43 B=45

Between what was bought and what's kept, the statement says:

    Settlement 1
      A Trail Runner, size 42                          exchanged for size 43: tag A.1, reservation R-1
      B City Loafer, size 41                    80.00  returned, as size 45 is sold out
      Offer unwound: Second pair 50% off       -10.00
      Offer unwound: Spend 200.00, save 20.00  -20.00
      Refund                                    50.00
        to card visa-4242                       37.50  sent, reference re_1
        to voucher gift-77                      12.50  sent, reference re_2

## Commands

| Command | What it does |
|-|-|
| `add FILE` | Adds an order. It's refused unless its payments equal its price. |
| `settle ORDER PAIRS...` | Takes pairs back, and prints the statement. Give `TAG` for a refund, or `TAG=SIZE` for an exchange. The replacement for `A` is tagged `A.1`, and can be returned in its turn. |
| `resume` | Makes every order's unconfirmed calls again, and prints those orders' statements. |
| `show ORDER` | Prints the statement. |

Every command is safe to repeat. Orders are kept in the folder `RETURNS_DIR`, or else `data`. All the
desks have to share that folder, since it's the only record of what has come back.

| Exit code | Meaning |
|-|-|
| 0 | It's done. |
| 1 | The order or a scan was refused, and nothing has changed. |
| 2 | An argument, a setting or a file is at fault. Mend that, and run the command again. |
| 3 | The return is saved, but a server hasn't confirmed part of it. Run `resume` later. |

## Orders

[examples/order.json](examples/order.json) shows the format. Amounts are whole cents, and each pair
has a tag of its own. The offers are optional, and each applies to what the one before leaves to pay:

1. `second_pair_percent` comes off every second pair, counting from the dearest.
2. `percent_off` comes off the total. Both percentages round to the nearest cent, a half in the
   customer's favor.
3. `spend_and_save` takes `save` off a total of `spend` or more. If returns bring the total below
   that, the saving shrinks by the shortfall. For a plain coupon, make the two equal.

A customer's refunds add up to what they paid, less the price of what they keep under those offers.
The first payment gets its proportion of that, rounded down, and the others share the rest likewise.

## The servers

Each call is a POST of JSON, with a bearer token and an `Idempotency-Key` header.

| Call | Body | Answer, with a 2xx status |
|-|-|-|
| `$WAREHOUSE_URL/reservations` | `order`, `sku`, `size`, and the replacement's `tag` | `{"status": "reserved", "reference": "R-1"}` or `{"status": "sold_out"}` |
| `$PAYMENTS_URL/refunds` | `order`, `payment`, `cents` | `{"status": "refunded", "reference": "re_1"}` |

**Once a server has given one of these answers to a key, it has to repeat it for good, and do nothing
more.** That includes `sold_out`. Any other reply, or none, leaves the call unconfirmed.

## What's proved, and what's tested

These are proved of the desk's record of an order, for any prices, offers, payments and returns:

- A returned pair has at most one outcome, an exchange or a refund, and that never changes.
- No card or voucher is allotted more than it paid.
- Each is allotted the same, whether the pairs came back together or separately.
- The refunds add up to what was paid, less the price of what's kept. Keeping fewer pairs never costs
  more, so a return never leaves the customer owing money.
- A pair that's handed back for an exchange is refunded only if the call to reserve it returned
  "sold out".
- The record is saved before a server is asked to act on it, and a refund is marked as sent only
  after its own call has succeeded.

These are only tested: matching a scan to its pair, turning the record into calls and keys, reading
the replies, saving and locking, and the statement. So it's tests that show that the *servers* act
once, and that no refund is lost. They use simulated crashes, power cuts, lost replies and rival
desks, a separate model of the prices, and a real run with 10,000 pairs.

Whenever a saved order is read, its refunds are checked against its returns.
