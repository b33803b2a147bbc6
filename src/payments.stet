// The payment server, which sends money back to cards and vouchers.
import json { Json }
import web
import ./accounts { Payout }
import ./money { Cents }

pub type Payments { api: web.Client }

pub fn configured() -> Payments {
  api = web.from_env(url: "PAYMENTS_URL", bearer: "PAYMENTS_TOKEN")
  Payments { api: web.Client { ..api, timeout: 5s, retry: web.Retry { max_attempts: 3 } } }
}

data Request is Json { order: Text, payment: Text, cents: Cents }

// A reply with any other status isn't a confirmation, even if it comes with a 200.
data Reply is Json { status: Text, reference: Text }
  where status == "refunded", "the status isn't refunded"

// Returns the server's reference for the refund. If this fails, the refund may have been made all
// the same, and calling it again is the way to find out.
pub fn Payments.refund(self, payout: Payout) -> Text {
  body =
    json.encode(Request { order: payout.order, payment: payout.payment.id, cents: payout.cents })
  call = web.Request {
    method: "POST",
    headers: [("idempotency-key", payout.key)],
    body: :json(body),
  }

  @api.request("/refunds", call).parse_json<Reply>().reference
}
