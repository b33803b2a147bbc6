// The payment server, which sends money back to cards and vouchers.
import json { Json }
import web
import ./accounts { Payout }
import ./calls
import ./money { Cents }

pub type Payments { api: web.Client }

pub fn configured() -> Payments {
  api = web.from_env(url: "PAYMENTS_URL", bearer: "PAYMENTS_TOKEN")
  Payments { api: calls.with_retries(api) }
}

data Request is Json { order: Text, payment: Text, cents: Cents }

// A reply with any other status isn't a confirmation, even if it comes with a 200.
data Reply is Json { status: Text, reference: Text }
  where status == "refunded", "the status isn't refunded"

// Returns the server's reference for the refund. If this fails, the refund may have been made all
// the same, and calling it again is the way to find out.
pub fn Payments.refund(self, payout: Payout) -> Text {
  claim before calls.post_once(_, _, key, body) {
    key == payout.key and json.spells(body, Request {
      order: payout.order,
      payment: payout.payment.id,
      cents: payout.cents,
    })
  }

  claim if succeeds {
    last calls.post_once returned response
      and response.parse_json<Reply>() == Reply { status: "refunded", reference: result }
  }

  claim never uses network except [calls.post_once]

  request = Request { order: payout.order, payment: payout.payment.id, cents: payout.cents }
  calls.post_once(@api, "/refunds", payout.key, json.encode(request)).parse_json<Reply>().reference
}
