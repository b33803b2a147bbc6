// The warehouse server, which sets pairs aside for exchanges.
import json { Json }
import web
import ./accounts { Reservation }
import ./calls
import ./histories { Answer }

pub type Warehouse { api: web.Client }

pub fn configured() -> Warehouse {
  api = web.from_env(url: "WAREHOUSE_URL", bearer: "WAREHOUSE_TOKEN")
  Warehouse { api: calls.with_retries(api) }
}

data Request is Json { order: Text, tag: Text, sku: Text, size: Text }

type Reply = reserved(Reserved) | sold_out
data Reserved { reference: Text }

Reply is Json { tag = :member("status") }

// Only a reply that says so means that the size is gone. After any failure, even a refusal, the
// pair may have been reserved by this call or an earlier one.
pub fn Warehouse.reserve(self, wanted: Reservation) -> Answer {
  request = Request { order: wanted.order, tag: "{wanted.tag}", sku: wanted.sku, size: wanted.size }
  response = calls.post_once(@api, "/reservations", wanted.key, json.encode(request))
  match response.parse_json<Reply>() {
    :reserved(reserved) => :reserved(reserved.reference)
    :sold_out => :sold_out
  }
}
