// The warehouse server, which sets pairs aside for exchanges.
import json { Json }
import web
import ./accounts { Reservation }
import ./calls
import ./histories { Answer }

pub type Warehouse { api: web.Client }

pub fn configured() -> Warehouse {
  api = web.from_env(url: "WAREHOUSE_URL", bearer: "WAREHOUSE_TOKEN")
  Warehouse { api: calls.with_retries(api) }
}

data Request is Json { order: Text, tag: Text, sku: Text, size: Text }

type Reply = reserved(Reserved) | sold_out | no_such_size
data Reserved { reference: Text }

Reply is Json { tag = :member("status") }

// Only a reply that says so means that the size is gone, or doesn't exist. After any failure, even
// a refusal, the pair may have been reserved by this call or an earlier one.
pub fn Warehouse.reserve(self, wanted: Reservation) -> Answer {
  claim before calls.post_once(_, _, key, body) {
    key == wanted.key and any request: Request {
      json.spells(body, request)
        and request.order == wanted.order
        and request.sku == wanted.sku
        and request.size == wanted.size
        and request.tag == "{wanted.tag}"
    }
  }

  claim if succeeds {
    last calls.post_once returned response and match result {
      :reserved(reference) => response.parse_json<Reply>() == :reserved(Reserved { reference })
      :sold_out => response.parse_json<Reply>() is :sold_out
      :no_such_size => response.parse_json<Reply>() is :no_such_size
    }
  }

  claim never uses network except [calls.post_once]

  request = Request { order: wanted.order, tag: "{wanted.tag}", sku: wanted.sku, size: wanted.size }
  response = calls.post_once(@api, "/reservations", wanted.key, json.encode(request))
  match response.parse_json<Reply>() {
    :reserved(reserved) => :reserved(reserved.reference)
    :sold_out => :sold_out
    :no_such_size => :no_such_size
  }
}
