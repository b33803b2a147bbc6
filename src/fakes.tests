// The servers as they behave on a good day. They check the rules at every call.
import server/scenarios { FakeResponse, PeerRequest, Peers }

// What each of the sample order's payments paid.
const paid: Map<Text, Int> = Map.of_pairs([("visa-4242", 13_500), ("gift-77", 4_500)])

data Answered { request: Text, reply: Text }

pub shared data Servers {
  calls: Int = 0,
  answered: Map<Text, Answered> = Map(),  // by server and idempotency key
  refunds: List<(Text, Int)> = [],
  declined: Set<Text> = Set(),
  stock: List<Text> = ["TRAIL 43", "TRAIL 44", "LOAFER 42"],  // one for each pair
  reserved: List<Text> = [],                                  // the tags of the replacements
}

pub Servers is Peers {
  fn respond(edit self, request: PeerRequest) -> FakeResponse {
    @calls += 1
    expect request.header("authorization") == "Bearer {request.peer}-token"

    key = "{request.peer} {request.header("idempotency-key") else panic("every call has a key")}"
    if @answered.get(key) is some(earlier) {
      expect request.body == earlier.request  // A key is never reused for something else.
      return FakeResponse { body: earlier.reply }
    }

    response = match request.route {
      ["POST", "refunds"] if request.peer == "payments" => @refund(request)
      ["POST", "reservations"] if request.peer == "warehouse" => @reserve(request)
      else => FakeResponse { status: 404 }
    }

    if response.status == 200 {
      @answered[key] = Answered { request: request.body, reply: response.body }
    }

    response
  }
}

fn Servers.refund(edit self, request: PeerRequest) -> FakeResponse {
  payment = request.text_at("payment")
  if @declined.has(payment) { return FakeResponse { status: 402 } }

  cents = request.int_at("cents")
  @refunds.push((payment, cents))
  expect cents > 0 and @refunded_to(payment) <= paid[payment]
  FakeResponse { body: "\{\"status\": \"refunded\", \"reference\": \"re_{@refunds.size}\"}" }
}

fn Servers.reserve(edit self, request: PeerRequest) -> FakeResponse {
  tag = request.text_at("tag")
  expect not @reserved.has(tag)  // No pair is exchanged twice.

  shelf = @stock.find("{request.text_at("sku")} {request.text_at("size")}")
    else return FakeResponse { body: `{"status": "sold_out"}` }
  _ = @stock.remove(shelf)
  @reserved.push(tag)
  FakeResponse { body: "\{\"status\": \"reserved\", \"reference\": \"R-{@reserved.size}\"}" }
}

fn Servers.refunded_to(self, payment: Str) -> Int {
  @refunds.filter(((to, _)) => to == payment).sum(((_, cents)) => cents)
}

// Returns what the card and the voucher have got back.
pub fn Servers.refunded(self) -> List<Int> { paid.map((payment, _) => @refunded_to(payment)) }

pub fn Servers.decline(edit self, payment: Str) { @declined.add(payment) }

pub fn Servers.restock(edit self, shoes: Str) { @stock.push(shoes) }

pub fn Servers.replacements(self) -> Text { @reserved.sorted().join(" ") }
