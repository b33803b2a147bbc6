// The servers as they behave on a good day. They check the rules at every call.
import server/scenarios { FakeResponse, PeerRequest, Peers }
import ./orders { Sale }

data Answered { request: Text, reply: Text }
pub data Refunded { order: Text, payment: Text, cents: Int }
pub data Reserved { order: Text, tag: Text, size: Text }  // The tag is the replacement's.

pub shared data Servers {
  sales: Map<Text, Sale> = Map(),  // by the order's id
  calls: Int = 0,
  answered: Map<Text, Answered> = Map(),  // by server and idempotency key
  refunds: List<Refunded> = [],
  declined: Set<Text> = Set(),
  uncounted: Set<Text> = Set(),  // the SKUs that the warehouse can't answer for
  stock: List<Text> = ["TRAIL 43", "TRAIL 44", "LOAFER 42"],  // one for each pair
  reserved: List<Reserved> = [],
}

pub Servers is Peers {
  fn respond(edit self, request: PeerRequest) -> FakeResponse {
    @calls += 1
    expect request.header("authorization") == "Bearer {request.peer}-token"

    key = "{request.peer} {request.header("idempotency-key") else panic("every call has a key")}"
    if @answered.get(key) is some(earlier) {
      expect request.body == earlier.request  // A key is never reused for something else.
      return FakeResponse { body: earlier.reply }
    }

    response = match request.route {
      ["POST", "refunds"] if request.peer == "payments" => @refund(request)
      ["POST", "reservations"] if request.peer == "warehouse" => @reserve(request)
      else => FakeResponse { status: 404 }
    }

    if response.status == 200 {
      @answered[key] = Answered { request: request.body, reply: response.body }
    }

    response
  }
}

fn Servers.refund(edit self, request: PeerRequest) -> FakeResponse {
  order = request.text_at("order")
  payment = request.text_at("payment")
  if @declined.has(payment) { return FakeResponse { status: 402 } }

  cents = request.int_at("cents")
  @refunds.push(Refunded { order, payment, cents })
  paid = @sales[order].payments.first_where(paying => paying.id == payment)
    else panic("every refund is to one of its order's payments")
  expect cents > 0 and @refunded_to(order, payment) <= paid.cents
  FakeResponse { body: "\{\"status\": \"refunded\", \"reference\": \"re_{@refunds.size}\"}" }
}

fn Servers.reserve(edit self, request: PeerRequest) -> FakeResponse {
  order = request.text_at("order")
  tag = request.text_at("tag")
  sku = request.text_at("sku")
  size = request.text_at("size")
  expect @sales[order].pairs.any(sold => sold.tag == tag.cut('.').0 and sold.sku == sku)

  // No pair is exchanged twice.
  expect not @reserved.any(earlier => earlier.order == order and earlier.tag == tag)

  if @uncounted.has(sku) { return FakeResponse { status: 503 } }
  if size is "4e" | "4f" { return FakeResponse { body: `{"status": "no_such_size"}` } }

  shelf = @stock.find("{sku} {size}") else return FakeResponse { body: `{"status": "sold_out"}` }
  _ = @stock.remove(shelf)
  @reserved.push(Reserved { order, tag, size })
  FakeResponse { body: "\{\"status\": \"reserved\", \"reference\": \"R-{@reserved.size}\"}" }
}

fn Servers.refunded_to(self, order: Str, payment: Str) -> Int {
  @refunds.filter(made => made.order == order and made.payment == payment).sum(made => made.cents)
}

// Returns what each of an order's payments has got back for it.
pub fn Servers.refunded(self, order: Str = "1001") -> List<Int> {
  @sales[order].payments.map(payment => @refunded_to(order, payment.id))
}

// Tells the servers what was sold and how it was paid for, so that they can check its calls.
pub fn Servers.learn_of(edit self, sale: Sale) { @sales[sale.id] = sale }

pub fn Servers.decline(edit self, payment: Str) { @declined.add(payment) }

pub fn Servers.lose_count_of(edit self, sku: Str) { @uncounted.add(sku) }

// From now on, no payment is declined and every SKU has an answer.
pub fn Servers.recover(edit self) {
  @declined.clear()
  @uncounted.clear()
}

pub fn Servers.restock(edit self, shoes: Str) { @stock.push(shoes) }

pub fn Servers.replacements(self, order: Str = "1001") -> Text {
  @reserved.filter(made => made.order == order).map(made => made.tag).sorted().join(" ")
}
