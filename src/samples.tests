// The order that most tests use. Its pairs list at 240.00. The loafers are half price, which leaves
// 200.00, and that earns a saving of 20.00.
import json
import ./accounts { Account }
import ./histories { Answer }
import ./orders
import ./scans { Scan }

pub const order_json: Str = embed "../examples/order.json"

// Another customer's order, with the same tags and two of the same payments, in other positions.
// Its pairs list at 160.00, and it has 10% off.
pub const other_order_json: Str = embed "../examples/other_order.json"

pub fn sale() -> orders.Sale { json.decode_strict<orders.Sale>(order_json) }

pub fn account() -> Account { Account.open(orders.Order.of(sale())) }

pub fn other_account() -> Account {
  Account.open(orders.Order.of(json.decode_strict<orders.Sale>(other_order_json)))
}

pub fn scan_of(text: Str) -> Scan { Scan.read(text) else panic("that's a scan") }

// One visit to the desk, during which the warehouse has the same answer for every exchange.
pub fn visit(edit visited: Account, scanned: Str, answer: Answer? = none) {
  for text in scanned.words() { _ = visited.take_back(scan_of(text)) }
  visited.settle(visited.histories.map(_ => answer))
}
