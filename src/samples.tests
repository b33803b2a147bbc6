// The order that most tests use. Its pairs list at 240.00. The loafers are half price, which leaves
// 200.00, and that earns a saving of 20.00.
import json
import ./accounts { Account }
import ./histories { Answer }
import ./orders
import ./scans { Scan }

pub const order_json = """
  \{
    "id": "1001",
    "customer": "Ann Lee",
    "pairs": [
      \{"tag": "B", "sku": "LOAFER", "name": "City Loafer", "size": "41", "cents": 8000},
      \{"tag": "A", "sku": "TRAIL", "name": "Trail Runner", "size": "42", "cents": 10000},
      \{"tag": "C", "sku": "SANDAL", "name": "Beach Sandal", "size": "42", "cents": 6000}
    ],
    "offers": \{"second_pair_percent": 50, "spend_and_save": \{"spend": 20000, "save": 2000}},
    "payments": [
      \{"id": "visa-4242", "kind": "card", "cents": 13500},
      \{"id": "gift-77", "kind": "voucher", "cents": 4500}
    ]
  }
  """

pub fn sale() -> orders.Sale { json.decode_strict<orders.Sale>(order_json) }

pub fn account() -> Account { Account.open(orders.Order.of(sale())) }

pub fn scan_of(text: Str) -> Scan { Scan.read(text) else panic("that's a scan") }

// One visit to the desk, during which the warehouse has the same answer for every exchange.
pub fn visit(edit visited: Account, scanned: Str, answer: Answer? = none) {
  for text in scanned.words() { _ = visited.take_back(scan_of(text)) }
  visited.settle(visited.histories.map(_ => answer))
}
