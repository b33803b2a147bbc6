// The order that most tests use. Its pairs list at 240.00. The loafers are half price, which leaves
// 200.00, and that earns a saving of 20.00.
import json
import ./orders

pub const order_json = """
  \{
    "id": "1001",
    "customer": "Ann Lee",
    "pairs": [
      \{"tag": "B", "sku": "LOAFER", "name": "City Loafer", "size": "41", "cents": 8000},
      \{"tag": "A", "sku": "TRAIL", "name": "Trail Runner", "size": "42", "cents": 10000},
      \{"tag": "C", "sku": "SANDAL", "name": "Beach Sandal", "size": "42", "cents": 6000}
    ],
    "offers": \{"second_pair_percent": 50, "spend_and_save": \{"spend": 20000, "save": 2000}},
    "payments": [
      \{"id": "visa-4242", "kind": "card", "cents": 13500},
      \{"id": "gift-77", "kind": "voucher", "cents": 4500}
    ]
  }
  """

pub fn sale() -> orders.Sale { json.decode_strict<orders.Sale>(order_json) }
