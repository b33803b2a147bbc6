{
  "sale": {
    "id": "2002",
    "customer": "Ann Lee",
    "pairs": [
      {"tag": "A", "sku": "BOOT", "name": "Winter Boot", "size": "39", "cents": 12999},
      {"tag": "B", "sku": "SNEAKER", "name": "Court Sneaker", "size": "39", "cents": 8995},
      {"tag": "C", "sku": "FLAT", "name": "Ballet Flat", "size": "38", "cents": 4999}
    ],
    "offers": {"second_pair_percent": 50, "percent_off": 10},
    "payments": [
      {"id": "visa", "kind": "card", "cents": 14245},
      {"id": "gift-1", "kind": "voucher", "cents": 5000},
      {"id": "gift-2", "kind": "voucher", "cents": 1000}
    ]
  },
  "histories": [
    {"exchanges": [{"size": "40", "reservation": "R-1", "settlement": 0}], "state": "kept"},
    {"exchanges": [], "state": "kept"},
    {"exchanges": [], "state": {"refunded": {"wish": "refund", "settlement": 0}}}
  ],
  "settlements": [
    {"refunds": [3165, 1111, 223]}
  ],
  "confirmations": {}
}
