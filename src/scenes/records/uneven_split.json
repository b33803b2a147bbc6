{
  "sale": {
    "id": "8",
    "customer": "Ann Lee",
    "pairs": [
      {"tag": "A", "sku": "BOOT", "name": "Winter Boot", "size": "42", "cents": 11000},
      {"tag": "B", "sku": "TRAIL", "name": "Trail Runner", "size": "42", "cents": 10000},
      {"tag": "C", "sku": "SANDAL", "name": "Beach Sandal", "size": "42", "cents": 6000},
      {"tag": "D", "sku": "SLIPPER", "name": "House Slipper", "size": "42", "cents": 4000}
    ],
    "offers": {"second_pair_percent": 0, "percent_off": 0},
    "payments": [
      {"id": "gift-1", "kind": "voucher", "cents": 10000},
      {"id": "visa", "kind": "card", "cents": 10000},
      {"id": "amex", "kind": "card", "cents": 10000},
      {"id": "gift-2", "kind": "voucher", "cents": 1000}
    ]
  },
  "histories": [
    {"exchanges": [], "state": "kept"},
    {"exchanges": [], "state": {"refunded": {"wish": "refund", "settlement": 0}}},
    {"exchanges": [], "state": {"refunded": {"wish": "refund", "settlement": 1}}},
    {"exchanges": [], "state": "kept"}
  ],
  "settlements": [
    {"refunds": [0, 0, 10000, 0], "chosen": "amex"},
    {"refunds": [5000, 0, 0, 1000], "chosen": "gift-2"}
  ],
  "confirmations": {"8:1:amex": "re_1", "8:2:gift-1": "re_2", "8:2:gift-2": "re_3"},
  "chosen": "gift-2"
}
