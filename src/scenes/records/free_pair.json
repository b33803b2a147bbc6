{
  "sale": {
    "id": "3003",
    "customer": "Ann Lee",
    "pairs": [
      {"tag": "A", "sku": "RUNNER", "name": "Trail Runner", "size": "42", "cents": 10000},
      {"tag": "B", "sku": "LOAFER", "name": "City Loafer", "size": "41", "cents": 8000}
    ],
    "offers": {"second_pair_percent": 100, "percent_off": 0},
    "payments": [
      {"id": "visa", "kind": "card", "cents": 10000}
    ]
  },
  "histories": [
    {"exchanges": [], "state": "kept"},
    {"exchanges": [], "state": "kept"}
  ],
  "settlements": [],
  "confirmations": {}
}
