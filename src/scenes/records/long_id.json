{
  "sale": {
    "id": "xxxxxxxxxxxxxxxxxxxxxxxxxxxxxxxxxxxxxxxxxxxxxxxxxxxxxxxxxxxxxxxxx",
    "customer": "Ann Lee",
    "pairs": [
      {"tag": "A", "sku": "TRAIL", "name": "Trail Runner", "size": "42", "cents": 10000}
    ],
    "offers": {"second_pair_percent": 0, "percent_off": 0},
    "payments": [
      {"id": "visa", "kind": "card", "cents": 10000}
    ]
  },
  "histories": [
    {"exchanges": [], "state": {"waiting": {"exchange": "4e"}}}
  ],
  "settlements": [],
  "confirmations": {}
}
