{
  "sale": {
    "id": "1002",
    "customer": "Bo Lee",
    "pairs": [
      {"tag": "B", "sku": "TRAIL", "name": "Trail Runner", "size": "45", "cents": 9000},
      {"tag": "A", "sku": "LOAFER", "name": "City Loafer", "size": "44", "cents": 5000},
      {"tag": "C", "sku": "CLOG", "name": "Garden Clog", "size": "44", "cents": 2000}
    ],
    "offers": {"second_pair_percent": 0, "percent_off": 10},
    "payments": [
      {"id": "gift-77", "kind": "voucher", "cents": 2400},
      {"id": "visa-4242", "kind": "card", "cents": 7200},
      {"id": "amex-9", "kind": "card", "cents": 4800}
    ]
  },
  "histories": [
    {"exchanges": [], "state": {"refunded": {"wish": {"exchange": "46"}, "settlement": 0}}},
    {"exchanges": [], "state": {"corrected": {"size": "43", "corrections": 1}}},
    {"exchanges": [], "state": {"turned_down": {"size": "4e", "corrections": 0}}}
  ],
  "settlements": [
    {"refunds": [1350, 4050, 2700]}
  ],
  "confirmations": {"1002:1:gift-77": "re_1"}
}
