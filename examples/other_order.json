{
  "id": "1002",
  "customer": "Bo Lee",
  "pairs": [
    {"tag": "A", "sku": "LOAFER", "name": "City Loafer", "size": "44", "cents": 5000},
    {"tag": "B", "sku": "TRAIL", "name": "Trail Runner", "size": "45", "cents": 9000},
    {"tag": "C", "sku": "CLOG", "name": "Garden Clog", "size": "44", "cents": 2000}
  ],
  "offers": {"percent_off": 10},
  "payments": [
    {"id": "gift-77", "kind": "voucher", "cents": 2400},
    {"id": "visa-4242", "kind": "card", "cents": 7200},
    {"id": "amex-9", "kind": "card", "cents": 4800}
  ]
}
