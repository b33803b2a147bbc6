{
  "id": "1001",
  "customer": "Ann Lee",
  "pairs": [
    {"tag": "B", "sku": "LOAFER", "name": "City Loafer", "size": "41", "cents": 8000},
    {"tag": "A", "sku": "TRAIL", "name": "Trail Runner", "size": "42", "cents": 10000},
    {"tag": "C", "sku": "SANDAL", "name": "Beach Sandal", "size": "42", "cents": 6000}
  ],
  "offers": {"second_pair_percent": 50, "spend_and_save": {"spend": 20000, "save": 2000}},
  "payments": [
    {"id": "visa-4242", "kind": "card", "cents": 13500},
    {"id": "gift-77", "kind": "voucher", "cents": 4500}
  ]
}
