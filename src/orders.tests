import ./samples

// Checks the sample order, with one piece of its JSON replaced.
fn order_with(piece: Str, replacement: Str) -> Order {
  expect samples.order_json.contains(piece)
  Order.of(json.decode_strict<Sale>(samples.order_json.replace(piece, replacement)))
}

test "an order lists its pairs dearest first" {
  order = Order.of(samples.sale())
  expect order.sale.pairs.map(pair => pair.tag).join(" ") == "A B C"
  expect order.paid == [13_500, 4_500]
}

test "the payments have to match the price to the cent" {
  expect order_with("13500", "13499") fails Problem.wrong_total(17_999, 18_000)
  expect order_with("13500", "13501") fails Problem.wrong_total(18_001, 18_000)
}

test "an order can't have an offer that it didn't earn" {
  expect order_with("20000", "20001") fails Problem.minimum_not_spent
}

test "tags and payments can be told apart" {
  expect order_with(`"tag": "C"`, `"tag": "B"`) fails Problem.repeated_tag("B")
  expect order_with("gift-77", "visa-4242") fails Problem.repeated_payment("visa-4242")
}

test "an order has at least one pair" {
  expect Order.of(Sale { ..samples.sale(), pairs: [] }) fails Problem.no_pairs
}

test "amounts that are too large together are refused" {
  expect order_with("8000", "{money.max_cents}") fails Problem.too_large
  expect order_with("13500", "{money.max_cents}") fails Problem.too_large
}

test "an amount is refused if a JSON reader could round it" {
  expect order_with("8000", "9007199254740991") fails Problem.too_large
  expect order_with("8000", "9007199254740992") fails json.Error { path: "pairs[0].cents", .. }
}

test "a field that's out of range or misspelled is refused" {
  expect order_with("8000", "-1") fails json.Error { path: "pairs[0].cents", .. }
  expect order_with(`"1001"`, `"../1001"`) fails json.Error { path: "id", .. }
  expect order_with(`"tag": "C"`, `"tag": "A.1"`) fails json.Error { path: "pairs[2].tag", .. }
  expect order_with(`: 50,`, `: 101,`) fails json.Error { .. }
  expect order_with(`"save": 2000`, `"save": 20001`) fails json.Error { .. }
  expect order_with("second_pair_percent", "second_pair") fails json.Error { .. }
}
