test "a refund is spread in proportion to what was paid" {
  expect spread(5_000, [7_500, 2_500]) == [3_750, 1_250]
  expect spread(10_000, [7_500, 2_500]) == [7_500, 2_500]
  expect spread(0, [7_500, 2_500]) == [0, 0]
}

test "odd cents go to the later payments" {
  expect spread(1, [100, 100, 100]) == [0, 0, 1]
  expect spread(2, [100, 100, 100]) == [0, 1, 1]
}

test "a payment of nothing gets nothing, wherever it comes" {
  expect spread(7, [0, 10, 0]) == [0, 7, 0]
  expect spread(0, [0]) == [0]
  expect spread(0, []) == []
}

test "the largest amounts are spread exactly" {
  expect spread(money.max_cents - 1, [money.max_cents - 5, 5]) == [money.max_cents - 6, 5]
}

test "a share is off its exact proportion by less than a cent for each payment" (
  amounts: List<u16>,
  wanted: u32,
) {
  paid = amounts.map(amount => Cents(amount))
  total: Int = paid.sum()
  refund = Int(wanted) % (total + 1)
  for at, part in spread(refund, paid) {
    expect (part * total - refund * paid[at]).abs() < max(paid.size * total, 1)
  }
}
