fn total_for(prices: [Cents], offers: Offers) -> Int {
  bill(prices, prices.map(_ => true), offers).total()
}

test "the cheaper pair of every two is the one that's discounted" {
  half = Offers { second_pair_percent: 50 }
  expect total_for([], half) == 0
  expect total_for([10_000], half) == 10_000
  expect total_for([10_000, 8_000], half) == 14_000
  expect total_for([10_000, 8_000, 6_000], half) == 20_000
  expect total_for([10_000, 8_000, 6_000, 6_000], half) == 23_000
}

test "the pairs that are kept are matched up again" {
  half = Offers { second_pair_percent: 50 }
  expect bill([10_000, 8_000, 6_000], [false, true, true], half)
    == Bill { list_price: 14_000, second_pair: 3_000, percent_off: 0, spend_and_save: 0 }
}

test "half a cent goes to the customer" {
  expect total_for([999], Offers { percent_off: 50 }) == 499
  expect total_for([994], Offers { percent_off: 10 }) == 895
}

test "a saving shrinks cent by cent below its minimum" {
  offers = Offers { spend_and_save: SpendAndSave { spend: 20_000, save: 5_000 } }
  expect total_for([20_001], offers) == 15_001
  expect total_for([20_000], offers) == 15_000
  expect total_for([19_000], offers) == 15_000
  expect total_for([14_999], offers) == 14_999
}

test "each offer applies to what the one before has left" {
  spend_and_save = SpendAndSave { spend: 12_000, save: 2_000 }
  offers = Offers { second_pair_percent: 50, percent_off: 10, spend_and_save }
  expect bill([10_000, 8_000], [true, true], offers)
    == Bill { list_price: 18_000, second_pair: 4_000, percent_off: 1_400, spend_and_save: 2_000 }
}

test "the largest amount can be priced" {
  expect total_for([money.max_cents], Offers { percent_off: 100 }) == 0
}
