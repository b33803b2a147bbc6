fn handed_back(wish: Wish) -> History {
  var history = History.new()
  history.hand_back(wish)
  history
}

test "a refund needs no answer from the warehouse" {
  var history = handed_back(:refund)
  history.settle(none, 0)
  expect history.outcome(0) == :refunded(Refund { wish: :refund, settlement: 0 })
}

test "an exchange waits until the warehouse answers" {
  var history = handed_back(:exchange("43"))
  history.settle(none, 0)
  expect history.outcome(0) is none and history.wish(0) == :exchange("43")
}

test "a size that's gone is refunded, and a later answer changes nothing" {
  var history = handed_back(:exchange("43"))
  history.settle(:sold_out, 0)
  history.settle(:reserved("R-1"), 1)
  expect history.outcome(0) == :refunded(Refund { wish: :exchange("43"), settlement: 0 })
  expect history.generation() == 0
}

test "a replacement can be returned in its turn" {
  var history = handed_back(:exchange("43"))
  history.settle(:reserved("R-1"), 0)
  expect history.generation() == 1 and history.wish(1) is none

  history.hand_back(:refund)
  history.settle(none, 1)
  expect history.outcome(0)
    == :exchanged(Exchange { size: "43", reservation: "R-1", settlement: 0 })
  expect history.outcome(1) == :refunded(Refund { wish: :refund, settlement: 1 })
  expect history.outcome(2) is none and history.wish(2) is none
}
