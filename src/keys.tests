test "keys are spelled as they were in calls that have already been made" {
  expect of_reservation("1001", Tag { original: "A", generation: 2 }, 0) == "1001:A.2"
  expect of_reservation("1001", Tag { original: "A", generation: 2 }, 1) == "1001:A.2:1"
  expect of_payout("1001", 0, "gift-77") == "1001:1:gift-77"
}
