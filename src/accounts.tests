import ./samples { scan_of, visit }

fn Account.refunds(self) -> List<List<Cents>> { @settlements.map(settlement => settlement.refunds) }

test "a return unwinds the offers that the kept pairs no longer earn" {
  var account = samples.account()
  visit(edit account, "B")  // A and C cost 100.00 + 30.00, where 180.00 was paid.
  expect account.refunds() == [[3_750, 1_250]]
}

test "each return takes the earlier ones into account" {
  var account = samples.account()
  for tag in ["B", "A", "C"] { visit(edit account, tag) }
  expect account.refunds() == [[3_750, 1_250], [5_250, 1_750], [4_500, 1_500]]
}

test "an exchanged pair is still paid for, until its replacement comes back" {
  var account = samples.account()
  visit(edit account, "B=42", :reserved("R-1"))
  visit(edit account, "B.1")
  expect account.refunds() == [[0, 0], [3_750, 1_250]]
}

test "an exchange that's unanswered holds up no other return" {
  var account = samples.account()
  visit(edit account, "A=43 B")
  visit(edit account, "")
  expect account.refunds() == [[3_750, 1_250]]

  visit(edit account, "", :sold_out)
  expect account.refunds() == [[3_750, 1_250], [5_250, 1_750]]
}

test "the same scan again changes nothing, and a different one is refused" {
  var account = samples.account()
  answer = each<Answer?>(none, :sold_out, :reserved("R-1"))
  visit(edit account, "A=43 B", answer)
  before = copy account

  expect not account.take_back(scan_of(each("A=43", "B")))
  other = scan_of(each("A", "A=44"))
  if answer is some(:sold_out) {
    expect account.take_back(other) fails :already_sold_out(_, "43")
  } else {
    expect account.take_back(other) fails :already_returned(_)
  }

  expect account.take_back(scan_of("B=42")) fails :already_returned(_)
  expect account == before
}

test "a scan that repeats an earlier command's is told from a new one that's given twice" {
  var account = samples.account()
  visit(edit account, "C")
  intake = account.take_back_all("B C B A=43".words().map(text => scan_of(text)))
  expect intake.taken.map(tag => "{tag}").join(" ") == "B A"
  expect intake.repeated.map(tag => "{tag}").join(" ") == "C B"
}

test "a tag that the customer never got is refused" {
  var account = samples.account()
  visit(edit account, "A=43")
  expect account.take_back(scan_of(each("D", "a", "A.1", "B.1"))) fails :unknown_tag(_)
}

test "each generation of a pair is reserved under a key of its own" {
  var account = samples.account()
  expect account.reservation_for(0) is none

  visit(edit account, "A=43", :reserved("R-1"))
  expect account.reservation_for(0) is none

  visit(edit account, "A.1=44")
  tag = Tag { original: "A", generation: 2 }
  expect account.reservation_for(0)
    == Reservation { key: "1001:A.2", order: "1001", tag, sku: "TRAIL", size: "44" }
}

test "a payout is owed until it's confirmed, and an exchange has none" {
  var account = samples.account()
  visit(edit account, "A=43", :reserved("R-1"))
  for tag in ["B", "C"] { visit(edit account, tag) }
  account.confirm(account.payouts(1)[0], "re_1")

  owed = account.unconfirmed_payouts().map(payout => "{payout.key} {payout.cents}")
  expect owed.join(", ") == "1001:2:gift-77 1250, 1001:3:visa-4242 2250, 1001:3:gift-77 750"
}

test "a choice stands until it's replaced, and moves no refund that's been allotted" {
  var account = samples.account()
  visit(edit account, "B")
  account.choose("visa-4242")
  expect account.choose(each<Id>("amex-1", "GIFT-77")) fails :unknown_payment(_)
  visit(edit account, "C")

  account.choose("gift-77")
  visit(edit account, "A=45", :sold_out)
  expect account.refunds() == [[3_750, 1_250], [3_000, 0], [6_750, 3_250]]
}

test "an account is restored only if its parts agree" {
  var account = samples.account()
  visit(edit account, "A=43", :reserved("R-1"))
  visit(edit account, "B")
  restored = Account.restore(account.order, account.histories, account.settlements, Map(), none)
  expect restored == account

  refunds: List<List<Cents>> = each<List<List<Cents>>>(
    [[0, 0], [3_751, 1_249]],
    [[1, 0], [3_749, 1_250]],
    [[3_750, 1_250], [0, 0]],
    [[0, 0], [0, 0], [3_750, 1_250]],
    [[0, 0], [3_750]],
    [[3_750, 1_250]],
    [[money.max_cents, 0], [3_750, 1_250]],
  )
  damaged = refunds.map(cents => Settlement { refunds: cents })
  expect Account.restore(account.order, account.histories, damaged, Map(), none) is none
  expect Account.restore(account.order, [], account.settlements, Map(), none) is none
}

test "a confirmation is restored only if its payout exists" {
  var account = samples.account()
  visit(edit account, "B")
  account.confirm(account.payouts(0)[1], "re_1")
  expect Account.restore(
    account.order, account.histories, account.settlements, account.confirmations, none,
  ) == account

  stray =
    Map.of_pairs<Text, Text>([(each("1001:2:gift-77", "1002:1:gift-77", "1001:1:amex-9"), "re_1")])
  expect Account.restore(account.order, account.histories, account.settlements, stray, none) is none
}

test "an exchange is restored only with its settlement" {
  var account = samples.account()
  visit(edit account, "A=43", :reserved("R-1"))
  expect Account.restore(account.order, account.histories, [], Map(), none) is none
}

test "a refund is restored only with the choice that it followed" {
  var account = samples.account()
  account.choose("visa-4242")
  visit(edit account, "B")

  earlier = each<Id?>(none, "visa-4242", "gift-77", "amex-1")
  latest = each<Id?>(none, "visa-4242", "gift-77", "amex-1")
  settlement = Settlement { ..account.settlements[0], chosen: earlier }
  restored = Account.restore(account.order, account.histories, [settlement], Map(), latest)
  expect (restored is not none)
    == (earlier == "visa-4242" and latest is some("visa-4242" | "gift-77"))
}

test "a refund that was spread isn't restored with a payment that the order doesn't have" {
  var account = samples.account()
  visit(edit account, "B")
  settlement = Settlement { ..account.settlements[0], chosen: "amex-1" }
  expect Account.restore(account.order, account.histories, [settlement], Map(), "gift-77") is none
}
