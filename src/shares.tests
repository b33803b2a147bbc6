fn first_spread(due: Cents, paid: [Cents]) -> List<Cents> {
  allot(due, paid, List.filled<Cents>(paid.size, 0), none)
}

test "a refund is spread in proportion to what was paid" {
  expect first_spread(5_000, [7_500, 2_500]) == [3_750, 1_250]
  expect first_spread(10_000, [7_500, 2_500]) == [7_500, 2_500]
  expect first_spread(0, [7_500, 2_500]) == [0, 0]
}

test "odd cents go to the later payments" {
  expect first_spread(1, [100, 100, 100]) == [0, 0, 1]
  expect first_spread(2, [100, 100, 100]) == [0, 1, 1]
}

test "a payment of nothing gets nothing, wherever it comes" {
  expect first_spread(7, [0, 10, 0]) == [0, 7, 0]
  expect first_spread(0, [0]) == [0]
  expect first_spread(0, []) == []
}

test "the largest amounts are spread exactly" {
  expect first_spread(money.max_cents - 1, [money.max_cents - 5, 5]) == [money.max_cents - 6, 5]
}

test "a share is off its exact proportion by less than a cent for each payment" (
  amounts: List<u16>,
  wanted: u32,
) {
  paid = amounts.map(amount => Cents(amount))
  all_paid: Int = paid.sum()
  due = Int(wanted) % (all_paid + 1)
  for at, part in first_spread(due, paid) {
    expect (part * all_paid - due * paid[at]).abs() < max(paid.size * all_paid, 1)
  }
}

test "the chosen payment gets all that's new" {
  expect allot(5_000, [7_500, 2_500], [0, 0], 0) == [5_000, 0]
  expect allot(5_000, [7_500, 2_500], [3_000, 1_000], 1) == [3_000, 2_000]
}

test "what the chosen payment has no room for is spread over the others" {
  expect allot(8_100, [2_400, 7_200, 4_800], [0, 0, 0], 0) == [2_400, 3_420, 2_280]
  expect allot(8_100, [2_400, 7_200, 4_800], [0, 0, 0], 1) == [300, 7_200, 600]
  expect allot(8_100, [2_400, 7_200, 4_800], [300, 900, 600], 2) == [825, 2_475, 4_800]
  expect allot(7, [0, 10], [0, 0], 0) == [0, 7]
}

test "a payment that was chosen earlier keeps what it has had" {
  expect allot(10_000, [2_400, 7_200, 4_800], [2_400, 0, 0], 1) == [2_400, 7_200, 400]
  expect allot(8_000, [2_400, 7_200, 4_800], [0, 0, 4_800], 0) == [2_400, 800, 4_800]
}

data Part { paid: u16, had: u16 }

test "whatever each payment has had, two refunds are allotted as one would be" (
  parts: List<Part>,
  wanted: [u32; 2],
  choice: u8,
) {
  paid = parts.map(part => Cents(part.paid))
  had = parts.map(part => Cents(min(part.had, part.paid)))
  chosen: Size? = if parts.is_empty() { none } else { choice % parts.size }
  dues = wanted.map(cents => had.sum() + cents % (paid.sum() - had.sum() + 1)).sorted()

  together = allot(dues[1], paid, had, chosen)
  expect allot(dues[1], paid, allot(dues[0], paid, had, chosen), chosen) == together
  expect together.sum() == dues[1]
  for at, cents in together { expect had[at] <= cents <= paid[at] }
}

// ## A slow model, written from README.md

fn usual_shares(base: Int, paid: [Int]) -> List<Int> {
  var shares = List<Int>()
  for at, cents in paid {
    shares.push(if cents == 0 { 0 } else { (base - shares.sum()) * cents / paid[at..].sum() })
  }

  shares
}

// Tries every base, and returns how the other payments end with each that gives them what's due.
fn even_splits(due: Int, paid: [Int], had: [Int]) -> List<List<Int>> {
  var splits = List<List<Int>>()
  for base in 0..=paid.sum() {
    usual = usual_shares(base, paid)
    split = List.filled_by<Int>(paid.size, at => max(usual[at], had[at]))
    if split.sum() == due { splits.push(split) }
  }

  splits
}

data SmallPart { paid: u8, had: u8 }

test "whatever each has had, the others end with their shares of one base, or with what they had" (
  parts: [SmallPart; 5],
  wanted: u16,
  choice: u8,
) {
  paid = parts.map(part => Cents(part.paid))
  had = parts.map(part => Cents(min(part.had, part.paid)))
  chosen = choice % parts.size
  due = had.sum() + wanted % (paid.sum() - had.sum() + 1)

  var others = allot(due, paid, had, chosen).map(cents => Int(cents))
  var others_paid = paid.map(cents => Int(cents)), others_had = had.map(cents => Int(cents))
  to_chosen = others.remove(chosen)
  expect to_chosen == min(others_paid.remove(chosen), others_had.remove(chosen) + due - had.sum())

  splits = even_splits(due - to_chosen, others_paid, others_had)
  expect not splits.is_empty()
  for split in splits { expect others == split }
}
