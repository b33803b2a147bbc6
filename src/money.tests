test "an amount is read as a statement writes it, with or without its commas" (cents: Cents) {
  expect Amount.read(format(cents)) == Amount { cents }
  expect Amount.read("{cents / 100}.{(cents % 100).zero_pad(2)}") == Amount { cents }
}

test "an amount has two decimal places, and nothing around it" {
  text = each("", "50", "50.", "50.0", "50.000", ".50", "50,00", "5.0.00", " 50.00", "50.00\n")
  expect Amount.read(text) is none
}

test "an amount has no sign, extra zeros or stray commas" {
  text = each("+50.00", "-50.00", "-0.00", "$50.00", "050.00", "12,50.00", "1,250000.00", ",50.00")
  expect Amount.read(text) is none
}

test "an amount can be as much as an order can hold, and no more" {
  expect Amount.read("90,071,992,547,409.91") == Amount { cents: max_cents }
  expect Amount.read(each("90,071,992,547,409.92", "99999999999999999999.00")) is none
}
