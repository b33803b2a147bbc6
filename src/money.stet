// Amounts of money, which are always whole cents of the store's one currency.

// The largest whole number that every JSON reader carries exactly, so that no server rounds one.
pub const max_cents = (1 << 53) - 1

pub type Cents = Int where 0 <= it <= max_cents

// Returns none if the amounts add up to more than `max_cents`.
pub fn total(amounts: [Cents]) -> Cents? {
  claim if result is some(sum) { sum == amounts.sum() }

  var sum: Cents = 0
  for amount in amounts { sum = try Cents.of(sum + amount) }
  sum
}

// Writes an amount as on a receipt, as in 1,250.00 or -0.50.
pub fn format(cents: Int) -> Text {
  sign = if cents < 0 { "-" } else { "" }
  "{sign}{(cents.abs() / 100).with_commas()}.{(cents.abs() % 100).zero_pad(2)}"
}

test format {
  0       => "0.00"
  -50     => "-0.50"
  125_007 => "1,250.07"
}

// An amount that a clerk types. It's written as `format` writes it, with or without the commas.
pub data Amount { cents: Cents }

pub Amount is Shown {
  fn text(self) -> Text { format(@cents) }
}

pub Amount is FromText {
  misfit = "must be an amount such as 50.00 or 1,250.00"

  fn read(text: Str) -> Amount? {
    cents = try Cents.of(try text.replace(",", "").replace(".", "").parse_digits(10))
    written = format(cents)
    if text == written or text == written.replace(",", "") { Amount { cents } } else { none }
  }
}
