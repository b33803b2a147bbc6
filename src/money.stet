// Amounts of money, which are always whole cents of the store's one currency.

// The largest whole number that every JSON reader carries exactly, so that no server rounds one.
pub const max_cents = (1 << 53) - 1

pub type Cents = Int where 0 <= it <= max_cents
