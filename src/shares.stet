// Spreads a refund over an order's payments, in proportion to what each paid, unless the customer
// has chosen one of them.
//
// It's always the order's whole refund so far that's spread, and a payment is sent what its share
// has grown by. So no share may shrink as the refund grows, which rules out the usual trick of
// giving the odd cents to the largest remainders.
//
// The amounts have the same names throughout:
// - `paid` is what each payment paid, and `had` is what each has had back.
// - `due` is the order's whole refund so far, including what they've had.
// - `base` is the amount that they each take their usual share of. It has to be less than `due` if
//   a payment is ahead of its share, since that one keeps the extra.
//
// Each function is followed by the specs that describe it.
part proofs/shares

import ./money { Cents }

// ## Allotments

// Returns each payment's part of what's due. The chosen payment gets all that's new, up to what it
// paid, and the others share the rest evenly.
pub fn allot(due: Cents, paid: [Cents], had: [Cents], chosen: Size?) -> List<Cents> {
  require had.size == paid.size, had.sum() <= due <= paid.sum()
  claim result.size == paid.size
  claim every payment in 0..paid.size {
    result[payment] == allotment(due, paid, had, chosen, payment)
  }

  at = chosen else return even_shares(due, paid, had)
  var others_paid = copy paid, others_had = copy had
  others_paid[at] = 0
  others_had[at] = 0

  part = min(due - others_had.sum(), paid[at])
  var shares = even_shares(due - part, others_paid, others_had)
  shares[at] = part
  shares
}

// One payment's part in `allot`. The others share the rest as if the chosen one had paid nothing.
pub spec fn allotment(due: Int, paid: [Cents], had: [Int], chosen: Size?, at: Int) -> Int {
  if chosen is some(first) and first < paid.size and first < had.size {
    part = chosen_share(due, paid, had, first)
    if at == first { return part }
    return even_share(due - part, paid.with_item_at(first, 0), had.with_item_at(first, 0), at)
  }

  even_share(due, paid, had, at)
}

spec fn chosen_share(due: Int, paid: [Cents], had: [Int], chosen: Size) -> Int {
  require chosen < paid.size, chosen < had.size

  min(had[chosen] + due - had.sum(), paid[chosen])
}

// ## Even shares

// Looks for a base whose topped-up shares add up to what's due, and returns those shares.
fn even_shares(due: Cents, paid: [Cents], had: [Cents]) -> List<Cents> {
  require had.size == paid.size, had.sum() <= due <= paid.sum()
  claim result.size == paid.size
  claim every at in 0..paid.size { result[at] == even_share(due, paid, had, at) }
  claim terminates

  // Usually there's nothing new to share, or else no payment is ahead of its share.
  var base: Cents = if due == had.sum() { 0 } else { due }
  var low: Cents = 0, high = due
  proof total_is_bounded(due, paid, had)
  loop {
    invariant low <= base <= high <= due
    invariant topped_up_total(low, paid, had) <= due <= topped_up_total(high, paid, had)
    decreases high - low

    shares = topped_up_shares(base, paid, had)
    allotted: Int = shares.sum()
    if allotted == due {
      prove every at in 0..paid.size { shares[at] == even_share(due, paid, had, at) } by {
        any_right_base_will_do(base, due, paid, had, at)
      }

      return shares
    }

    if allotted < due {
      proof total_grows(base, base + 1, paid, had)
      low = base + 1
    } else {
      proof total_grows(base - 1, base, paid, had)
      high = base - 1
    }

    base = (low + high) / 2
  }
}

// One payment's part in `even_shares`.
spec fn even_share(due: Int, paid: [Cents], had: [Int], at: Int) -> Int {
  max(had.get(at) else 0, usual_share(even_base(due, due, paid, had), paid, at))
}

// The largest base, up to `most`, whose topped-up shares add up to no more than what's due.
// `even_shares` may find another, which gives the same shares.
spec fn even_base(most: Int, due: Int, paid: [Cents], had: [Int]) -> Int {
  if most <= 0 or topped_up_total(most, paid, had) <= due { return most }
  even_base(most - 1, due, paid, had)
}

// ## Topped-up shares

// Tops each payment up to its usual share of `base`. One that has had more keeps it, as one that
// was once chosen may have.
fn topped_up_shares(base: Cents, paid: [Cents], had: [Cents]) -> List<Cents> {
  require had.size == paid.size, base <= paid.sum()
  claim result.size == paid.size and result.sum() == topped_up_total(base, paid, had)
  claim every at in 0..paid.size { result[at] == max(had[at], usual_share(base, paid, at)) }

  var shares = List<Cents>(), base_left = base, paid_left: Int = paid.sum()
  for at, cents in paid {
    invariant shares.size == at and paid_left == paid[at..].sum()
    invariant shares.sum() + topped_up_total(base_left, paid[at..], had[at..])
      == topped_up_total(base, paid, had)
    invariant every done in 0..at {
      shares[done] == max(had[done], usual_share(base, paid, done))
    }

    invariant every later in at..paid.size {
      usual_share(base, paid, later) == usual_share(base_left, paid[at..], later - at)
    }

    part = proportion(base_left, cents, paid_left)
    shares.push(max(had[at], part))
    base_left -= part
    paid_left -= cents
  }

  shares
}

// What `topped_up_shares` adds up to.
spec fn topped_up_total(base: Int, paid: [Cents], had: [Int]) -> Int {
  if paid.size == 0 or had.size == 0 { return 0 }
  first = exact_proportion(base, paid[0], paid.sum())
  max(had[0], first) + topped_up_total(base - first, paid[1..], had[1..])
}

// What `topped_up_shares` tops one payment up to. The first payment takes its proportion, and the
// others share what's left in the same way.
pub spec fn usual_share(base: Int, paid: [Cents], at: Int) -> Int {
  if paid.size == 0 { return 0 }
  first = exact_proportion(base, paid[0], paid.sum())
  if at <= 0 { first } else { usual_share(base - first, paid[1..], at - 1) }
}

// ## Proportions

// Returns one payment's proportion of `amount`, rounded down.
fn proportion(amount: Cents, paid: Cents, all_paid: Int) -> Cents {
  require amount <= all_paid, paid <= all_paid
  claim result == exact_proportion(amount, paid, all_paid)

  if all_paid == 0 { return 0 }
  amount.mul_div(paid, all_paid, :floor) else never
}

// What `proportion` returns.
spec fn exact_proportion(amount: Int, paid: Int, all_paid: Int) -> Int {
  if all_paid <= 0 { 0 } else { amount * paid / all_paid }
}

// ## What the shares promise

// A larger refund never gives a payment less, and none gives it more than it paid.
pub proof fn shares_grow_within_paid(less: Int, more: Int, paid: [Cents], at: Int) {
  require 0 <= less <= more <= paid.sum(), 0 <= at < paid.size
  claim 0 <= usual_share(less, paid, at) <= usual_share(more, paid, at) <= paid[at]

  all_paid = paid.sum()

  // What's left for the later payments grows too, so the same argument holds for them.
  proportion_grows(less, more, paid[0], all_paid)
  if at > 0 {
    shares_grow_within_paid(
      less - exact_proportion(less, paid[0], all_paid),
      more - exact_proportion(more, paid[0], all_paid),
      paid[1..],
      at - 1,
    )
  }
}

// No payment has had more than it paid, and what's due covers what they've had.
pub spec fn fits(due: Int, paid: [Cents], had: [Int]) -> Bool {
  had.size == paid.size
    and had.sum() <= due <= paid.sum()
    and every at in 0..paid.size { 0 <= had[at] <= paid[at] }
}

// Whatever is chosen, no payment loses what it has had or gets more than it paid.
pub proof fn allotments_fit(due: Int, paid: [Cents], had: [Int], chosen: Size?, at: Int) {
  require fits(due, paid, had), 0 <= at < paid.size
  claim had[at] <= allotment(due, paid, had, chosen, at) <= paid[at]
  claim if due == had.sum() { allotment(due, paid, had, chosen, at) == had[at] }

  if chosen is some(first) and first < paid.size {
    rest = due - chosen_share(due, paid, had, first)
    even_shares_fit(rest, paid.with_item_at(first, 0), had.with_item_at(first, 0), at)
  } else {
    even_shares_fit(due, paid, had, at)
  }
}

// Whatever is chosen, every cent goes somewhere.
pub proof fn allotments_add_up(due: Int, paid: [Cents], had: [Int], chosen: Size?, got: [Int]) {
  require fits(due, paid, had), got.size == paid.size
  require every at in 0..paid.size { got[at] == allotment(due, paid, had, chosen, at) }
  claim got.sum() == due

  if chosen is some(first) and first < paid.size {
    rest = due - chosen_share(due, paid, had, first)
    others_paid = paid.with_item_at(first, 0)
    others_had = had.with_item_at(first, 0)
    even_shares_fit(rest, others_paid, others_had, first)
    even_shares_add_up(rest, others_paid, others_had, got.with_item_at(first, 0))
  } else {
    even_shares_add_up(due, paid, had, got)
  }
}

// Under one choice, it makes no difference if part of a refund is allotted first.
pub proof fn two_allotments_are_as_one(
  less: Int,
  more: Int,
  paid: [Cents],
  had: [Int],
  chosen: Size?,
  got: [Int],
  at: Int,
) {
  require fits(less, paid, had),
    less <= more <= paid.sum(),
    got.size == paid.size,
    0 <= at < paid.size
  require every other in 0..paid.size { got[other] == allotment(less, paid, had, chosen, other) }
  claim allotment(more, paid, got, chosen, at) == allotment(more, paid, had, chosen, at)

  if chosen is some(first) and first < paid.size {
    less_rest = less - chosen_share(less, paid, had, first)
    more_rest = more - chosen_share(more, paid, had, first)
    others_paid = paid.with_item_at(first, 0)
    others_had = had.with_item_at(first, 0)
    allotments_add_up(less, paid, had, chosen, got)
    even_shares_fit(less_rest, others_paid, others_had, first)
    two_even_splits_are_as_one(
      less_rest,
      more_rest,
      others_paid,
      others_had,
      got.with_item_at(first, 0),
      at,
    )
  } else {
    two_even_splits_are_as_one(less, more, paid, had, got, at)
  }
}

// If no payment is chosen, and none is ahead of its proportion, each gets just its share.
pub proof fn no_choice_gives_each_its_share(due: Int, paid: [Cents], had: [Int], at: Int) {
  require 0 <= due <= paid.sum(), had.size == paid.size, 0 <= at < paid.size
  require every other in 0..paid.size { had[other] <= usual_share(due, paid, other) }
  claim allotment(due, paid, had, none, at) == usual_share(due, paid, at)

  none_is_ahead(due, paid, had)
}
