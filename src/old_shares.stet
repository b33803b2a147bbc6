// How older builds shared what a chosen payment had no room for. It's only for checking the
// settlements that they saved, which have to stand, so it mustn't change. That's why it runs no
// code from shares.stet, however alike they look. Only its claims use that module.
import ./money { Cents }
import ./shares

// Each of the other payments in turn took its proportion of what was left, as nearly as it could
// without taking back what any had had.
pub fn allot(due: Cents, paid: [Cents], had: [Cents], chosen: Size) -> List<Cents> {
  require had.size == paid.size, had.sum() <= due <= paid.sum()
  proved require shares.fits(due, paid, had)
  claim result.size == paid.size and result.sum() == due
  claim every at, cents in result { cents <= paid[at] }
  claim result[chosen] == shares.allotment(due, paid, had, chosen, chosen)

  var others_paid = copy paid, others_had = copy had
  others_paid[chosen] = 0
  others_had[chosen] = 0

  part = min(due - others_had.sum(), paid[chosen])
  var parts = uneven_shares(due - part, others_paid, others_had)
  parts[chosen] = part
  parts
}

fn uneven_shares(due: Cents, paid: [Cents], had: [Cents]) -> List<Cents> {
  proved require shares.fits(due, paid, had)
  claim result.size == paid.size and result.sum() == due
  claim every at, cents in result { cents <= paid[at] }

  var parts = List<Cents>(), due_left = due
  var paid_left: Int = paid.sum(), had_later: Int = had.sum()
  for at, cents in paid {
    invariant parts.size == at and paid_left == paid[at..].sum() and had_later == had[at..].sum()
    invariant had_later <= due_left <= paid_left and parts.sum() + due_left == due

    had_later -= had[at]
    part = proportion(due_left, cents, paid_left).clamp(had[at], due_left - had_later)
    parts.push(part)
    due_left -= part
    paid_left -= cents
  }

  parts
}

fn proportion(amount: Cents, paid: Cents, all_paid: Int) -> Cents {
  require amount <= all_paid, paid <= all_paid

  if all_paid == 0 { return 0 }
  amount.mul_div(paid, all_paid, :floor) else never
}
