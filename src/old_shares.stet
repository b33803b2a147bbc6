// How older builds shared what a chosen payment had no room for. It's only for checking the
// settlements that they saved, which have to stand, so it mustn't change. That's why it runs no
// code from shares.stet, however alike they look. Only its claims use that module.
import ./money { Cents }
import ./shares

// Each of the other payments in turn took its proportion of what was left, as nearly as it could
// without taking back what any had had.
pub fn allot(refund: Cents, paid: [Cents], had: [Cents], chosen: Size) -> List<Cents> {
  require had.size == paid.size, had.sum() <= refund <= paid.sum()
  proved require shares.fits(refund, paid, had)
  claim result.size == paid.size and result.sum() == refund
  claim every at, cents in result { cents <= paid[at] }
  claim result[chosen] == shares.allotment(refund, paid, had, chosen, chosen)

  var others_paid = copy paid, others_had = copy had
  others_paid[chosen] = 0
  others_had[chosen] = 0

  part = min(refund - others_had.sum(), paid[chosen])
  var parts = spread(refund - part, others_paid, others_had)
  parts[chosen] = part
  parts
}

fn spread(refund: Cents, paid: [Cents], had: [Cents]) -> List<Cents> {
  proved require shares.fits(refund, paid, had)
  claim result.size == paid.size and result.sum() == refund
  claim every at, cents in result { cents <= paid[at] }

  var parts = List<Cents>(), refund_left = refund
  var paid_left: Int = paid.sum(), had_later: Int = had.sum()
  for at, cents in paid {
    invariant parts.size == at and paid_left == paid[at..].sum() and had_later == had[at..].sum()
    invariant had_later <= refund_left <= paid_left and parts.sum() + refund_left == refund

    had_later -= had[at]
    part = proportion(refund_left, cents, paid_left).clamp(had[at], refund_left - had_later)
    parts.push(part)
    refund_left -= part
    paid_left -= cents
  }

  parts
}

fn proportion(refund: Cents, paid: Cents, total: Int) -> Cents {
  require refund <= total, paid <= total

  if total == 0 { return 0 }
  refund.mul_div(paid, total, :floor) else never
}
