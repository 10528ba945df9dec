// Money that's promised, but still unbilled.
import ./money { Money, NotNegative, OrderAmount }

// Returns what an order still commits. `billed` is the sum of its invoices, less its credit notes.
pub fn open_amount(ordered: OrderAmount, billed: Money, is_closed: Bool) -> NotNegative {
  claim result <= ordered
  claim if is_closed { result == 0 }

  // Each cent of an open order is either billed or committed, and never both.
  claim if not is_closed and billed >= 0 { billed + result == max(ordered, billed) }
  claim if not is_closed and billed < 0 { result == ordered }

  if is_closed or billed >= ordered { return 0 }
  if billed < 0 { return ordered }
  ordered - billed
}

// An invoice that fits what's open moves money from committed to spent, and the total stays put.
pub proof fn billing_keeps_the_total(
  ordered: OrderAmount,
  before: NotNegative,
  after: NotNegative,
) {
  require before <= after <= ordered
  claim before + open_amount(ordered, before, false) == after + open_amount(ordered, after, false)
}

expect open_amount(1000, 0, false) == 1000
expect open_amount(1000, 400.01, false) == 599.99
expect open_amount(1000, 1000.01, false) == 0
expect open_amount(1000, 400, true) == 0
expect open_amount(1000, -50, false) == 1000
