// Matches costs with the months of the plan that they're for. This is what tells an early bill from
// an extra one: an early bill takes a later month's plan, and an extra one finds none left to take.
import time { Month }
import ./money { Money, NotNegative }

// An amount for each month, with January's at index 0.
pub type Monthly = [NotNegative; 12]

// What's been billed and what's still promised, for the plan of these months.
pub data Cost { first_month: Month, last_month: Month, spent: Money, committed: NotNegative }

spec fn covers(cost: Cost, index: Int) -> Bool { cost.first_month <= index + 1 <= cost.last_month }
spec fn need_of(cost: Cost) -> Int { max(cost.spent.units + cost.committed.units, 0) }
spec fn surplus_of(cost: Cost) -> Int { max(-cost.spent.units - cost.committed.units, 0) }
spec fn cents(months: [NotNegative]) -> Int { months.sum(amount => amount.units) }

spec fn share_a_month(a: Cost, b: Cost) -> Bool {
  max(a.first_month, b.first_month) <= min(a.last_month, b.last_month)
}

// What the costs that share a month with a credit come to.
spec fn refundable(costs: [Cost], credit: Cost) -> Int {
  costs.sum(cost => if share_a_month(cost, credit) { need_of(cost) } else { 0 })
}

// Takes a cost from its own months, earliest first, as far as they have anything left.
fn take_cost(edit unused: Monthly, cost: Cost) {
  claim every index in 0..12 { unused[index] <= (old unused)[index] }
  claim every index in 0..12 { covers(cost, index) or unused[index] == (old unused)[index] }
  claim cents(old unused) - cents(unused) <= need_of(cost)

  // It's all taken, unless its months have run out.
  claim cents(old unused) - cents(unused) == need_of(cost) or every index in 0..12 {
    if covers(cost, index) { unused[index] == 0 }
  }

  var need = max(cost.spent + cost.committed, 0)
  for index in cost.first_month - 1..cost.last_month {
    taken = min(need, unused[index])
    unused[index] -= taken
    need -= taken
  }
}

// Returns what no cost has taken of each month's budget. A credit only offsets the rest of its own
// Cost, so pass one Cost for each run of months.
pub fn unused_budget(budget: Monthly, costs: [Cost]) -> Monthly {
  claim every index in 0..12 { result[index] <= budget[index] }

  // A month keeps its budget unless a cost is for that month.
  claim every index in 0..12 {
    result[index] == budget[index] or any cost in costs { covers(cost, index) }
  }

  // No more of the budget is taken than was billed or promised.
  claim cents(budget) - cents(result) <= costs.sum(cost => need_of(cost))

  // The harm: money that a credit has refunded still uses up the plan, and so hides an overrun.
  claim every credit in costs {
    cents(budget) - cents(result)
      <= costs.sum(cost => need_of(cost)) - min(surplus_of(credit), refundable(costs, credit))
  }

  // Those that end first go first. Then all the costs fit, if there's any way for them to.
  in_turn = costs.sorted_by(cost => cost.last_month)
  var unused = budget
  for at, cost in in_turn {
    invariant cents(budget) - cents(unused) <= in_turn[..at].sum(each => need_of(each))

    take_cost(edit unused, cost)
  }

  unused
}
