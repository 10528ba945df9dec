// Matches costs with the months of the plan that they're for. This is what tells an early bill from
// an extra one: an early bill takes a later month's plan, and an extra one finds none left to take.
part proofs/credits, proofs/matching

import time { Month }
import ./money { Money, NotNegative }

// An amount for each month, with January's at index 0.
pub type Monthly = [NotNegative; 12]

// What's been billed and what's still promised, for the plan of these months.
pub data Cost { first_month: Month, last_month: Month, spent: Money, committed: NotNegative }
  where first_month <= last_month

// Below zero, this is a surplus of credit.
fn Cost.net(self) -> Money { @spent + @committed }

fn Cost.overlaps(self, other: Cost) -> Bool {
  @first_month <= other.last_month and other.first_month <= @last_month
}

spec fn covers(cost: Cost, index: Int) -> Bool { cost.first_month <= index + 1 <= cost.last_month }
spec fn need_of(cost: Cost) -> Int { max(cost.spent.units + cost.committed.units, 0) }
spec fn surplus_of(cost: Cost) -> Int { max(-cost.spent.units - cost.committed.units, 0) }
spec fn needs(costs: [Cost]) -> Int { costs.sum(cost => need_of(cost)) }
spec fn surpluses(costs: [Cost]) -> Int { costs.sum(cost => surplus_of(cost)) }
spec fn cents(months: [NotNegative]) -> Int { months.sum(amount => amount.units) }

spec fn share_a_month(a: Cost, b: Cost) -> Bool {
  max(a.first_month, b.first_month) <= min(a.last_month, b.last_month)
}

// What the costs that share a month with a credit come to.
spec fn refundable(costs: [Cost], credit: Cost) -> Int {
  costs.sum(cost => if share_a_month(cost, credit) { need_of(cost) } else { 0 })
}

// The total from January to `month`.
spec fn cents_by(months: [NotNegative], month: Int) -> Int {
  cents(months[..min(max(month, 0), months.size)])
}

// What the costs come to that have no month outside this run.
spec fn needs_between(costs: [Cost], first: Int, last: Int) -> Int {
  costs.sum(cost => if first <= cost.first_month and cost.last_month <= last {
    need_of(cost)
  } else {
    0
  })
}

// How far those costs are over the run's budget.
spec fn excess(budget: [NotNegative], costs: [Cost], first: Int, last: Int) -> Int {
  max(needs_between(costs, first, last) - (cents_by(budget, last) - cents_by(budget, first - 1)), 0)
}

// How much of the costs can't fit the budget, however each is spread over its own months. That's
// the largest total excess, of all the ways to cut the year into runs of months.
spec fn shortfall(budget: [NotNegative], costs: [Cost]) -> Int {
  worst_excess(budget, costs, 12, 12)
}

// The same for the months up to `last`, where the final run starts in `first` or earlier.
spec fn worst_excess(budget: [NotNegative], costs: [Cost], first: Int, last: Int) -> Int {
  opaque

  if first < 1 { return 0 }
  cut_here = worst_excess(budget, costs, first - 1, first - 1) + excess(budget, costs, first, last)
  max(cut_here, worst_excess(budget, costs, first - 1, last))
}

// No run of months is billed or promised for more than its budget.
pub spec fn all_fit(budget: [NotNegative], costs: [Cost]) -> Bool {
  every first in 1..13 {
    every last in first..13 { excess(budget, costs, first, last) == 0 }
  }
}

spec fn needs_no_more(less: [Cost], more: [Cost]) -> Bool {
  every first in 1..13 {
    every last in first..13 {
      needs_between(less, first, last) <= needs_between(more, first, last)
    }
  }
}

// Takes a cost from its own months, earliest first, as far as they have anything left.
fn take_cost(edit unused: Monthly, cost: Cost) {
  claim every index in 0..12 { unused[index] <= (old unused)[index] }
  claim every index in 0..12 { covers(cost, index) or unused[index] == (old unused)[index] }
  claim cents(old unused) - cents(unused) <= need_of(cost)

  // It's all taken, unless its months have run out.
  claim cents(old unused) - cents(unused) == need_of(cost) or every index in 0..12 {
    if covers(cost, index) { unused[index] == 0 }
  }

  // By each month, it has taken all that it needs or all that there was.
  claim every month in 0..13 {
    room =
      cents_by(old unused, min(month, cost.last_month)) - cents_by(old unused, cost.first_month - 1)
    cents_by(old unused, month) - cents_by(unused, month) == min(need_of(cost), max(room, 0))
  }

  var need = max(cost.net(), 0)
  for index in cost.first_month - 1..cost.last_month {
    taken = min(need, unused[index])
    unused[index] -= taken
    need -= taken
  }
}

// Any of the year's months, which needn't be a run.
spec data Months { indexes: List<Int> }

spec fn is_within(cost: Cost, months: Months) -> Bool {
  every index in 0..12 {
    if covers(cost, index) { months.indexes.has(index) }
  }
}

spec fn touches(cost: Cost, months: Months) -> Bool {
  any index in 0..12 { covers(cost, index) and months.indexes.has(index) }
}

spec fn owed_in(cost: Cost, months: Months) -> Int {
  (if is_within(cost, months) { need_of(cost) } else { 0 })
    - if touches(cost, months) { surplus_of(cost) } else { 0 }
}

// The costs that are wholly for these months, less each surplus that has one of them, counted once.
spec fn unrefundable(costs: [Cost], months: Months) -> Int {
  costs.sum(cost => owed_in(cost, months))
}

// Some cents of one run's surplus, set against another's cost. Both are known by their positions.
spec data Refund { credit: Int, cost: Int, cents: Int }

spec fn given_by(refunds: [Refund], at: Int) -> Int {
  refunds.sum(refund => if refund.credit == at { refund.cents } else { 0 })
}

spec fn given_to(refunds: [Refund], at: Int) -> Int {
  refunds.sum(refund => if refund.cost == at { refund.cents } else { 0 })
}

// One way to share the surpluses out, in any order.
spec data Sharing { refunds: List<Refund> }

spec fn refunded(sharing: Sharing) -> Int { sharing.refunds.sum(refund => refund.cents) }

// Each refund is for a cost that shares a month with its credit, and neither goes past zero.
spec fn is_allowed(sharing: Sharing, costs: [Cost]) -> Bool {
  (every refund in sharing.refunds {
    0 <= refund.credit < costs.size
      and 0 <= refund.cost < costs.size
      and refund.cents >= 0
      and share_a_month(costs[refund.cost], costs[refund.credit])
  })
    and every at, cost in costs {
      given_by(sharing.refunds, at) <= surplus_of(cost)
        and given_to(sharing.refunds, at) <= need_of(cost)
    }
}

// Each run keeps its months, and no cost or surplus has grown or gone past zero.
spec fn only_lowered(before: [Cost], after: [Cost]) -> Bool {
  after.size == before.size and every at in 0..before.size {
    after[at].first_month == before[at].first_month
      and after[at].last_month == before[at].last_month
      and need_of(after[at]) <= need_of(before[at])
      and surplus_of(after[at]) <= surplus_of(before[at])
  }
}

// Nothing is left of the credit, or else of any cost that it could lower.
spec fn is_settled(costs: [Cost], credit: Cost) -> Bool {
  surplus_of(credit) == 0
    or every cost in costs { need_of(cost) == 0 or not share_a_month(cost, credit) }
}

spec fn ends_in_order(costs: [Cost]) -> Bool {
  every later in 0..costs.size {
    every at in 0..later { costs[at].last_month <= costs[later].last_month }
  }
}

// Moves any surplus of `costs[credit]` to the costs that share a month with it, in their order.
fn move_surplus(edit costs: [Cost], credit: Int) {
  require 0 <= credit < costs.size
  proved require ends_in_order(costs), every at in 0..credit { is_settled(costs, costs[at]) }
  claim only_lowered(old costs, costs)
  claim is_settled(costs, costs[credit])
  claim needs(old costs) - needs(costs) == surpluses(old costs) - surpluses(costs)

  // It lowers no cost that shares no month with it.
  claim every at, cost in old costs { costs[at] == cost or share_a_month(cost, costs[credit]) }
  claim every months: Months {
    unrefundable(costs, months) >= unrefundable(old costs, months)
  }

  // It doesn't lower a cost that a later surplus needed, where it could have lowered another.
  claim wastes_no_credit(old costs, costs)

  for at in 0..costs.size {
    invariant only_lowered(old costs, costs)
    invariant wastes_no_credit(old costs, costs)
    invariant is_settled(costs[..at], costs[credit])
    invariant needs(old costs) - needs(costs) == surpluses(old costs) - surpluses(costs)

    if costs[credit].net() >= 0 { return }
    if costs[at].net() > 0 and costs[at].overlaps(costs[credit]) {
      refund = min(-costs[credit].net(), costs[at].net())
      spec before = costs
      costs[at].spent -= refund
      costs[credit].spent += refund
      proof refund_wastes_none(old costs, before, costs, credit, at, refund.units)
      prove every months: Months {
        unrefundable(costs, months) >= unrefundable(before, months)
      } by {
        refund_in_months(before, costs, credit, at, refund.units, months)
      }
    }
  }
}

// Counts each surplus, in order, as if it had named the months of the costs that it lowers.
fn apply_credits(edit costs: [Cost]) {
  proved require ends_in_order(costs)
  claim only_lowered(old costs, costs)
  claim every credit in costs { is_settled(costs, credit) }

  // A credit is used only once: the costs fall by just what the surpluses do.
  claim needs(old costs) - needs(costs) == surpluses(old costs) - surpluses(costs)

  claim every months: Months {
    unrefundable(costs, months) >= unrefundable(old costs, months)
  }

  claim wastes_no_credit(old costs, costs)

  for credit in 0..costs.size { move_surplus(edit costs, credit) }
}

// Returns the costs as the credits leave them, in the order in which they take the plan.
fn after_credits(costs: [Cost]) -> List<Cost> {
  claim ends_in_order(result)
  claim every each in result {
    any cost in costs {
      cost.first_month == each.first_month and cost.last_month == each.last_month
    }
  }

  claim needs(result) <= needs(costs) and needs_no_more(result, costs)
  claim needs(costs) - needs(result) == surpluses(costs) - surpluses(result)
  claim every credit in costs {
    needs(result) <= needs(costs) - min(surplus_of(credit), refundable(costs, credit))
  }

  // The costs of any months fall by no more than the surpluses that share one of them do.
  claim every months: Months { unrefundable(result, months) >= unrefundable(costs, months) }

  // No other way of sharing the surpluses out would refund more.
  claim every sharing: Sharing {
    if is_allowed(sharing, costs) { needs(result) <= needs(costs) - refunded(sharing) }
  }

  // Those that end first go first. Then all the costs fit, if there's any way for them to.
  // Credits are applied in the same order, and on a tie the run that starts later goes first.
  var in_turn = costs.sorted_by(cost => (cost.last_month, -cost.first_month))
  spec before = in_turn
  apply_credits(edit in_turn)
  prove every credit in costs {
    needs(in_turn) <= needs(costs) - min(surplus_of(credit), refundable(costs, credit))
  } by {
    refund_is_made(before, in_turn, credit)
  }

  prove every months: Months { unrefundable(before, months) == unrefundable(costs, months) }
  prove wastes_no_credit(costs, in_turn)
  prove every sharing: Sharing {
    if is_allowed(sharing, costs) { needs(in_turn) <= needs(costs) - refunded(sharing) }
  } by {
    no_sharing_refunds_more(costs, in_turn, sharing)
  }

  in_turn
}

// Returns what no cost has taken of each month's budget. Pass one Cost for each run of months, so
// that a credit is netted with its own run before it lowers any other.
pub fn unused_budget(budget: Monthly, costs: [Cost]) -> Monthly {
  claim every index in 0..12 { result[index] <= budget[index] }

  // By the end of each month, the costs have taken all that can fit so far, and no more. So this
  // gives every month to the cent.
  claim every end in 0..13 {
    cents(budget[..end]) - cents(result[..end])
      == needs(after_credits(costs)) - shortfall(budget[..end], after_credits(costs))
  }

  // A month keeps its budget unless a cost is for that month.
  claim every index in 0..12 {
    result[index] == budget[index] or any cost in costs { covers(cost, index) }
  }

  // No more of the budget is taken than was billed or promised.
  claim cents(budget) - cents(result) <= needs(costs)

  // The harm: money that a credit has refunded still uses up the plan, and so hides an overrun.
  claim every credit in costs {
    cents(budget) - cents(result)
      <= needs(costs) - min(surplus_of(credit), refundable(costs, credit))
  }

  // The same for any number of credits together, whichever bills they were meant for.
  claim every sharing: Sharing {
    if is_allowed(sharing, costs) {
      cents(budget) - cents(result) <= needs(costs) - refunded(sharing)
    }
  }

  // The harm: plan comes back for a credit that's used twice, or for a cost that shares no month
  // with it. What no credit can reach still takes the plan, unless it never fit.
  claim cents(budget) - cents(result) >= needs(costs) - surpluses(costs) - shortfall(budget, costs)
  claim every months: Months {
    cents(budget) - cents(result) >= unrefundable(costs, months) - shortfall(budget, costs)
  }

  // The harm: a bill that fits is counted both as spent and as plan that's still to be spent.
  claim if all_fit(budget, costs) {
    cents(budget) - cents(result) >= costs.sum(cost => cost.spent.units + cost.committed.units)
  }

  in_turn = after_credits(costs)
  proof worst_grows(budget, in_turn, costs, 12, 12)
  proof no_excess(budget, costs, 12, 12)
  prove every months: Months { needs(in_turn) >= unrefundable(costs, months) } by {
    prove needs(in_turn) >= unrefundable(in_turn, months)
  }

  prove needs(costs) - surpluses(costs)
    == costs.sum(cost => cost.spent.units + cost.committed.units)
  var unused = budget
  for at, cost in in_turn {
    invariant cents(budget) - cents(unused) <= needs(in_turn[..at])
    invariant every month in 0..13 {
      cents_by(unused, month) == left_by(budget, in_turn[..at], month)
    }

    take_cost(edit unused, cost)
  }

  prove every end in 0..13 {
    cents(budget[..end]) - cents(unused[..end])
      == needs(in_turn) - shortfall(budget[..end], in_turn)
  } by {
    all_that_fits_is_taken(budget, in_turn, end)
    prove cents_by(unused, end) == left_by(budget, in_turn, end)
  }

  // For the whole year, they take no less than if the credits had eased no shortfall.
  prove cents(budget[..12]) - cents(unused[..12])
    == needs(in_turn) - shortfall(budget[..12], in_turn)
  prove cents(budget) - cents(unused) >= needs(in_turn) - shortfall(budget, costs)
  unused
}
