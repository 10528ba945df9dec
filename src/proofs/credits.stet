// Why the claims about credits in phasing.stet hold.
part of phasing

// Either the credit was all used, or all that it could refund is gone.
proof fn refund_is_made(before: [Cost], after: [Cost], credit: Cost) {
  require before.has(credit), only_lowered(before, after)
  require every each in after { is_settled(after, each) }
  require needs(before) - needs(after) == surpluses(before) - surpluses(after)
  claim needs(before) - needs(after) >= min(surplus_of(credit), refundable(before, credit))

  parts_fall_no_more(before, after, credit)
}

// Since nothing grows, no part of a total falls by more than the total does.
proof fn parts_fall_no_more(before: [Cost], after: [Cost], credit: Cost) {
  require only_lowered(before, after)
  claim refundable(before, credit) - refundable(after, credit) <= needs(before) - needs(after)
  claim surpluses(after) <= surpluses(before)
  claim every at in 0..before.size {
    surplus_of(before[at]) - surplus_of(after[at]) <= surpluses(before) - surpluses(after)
  }

  if before.size > 0 {
    parts_fall_no_more(before[..before.size - 1], after[..after.size - 1], credit)
  }
}

// ## One refund

spec fn is_refund(before: [Cost], after: [Cost], credit: Int, cost: Int, amount: Int) -> Bool {
  0 <= credit < before.size
    and 0 <= cost < before.size
    and amount > 0
    and only_lowered(before, after)
    and share_a_month(before[cost], before[credit])
    and need_of(after[cost]) == need_of(before[cost]) - amount
    and surplus_of(after[credit]) == surplus_of(before[credit]) - amount
    and after == before.with_item_at(cost, after[cost]).with_item_at(credit, after[credit])
}

proof fn refund_in_months(
  before: [Cost],
  after: [Cost],
  credit: Int,
  cost: Int,
  amount: Int,
  months: Months,
) {
  require is_refund(before, after, credit, cost, amount)
  claim unrefundable(after, months) - unrefundable(before, months)
    == if touches(before[credit], months) and not is_within(before[cost], months) {
      amount
    } else {
      0
    }

  shared_index = max(before[cost].first_month, before[credit].first_month) - 1
  prove covers(before[cost], shared_index) and covers(before[credit], shared_index)
}

// ## Refunds in turn waste no credit

spec fn owes_at_least(costs: [Cost], amount: Int) -> Bool {
  opaque

  any months: Months { unrefundable(costs, months) >= amount }
}

// The most that any months have of unrefundable costs hasn't grown.
spec fn wastes_no_credit(before: [Cost], after: [Cost]) -> Bool {
  opaque

  every months: Months { owes_at_least(before, unrefundable(after, months)) }
}

proof fn neither_wastes(first: [Cost], second: [Cost], third: [Cost]) {
  require wastes_no_credit(first, second), wastes_no_credit(second, third)
  claim wastes_no_credit(first, third)
}

// This is the first surplus that can lower anything, and the first cost that it can lower.
spec fn is_next(costs: [Cost], credit: Int, cost: Int) -> Bool {
  0 <= credit < costs.size
    and 0 <= cost < costs.size
    and ends_in_order(costs)
    and (every at in 0..credit { is_settled(costs, costs[at]) })
    and every at in 0..cost {
      need_of(costs[at]) == 0 or not share_a_month(costs[at], costs[credit])
    }
}

spec fn is_needed(costs: [Cost], months: Months, index: Int) -> Bool {
  any cost in costs {
    need_of(cost) > 0 and is_within(cost, months) and covers(cost, index)
  }
}

// Leaves out each month that none of these months' own costs is for.
spec fn narrowed(costs: [Cost], months: Months) -> Months {
  opaque

  claim every index in 0..12 { result.indexes.has(index) == is_needed(costs, months, index) }

  Months { indexes: range_list(0, 12).filter(index => is_needed(costs, months, index)) }
}

spec fn widened(months: Months, first: Int, last: Int) -> Months {
  opaque

  claim every index in 0..12 {
    result.indexes.has(index) == (months.indexes.has(index) or first <= index + 1 <= last)
  }

  Months {
    indexes: range_list(0, 12)
      .filter(index => months.indexes.has(index) or first <= index + 1 <= last),
  }
}

proof fn narrowing_loses_none(costs: [Cost], months: Months) {
  claim unrefundable(costs, narrowed(costs, months)) >= unrefundable(costs, months)

  sum_le(costs, cost => owed_in(cost, months), cost => owed_in(cost, narrowed(costs, months)))
}

// A cost that the credit passed over ends no sooner than the one that it lowered. So any later
// surplus that could have lowered the one can lower the other.
proof fn later_credits_reach(before: [Cost], credit: Int, cost: Int, passed_over: Int, later: Int) {
  require is_next(before, credit, cost), 0 <= passed_over < before.size, 0 <= later < before.size
  require need_of(before[cost]) > 0, need_of(before[passed_over]) > 0, surplus_of(before[later]) > 0
  require share_a_month(before[passed_over], before[credit]),
    share_a_month(before[cost], before[later])
  claim any index in 0..12 {
    covers(before[passed_over], index) and covers(before[later], index)
  }
}

// If some months lose a credit to a cost outside them, then they and that cost owed as much before.
proof fn as_much_was_owed(
  before: [Cost],
  after: [Cost],
  credit: Int,
  cost: Int,
  amount: Int,
  months: Months,
) {
  require is_refund(before, after, credit, cost, amount), is_next(before, credit, cost)
  claim owes_at_least(before, unrefundable(after, months))

  narrow = narrowed(after, months)
  narrowing_loses_none(after, months)
  refund_in_months(before, after, credit, cost, amount, narrow)
  if after.find_where(
    each => need_of(each) > 0 and is_within(each, months) and share_a_month(each, before[credit])
  ) is some(passed_over) {
    wide = widened(narrow, before[cost].first_month, before[cost].last_month)
    prove every later in 0..after.size {
      if surplus_of(after[later]) > 0 and share_a_month(before[cost], before[later]) {
        touches(after[later], narrow)
      }
    } by {
      later_credits_reach(before, credit, cost, passed_over, later)
    }

    sum_le(after, each => owed_in(each, narrow), each => owed_in(each, wide))
    refund_in_months(before, after, credit, cost, amount, wide)
  } else {
    prove not touches(before[credit], narrow)
  }
}

proof fn refund_wastes_none(
  start: [Cost],
  before: [Cost],
  after: [Cost],
  credit: Int,
  cost: Int,
  amount: Int,
) {
  require wastes_no_credit(start, before)
  require is_refund(before, after, credit, cost, amount), is_next(before, credit, cost)
  claim wastes_no_credit(start, after)

  prove every months: Months { owes_at_least(before, unrefundable(after, months)) } by {
    as_much_was_owed(before, after, credit, cost, amount, months)
  }

  neither_wastes(start, before, after)
}

// ## So no sharing refunds more

// The cents of a refund, once if its cost is outside the months, and once if its credit touches
// them.
spec fn counted(refund: Refund, costs: [Cost], months: Months, end: Int) -> Int {
  is_outside = 0 <= refund.cost < min(end, costs.size) and not is_within(costs[refund.cost], months)
  is_touching = 0 <= refund.credit < min(end, costs.size) and touches(costs[refund.credit], months)
  (if is_outside { refund.cents } else { 0 }) + if is_touching { refund.cents } else { 0 }
}

proof fn refunds_are_limited(costs: [Cost], sharing: Sharing, months: Months, end: Int) {
  require is_allowed(sharing, costs), 0 <= end <= costs.size
  claim sharing.refunds.sum(refund => counted(refund, costs, months, end))
    <= needs(costs[..end]) - unrefundable(costs[..end], months)

  if end > 0 {
    refunds_are_limited(costs, sharing, months, end - 1)
    one_more_is_counted(costs, sharing.refunds, months, end - 1)
  }
}

proof fn one_more_is_counted(costs: [Cost], refunds: [Refund], months: Months, at: Int) {
  require 0 <= at < costs.size
  claim refunds.sum(refund => counted(refund, costs, months, at + 1))
    == refunds.sum(refund => counted(refund, costs, months, at))
      + (if is_within(costs[at], months) { 0 } else { given_to(refunds, at) })
      + if touches(costs[at], months) { given_by(refunds, at) } else { 0 }

  if refunds.size > 0 {
    one_more_is_counted(costs, refunds[..refunds.size - 1], months, at)
  }
}

proof fn unrefundable_remains(costs: [Cost], sharing: Sharing, months: Months) {
  require is_allowed(sharing, costs)
  claim unrefundable(costs, months) <= needs(costs) - refunded(sharing)

  prove every refund in sharing.refunds {
    refund.cents <= counted(refund, costs, months, costs.size)
  }

  refunds_are_limited(costs, sharing, months, costs.size)
}

// At the end, no surplus touches the months of the costs that are left. So all of those are
// unrefundable, and as much was at the start.
proof fn no_sharing_refunds_more(before: [Cost], after: [Cost], sharing: Sharing) {
  require wastes_no_credit(before, after), is_allowed(sharing, before)
  require every credit in after { is_settled(after, credit) }
  claim needs(after) <= needs(before) - refunded(sharing)

  left = narrowed(after, widened(Months { indexes: [] }, 1, 12))
  sum_le(after, cost => need_of(cost), cost => owed_in(cost, left))
  prove owes_at_least(before, unrefundable(after, left))
  prove every months: Months {
    unrefundable(before, months) <= needs(before) - refunded(sharing)
  } by {
    unrefundable_remains(before, sharing, months)
  }
}
