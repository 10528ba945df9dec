// Why costs that take their months in turn, earliest first, take all of the plan that they can.
// These lemmas hold for a budget of any length, so that they also cover a year's first months.
part of phasing

// ## Costs in turn

// What the costs leave of the budget, from January to `month`.
spec fn left_by(budget: [NotNegative], costs: [Cost], month: Int) -> Int {
  cost = costs.last() else return cents_by(budget, month)
  earlier = costs[..costs.size - 1]
  room = left_by(budget, earlier, min(month, cost.last_month))
    - left_by(budget, earlier, cost.first_month - 1)
  left_by(budget, earlier, month) - min(need_of(cost), max(room, 0))
}

spec fn taken_by(budget: [NotNegative], costs: [Cost], month: Int) -> Int {
  cents_by(budget, month) - left_by(budget, costs, month)
}

// How much of the costs that end by `month` found no budget left.
spec fn short_by(budget: [NotNegative], costs: [Cost], month: Int) -> Int {
  cost = costs.last() else return 0
  earlier = costs[..costs.size - 1]
  room = left_by(budget, earlier, cost.last_month) - left_by(budget, earlier, cost.first_month - 1)
  short = if cost.last_month <= month { max(need_of(cost) - max(room, 0), 0) } else { 0 }
  short_by(budget, earlier, month) + short
}

proof fn left_grows(budget: [NotNegative], costs: [Cost], from: Int, to: Int) {
  require from <= to
  claim 0
    <= left_by(budget, costs, to) - left_by(budget, costs, from)
    <= cents_by(budget, to) - cents_by(budget, from)

  if costs.last() is some(cost) {
    earlier = costs[..costs.size - 1]
    (first, last) = (cost.first_month - 1, Int(cost.last_month))
    left_grows(budget, earlier, from, to)
    left_grows(budget, earlier, first, last)
    left_grows(budget, earlier, min(from, first), max(from, first))
    left_grows(budget, earlier, min(to, first), max(to, first))
    left_grows(budget, earlier, min(from, last), max(from, last))
    left_grows(budget, earlier, min(to, last), max(to, last))
  }
}

proof fn each_cent_is_taken_or_short(budget: [NotNegative], costs: [Cost]) {
  claim left_by(budget, costs, 0) == 0 and short_by(budget, costs, 0) == 0
  claim taken_by(budget, costs, 12) + short_by(budget, costs, 12) == needs(costs)

  if costs.last() is some(cost) {
    each_cent_is_taken_or_short(budget, costs[..costs.size - 1])
    left_grows(budget, costs[..costs.size - 1], 0, cost.first_month - 1)
  }
}

proof fn later_months_make_no_difference(
  budget: [NotNegative],
  costs: [Cost],
  end: Int,
  month: Int,
) {
  require 0 <= end <= budget.size
  claim left_by(budget[..end], costs, month) == left_by(budget, costs, min(month, end))

  if costs.last() is some(cost) {
    earlier = costs[..costs.size - 1]
    later_months_make_no_difference(budget, earlier, end, month)
    later_months_make_no_difference(budget, earlier, end, min(month, cost.last_month))
    later_months_make_no_difference(budget, earlier, end, cost.first_month - 1)
    left_grows(budget, earlier, min(month, end), end)
    left_grows(budget, earlier, end, max(end, cost.first_month - 1))
  }
}

// ## The costs are short by at least the shortfall

// The costs between two months can only take from those months.
proof fn run_is_short(budget: [NotNegative], costs: [Cost], from: Int, to: Int) {
  require from <= to
  claim short_by(budget, costs, from) <= short_by(budget, costs, to)
  claim short_by(budget, costs, to) - short_by(budget, costs, from)
    >= needs_between(costs, from + 1, to)
      - (taken_by(budget, costs, to) - taken_by(budget, costs, from))

  if costs.last() is some(cost) {
    earlier = costs[..costs.size - 1]
    run_is_short(budget, earlier, from, to)
    left_grows(budget, earlier, min(from, cost.last_month), min(to, cost.last_month))
    left_grows(budget, earlier, from, max(from, cost.first_month - 1))
  }
}

proof fn at_least_the_shortfall(budget: [NotNegative], costs: [Cost], first: Int, last: Int) {
  require 0 <= first <= last
  claim worst_excess(budget, costs, first, last) <= short_by(budget, costs, last)

  if first > 0 {
    at_least_the_shortfall(budget, costs, first - 1, first - 1)
    at_least_the_shortfall(budget, costs, first - 1, last)
    run_is_short(budget, costs, first - 1, last)
    left_grows(budget, costs, first - 1, last)
  }
}

// ## And by no more, if those that end first go first

// No cost that began by this month has taken from a later one, since this one has budget left.
spec fn is_barrier(budget: [NotNegative], costs: [Cost], month: Int) -> Bool {
  month == 0 or left_by(budget, costs, month) > left_by(budget, costs, month - 1)
}

// The months after this one have run out, as far as `month`.
spec fn last_barrier(budget: [NotNegative], costs: [Cost], month: Int) -> Int {
  if month <= 0 or is_barrier(budget, costs, month) { return month }
  last_barrier(budget, costs, month - 1)
}

proof fn barrier_is_found(budget: [NotNegative], costs: [Cost], month: Int) {
  require month >= 0
  claim 0 <= last_barrier(budget, costs, month) <= month
  claim is_barrier(budget, costs, last_barrier(budget, costs, month))
  claim left_by(budget, costs, last_barrier(budget, costs, month)) >= left_by(budget, costs, month)

  if month > 0 { barrier_is_found(budget, costs, month - 1) }
}

proof fn barrier_holds(budget: [NotNegative], costs: [Cost], from: Int, to: Int) {
  require 0 <= from <= to, is_barrier(budget, costs, from)
  require every cost in costs { cost.last_month <= to }
  claim short_by(budget, costs, to) - short_by(budget, costs, from)
    == needs_between(costs, from + 1, to)
      - (taken_by(budget, costs, to) - taken_by(budget, costs, from))

  if costs.last() is some(cost) {
    earlier = costs[..costs.size - 1]
    first = cost.first_month - 1
    left_grows(budget, earlier, from, max(from, first))
    left_grows(budget, earlier, first, max(first, from - 1))
    barrier_holds(budget, earlier, from, to)
  }
}

proof fn worst_covers(budget: [NotNegative], costs: [Cost], from: Int, first: Int, last: Int) {
  require 0 <= from < first
  claim worst_excess(budget, costs, from, from) + excess(budget, costs, from + 1, last)
    <= worst_excess(budget, costs, first, last)

  if from < first - 1 { worst_covers(budget, costs, from, first - 1, last) }
}

proof fn worst_grows(budget: [NotNegative], less: [Cost], more: [Cost], first: Int, last: Int) {
  require first <= last <= 12, needs_no_more(less, more)
  claim worst_excess(budget, less, first, last) <= worst_excess(budget, more, first, last)

  if first > 0 {
    worst_grows(budget, less, more, first - 1, first - 1)
    worst_grows(budget, less, more, first - 1, last)
  }
}

proof fn no_excess(budget: [NotNegative], costs: [Cost], first: Int, last: Int) {
  require first <= last <= 12
  claim if all_fit(budget, costs) { worst_excess(budget, costs, first, last) == 0 }

  if first > 0 {
    no_excess(budget, costs, first - 1, first - 1)
    no_excess(budget, costs, first - 1, last)
  }
}

// If the last cost is short, then the run from the last barrier to its end is over its budget.
proof fn at_most_the_shortfall(budget: [NotNegative], costs: [Cost], month: Int) {
  require 0 <= month <= 12, ends_in_order(costs)
  claim short_by(budget, costs, month) <= worst_excess(budget, costs, month, month)
  decreases (costs.size, month)

  if month == 0 { return }
  at_most_the_shortfall(budget, costs, month - 1)
  if costs.last() is some(cost) and cost.last_month > month {
    earlier = costs[..costs.size - 1]
    at_most_the_shortfall(budget, earlier, month)
    worst_grows(budget, earlier, costs, month, month)
  } else if is_barrier(budget, costs, month) {
    none_is_short(budget, costs, month)
  } else {
    from = last_barrier(budget, costs, month)
    barrier_is_found(budget, costs, month)
    barrier_holds(budget, costs, from, month)
    at_most_the_shortfall(budget, costs, from)
    worst_covers(budget, costs, from, month, month)
  }
}

// A cost isn't short if its last month has budget left.
proof fn none_is_short(budget: [NotNegative], costs: [Cost], month: Int) {
  require month > 0, is_barrier(budget, costs, month)
  claim short_by(budget, costs, month) == short_by(budget, costs, month - 1)

  if costs.last() is some(cost) {
    earlier = costs[..costs.size - 1]
    left_grows(budget, earlier, min(cost.first_month, month) - 1, month - 1)
    none_is_short(budget, earlier, month)
  }
}

proof fn all_that_fits_is_taken(budget: [NotNegative], costs: [Cost], end: Int) {
  require 0 <= end <= budget.size <= 12, ends_in_order(costs)
  claim taken_by(budget, costs, end) == needs(costs) - shortfall(budget[..end], costs)

  later_months_make_no_difference(budget, costs, end, 12)
  each_cent_is_taken_or_short(budget[..end], costs)
  at_least_the_shortfall(budget[..end], costs, 12, 12)
  at_most_the_shortfall(budget[..end], costs, 12)
}
