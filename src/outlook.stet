// The year to date and the year-end outlook of one line, which is one department's one category.
import time { Date, Month, Year, YearMonth }
import ./figures { Basis, Figures }
import ./money { Money, NotNegative }
import ./phasing { Cost, Monthly }

type MonthCount = Int where 0 <= it <= 12

// How many months of the year have begun, and how many have ended.
pub type Progress { begun: MonthCount, ended: MonthCount } where ended <= begun

// A day counts to its end, so on its last day a month has ended.
fn Progress.by(day: Date, year: Year) -> Progress {
  claim every month: Month { (month <= result.begun) == has_begun(year, month, day) }
  claim every month: Month { (month <= result.ended) == has_ended(year, month, day) }

  if day.year < year { return Progress { begun: 0, ended: 0 } }
  if day.year > year { return Progress { begun: 12, ended: 12 } }
  is_last_day = day == day.year_month().last_day()
  Progress { begun: day.month, ended: if is_last_day { day.month } else { day.month - 1 } }
}

// A report may be as of a day that hasn't come, but that doesn't end a month any sooner. Once
// finance has closed a month, later ones don't end until they're closed too.
pub fn Progress.new(year: Year, as_of: Date, today: Date, closed_through: YearMonth?) -> Progress {
  claim every month: Month { (month <= result.begun) == has_begun(year, month, as_of) }
  claim every month: Month {
    (month <= result.ended)
      == (has_ended(year, month, as_of)
        and has_ended(year, month, today)
        and not is_open(year, month, closed_through))
  }

  // The harm: the plan of a month that's still to come is taken as saved.
  claim result.ended == 0 or has_begun(year, result.ended, today)

  var ended_by = min(as_of, today)
  if closed_through is some(closed) { ended_by = min(ended_by, closed.last_day()) }
  Progress { begun: Progress.by(as_of, year).begun, ended: Progress.by(ended_by, year).ended }
}

spec fn has_begun(year: Year, month: Int, day: Date) -> Bool {
  (year, month) <= (day.year, day.month)
}

spec fn has_ended(year: Year, month: Month, day: Date) -> Bool {
  YearMonth { year, month }.last_day() <= day
}

spec fn is_open(year: Year, month: Int, closed_through: YearMonth?) -> Bool {
  closed_through is some(closed) and (year, month) > (closed.year, closed.month)
}

pub type Line {
  pub readonly original_plan: Monthly = [0; 12],
  pub budget: Monthly = [0; 12],                           // This is the plan with its revisions.
  pub readonly forecast: [NotNegative?; 12] = [none; 12],  // This is none where no forecast covers.
  pub readonly costs: List<Cost> = [],
}
  // There's one cost for each run of months, so a credit is always netted with its own run first.
  claim @costs.all_distinct(cost => (cost.first_month, cost.last_month))

pub fn Line.new(plan: Monthly = [0; 12]) -> Line {
  claim result.original_plan == plan and result.budget == plan and result.costs.is_empty()
  claim every month in result.forecast { month is none }

  Line { original_plan: plan, budget: plan }
}

spec fn is_for(cost: Cost, first: Month, last: Month) -> Bool {
  cost.first_month == first and cost.last_month == last
}

spec fn spent_for(costs: [Cost], first: Month, last: Month) -> Int {
  costs.sum(cost => if is_for(cost, first, last) { cost.spent.units } else { 0 })
}

spec fn committed_for(costs: [Cost], first: Month, last: Month) -> Int {
  costs.sum(cost => if is_for(cost, first, last) { cost.committed.units } else { 0 })
}

// Adds a cost to the one that's for the same months, if there is one.
pub fn Line.add(edit self, cost: Cost) {
  claim @costs.sum(each => each.spent.units)
    == (old @costs).sum(each => each.spent.units) + cost.spent.units
  claim @costs.sum(each => each.committed.units)
    == (old @costs).sum(each => each.committed.units) + cost.committed.units

  // It all goes to the cost's own run of months, and every other run stays as it was.
  claim every first: Month {
    every last: Month {
      spent_for(@costs, first, last) == spent_for(old @costs + [cost], first, last)
        and committed_for(@costs, first, last) == committed_for(old @costs + [cost], first, last)
    }
  }

  // No run appears that nothing was added for.
  claim every each in @costs {
    is_for(each, cost.first_month, cost.last_month) or (old @costs).has(each)
  }

  at = @costs.find_where(each => {
    each.first_month == cost.first_month and each.last_month == cost.last_month
  }) else return @costs.push(cost)

  @costs[at].spent += cost.spent
  @costs[at].committed += cost.committed
}

// Applies a forecast, in place of any earlier one for those months.
pub fn Line.foresee(edit self, first: Month, last: Month, per_month: NotNegative) {
  claim every index in 0..12 {
    @forecast[index]
      == if first <= index + 1 <= last { some(per_month) } else { (old @forecast)[index] }
  }

  claim @original_plan == old @original_plan and @budget == old @budget and @costs == old @costs

  for index in first - 1..last { @forecast[index] = per_month }
}

// Returns what each month should cost in all, including its bills and orders.
pub fn Line.expected(self) -> Monthly {
  claim every index in 0..12 { result[index] == (@forecast[index] else @budget[index]) }

  var expected = @budget
  for index, amount in @forecast {
    if amount is some(foreseen) { expected[index] = foreseen }
  }

  expected
}

// Returns what's left of each month's budget, beyond what's billed or ordered.
pub fn Line.remaining_plan(self, progress: Progress) -> Monthly {
  claim every index in 0..12 {
    result[index]
      == if index < progress.ended { 0 } else { phasing.unused_budget(@budget, @costs)[index] }
  }

  @left_of(@budget, progress)
}

// Returns what's left of each month's expected amount, which costs take just as they take the
// budget.
pub fn Line.remaining_forecast(self, progress: Progress) -> Monthly {
  claim every index in 0..12 {
    result[index]
      == if index < progress.ended { 0 } else { phasing.unused_budget(@expected(), @costs)[index] }
  }

  // The harm: a cost that was forecast is counted again when it's ordered or billed. While the
  // costs fit what their months expect, the year comes to no more than that.
  claim if phasing.all_fit(@expected(), @costs) {
    net_cents(@costs) + result.sum(amount => amount.units)
      <= @expected().sum(amount => amount.units)
  }

  // Nor does it come to less, until a month has ended or a run of months has a surplus of credit.
  claim if progress.ended == 0
      and @costs.all(cost => cost.spent.units + cost.committed.units >= 0) {
    net_cents(@costs) + result.sum(amount => amount.units)
      >= @expected().sum(amount => amount.units)
  }

  @left_of(@expected(), progress)
}

spec fn net_cents(costs: [Cost]) -> Int {
  costs.sum(cost => cost.spent.units + cost.committed.units)
}

fn Line.left_of(self, amounts: Monthly, progress: Progress) -> Monthly {
  var remaining = phasing.unused_budget(amounts, @costs)
  for index in 0..progress.ended { remaining[index] = 0 }
  remaining
}

fn total(months: [NotNegative]) -> Money { months.sum(amount => Money(amount)) }

pub fn Line.figures(self, progress: Progress) -> Figures {
  claim result.original_plan.units == @original_plan.sum(amount => amount.units)
  claim result.budget.units == @budget.sum(amount => amount.units)
  claim result.budget_to_date.units == @budget[..progress.begun].sum(amount => amount.units)
  claim result.spent.units == @costs.sum(cost => cost.spent.units)
  claim result.committed.units == @costs.sum(cost => cost.committed.units)
  claim result.remaining_plan.units == @remaining_plan(progress).sum(amount => amount.units)
  claim result.remaining_forecast.units == @remaining_forecast(progress).sum(amount => amount.units)

  // The harms. Nobody is told that all is well when the money is already spent or promised.
  claim if result.spent + result.committed > result.budget { result.label == :overspending }

  // And a gap is never excused as timing unless something was billed or ordered for a later month.
  claim if result.label == :timing {
    any cost in @costs { cost.last_month > progress.begun }
  }

  // Nor is it overspending when the bills and orders fit their months, however early they came.
  claim if phasing.all_fit(@budget, @costs) { result.label != :overspending }

  // A line that nobody has made a forecast for is never at risk.
  claim if @forecast.all(month => month is none) {
    result.forecast == result.outlook and result.label != :at_risk
  }

  remaining = @remaining_plan(progress)
  proof later_months_remain(@budget, remaining, progress.begun)

  original_plan = total(@original_plan)
  Figures(Basis {
    original_plan,
    revisions: total(@budget) - original_plan,
    budget_to_date: total(@budget[..progress.begun]),
    spent: @costs.sum(cost => cost.spent),
    committed: @costs.sum(cost => Money(cost.committed)),
    remaining_plan: total(remaining),
    remaining_forecast: total(@remaining_forecast(progress)),
  })
}

// The harm: a forecast changes the budget or the outlook, or hides an overrun.
pub proof fn forecasts_leave_the_outlook(one: Line, other: Line, progress: Progress) {
  require one.budget == other.budget and one.costs == other.costs
  claim one.figures(progress).budget == other.figures(progress).budget
  claim one.figures(progress).outlook == other.figures(progress).outlook
  claim (one.figures(progress).label == :overspending)
    == (other.figures(progress).label == :overspending)
}

proof fn later_months_remain(budget: Monthly, remaining: Monthly, begun: MonthCount) {
  claim if every index in begun..12 { remaining[index] == budget[index] } {
    budget[..begun].sum(amount => amount.units) + remaining.sum(amount => amount.units)
      >= budget.sum(amount => amount.units)
  }
}
