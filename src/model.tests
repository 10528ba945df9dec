// A slow, plain version of one line of a report, written from the rules in README.md. It
// calls none of the program's code, and counts in whole cents.

pub type DayOfMonth = first | fifteenth | last
pub data Day { year: Int, month: Int, of_month: DayOfMonth }

pub fn Day.is_by(self, as_of: Day) -> Bool {
  (@year, @month, Int(@of_month)) <= (as_of.year, as_of.month, Int(as_of.of_month))
}

pub data Span { first: Int, last: Int }
pub data Revision { month: Int, cents: Int, day: Day }
pub data Order { supplier: Text, span: Span, cents: Int, day: Day, closed: Day? = none }
pub data Invoice { supplier: Text, span: Span, cents: Int, day: Day, order: Int? }
pub data Forecast { span: Span, cents: Int, day: Day }
pub data MonthEnd { year: Int, month: Int, day: Day }

pub fn closed_through(month_ends: [MonthEnd], as_of: Day) -> (Int, Int)? {
  month_ends.filter(end => end.day.is_by(as_of)).map(end => (end.year, end.month)).max()
}

pub data Line {
  year: Int,
  today: Day = Day { year: 2027, month: 3, of_month: :first },  // A test's clock starts then.
  plan: List<Int> = [],                                         // This is empty until it's loaded.
  revisions: List<Revision> = [],
  orders: List<Order> = [],
  invoices: List<Invoice> = [],
  forecasts: List<Forecast> = [],  // These are in the order in which they were loaded.
  month_ends: List<MonthEnd> = [],
}

pub fn Line.is_reported(self, as_of: Day) -> Bool {
  not @plan.is_empty()
    or @revisions.any(each => each.day.is_by(as_of))
    or @orders.any(each => each.day.is_by(as_of))
    or @invoices.any(each => each.day.is_by(as_of))
    or @forecasts.any(each => each.day.is_by(as_of))
}

pub fn Line.budget_of(self, month: Int, as_of: Day) -> Int {
  (@plan.get(month - 1) else 0)
    + @revisions
      .filter(each => each.month == month and each.day.is_by(as_of))
      .sum(each => each.cents)
}

pub fn Line.expected_of(self, month: Int, as_of: Day) -> Int {
  covering =
    @forecasts.filter(each => each.span.first <= month <= each.span.last and each.day.is_by(as_of))
  latest = covering.filter(each => covering.all(other => other.day.is_by(each.day)))
  latest.last()?.cents else @budget_of(month, as_of)
}

pub fn Line.is_ever_below_zero(self) -> Bool {
  @revisions.any(each => @budget_of(each.month, each.day) < 0)
}

pub fn Line.accepts(self, invoice: Invoice) -> Bool {
  @orders[invoice.order else return true].supplier == invoice.supplier
}

fn Line.committed_by(self, number: Int, as_of: Day) -> Int {
  order = @orders[number]
  if not order.day.is_by(as_of) { return 0 }
  if order.closed is some(day) and day.is_by(as_of) { return 0 }
  bills = @invoices.filter(each => each.order == some(number) and each.day.is_by(as_of))
  (order.cents - bills.sum(each => each.cents)).clamp(0, order.cents)
}

// Returns what each run of months needs of the plan, after all the credit notes.
fn Line.needs(self, as_of: Day) -> Map<Span, Int> {
  var needs = Map<Span, Int>()
  for invoice in @invoices.filter(each => each.day.is_by(as_of)) {
    needs.get_or_insert(invoice.span, 0) += invoice.cents
  }

  for number, order in @orders {
    needs.get_or_insert(order.span, 0) += @committed_by(number, as_of)
  }

  // The run that ends first goes first, and on a tie the one that starts later.
  var spans = List<Span>()
  for last in 1..=12 {
    for first in reverse 1..=last {
      if needs.has(Span { first, last }) { spans.push(Span { first, last }) }
    }
  }

  // Each cent of a surplus cancels a cent of the first cost that has one of its months.
  for credit in spans {
    while needs[credit] < 0 {
      lowered = spans.first_where(span => {
        needs[span] > 0 and max(span.first, credit.first) <= min(span.last, credit.last)
      }) else break

      needs[lowered] -= 1
      needs[credit] += 1
    }
  }

  needs
}

fn Line.has_ended(self, month: Int, as_of: Day) -> Bool {
  if closed_through(@month_ends, as_of) is some(closed) { return (@year, month) <= closed }
  last_day = Day { year: @year, month, of_month: :last }
  last_day.is_by(as_of) and last_day.is_by(@today)
}

// Returns each month's remaining plan, with January's first.
pub fn Line.remaining_plan(self, as_of: Day) -> List<Int> {
  @left_of(month => @budget_of(month, as_of), as_of)
}

pub fn Line.remaining_forecast(self, as_of: Day) -> List<Int> {
  @left_of(month => @expected_of(month, as_of), as_of)
}

fn Line.left_of(self, cents_of: fn(Int) -> Int, as_of: Day) -> List<Int> {
  // Each cent of each month goes to whichever cost for that month ends first.
  var needs = @needs(as_of), remaining = List.filled(12, 0)
  for month in 1..=12 {
    for _ in 0..cents_of(month) {
      takers = needs.keys().filter(span => span.first <= month <= span.last and needs[span] > 0)
      if takers.min_by(span => span.last) is some(span) {
        needs[span] -= 1
      } else if not @has_ended(month, as_of) {
        remaining[month - 1] += 1
      }
    }
  }

  remaining
}

// Returns each of the report's amounts, by its name.
pub fn Line.amounts(self, as_of: Day) -> Map<Text, Int> {
  spent = @invoices.filter(each => each.day.is_by(as_of)).sum(each => each.cents)
  remaining = @remaining_plan(as_of).sum()
  foreseen = @remaining_forecast(as_of).sum()

  var committed = 0, budget = 0, to_date = 0
  for number in 0..@orders.size { committed += @committed_by(number, as_of) }
  for month in 1..=12 {
    budget += @budget_of(month, as_of)
    if Day { year: @year, month, of_month: :first }.is_by(as_of) {
      to_date += @budget_of(month, as_of)
    }
  }

  Map.of_pairs([
    ("original_plan", @plan.sum()),
    ("revisions", budget - @plan.sum()),
    ("budget", budget),
    ("budget_to_date", to_date),
    ("spent", spent),
    ("gap", spent - to_date),
    ("committed", committed),
    ("remaining_plan", remaining),
    ("outlook", spent + committed + remaining),
    ("headroom", budget - spent - committed - remaining),
    ("remaining_forecast", foreseen),
    ("forecast", spent + committed + foreseen),
    ("forecast_headroom", budget - spent - committed - foreseen),
  ])
}

pub fn label(amounts: Map<Text, Int>) -> Str {
  if amounts["outlook"] > amounts["budget"] { return "overspending" }
  if amounts["forecast"] > amounts["budget"] { return "at_risk" }
  if amounts["spent"] > amounts["budget_to_date"] { "timing" } else { "on_track" }
}
