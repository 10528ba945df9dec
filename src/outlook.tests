import random
import time { Month }
import ./model

fn billed(month: Month, spent: Money) -> Cost {
  Cost { first_month: month, last_month: month, spent, committed: 0 }
}

fn ordered(month: Month, committed: NotNegative) -> Cost {
  Cost { first_month: month, last_month: month, spent: 0, committed }
}

const end_of_february = Progress { begun: 2, ended: 2 }

// The budget is 100 a month.
fn figures_of(costs: List<Cost>, progress: Progress = end_of_february) -> Figures {
  Line { original_plan: [100; 12], budget: [100; 12], costs }.figures(progress)
}

test "June's bill in February is timing" {
  shown = figures_of([billed(1, 100), billed(2, 100), billed(6, 100)])
  expect (shown.gap, shown.remaining_plan, shown.outlook) == (100, 900, 1200)
  expect shown.label == :timing
}

test "the same money, spent on February itself, is overspending" {
  shown = figures_of([billed(1, 100), billed(2, 200)])
  expect (shown.gap, shown.remaining_plan, shown.outlook) == (100, 1000, 1300)
  expect shown.label == :overspending
}

test "an early bill that's a cent too large is overspending" {
  shown = figures_of([billed(1, 100), billed(2, 100), billed(6, 100.01)])
  expect shown.headroom == -0.01 and shown.label == :overspending
}

test "an order can overspend before anything is billed" {
  shown = figures_of([ordered(9, 400)])
  expect shown.gap == -200 and shown.outlook == 1300 and shown.label == :overspending
}

test "an early bill is still timing if the forecast fits, and is at risk if it's a cent over" {
  var line = Line { budget: [100; 12], costs: [billed(1, 100), billed(2, 100), billed(6, 100)] }
  line.foresee(12, 12, 100)
  expect line.figures(end_of_february).label == :timing
  line.foresee(12, 12, 100.01)
  expect line.figures(end_of_february).label == :at_risk
}

test "a month's unused plan remains until the month ends" {
  costs: List<Cost> = [billed(1, 150), billed(2, 20)]
  expect figures_of(costs, Progress { begun: 2, ended: 1 }).label == :overspending
  expect figures_of(costs, Progress { begun: 2, ended: 2 }).label == :on_track
}

test "spending with no plan is overspending, and an empty line is on track" {
  expect Line { costs: [billed(12, 0.01)] }.figures(end_of_february).label == :overspending
  expect Line {}.figures(end_of_february).label == :on_track
}

// Half of the documents are credit notes, so that several often compete for the same bills.
test "bills and credits for any months leave each month what the plain model does" (seed: u32) {
  var rng = random.new(seed)
  day = model.Day { year: 2027, month: 1, of_month: :fifteenth }
  is_even = rng.below(2) == 0
  plan = List.filled_by(12, _ => if is_even { 10 } else { Int(rng.below(21)) })
  var line = Line(), plain = model.Line { year: 2027, plan }
  for index, cents in plan { line.budget[index] = Money.units(cents) }
  for _ in 0..12 {
    first = 1 + rng.below(12)
    (last, cents) = (first + rng.below(13 - first), rng.below(61) - 30)
    line.add(Cost { first_month: first, last_month: last, spent: Money.units(cents), committed: 0 })
    plain.invoices.push(model.Invoice {
      supplier: "Acme",
      span: model.Span { first, last },
      cents,
      day,
      order: none,
    })

    remaining = line.remaining_plan(Progress { begun: 1, ended: 0 })
    expect remaining.map(amount => amount.units) == plain.remaining_plan(day)
  }
}

data Document { from: Month, to: Month, cents: i8 }

// The harm: a credit that's used twice, or that turns an early bill into overspending.
test "a credit note never takes plan, or gives back more than it's for" (
  documents: List<Document>,
) {
  var line = Line { budget: [0.1; 12] }
  for document in documents {
    before = line.figures(end_of_february)
    (first_month, last_month) = (min(document.from, document.to), max(document.from, document.to))
    line.add(Cost { first_month, last_month, spent: Money.units(document.cents), committed: 0 })

    after = line.figures(end_of_february)
    if document.cents < 0 {
      expect after.remaining_plan >= before.remaining_plan and after.outlook <= before.outlook
    }
  }
}

fn progress_of(day: Str) -> (Int, Int) {
  progress = Progress.by(Date.read(day) else panic("that's a date"), 2028)
  (progress.begun, progress.ended)
}

expect progress_of("2027-12-31") == (0, 0)
expect progress_of("2028-01-01") == (1, 0)
expect progress_of("2028-02-28") == (2, 1)
expect progress_of("2028-02-29") == (2, 2)
expect progress_of("2028-12-31") == (12, 12)
expect progress_of("9999-01-01") == (12, 12)
