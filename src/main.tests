// Loads random documents into both the server and a plain model, and compares every level of the
// report.
import keys
import random
import time
import server/scenarios { Reply }
import ./harness { Item, finance, load, save, test_keys, with_server }
import ./model { Day, Span }
import ./money

with scenarios, Keys, keys.KeyChecks = test_keys()

const filings: List<(Text, Text)> = [("it", "software"), ("it", "travel"), ("sales", "travel")]

fn Item.filed_at(self, at: Int) -> Item {
  @named("department", filings[at].0).named("category", filings[at].1)
}

fn dollars(cents: Int) -> Text { "{money.Money.units(cents)}" }
fn month_text(month: Int) -> Text { "2027-{month.zero_pad(2)}" }

fn day_text(day: Day) -> Text {
  month = time.YearMonth { year: 2027, month: day.month }
  if day.is_last { "{month.last_day()}" } else { "{month}-15" }
}

fn Item.for_span(self, span: Span) -> Item {
  @named("first_month", month_text(span.first)).named("last_month", month_text(span.last))
}

// Documents are dated early in the year, so that many bills come before their months.
fn any_day(edit rng: random.Rng) -> Day {
  Day { month: 1 + rng.below(3), is_last: rng.below(2) == 0 }
}

fn any_span(edit rng: random.Rng) -> Span {
  first = 1 + rng.below(6)
  Span { first, last: if rng.below(2) == 0 { first } else { first + rng.below(13 - first) } }
}

fn revise(edit rng: random.Rng, edit line: model.Line, at: Int, name: Str) {
  new = model.Revision {
    month: 1 + rng.below(3),
    cents: rng.below(25) - 15,
    day: any_day(edit rng),
  }

  item = harness.revision(name, dollars(new.cents))
    .filed_at(at)
    .named("month", month_text(new.month))
    .named("approved_on", day_text(new.day))

  line.revisions.push(new)
  is_refused = line.is_ever_below_zero()
  expect load("revisions", [item]).status() == if is_refused { 409 } else { 200 }
  if is_refused { _ = line.revisions.pop() }
}

fn place(edit rng: random.Rng, edit line: model.Line, at: Int) {
  new = model.Order { span: any_span(edit rng), cents: 1 + rng.below(30), day: any_day(edit rng) }
  item = harness.order("{at}-{line.orders.size}", dollars(new.cents)).filed_at(at)
  save("orders", [item.for_span(new.span).named("ordered_on", day_text(new.day))])
  line.orders.push(new)
}

fn close(edit rng: random.Rng, edit line: model.Line, at: Int) {
  number = line.orders.find_where(order => order.closed is none) else return
  day = Day { month: line.orders[number].day.month + rng.below(2), is_last: true }
  save("closings", [harness.closing("{at}-{number}", day_text(day))])
  line.orders[number].closed = day
}

fn bill(edit rng: random.Rng, edit line: model.Line, at: Int, name: Str) {
  (cents, day) = (rng.below(25) - 5, any_day(edit rng))
  item = harness.invoice(name, dollars(cents)).filed_at(at).named("invoiced_on", day_text(day))
  if line.orders.is_empty() or rng.below(2) == 0 {
    span = any_span(edit rng)
    save("invoices", [item.for_span(span)])
    line.invoices.push(model.Invoice { span, cents, day, order: none })
  } else {
    number = rng.below(line.orders.size)
    save("invoices", [item.named("order", "{at}-{number}")])
    line.invoices.push(model.Invoice { span: line.orders[number].span, cents, day, order: number })
  }
}

fn cents_at(reply: Reply, path: Str) -> Int {
  reply.json_at(path).replace(".", "").to_int() else panic("an amount has two decimal places")
}

fn expect_total(reply: Reply, path: Str, beneath: [Map<Text, Int>]) {
  var sums = Map<Text, Int>()
  for amounts in beneath {
    for name, cents in amounts { sums.get_or_insert(name, 0) += cents }
  }

  for name, cents in sums { expect cents_at(reply, "{path}.{name}") == cents }
  expect reply.text_at("{path}.label") == model.label(sums)
}

fn sum_of(reply: Reply, list: Str, field: Str) -> Int {
  List.filled_by(reply.int_at("{list}.size"), i => cents_at(reply, "{list}.{i}.{field}")).sum()
}

fn expect_report(lines: [model.Line], as_of: Day) {
  query = "?as_of={day_text(as_of)}"
  expected = lines.map(line => line.amounts(as_of))
  report = finance().get("/reports/2027{query}")
  expect_total(report, "total", expected)
  expect_total(report, "departments.0.total", expected[..2])
  expect_total(report, "departments.1.total", expected[2..])
  expect_total(report, "categories.0.total", expected[..1])
  expect_total(report, "categories.1.total", expected[1..])
  expect report.int_at("departments.0.overspending_lines")
    == expected[..2].count(amounts => model.label(amounts) == "overspending")

  for at, amounts in expected {
    path = "/reports/2027/{filings[at].0}/{filings[at].1}"
    line = finance().get("{path}{query}")
    expect_total(line, "total", expected[at..at + 1])
    for name in ["original_plan", "revisions", "budget", "remaining_plan"] {
      expect sum_of(line, "months", name) == amounts[name]
    }

    for index, cents in lines[at].remaining_plan(as_of) {
      expect cents_at(line, "months.{index}.remaining_plan") == cents
    }

    expect sum_of(finance().get("{path}/revisions{query}"), "items", "amount")
      == amounts["revisions"]
    expect sum_of(finance().get("{path}/orders{query}"), "items", "committed")
      == amounts["committed"]
    expect sum_of(finance().get("{path}/invoices{query}"), "items", "amount") == amounts["spent"]
  }
}

test "every level of the report agrees with a plain model" (seed: u32) {
  set_time_limit(5m)
  with_server(() => {
    var rng = random.new(seed)
    var lines = List.filled_by(filings.size, _ => model.Line { monthly_plan: 10 * rng.below(3) })
    for at, line in lines {
      save("plans", [harness.plan(dollars(12 * line.monthly_plan)).filed_at(at)])
    }

    for step in 0..30 {
      at = rng.below(filings.size)
      match rng.below(8) {
        0 | 1 => revise(edit rng, edit lines[at], at, "R-{step}")
        2 | 3 => place(edit rng, edit lines[at], at)
        4 => close(edit rng, edit lines[at], at)
        else => bill(edit rng, edit lines[at], at, "A-{step}")
      }
    }

    expect_report(lines, any_day(edit rng))
    expect_report(lines, Day { month: 3 + rng.below(10), is_last: rng.below(2) == 0 })
  })
}
