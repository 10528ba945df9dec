// Loads random documents into both the server and a plain model, and compares every level of the
// report, for each reader.
import keys
import random
import time
import server/scenarios { Reply, TestClient }
import ./harness {
  Item, add_manager, closed_through, closing, finance, first_day, forecast, invoice, load,
  month_end, month_text, order, plan, revision, save, test_keys, with_server,
}
import ./model { Day, Span }
import ./money

with scenarios, Keys, keys.KeyChecks = test_keys()

const years: List<Int> = [2027, 2028]

const filings: List<(Text, Text)> = [
  ("it", "software"),
  ("it", "travel"),
  ("sales", "travel"),
  ("hr", "software"),
]

const suppliers: List<Text> = ["Acme", "Acme Ltd", "Bolt"]

data Filed { department: Text, category: Text, line: model.Line }

fn Filed.path(self) -> Text { "{@line.year}/{@department}/{@category}" }
fn Filed.order_number(self, number: Int) -> Text { "{@path()}/{number}" }

fn Item.under(self, filed: Filed) -> Item {
  @named("department", filed.department).named("category", filed.category)
}

fn dollars(cents: Int) -> Text { "{money.Money.units(cents)}" }

fn day_text(day: Day) -> Text {
  month = time.YearMonth { year: day.year, month: day.month }
  match day.of_month {
    :first => "{month}-01"
    :fifteenth => "{month}-15"
    :last => "{month.last_day()}"
  }
}

// ## Random documents

fn day_in(edit rng: random.Rng, year: Int, month: Int) -> Day {
  Day { year, month, of_month: model.DayOfMonth.all[rng.below(3)] }
}

// Half are early in the year, so that many bills come before their months, and many dates tie.
fn any_day(edit rng: random.Rng, year: Int) -> Day {
  (dated, month): (Int, Int) = match rng.below(10) {
    0 => (year - 1, 11 + rng.below(2))
    1 => (year + 1, 1 + rng.below(2))
    2..=4 => (year, 1 + rng.below(12))
    else => (year, 1 + rng.below(3))
  }

  day_in(edit rng, dated, month)
}

// Most are among the first few, so that documents often meet.
fn any_month(edit rng: random.Rng, few: Int) -> Int {
  most = if rng.below(3) == 0 { 12 } else { few }
  1 + rng.below(most)
}

fn any_span(edit rng: random.Rng) -> Span {
  first = any_month(edit rng, 6)
  Span { first, last: if rng.below(2) == 0 { first } else { first + rng.below(13 - first) } }
}

fn any_supplier(edit rng: random.Rng) -> Text { suppliers[rng.below(suppliers.size)] }

fn Item.from_supplier(self, edit rng: random.Rng, name: Str) -> Item {
  @named("supplier", if rng.below(2) == 0 { name } else { " {name.upper_ascii()}" })
}

fn add_plan(edit rng: random.Rng, edit filed: Filed) {
  if not filed.line.plan.is_empty() { return }

  monthly = 10 * rng.below(3)
  even = plan(dollars(12 * monthly)).under(filed).set("year", "{filed.line.year}")
  if rng.below(3) == 0 {
    filed.line.plan = List.filled(12, monthly)
    save("plans", [even])
  } else {
    filed.line.plan = List.filled_by(12, _ => max(rng.below(30) - 8, 0))
    months = filed.line.plan.map(cents => dollars(cents)).join(",")
    save("plans", [even.without("annual").set("months", "[{months}]")])
  }
}

fn revise(edit rng: random.Rng, edit filed: Filed, name: Str) {
  new = model.Revision {
    month: any_month(edit rng, 3),
    cents: rng.below(25) - 15,
    day: any_day(edit rng, filed.line.year),
  }

  item = revision(name, dollars(new.cents))
    .under(filed)
    .named("month", month_text(filed.line.year, new.month))
    .named("approved_on", day_text(new.day))

  filed.line.revisions.push(new)
  is_refused = filed.line.is_ever_below_zero()
  expect load("revisions", [item]).status() == if is_refused { 409 } else { 200 }
  if is_refused { _ = filed.line.revisions.pop() }
}

fn place(edit rng: random.Rng, edit filed: Filed) {
  year = filed.line.year
  new = model.Order {
    supplier: any_supplier(edit rng),
    span: any_span(edit rng),
    cents: 1 + rng.below(30),
    day: any_day(edit rng, year),
  }

  item = order(filed.order_number(filed.line.orders.size), dollars(new.cents))
    .under(filed)
    .from_supplier(edit rng, new.supplier)
  save("orders", [
    item.for_months(year, new.span.first, new.span.last).named("ordered_on", day_text(new.day)),
  ])
  filed.line.orders.push(new)
}

fn close(edit rng: random.Rng, edit filed: Filed) {
  number = filed.line.orders.find_where(order => order.closed is none) else return
  (placed, drawn) = (filed.line.orders[number].day, any_day(edit rng, filed.line.year))
  day = if placed.is_by(drawn) { drawn } else { placed }
  save("closings", [closing(filed.order_number(number), day_text(day))])
  filed.line.orders[number].closed = day
}

fn bill(edit rng: random.Rng, edit filed: Filed, name: Str) {
  (cents, day) = (rng.below(25) - 5, any_day(edit rng, filed.line.year))
  var item = invoice(name, dollars(cents)).under(filed).named("invoiced_on", day_text(day))

  // One that names no order and no months is for the month of its date.
  var new = model.Invoice {
    supplier: any_supplier(edit rng),
    span: Span { first: day.month, last: day.month },
    cents,
    day,
    order: none,
  }

  if not filed.line.orders.is_empty() and rng.below(2) == 0 {
    number = rng.below(filed.line.orders.size)
    item = item.named("order", filed.order_number(number))
    new.span = filed.line.orders[number].span
    new.order = number
  } else if cents < 0 or day.year != filed.line.year or rng.below(4) > 0 {
    new.span = any_span(edit rng)
    item = item.for_months(filed.line.year, new.span.first, new.span.last)
  }

  // One that's refused is sent again from its order's supplier.
  if not filed.line.accepts(new) and new.order is some(number) {
    expect load("invoices", [item.from_supplier(edit rng, new.supplier)]).status() == 400
    new.supplier = filed.line.orders[number].supplier
  }

  save("invoices", [item.from_supplier(edit rng, new.supplier)])
  filed.line.invoices.push(new)
}

// Half are made on the day of the one before, so that many tie. Any of the readers may send them,
// and the model isn't told who did.
fn foresee(edit rng: random.Rng, edit filed: Filed, name: Str, readers: [Reader]) {
  var items = List<Item>()
  for number in 0..1 + rng.below(3) {
    var day = any_day(edit rng, filed.line.year)
    if filed.line.forecasts.last() is some(earlier) and rng.below(2) == 0 { day = earlier.day }
    new = model.Forecast { span: any_span(edit rng), cents: max(rng.below(40) - 8, 0), day }
    item = forecast("{name}/{number}", dollars(new.cents)).under(filed)
    items.push(
      item.for_months(filed.line.year, new.span.first, new.span.last)
        .named("made_on", day_text(day))
    )
    filed.line.forecasts.push(new)
  }

  // A load that's refused is sent again by finance.
  sender = readers[rng.below(readers.size)]
  if sender.departments.has(filed.department) { return save("forecasts", items, sender.client) }
  expect load("forecasts", items, sender.client).status() == 403
  save("forecasts", items)
}

// Sets the clock to a day before, in or after the years of the books, and returns that day.
fn move_to_any_day(edit rng: random.Rng) -> Day {
  months_on = 2 + rng.below(26)
  today = day_in(edit rng, 2027 + months_on / 12, 1 + months_on % 12)
  date = time.Date.parse(day_text(today)) else panic("that's a date")
  scenarios.move_clock(date.start_of_day() - first_day.start_of_day())
  today
}

// Closes up to four months from November 2026 on, in any order, and some long after they ended.
fn close_any_months(edit rng: random.Rng, today: Day) -> List<model.MonthEnd> {
  var month_ends = List<model.MonthEnd>()
  for _ in 0..rng.below(5) {
    months_on = 10 + rng.below(12 * (today.year - 2026) + today.month - 11)
    (year, month) = (2026 + months_on / 12, 1 + months_on % 12)
    if month_ends.any(end => end.year == year and end.month == month) { continue }

    later = months_on + rng.below(4)
    day = day_in(edit rng, 2026 + later / 12, 1 + later % 12)
    is_allowed = Day { year, month, of_month: :last }.is_by(day) and day.is_by(today)
    reply = load("month-ends", [month_end(month_text(year, month), day_text(day))])
    expect reply.status() == if is_allowed { 200 } else { 400 }
    if is_allowed { month_ends.push(model.MonthEnd { year, month, day }) }
  }

  month_ends
}

// Some lines get their plan after their documents, and some never do.
fn load_any_books(edit rng: random.Rng, today: Day, readers: [Reader]) -> List<Filed> {
  month_ends = close_any_months(edit rng, today)
  var lines = years.flat_map(year => {
    filings.map(((department, category)) => Filed {
      department,
      category,
      line: model.Line { year, today, month_ends },
    })
  })

  for edit filed in lines {
    if rng.below(4) > 0 { add_plan(edit rng, edit filed) }
  }

  for step in 0..13 * lines.size {
    at = rng.below(lines.size)
    match rng.below(20) {
      0 => add_plan(edit rng, edit lines[at])
      1..=4 => revise(edit rng, edit lines[at], "R-{step}")
      5..=8 => place(edit rng, edit lines[at])
      9 | 10 => close(edit rng, edit lines[at])
      11..=13 => foresee(edit rng, edit lines[at], "F-{step}", readers)
      else => bill(edit rng, edit lines[at], "A-{step}")
    }
  }

  lines
}

// ## Comparing

fn cents_at(reply: Reply, path: Str) -> Int {
  reply.json_at(path).replace(".", "").to_int() else panic("an amount has two decimal places")
}

fn sum_of(reply: Reply, list: Str, field: Str) -> Int {
  List.filled_by(reply.int_at("{list}.size"), i => cents_at(reply, "{list}.{i}.{field}")).sum()
}

fn expect_total(reply: Reply, path: Str, beneath: [Filed], as_of: Day) {
  var sums = model.Line { year: as_of.year }.amounts(as_of)  // These are all zero.
  for filed in beneath {
    for name, cents in filed.line.amounts(as_of) { sums[name] += cents }
  }

  for name, cents in sums { expect cents_at(reply, "{path}.{name}") == cents }
  expect reply.text_at("{path}.label") == model.label(sums)
}

fn expect_subtotals(report: Reply, list: Str, groups: Map<Text, List<Filed>>, as_of: Day) {
  expect report.int_at("{list}.size") == groups.size
  for at, code in groups.keys().sorted() {
    expect report.text_at("{list}.{at}.code") == code
    expect_total(report, "{list}.{at}.total", groups[code], as_of)
    for label in ["overspending", "at_risk"] {
      expect report.int_at("{list}.{at}.{label}_lines")
        == groups[code].count(filed => model.label(filed.line.amounts(as_of)) == label)
    }
  }
}

fn expect_closed_through(report: Reply, filed: Filed, as_of: Day) {
  closed = model.closed_through(filed.line.month_ends, as_of)
  expect closed_through(report) == closed.map(((year, month)) => month_text(year, month))
}

fn expect_report(report: Reply, lines: [Filed], as_of: Day) {
  expect_closed_through(report, lines[0], as_of)
  shown = lines.filter(filed => filed.line.is_reported(as_of))
  expect_total(report, "total", shown, as_of)
  expect_subtotals(report, "departments", shown.group_by(filed => filed.department), as_of)
  expect_subtotals(report, "categories", shown.group_by(filed => filed.category), as_of)
}

fn expect_line(client: TestClient, filed: Filed, as_of: Day) {
  (path, query) = ("/reports/{filed.path()}", "?as_of={day_text(as_of)}")
  (shown, amounts) = (client.get(path + query), filed.line.amounts(as_of))
  expect_closed_through(shown, filed, as_of)
  expect_total(shown, "total", [filed], as_of)
  for name in ["original_plan", "revisions", "budget", "remaining_plan", "remaining_forecast"] {
    expect sum_of(shown, "months", name) == amounts[name]
  }

  for index, cents in filed.line.remaining_plan(as_of) {
    expect cents_at(shown, "months.{index}.remaining_plan") == cents
    expect cents_at(shown, "months.{index}.budget") == filed.line.budget_of(index + 1, as_of)
  }

  for index, cents in filed.line.remaining_forecast(as_of) {
    expect cents_at(shown, "months.{index}.remaining_forecast") == cents
    expect cents_at(shown, "months.{index}.expected") == filed.line.expected_of(index + 1, as_of)
  }

  listed = client.get("{path}/forecasts{query}")
  expect List.filled_by(listed.int_at("items.size"), at => cents_at(listed, "items.{at}.per_month"))
    == filed.line.forecasts.filter(each => each.day.is_by(as_of)).map(each => each.cents)

  expect sum_of(client.get("{path}/revisions{query}"), "items", "amount") == amounts["revisions"]
  expect sum_of(client.get("{path}/orders{query}"), "items", "committed") == amounts["committed"]
  expect sum_of(client.get("{path}/invoices{query}"), "items", "amount") == amounts["spent"]
}

data Reader { client: TestClient, departments: List<Text> }

fn Reader.expect_year(self, lines: [Filed], year: Int, as_of: Day) {
  query = "?as_of={day_text(as_of)}"
  theirs = lines.filter(filed => filed.line.year == year and @departments.has(filed.department))
  expect_report(@client.get("/reports/{year}{query}"), theirs, as_of)
  for department, beneath in theirs.group_by(filed => filed.department) {
    expect_report(@client.get("/reports/{year}/{department}{query}"), beneath, as_of)
  }

  for filed in theirs { expect_line(@client, filed, as_of) }
}

test "every level of the report agrees with a plain model" (seed: u32) {
  set_time_limit(5m)
  with_server(() => {
    expect finance().put("/departments/hr", `{"name":"People"}`).status() == 204
    readers = [
      Reader { client: finance(), departments: ["hr", "it", "sales"] },
      Reader { client: add_manager("ann", ["it"]), departments: ["it"] },
      Reader { client: add_manager("bo", ["hr", "sales"]), departments: ["hr", "sales"] },
    ]

    var rng = random.new(seed)
    today = move_to_any_day(edit rng)
    lines = load_any_books(edit rng, today, readers)
    for year in years {
      for reader in readers { reader.expect_year(lines, year, any_day(edit rng, year)) }

      // By March, most of the documents count.
      month = 3 + rng.below(10)
      readers[0].expect_year(lines, year, day_in(edit rng, year, month))
    }
  })
}
