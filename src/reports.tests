import keys
import server/scenarios { Reply }
import ./harness {
  Item, add_manager, by_month, closing, expect_totals, finance, invoice, order, plan, revision,
  save, test_keys, total_of, with_plan_for_2020, with_server,
}

with scenarios, Keys, keys.KeyChecks = test_keys()

fn as_of(day: Str) -> Reply { finance().get("/reports/2027?as_of={day}") }

test "an early bill is timing, an extra one is overspending, and a revision can cover that" {
  with_server(() => {
    save("plans", [plan("1200")])
    save("invoices", [invoice("A-1", "200"), invoice("A-2", "100").named("first_month", "2027-06")])
    expect total_of(as_of("2027-02-28"), "budget_to_date spent gap remaining_plan outlook label")
      == "200.00 300.00 100.00 900.00 1200.00 timing"

    save("invoices", [invoice("A-3", "0.01")])
    expect total_of(as_of("2027-02-28"), "headroom label") == "-0.01 overspending"

    save("revisions", [revision("R-1", "0.01").named("month", "2027-02")])
    expect total_of(as_of("2027-02-28"), "original_plan revisions budget headroom label")
      == "1200.00 0.01 1200.01 0.00 timing"
  })
}

test "invoices move an order from committed to spent, and closing it releases the rest" {
  with_server(() => {
    save("orders", [order("PO-1", "100")])
    save("invoices", [
      invoice("A-1", "60").named("order", "PO-1"),
      invoice("C-1", "-10").named("order", "PO-1").named("invoiced_on", "2027-02-20"),
    ])
    save("closings", [closing("PO-1", "2027-02-25")])

    for (day, expected) in [
      ("2027-01-09", "0.00 0.00 0.00"),
      ("2027-01-10", "0.00 100.00 100.00"),
      ("2027-02-15", "60.00 40.00 100.00"),
      ("2027-02-24", "50.00 50.00 100.00"),
      ("2027-02-25", "50.00 0.00 50.00"),
    ] {
      expect total_of(as_of(day), "spent committed outlook") == expected
    }
  })
}

// The order is for 100, for January 2020.
fn place_order_on(day: Str) {
  save("orders", [order("P", "100").named("first_month", "2020-01").named("ordered_on", day)])
}

fn against_order(amount: Str, day: Str) -> Item {
  invoice(day, amount).named("order", "P").named("invoiced_on", day)
}

fn orders_on(day: Str) -> Reply {
  finance().get("/reports/2020/it/software/orders?as_of={day}")
}

test "a credit note is committed again only up to its order's amount" {
  with_plan_for_2020(() => {
    place_order_on("2020-01-02")
    save("invoices", [against_order("-40", "2020-01-06"), against_order("100", "2020-01-08")])
    expect_totals("2020-01-07", "spent committed outlook", "-40.00 100.00 1200.00")
    listed = orders_on("2020-01-07")
    expect listed.json_at("items.0.billed") == "-40.00"
    expect listed.json_at("items.0.committed") == "100.00"
    expect_totals("2020-01-08", "spent committed outlook", "60.00 40.00 1200.00")
  })
}

test "a bill that's dated before its order is only spent until the order's day" {
  with_plan_for_2020(() => {
    place_order_on("2020-01-20")
    save("invoices", [against_order("60", "2020-01-06")])
    expect_totals("2020-01-10", "spent committed outlook", "60.00 0.00 1200.00")
    expect orders_on("2020-01-10").json_at("items") == "[]"
    expect_totals("2020-01-20", "spent committed outlook", "60.00 40.00 1200.00")
  })
}

test "a bill that names no order leaves its supplier's order open until that's closed" {
  with_server(() => {
    save("orders", [order("PO-1", "100")])
    save("invoices", [invoice("A-1", "100").named("first_month", "2027-06")])
    save("closings", [closing("PO-1", "2027-02-25")])
    expect total_of(as_of("2027-02-24"), "spent committed") == "100.00 100.00"
    expect total_of(as_of("2027-02-25"), "spent committed") == "100.00 0.00"
  })
}

test "a bill counts in the year that it's for, and in no other" {
  with_server(() => {
    early = invoice("A-1", "70").named("invoiced_on", "2026-12-20").named("first_month", "2027-01")
    save("invoices", [early, invoice("A-2", "5").named("first_month", "2026-12")])
    expect total_of(finance().get("/reports/2026"), "spent") == "5.00"
    expect total_of(finance().get("/reports/2027"), "spent") == "70.00"
    expect finance().get("/reports/2027").text_at("as_of") == "2027-03-01"
  })
}

test "a manager's totals have only their own departments" {
  with_server(() => {
    ann = add_manager("ann", ["it"])
    save("invoices", [invoice("A-1", "1"), invoice("A-2", "20").named("department", "sales")])
    expect total_of(finance().get("/reports/2027"), "spent") == "21.00"
    expect total_of(finance().get("/reports/2027/sales"), "spent") == "20.00"
    expect ann.get("/reports/2027").body == finance().get("/reports/2027/it").body
    expect ann.get("/reports/2027/sales").status() == 404
    expect finance().get("/reports/2027/legal").status() == 404
  })
}

// ## Credit notes for other months than their bills
// Each test has one line, which plans 100 a month.

// This is dated 10 January.
fn billed(amount: Str, first: Int, last: Int) -> Item {
  invoice("A-{first}-{last}", amount)
    .named("invoiced_on", "2027-01-10")
    .for_months(2027, first, last)
}

fn with_invoices(items: [Item], scene: fn()) {
  with_server(() => {
    save("plans", [plan("1200")])
    save("invoices", items)
    scene()
  })
}

const figures: Str = "spent remaining_plan outlook headroom label"

test "a credit for one month of a prepaid quarter doesn't hide an overrun" {
  with_invoices([billed("150", 1, 1), billed("300", 4, 6), billed("-100", 6, 6)], () => {
    expect_totals("2027-01-31", figures, "350.00 900.00 1250.00 -50.00 overspending", year: 2027)
  })
}

test "a credit gives plan back from its own date on" {
  credit = billed("-600", 7, 12).named("invoiced_on", "2027-01-20")
  with_invoices([billed("1200", 1, 12), credit], () => {
    expect_totals("2027-01-31", figures, "600.00 600.00 1200.00 0.00 timing", year: 2027)
    expect_totals("2027-01-19", figures, "1200.00 0.00 1200.00 0.00 timing", year: 2027)
  })
}

test "one credit for several bills lowers the one that ends first" {
  bills = [4, 5, 6].map(month => billed("100", month, month))
  with_invoices(bills + [billed("-150", 4, 6)], () => {
    expect_totals("2027-01-31", figures, "150.00 950.00 1100.00 100.00 timing", year: 2027)
    expect by_month("2027-01-31", "remaining_plan", 4, 6, year: 2027) == "100.00 50.00 0.00"
  })
}

test "of two bills that end together, a credit lowers the one that starts later" {
  var items: List<Item> = [billed("100", 4, 6)]
  items.insert(each(0..2), billed("100", 5, 6))
  items.insert(each(0..3), billed("-100", 6, 6))
  with_invoices(items, () => {
    expect_totals("2027-01-31", figures, "100.00 1000.00 1100.00 100.00 on_track", year: 2027)
    expect by_month("2027-01-31", "remaining_plan", 4, 6, year: 2027) == "0.00 100.00 100.00"
  })
}

test "a credit for what a bill had beyond the plan gives none back" {
  with_invoices([billed("1300", 1, 12), billed("-100", 6, 6)], () => {
    expect_totals("2027-01-31", figures, "1200.00 0.00 1200.00 0.00 timing", year: 2027)
  })
}

test "a credit that shares no month with a bill only lowers spending" {
  with_invoices([billed("300", 4, 6), billed("-100", 9, 9)], () => {
    expect_totals("2027-01-31", figures, "200.00 800.00 1000.00 200.00 timing", year: 2027)
  })
}

test "a credit lowers a bill no further than zero" {
  with_invoices([billed("200", 4, 5), billed("-300", 5, 6)], () => {
    expect_totals("2027-01-31", figures, "-100.00 1100.00 1000.00 200.00 on_track", year: 2027)
  })
}

// ## Days that haven't come

// The line plans 100 a month, and is billed 150 on 3 January.
fn overspend_january(year: Int) {
  save("plans", [plan("1200").set("year", "{year}")])
  save("invoices", [invoice("A-1", "150").named("invoiced_on", "{year}-01-03")])
}

test "asking about the year's end doesn't hide an overrun" {
  with_server(() => {
    overspend_january(2037)
    for level in ["", "/it", "/it/software"] {
      late = finance().get("/reports/2037{level}?as_of=2037-12-31")
      expect late.text_at("as_of") == "2037-12-31"
      expect total_of(late, "budget_to_date spent remaining_plan outlook label")
        == "1200.00 150.00 1100.00 1250.00 overspending"

      early = finance().get("/reports/2037{level}?as_of=2037-01-02")
      expect total_of(early, "spent remaining_plan label") == "0.00 1200.00 on_track"
    }

    department = finance().get("/reports/2037/it?as_of=2037-12-31")
    expect department.int_at("departments.0.overspending_lines") == 1
    line = finance().get("/reports/2037/it/software?as_of=2037-12-31")
    expect line.json_at("months.0.remaining_plan") == "0.00"
    for index in 1..12 {
      expect line.json_at("months.{index}.remaining_plan") == "100.00"
    }
  })
}

test "the unused plan of months that have really ended is saved" {
  with_server(() => {
    overspend_january(2020)
    for (day, expected) in [
      ("2020-01-31", "1100.00 1250.00 overspending"),
      ("2020-12-31", "0.00 150.00 on_track"),
    ] {
      reply = finance().get("/reports/2020?as_of={day}")
      expect total_of(reply, "remaining_plan outlook label") == expected
    }
  })
}

test "this month ends when its last day begins in UTC" {
  with_server(() => {
    overspend_january(2027)
    scenarios.move_clock(24h * 29 + 14h)
    expect finance().get("/reports/2027").text_at("as_of") == "2027-03-30"
    expect total_of(as_of("2027-12-31"), "remaining_plan outlook") == "1000.00 1150.00"

    scenarios.move_clock(1h)
    expect total_of(as_of("2027-12-31"), "remaining_plan outlook") == "900.00 1050.00"
  })
}
