// A report's totals and labels, and the days that it may be asked about.
import keys
import server/scenarios { Reply }
import ./harness {
  add_manager, finance, invoice, plan, revision, save, test_keys, total_of, with_server,
}

with scenarios, Keys, keys.KeyChecks = test_keys()

fn as_of(day: Str) -> Reply { finance().get("/reports/2027?as_of={day}") }

test "an early bill is timing, an extra one is overspending, and a revision can cover that" {
  with_server(() => {
    save("plans", [plan("1200")])
    save("invoices", [invoice("A-1", "200"), invoice("A-2", "100").named("first_month", "2027-06")])
    expect total_of(as_of("2027-02-28"), "budget_to_date spent gap remaining_plan outlook label")
      == "200.00 300.00 100.00 900.00 1200.00 timing"

    save("invoices", [invoice("A-3", "0.01")])
    expect total_of(as_of("2027-02-28"), "headroom label") == "-0.01 overspending"

    save("revisions", [revision("R-1", "0.01").named("month", "2027-02")])
    expect total_of(as_of("2027-02-28"), "original_plan revisions budget headroom label")
      == "1200.00 0.01 1200.01 0.00 timing"
  })
}

test "a bill counts in the year that it's for, and in no other" {
  with_server(() => {
    early = invoice("A-1", "70").named("invoiced_on", "2026-12-20").named("first_month", "2027-01")
    save("invoices", [early, invoice("A-2", "5").named("first_month", "2026-12")])
    expect total_of(finance().get("/reports/2026"), "spent") == "5.00"
    expect total_of(finance().get("/reports/2027"), "spent") == "70.00"
    expect finance().get("/reports/2027").text_at("as_of") == "2027-03-01"
  })
}

test "a manager's totals have only their own departments" {
  with_server(() => {
    ann = add_manager("ann", ["it"])
    save("invoices", [invoice("A-1", "1"), invoice("A-2", "20").named("department", "sales")])
    expect total_of(finance().get("/reports/2027"), "spent") == "21.00"
    expect total_of(finance().get("/reports/2027/sales"), "spent") == "20.00"
    expect ann.get("/reports/2027").body == finance().get("/reports/2027/it").body
    expect ann.get("/reports/2027/sales").status() == 404
    expect finance().get("/reports/2027/legal").status() == 404
  })
}

// ## Days that haven't come

// The line plans 100 a month, and is billed 150 on 3 January.
fn overspend_january(year: Int) {
  save("plans", [plan("1200").set("year", "{year}")])
  save("invoices", [invoice("A-1", "150").named("invoiced_on", "{year}-01-03")])
}

test "asking about the year's end doesn't hide an overrun" {
  with_server(() => {
    overspend_january(2037)
    for level in ["", "/it", "/it/software"] {
      late = finance().get("/reports/2037{level}?as_of=2037-12-31")
      expect late.text_at("as_of") == "2037-12-31"
      expect total_of(late, "budget_to_date spent remaining_plan outlook label")
        == "1200.00 150.00 1100.00 1250.00 overspending"

      early = finance().get("/reports/2037{level}?as_of=2037-01-02")
      expect total_of(early, "spent remaining_plan label") == "0.00 1200.00 on_track"
    }

    department = finance().get("/reports/2037/it?as_of=2037-12-31")
    expect department.int_at("departments.0.overspending_lines") == 1
    line = finance().get("/reports/2037/it/software?as_of=2037-12-31")
    expect line.json_at("months.0.remaining_plan") == "0.00"
    for index in 1..12 {
      expect line.json_at("months.{index}.remaining_plan") == "100.00"
    }
  })
}

test "the unused plan of months that have really ended is saved" {
  with_server(() => {
    overspend_january(2020)
    for (day, expected) in [
      ("2020-01-31", "1100.00 1250.00 overspending"),
      ("2020-12-31", "0.00 150.00 on_track"),
    ] {
      reply = finance().get("/reports/2020?as_of={day}")
      expect total_of(reply, "remaining_plan outlook label") == expected
    }
  })
}

test "this month ends when its last day begins in UTC" {
  with_server(() => {
    overspend_january(2027)
    scenarios.move_clock(24h * 29 + 14h)
    expect finance().get("/reports/2027").text_at("as_of") == "2027-03-30"
    expect total_of(as_of("2027-12-31"), "remaining_plan outlook") == "1000.00 1150.00"

    scenarios.move_clock(1h)
    expect total_of(as_of("2027-12-31"), "remaining_plan outlook") == "900.00 1050.00"
  })
}
