import keys
import tasks
import server/scenarios
import server/test_db
import ./harness {
  add_manager, closed_through, differs, expect_totals, finance, invoice, is_unchanged, load,
  month_end, plan, refusal, reports_on, save, test_keys, total_of, with_plan_for_2020, with_server,
}

with scenarios, Keys, keys.KeyChecks = test_keys()

test "a month is closed once, from its last day to today, and only by finance" {
  with_server(() => {
    refused =
      load("month-ends", [month_end("2020-05", "2020-06-10"), month_end("2020-06", "2020-06-29")])
    expect refusal(refused) == "400 items[1]"
    expect load("month-ends", [month_end("2020-06", "2027-03-02")]).status() == 400

    june = month_end("2020-06", "2020-06-30")
    expect refusal(load("month-ends", [june, june])) == "400 items[1]"
    expect load("month-ends", [june], add_manager("ann", ["it"])).status() == 403
    expect test_db.rows("select * from month_end").is_empty()

    save("month-ends", [june])
    expect is_unchanged("month-ends", [june])
    expect differs(load("month-ends", [month_end("2020-06", "2020-07-01")]))
  })
}

test "this month can be closed once its last day has begun in UTC" {
  with_server(() => {
    march = month_end("2027-03", "2027-03-31")
    scenarios.move_clock(24h * 29 + 14h)
    expect load("month-ends", [march]).status() == 400

    scenarios.move_clock(1h)
    save("month-ends", [march])
  })
}

test "of several closes of one month at once, one is added" {
  with_server(() => {
    statuses = tasks.map_index(4, day => {
      load("month-ends", [month_end("2027-01", "2027-02-1{day}")]).status()
    })

    expect statuses.sorted() == [200, 409, 409, 409]
  })
}

// ## In the reports

fn expect_closed_through(day: Str, month: Text?) {
  for report in reports_on(day) {
    expect closed_through(report) == month
    expect report.contains("closed_through") == (month is not none)
  }
}

test "bills that come after their months still show the overrun" {
  with_plan_for_2020(() => {
    for month in 1..=6 {
      (billed, next) = ("2020-0{month}", "2020-0{month + 1}")
      bill = invoice(billed, "110").named("first_month", billed).named("invoiced_on", "{next}-05")
      save("invoices", [bill])
      save("month-ends", [month_end(billed, "{next}-10")])
    }

    expect_closed_through("2020-06-30", "2020-05")
    expect_totals(
      "2020-06-30",
      "spent remaining_plan outlook forecast label",
      "550.00 700.00 1250.00 1250.00 overspending",
    )
    expect_totals("2020-07-05", "spent remaining_plan outlook", "660.00 600.00 1260.00")
    expect_closed_through("2020-01-31", none)
    expect_totals("2020-01-31", "remaining_plan", "1100.00")

    save("month-ends", [month_end("2019-12", "2020-01-10")])
    expect_closed_through("2020-01-31", "2019-12")
    expect_totals("2020-01-31", "remaining_plan", "1200.00")
  })
}

test "open months keep their plan however long ago they ended, and a late bill still counts" {
  with_plan_for_2020(() => {
    save("month-ends", [month_end("2020-03", "2020-06-10")])
    expect_totals("2020-06-09", "remaining_plan", "700.00")
    expect_totals("2020-06-10", "remaining_plan", "900.00")

    save("month-ends", [month_end("2020-02", "2020-06-12")])
    late = invoice("A-1", "30").named("first_month", "2020-02").named("invoiced_on", "2020-06-15")
    save("invoices", [late])
    expect_closed_through("2021-03-01", "2020-03")
    expect_totals("2021-03-01", "spent remaining_plan outlook", "30.00 900.00 930.00")
  })
}

test "a month-end closes every earlier year and no later one, even for a day that hasn't come" {
  with_server(() => {
    save("plans", [2025, 2026, 2027].map(year => plan("1200").set("year", "{year}")))
    save("month-ends", [month_end("2026-11", "2026-12-10")])
    for (year, remaining) in [(2025, "0.00"), (2026, "100.00"), (2027, "1200.00")] {
      report = finance().get("/reports/{year}?as_of=9999-12-31")
      expect report.text_at("closed_through") == "2026-11"
      expect total_of(report, "remaining_plan") == remaining
    }
  })
}
