// What forecasts do to a report. Each test has a line that plans 100 a month for 2020.
import keys
import server/scenarios
import ./forecast_helpers { billed_on, listed, made_on }
import ./harness {
  add_manager, by_month, expect_totals, finance, is_unchanged, month_end, order, revision, save,
  test_keys, total_of, with_plan_for_2020,
}

with scenarios, Keys, keys.KeyChecks = test_keys()

test "a month goes by its latest forecast, and on a tie by the one that was loaded later" {
  with_plan_for_2020(() => {
    first = made_on("2020-01-10", "F-1", "150").for_months(2020, 4, 9)
    save("forecasts", [first, made_on("2020-01-10", "F-2", "80").for_months(2020, 6, 6)])
    save("forecasts", [made_on("2020-01-05", "F-3", "200").for_months(2020, 6, 7)])
    expect is_unchanged("forecasts", [first])

    expect by_month("2020-01-05", "expected", 5, 8) == "100.00 200.00 200.00 100.00"
    expect_totals("2020-01-05", "forecast", "1400.00")
    expect listed("2020-01-05") == "F-3"
    expect by_month("2020-01-10", "expected", 5, 8) == "150.00 80.00 150.00 150.00"
    expect_totals("2020-01-10", "forecast", "1430.00")
    expect listed("2020-01-10") == "F-1 F-2 F-3"

    // A tie doesn't go by the reference, the amount or the months.
    save("forecasts", [made_on("2020-01-10", "A-1", "90").for_months(2020, 1, 12)])
    expect by_month("2020-01-10", "expected", 5, 8) == "90.00 90.00 90.00 90.00"
  })
}

test "of forecasts for the very same months, the latest counts, and then the last loaded" {
  with_plan_for_2020(() => {
    save("forecasts", [
      made_on("2020-01-10", "F-2", "150").for_months(2020, 6, 7),
      made_on("2020-01-10", "F-1", "80").for_months(2020, 6, 7),
      made_on("2020-01-05", "F-3", "200").for_months(2020, 6, 7),
    ])

    expect by_month("2020-01-09", "expected", 6, 7) == "200.00 200.00"
    expect by_month("2020-01-10", "expected", 6, 7) == "80.00 80.00"
  })
}

test "a price rise is at risk until it's approved, and isn't counted again as it's ordered or billed" {
  with_plan_for_2020(() => {
    save("invoices", [1, 2, 3].map(month => billed_on("2020-0{month}-15", "100")))
    save("forecasts", [made_on("2020-03-20", "F-1", "120").for_months(2020, 7, 12)])
    expect_totals("2020-03-19", "forecast label", "1200.00 on_track")
    expect_totals(
      "2020-03-20",
      "outlook remaining_forecast forecast forecast_headroom label",
      "1200.00 1020.00 1320.00 -120.00 at_risk",
    )

    save("orders", [order("PO-1", "240").for_months(2020, 7, 9).named("ordered_on", "2020-03-21")])
    save("invoices", [billed_on("2020-03-22", "100").named("order", "PO-1")])
    expect_totals(
      "2020-03-22",
      "spent committed remaining_plan outlook remaining_forecast forecast label",
      "400.00 140.00 660.00 1200.00 780.00 1320.00 at_risk",
    )
    expect by_month("2020-03-22", "remaining_plan", 7, 9) == "0.00 0.00 60.00"
    expect by_month("2020-03-22", "remaining_forecast", 7, 9) == "0.00 0.00 120.00"

    raise = revision("R-1", "120").named("month", "2020-12").named("approved_on", "2020-03-25")
    save("revisions", [raise])
    expect by_month("2020-03-25", "expected", 12, 12) == "120.00"
    expect_totals("2020-03-25", "budget outlook forecast label", "1320.00 1320.00 1320.00 timing")
  })
}

test "a hoped-for saving doesn't hide an overrun, and a credit note gives forecast back" {
  with_plan_for_2020(() => {
    save("invoices", [billed_on("2020-01-03", "150")])
    save("forecasts", [made_on("2020-01-04", "F-1", "0").for_months(2020, 11, 12)])
    expect_totals(
      "2020-01-06",
      "outlook forecast forecast_headroom label",
      "1250.00 1050.00 150.00 overspending",
    )

    save("invoices", [
      billed_on("2020-01-07", "300").for_months(2020, 4, 6),
      billed_on("2020-01-07", "-100").for_months(2020, 6, 6),
    ])
    save("forecasts", [made_on("2020-01-07", "F-2", "120").for_months(2020, 4, 6)])
    expect_totals(
      "2020-01-07",
      "spent outlook forecast label",
      "350.00 1250.00 1110.00 overspending",
    )
    expect by_month("2020-01-07", "remaining_forecast", 4, 6) == "0.00 40.00 120.00"
  })
}

test "a month gives up its forecast when it gives up its plan" {
  with_plan_for_2020(() => {
    save("forecasts", [made_on("2020-01-20", "F-1", "130").for_months(2020, 1, 1)])
    expect_totals("2020-02-05", "outlook forecast label", "1100.00 1100.00 on_track")

    save("month-ends", [month_end("2019-12", "2020-01-10"), month_end("2020-01", "2020-02-10")])
    expect_totals("2020-02-05", "outlook forecast label", "1200.00 1230.00 at_risk")
    expect_totals("2020-02-10", "outlook forecast label", "1100.00 1100.00 on_track")
  })
}

test "a line with only a forecast is counted as at risk, and only its own managers see it" {
  with_plan_for_2020(() => {
    bo = add_manager("bo", ["sales"])
    before = bo.get("/reports/2020?as_of=2020-01-15")
    save("forecasts", [
      made_on("2020-01-02", "F-1", "0").for_months(2020, 12, 12),
      made_on("2020-01-02", "F-2", "50").for_months(2020, 6, 6).named("category", "travel"),
    ])

    travel = finance().get("/reports/2020/it/travel?as_of=2020-01-15")
    expect total_of(travel, "budget outlook forecast label") == "0.00 0.00 50.00 at_risk"
    department = finance().get("/reports/2020/it?as_of=2020-01-15")
    expect total_of(department, "outlook forecast label") == "1200.00 1150.00 on_track"
    expect department.int_at("departments.0.at_risk_lines") == 1
    expect department.int_at("departments.0.overspending_lines") == 0

    expect bo.get("/reports/2020?as_of=2020-01-15").body == before.body
    for category in ["software", "travel"] {
      expect bo.get("/reports/2020/it/{category}/forecasts").status() == 404
    }
  })
}
