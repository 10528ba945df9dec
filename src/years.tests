// The years that a load may have. A test's clock starts in 2027.
import keys
import server/scenarios
import ./harness {
  closing, dated_in, expect_totals, finance, forecast, invoice, load, month_end, order, plan,
  refusal, revision, save, test_keys, with_plan_for_2020, with_server,
}
import ./saved_rows { everything_saved }

with scenarios, Keys, keys.KeyChecks = test_keys()

test "a bill with a mistyped year is refused, so the right one shows the overrun" {
  with_plan_for_2020(() => {
    bill = invoice("A-1", "500").named("invoiced_on", "2020-01-06").named("first_month", "2020-01")
    for (mistyped, field) in [
      (bill.named("invoiced_on", "2200-01-06"), "invoiced_on"),
      (bill.named("invoiced_on", "0020-01-06").without("first_month"), "invoiced_on"),
      (bill.named("first_month", "2200-01"), "first_month"),
    ] {
      expect refusal(load("invoices", [mistyped])) == "400 items[0].{field}"
    }

    save("invoices", [bill])
    expect_totals("2020-01-15", "spent outlook label", "500.00 1600.00 overspending")
  })
}

test "a closing with a mistyped year is refused, so the right one releases its order" {
  with_plan_for_2020(() => {
    save("orders", [
      order("PO-1", "150").named("first_month", "2020-01").named("ordered_on", "2020-01-02"),
    ])
    expect refusal(load("closings", [closing("PO-1", "2200-01-10")])) == "400 items[0].closed_on"
    save("closings", [closing("PO-1", "2020-01-10")])
    expect_totals("2020-01-15", "committed outlook", "0.00 1200.00")
  })
}

test "a load's years are from 2000 to ten years on, and a report's may be any" {
  with_plan_for_2020(() => {
    save("plans", [plan("1").set("year", "2000"), plan("1").set("year", "2037")])
    for (kind, item, field) in [
      ("plans", plan("1").set("year", "1999"), "year"),
      ("plans", plan("1").set("year", "2038"), "year"),
      ("orders", order("PO-1", "1").named("first_month", "0000-01"), "first_month"),
      ("revisions", revision("R-1", "1").named("approved_on", "1999-12-31"), "approved_on"),
      ("forecasts", forecast("F-1", "1").named("made_on", "2200-11-01"), "made_on"),
      ("month-ends", month_end("1999-12", "2020-01-10"), "month"),
    ] {
      expect refusal(load(kind, [item])) == "400 items[0].{field}"
    }

    expect finance().get("/reports/2090?as_of=2090-12-31").status() == 200
  })
}

// ## Every year of every load

test "whichever field has a year that's out of range, the load names it and saves nothing" {
  set_time_limit(2m)
  with_server(() => {
    for at, (kind, right) in dated_in(2020, "B") {
      (first, before) = (dated_in(2000, "A")[at].1, everything_saved())
      for year in [0, 20, 202, 1999, 2038, 2200, 9999] {
        for field, mistyped in dated_in(year, "B")[at].1.fields {
          if mistyped == right.fields[field] { continue }
          expect refusal(load(kind, [first, right.set(field, mistyped)])) == "400 items[1].{field}"
        }
      }

      expect everything_saved() == before
      save(kind, [first, right])
    }
  })
}

test "another year is allowed as each year begins in UTC" {
  with_server(() => {
    // No month-end can be for a month that hasn't come.
    (latest, next) = (dated_in(2037, "A")[..6], dated_in(2038, "B")[..6])
    scenarios.move_clock(24h * 305 + 14h)
    expect finance().get("/reports/2027").text_at("as_of") == "2027-12-31"
    for (kind, item) in latest { save(kind, [item]) }
    for (kind, item) in next { expect load(kind, [item]).status() == 400 }

    scenarios.move_clock(1h)
    for (kind, item) in next { save(kind, [item]) }
  })
}
