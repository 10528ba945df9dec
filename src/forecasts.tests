import keys
import random
import tasks
import server/scenarios { TestClient }
import ./harness {
  Item, add_manager, by_month, closing, differs, expect_totals, finance, forecast, invoice,
  is_unchanged, load, month_end, order, plan, refusal, revision, save, test_keys, total_of,
  with_new_token, with_plan_for_2020, with_server, with_two_departments,
}

with scenarios, Keys, keys.KeyChecks = test_keys()

test "a forecast is loaded once, and is known by its reference among forecasts" {
  with_server(() => {
    save("revisions", [revision("F 1", "5")])
    save("forecasts", [forecast("F 1", "150")])
    expect is_unchanged("forecasts", [forecast("F 1", "150").named("last_month", "2027-06")])

    for other in [forecast("F 1", "151"), forecast(" f\u{a0}\u{200b} 1", "150")] {
      expect differs(load("forecasts", [forecast("F 2", "0"), other]))
    }

    expect refusal(load("forecasts", [forecast("F 2", "1"), forecast("f  2", "1")]))
      == "400 items[1]"
    expect finance().get("/reports/2027/it/software/forecasts").json_at("items")
      == `[{"reference":"F 1","department":"it","category":"software","first_month":"2027-06",`
        + `"last_month":"2027-06","per_month":150.00,"made_on":"2027-02-01","description":""}]`
  })
}

test "a forecast isn't negative, is for months of one year, and isn't from another department's manager" {
  with_server(() => {
    for bad in [
      forecast("F-1", "-1"),
      forecast("F-1", "5").named("first_month", "2020-12").named("last_month", "2021-01"),
      forecast("F-1", "5").named("last_month", "2027-05"),
      forecast("F-1", "5").without("first_month"),
      forecast("F-1", "5").named("department", "legal"),
      forecast("\u{200b}", "5"),
    ] {
      expect load("forecasts", [bad]).status() == 400
    }

    expect load("forecasts", [forecast("F-1", "5")], add_manager("bo", ["sales"])).status() == 403
    save("forecasts", [forecast("F-1", "0")])
  })
}

test "of several loads of one forecast at once, one adds it" {
  with_server(() => {
    added = tasks.map_index(4, _ => load("forecasts", [forecast("F-1", "10")]).int_at("added"))
    expect added.sorted() == [0, 0, 0, 1]
  })
}

// ## In the reports
// Each test has a line that plans 100 a month for 2020.

const software: Str = "/reports/2020/it/software"

fn made_on(day: Str, reference: Str, per_month: Str) -> Item {
  forecast(reference, per_month).named("made_on", day)
}

fn billed_on(day: Str, amount: Str) -> Item {
  invoice("{day} {amount}", amount).named("invoiced_on", day)
}

fn listed(day: Str) -> Text {
  page = finance().get("{software}/forecasts?as_of={day}")
  List.filled_by(page.int_at("items.size"), at => page.text_at("items.{at}.reference")).join(" ")
}

test "a month goes by its latest forecast, and on a tie by the one that was loaded later" {
  with_plan_for_2020(() => {
    first = made_on("2020-01-10", "F-1", "150").for_months(2020, 4, 9)
    save("forecasts", [first, made_on("2020-01-10", "F-2", "80").for_months(2020, 6, 6)])
    save("forecasts", [made_on("2020-01-05", "F-3", "200").for_months(2020, 6, 7)])
    expect is_unchanged("forecasts", [first])

    expect by_month("2020-01-05", "expected", 5, 8) == "100.00 200.00 200.00 100.00"
    expect_totals("2020-01-05", "forecast", "1400.00")
    expect listed("2020-01-05") == "F-3"
    expect by_month("2020-01-10", "expected", 5, 8) == "150.00 80.00 150.00 150.00"
    expect_totals("2020-01-10", "forecast", "1430.00")
    expect listed("2020-01-10") == "F-1 F-2 F-3"

    // A tie doesn't go by the reference, the amount or the months.
    save("forecasts", [made_on("2020-01-10", "A-1", "90").for_months(2020, 1, 12)])
    expect by_month("2020-01-10", "expected", 5, 8) == "90.00 90.00 90.00 90.00"
  })
}

test "of forecasts for the very same months, the latest counts, and then the last loaded" {
  with_plan_for_2020(() => {
    save("forecasts", [
      made_on("2020-01-10", "F-2", "150").for_months(2020, 6, 7),
      made_on("2020-01-10", "F-1", "80").for_months(2020, 6, 7),
      made_on("2020-01-05", "F-3", "200").for_months(2020, 6, 7),
    ])

    expect by_month("2020-01-09", "expected", 6, 7) == "200.00 200.00"
    expect by_month("2020-01-10", "expected", 6, 7) == "80.00 80.00"
  })
}

test "a price rise is at risk until it's approved, and isn't counted again as it's ordered or billed" {
  with_plan_for_2020(() => {
    save("invoices", [1, 2, 3].map(month => billed_on("2020-0{month}-15", "100")))
    save("forecasts", [made_on("2020-03-20", "F-1", "120").for_months(2020, 7, 12)])
    expect_totals("2020-03-19", "forecast label", "1200.00 on_track")
    expect_totals(
      "2020-03-20",
      "outlook remaining_forecast forecast forecast_headroom label",
      "1200.00 1020.00 1320.00 -120.00 at_risk",
    )

    save("orders", [order("PO-1", "240").for_months(2020, 7, 9).named("ordered_on", "2020-03-21")])
    save("invoices", [billed_on("2020-03-22", "100").named("order", "PO-1")])
    expect_totals(
      "2020-03-22",
      "spent committed remaining_plan outlook remaining_forecast forecast label",
      "400.00 140.00 660.00 1200.00 780.00 1320.00 at_risk",
    )
    expect by_month("2020-03-22", "remaining_plan", 7, 9) == "0.00 0.00 60.00"
    expect by_month("2020-03-22", "remaining_forecast", 7, 9) == "0.00 0.00 120.00"

    raise = revision("R-1", "120").named("month", "2020-12").named("approved_on", "2020-03-25")
    save("revisions", [raise])
    expect by_month("2020-03-25", "expected", 12, 12) == "120.00"
    expect_totals("2020-03-25", "budget outlook forecast label", "1320.00 1320.00 1320.00 timing")
  })
}

test "a hoped-for saving doesn't hide an overrun, and a credit note gives forecast back" {
  with_plan_for_2020(() => {
    save("invoices", [billed_on("2020-01-03", "150")])
    save("forecasts", [made_on("2020-01-04", "F-1", "0").for_months(2020, 11, 12)])
    expect_totals(
      "2020-01-06",
      "outlook forecast forecast_headroom label",
      "1250.00 1050.00 150.00 overspending",
    )

    save("invoices", [
      billed_on("2020-01-07", "300").for_months(2020, 4, 6),
      billed_on("2020-01-07", "-100").for_months(2020, 6, 6),
    ])
    save("forecasts", [made_on("2020-01-07", "F-2", "120").for_months(2020, 4, 6)])
    expect_totals(
      "2020-01-07",
      "spent outlook forecast label",
      "350.00 1250.00 1110.00 overspending",
    )
    expect by_month("2020-01-07", "remaining_forecast", 4, 6) == "0.00 40.00 120.00"
  })
}

test "a month gives up its forecast when it gives up its plan" {
  with_plan_for_2020(() => {
    save("forecasts", [made_on("2020-01-20", "F-1", "130").for_months(2020, 1, 1)])
    expect_totals("2020-02-05", "outlook forecast label", "1100.00 1100.00 on_track")

    save("month-ends", [month_end("2019-12", "2020-01-10"), month_end("2020-01", "2020-02-10")])
    expect_totals("2020-02-05", "outlook forecast label", "1200.00 1230.00 at_risk")
    expect_totals("2020-02-10", "outlook forecast label", "1100.00 1100.00 on_track")
  })
}

test "a line with only a forecast is counted as at risk, and only its own managers see it" {
  with_plan_for_2020(() => {
    bo = add_manager("bo", ["sales"])
    before = bo.get("/reports/2020?as_of=2020-01-15")
    save("forecasts", [
      made_on("2020-01-02", "F-1", "0").for_months(2020, 12, 12),
      made_on("2020-01-02", "F-2", "50").for_months(2020, 6, 6).named("category", "travel"),
    ])

    travel = finance().get("/reports/2020/it/travel?as_of=2020-01-15")
    expect total_of(travel, "budget outlook forecast label") == "0.00 0.00 50.00 at_risk"
    department = finance().get("/reports/2020/it?as_of=2020-01-15")
    expect total_of(department, "outlook forecast label") == "1200.00 1150.00 on_track"
    expect department.int_at("departments.0.at_risk_lines") == 1
    expect department.int_at("departments.0.overspending_lines") == 0

    expect bo.get("/reports/2020?as_of=2020-01-15").body == before.body
    for category in ["software", "travel"] {
      expect bo.get("/reports/2020/it/{category}/forecasts").status() == 404
    }
  })
}

// ## From managers
// The departments it and hr each plan 100 a month for 2020. Ann manages it, and her account is 2.

fn with_ann(scene: fn(TestClient)) {
  with_two_departments(() => scene(add_manager("ann", ["it"])))
}

fn price_rise() -> Item { made_on("2020-01-10", "IT-1", "120").for_months(2020, 7, 12) }

fn for_june(department: Str, reference: Str, per_month: Str) -> Item {
  made_on("2020-01-10", reference, per_month).for_months(2020, 6, 6).named("department", department)
}

fn forecast_count(department: Str) -> Int {
  finance().get("/reports/2020/{department}/software/forecasts").int_at("items.size")
}

test "a manager's forecast counts from its day, for them and for finance" {
  with_ann(ann => {
    expect load("forecasts", [price_rise()], ann).body == `{"added":1,"unchanged":0}`
    for reader in [ann, finance()] {
      expect total_of(reader.get("{software}?as_of=2020-01-15"), "outlook forecast label")
        == "1200.00 1320.00 at_risk"
      expect reader.get("{software}/forecasts?as_of=2020-01-15").text_at("items.0.reference")
        == "IT-1"
      expect total_of(reader.get("{software}?as_of=2020-01-09"), "forecast label")
        == "1200.00 on_track"
    }

    expect total_of(finance().get("/reports/2020?as_of=2020-01-15"), "forecast") == "2520.00"
  })
}

test "a manager's forecast is loaded once, and is checked as finance's is" {
  with_ann(ann => {
    save("forecasts", [price_rise()], ann)
    for sender in [ann, finance()] { expect is_unchanged("forecasts", [price_rise()], sender) }

    expect differs(load("forecasts", [price_rise().set("per_month", "121")], ann))

    new = for_june("it", "IT-2", "5")
    for bad in [
      [new.set("per_month", "-1")],
      [new.named("category", "rent")],
      [new.for_months(2020, 6, 5)],
    ] {
      refused = load("forecasts", bad, ann)
      expect refused.status() == 400 and refused.body == load("forecasts", bad).body
    }

    expect listed("2020-01-15") == "IT-1"
  })
}

test "neither a manager's forecast nor finance's outranks the other" {
  with_ann(ann => {
    save("forecasts", [for_june("it", "IT-2", "150")])
    earlier = for_june("it", "IT-4", "200").named("made_on", "2020-01-05")
    save("forecasts", [for_june("it", "IT-3", "80"), earlier], ann)
    expect june_and_year("2020-01-05") == "200.00 1300.00"
    expect june_and_year("2020-01-15") == "80.00 1180.00"

    save("forecasts", [for_june("it", "IT-5", "130")])
    expect june_and_year("2020-01-15") == "130.00 1230.00"
  })
}

fn june_and_year(day: Str) -> Text {
  line = finance().get("{software}?as_of={day}")
  line.json_at("months.5.expected") + " " + total_of(line, "forecast")
}

test "a manager's load may cover several departments, if all of them are theirs" {
  with_ann(ann => {
    both = [price_rise(), for_june("hr", "HR-1", "50")]
    refused = load("forecasts", both, ann)
    expect refusal(refused) == "403 items[1]"
    expect forecast_count("it") == 0 and forecast_count("hr") == 0

    expect finance().put("/departments/hr/managers/2", "").status() == 204
    save("forecasts", both, ann)
    expect total_of(ann.get("/reports/2020?as_of=2020-01-15"), "forecast") == "2470.00"
  })
}

test "the first item for another department is refused, whatever the earlier ones would get" {
  with_ann(ann => {
    save("forecasts", [price_rise()], ann)
    first = each(price_rise().named("category", "rent"), price_rise().set("per_month", "1"))
    for other in ["hr", "legal"] {
      items = [first, first, for_june(other, "X-1", "5"), for_june("sales", "X-2", "5")]
      expect refusal(load("forecasts", items, ann)) == "403 items[2]"
    }
  })
}

test "a manager who loses a department can't forecast for it, and what they loaded still counts" {
  with_ann(ann => {
    save("forecasts", [price_rise()], ann)
    next = for_june("it", "IT-2", "5")
    expect finance().delete("/departments/it/managers/2").status() == 204
    for item in [next, price_rise()] { expect load("forecasts", [item], ann).status() == 403 }
    expect total_of(finance().get("{software}?as_of=2020-01-15"), "forecast") == "1320.00"

    expect finance().put("/departments/it/managers/2", "").status() == 204
    expect finance().delete("/accounts/2/token").status() == 204
    expect load("forecasts", [next], ann).status() == 401
  })
}

test "a repeat under its idempotency key gets the first reply, until its token is revoked" {
  with_ann(ann => {
    repeating = ann.with_header("idempotency-key", "the price rise")
    save("forecasts", [price_rise()], repeating)
    expect finance().delete("/departments/it/managers/2").status() == 204

    repeated = load("forecasts", [price_rise()], repeating)
    expect repeated.status() == 200 and repeated.int_at("added") == 1
    expect forecast_count("it") == 1
    expect load("forecasts", [price_rise()], ann).status() == 403

    expect finance().delete("/accounts/2/token").status() == 204
    expect load("forecasts", [price_rise()], repeating).status() == 401
  })
}

test "a manager can't forecast an overrun away, or load anything else" {
  with_ann(ann => {
    save("invoices", [billed_on("2020-01-03", "150")])
    save("forecasts", [made_on("2020-01-04", "IT-1", "0").for_months(2020, 11, 12)], ann)
    expect total_of(ann.get("{software}?as_of=2020-01-06"), "budget outlook forecast label")
      == "1200.00 1250.00 1050.00 overspending"

    save("orders", [order("PO-1", "100")])
    for (kind, item) in [
      ("plans", plan("1200")),
      ("revisions", revision("R-1", "5")),
      ("orders", order("PO-2", "100")),
      ("invoices", invoice("A-1", "5")),
      ("closings", closing("PO-1", "2027-02-20")),
      ("month-ends", month_end("2020-01", "2020-02-10")),
    ] {
      expect load(kind, [item], ann).status() == 403
      save(kind, [item])
    }
  })
}

test "when several send one reference at once, each department gets it once" {
  with_ann(ann => {
    senders = [(ann, "it"), (add_manager("bo", ["hr"]), "hr"), (add_manager("cy", ["it"]), "it")]
    added = tasks.map(senders, ((sender, department)) => {
      load("forecasts", [for_june(department, "F-1", "5")], sender).int_at("added")
    })

    expect added[1] == 1 and added[0] + added[2] == 1

    statuses = tasks.map(["it", "hr"], department => {
      load("forecasts", [for_june(department[..], "F-2", "5")]).status()
    })

    expect statuses == [200, 200]
    expect forecast_count("it") == 2 and forecast_count("hr") == 2
  })
}

test "a load that races the loss of its department or its token comes first, or is refused" {
  with_ann(_ => {
    (path, status) = each(("/departments/it/managers/2", 403), ("/accounts/2/token", 401))
    for round in 0..8 {  // Either call may win, so this tries several times.
      expect finance().put("/departments/it/managers/2", "").status() == 204
      (ann, before) = (with_new_token("ann", 2), forecast_count("it"))
      (reply, after) = tasks.all(
        () => load("forecasts", [for_june("it", "F-{round}", "5")], ann),
        () => {
          expect finance().delete(path).status() == 204
          forecast_count("it")
        },
      )

      // Nothing turns up once finance has seen the books without it.
      expect forecast_count("it") == after
      expect (reply.status(), after) == (200, before + 1)
        or (reply.status(), after) == (status, before)
    }
  })
}

// ## A reference belongs to its department

fn for_july(department: Str, reference: Str, per_month: Str) -> Item {
  for_june(department, reference, per_month).for_months(2020, 7, 7)
}

test "a manager's reference doesn't block finance's load for another department" {
  with_ann(ann => {
    (ours, theirs) = (for_july("it", "Q3", "120"), for_july("hr", "Q3", "150"))
    save("forecasts", [ours], ann)
    save("forecasts", [theirs])
    for (department, expected) in [("it", "1220.00"), ("hr", "1250.00")] {
      report = finance().get("/reports/2020/{department}?as_of=2020-01-15")
      expect total_of(report, "forecast") == expected
    }

    expect is_unchanged("forecasts", [ours, theirs])
    expect differs(load("forecasts", [theirs.set("per_month", "151")]))

    save("forecasts", [for_july("it", "Q4", "5"), for_july("hr", "Q4", "5")])
    twice = load("forecasts", [for_july("hr", "Q5", "5"), for_july("hr", "Q5", "5")])
    expect refusal(twice) == "400 items[1]"
  })
}

// Each department's forecasts are a map of their own here, so none can get in another's way.
test "whoever sends it, an item is compared with its own department's forecasts alone" (seed: u32) {
  set_time_limit(2m)
  with_ann(ann => {
    senders: List<(TestClient, List<Text>)> = [
      (ann, ["it"]),
      (add_manager("bo", ["hr", "it"]), ["hr", "it"]),
      (finance(), ["hr", "it", "sales"]),
    ]

    var rng = random.new(seed), amounts = Map<Text, Map<Int, Int>>()
    for _ in 0..25 {
      (sender, theirs) = senders[rng.below(senders.size)]
      drawn = List.filled_by(1 + rng.below(3), _ => {
        (theirs[rng.below(theirs.size)], Int(rng.below(5)), Int(rng.below(5) / 4))
      })

      var after = amounts, added = 0, first_fault: Text? = none
      for at, (department, reference, amount) in drawn {
        edit own = after.get_or_insert(department, Map())
        if not own.has(reference) { added += 1 }
        if drawn[..at].any(other => (other.0, other.1) == (department, reference)) {
          first_fault = first_fault else "400 items[{at}]"
        } else if own.get_or_insert(reference, amount) != amount {
          first_fault = first_fault else "409 items[{at}]"
        }
      }

      items = drawn.map(item => for_july(item.0, "Q{item.1}", "{item.2}"))
      reply = load("forecasts", items, sender)
      if first_fault is some(expected) {
        expect refusal(reply) == expected
      } else {
        expect reply.status() == 200 and reply.int_at("added") == added
        amounts = after
      }
    }

    for department, own in amounts { expect forecast_count(department) == own.size }
  })
}

// Reads the references of a line's forecasts, one page for each.
fn paged_references(department: Str) -> Text {
  var references = List<Text>(), after = ""
  loop {
    page = finance().get("/reports/2020/{department}/software/forecasts?limit=1&after={after}")
    references.push(page.text_at("items.0.reference"))
    after = json.parse(page.body).at("next").opt_text() else return references.join(" ")
  }
}

test "each department's forecasts are paged in its own order, though they share references" {
  with_two_departments(() => {
    save("forecasts", ["Q1", "Q2", "Q3"].map(reference => for_july("it", reference, "5")))
    save("forecasts", ["Q3", "Q2", "Q1"].map(reference => for_july("hr", reference, "5")))
    expect paged_references("it") == "Q1 Q2 Q3"
    expect paged_references("hr") == "Q3 Q2 Q1"
  })
}
