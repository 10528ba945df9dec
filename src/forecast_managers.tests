// Forecasts that managers load. revocations.tests has what happens once they lose that access.
import keys
import server/scenarios
import ./forecast_helpers {
  billed_on, for_june, forecast_count, listed, made_on, price_rise, software, with_ann,
}
import ./harness { differs, finance, is_unchanged, load, refusal, save, test_keys, total_of }

with scenarios, Keys, keys.KeyChecks = test_keys()

test "a manager's forecast counts from its day, for them and for finance" {
  with_ann(ann => {
    expect load("forecasts", [price_rise()], ann).body == `{"added":1,"unchanged":0}`
    for reader in [ann, finance()] {
      expect total_of(reader.get("{software}?as_of=2020-01-15"), "outlook forecast label")
        == "1200.00 1320.00 at_risk"
      expect reader.get("{software}/forecasts?as_of=2020-01-15").text_at("items.0.reference")
        == "IT-1"
      expect total_of(reader.get("{software}?as_of=2020-01-09"), "forecast label")
        == "1200.00 on_track"
    }

    expect total_of(finance().get("/reports/2020?as_of=2020-01-15"), "forecast") == "2520.00"
  })
}

test "a manager's forecast is loaded once, and is checked as finance's is" {
  with_ann(ann => {
    save("forecasts", [price_rise()], ann)
    for sender in [ann, finance()] { expect is_unchanged("forecasts", [price_rise()], sender) }

    expect differs(load("forecasts", [price_rise().set("per_month", "121")], ann))

    new = for_june("it", "IT-2", "5")
    for bad in [
      [new.set("per_month", "-1")],
      [new.named("category", "rent")],
      [new.for_months(2020, 6, 5)],
    ] {
      refused = load("forecasts", bad, ann)
      expect refused.status() == 400 and refused.body == load("forecasts", bad).body
    }

    expect listed("2020-01-15") == "IT-1"
  })
}

test "neither a manager's forecast nor finance's outranks the other" {
  with_ann(ann => {
    save("forecasts", [for_june("it", "IT-2", "150")])
    earlier = for_june("it", "IT-4", "200").named("made_on", "2020-01-05")
    save("forecasts", [for_june("it", "IT-3", "80"), earlier], ann)
    expect june_and_year("2020-01-05") == "200.00 1300.00"
    expect june_and_year("2020-01-15") == "80.00 1180.00"

    save("forecasts", [for_june("it", "IT-5", "130")])
    expect june_and_year("2020-01-15") == "130.00 1230.00"
  })
}

fn june_and_year(day: Str) -> Text {
  line = finance().get("{software}?as_of={day}")
  line.json_at("months.5.expected") + " " + total_of(line, "forecast")
}

test "a manager's load may cover several departments, if all of them are theirs" {
  with_ann(ann => {
    both = [price_rise(), for_june("hr", "HR-1", "50")]
    refused = load("forecasts", both, ann)
    expect refusal(refused) == "403 items[1]"
    expect forecast_count("it") == 0 and forecast_count("hr") == 0

    expect finance().put("/departments/hr/managers/2", "").status() == 204
    save("forecasts", both, ann)
    expect total_of(ann.get("/reports/2020?as_of=2020-01-15"), "forecast") == "2470.00"
  })
}

test "the first item for another department is refused, whatever the earlier ones would get" {
  with_ann(ann => {
    save("forecasts", [price_rise()], ann)
    first = each(price_rise().named("category", "rent"), price_rise().set("per_month", "1"))
    for other in ["hr", "legal"] {
      items = [first, first, for_june(other, "X-1", "5"), for_june("sales", "X-2", "5")]
      expect refusal(load("forecasts", items, ann)) == "403 items[2]"
    }
  })
}

test "a manager can't forecast an overrun away" {
  with_ann(ann => {
    save("invoices", [billed_on("2020-01-03", "150")])
    save("forecasts", [made_on("2020-01-04", "IT-1", "0").for_months(2020, 11, 12)], ann)
    expect total_of(ann.get("{software}?as_of=2020-01-06"), "budget outlook forecast label")
      == "1200.00 1250.00 1050.00 overspending"
  })
}
