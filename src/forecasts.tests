import keys
import tasks
import server/scenarios
import ./harness {
  Item, add_manager, finance, forecast, load, revision, save, test_keys, with_plan_for_2020,
  with_server,
}

with scenarios, Keys, keys.KeyChecks = test_keys()

test "a forecast is loaded once, and is known by its reference among forecasts" {
  with_server(() => {
    save("revisions", [revision("F 1", "5")])
    save("forecasts", [forecast("F 1", "150")])
    expect load("forecasts", [forecast("F 1", "150").named("last_month", "2027-06")]).body
      == `{"added":0,"unchanged":1}`

    for other in [forecast("F 1", "151"), forecast(" f\u{a0}\u{200b} 1", "150")] {
      refused = load("forecasts", [forecast("F 2", "0"), other])
      expect refused.status() == 409 and refused.text_at("code") == "differs"
    }

    expect load("forecasts", [forecast("F 2", "1"), forecast("f  2", "1")]).text_at("field")
      == "items[1]"
    expect finance().get("/reports/2027/it/software/forecasts").json_at("items")
      == `[{"reference":"F 1","department":"it","category":"software","first_month":"2027-06",`
        + `"last_month":"2027-06","per_month":150.00,"made_on":"2027-02-01","description":""}]`
  })
}

test "a forecast isn't negative, is for months of one year, and comes from finance" {
  with_server(() => {
    for bad in [
      forecast("F-1", "-1"),
      forecast("F-1", "5").named("first_month", "2020-12").named("last_month", "2021-01"),
      forecast("F-1", "5").named("last_month", "2027-05"),
      forecast("F-1", "5").without("first_month"),
      forecast("F-1", "5").named("department", "legal"),
      forecast("\u{200b}", "5"),
    ] {
      expect load("forecasts", [bad]).status() == 400
    }

    expect load("forecasts", [forecast("F-1", "5")], add_manager("ann", ["it"])).status() == 403
    save("forecasts", [forecast("F-1", "0")])
  })
}

test "of several loads of one forecast at once, one adds it" {
  with_server(() => {
    added = tasks.map_index(4, _ => load("forecasts", [forecast("F-1", "10")]).int_at("added"))
    expect added.sorted() == [0, 0, 0, 1]
  })
}

// ## In the reports
// Each test has a line that plans 100 a month for 2020.

const software: Str = "/reports/2020/it/software"

fn Item.for_months(self, first: Int, last: Int) -> Item {
  @named("first_month", "2020-{first.zero_pad(2)}").named("last_month", "2020-{last.zero_pad(2)}")
}

fn made_on(day: Str, reference: Str, per_month: Str) -> Item {
  forecast(reference, per_month).named("made_on", day)
}

fn by_month(day: Str, field: Str, first: Int, last: Int) -> Text {
  line = finance().get("{software}?as_of={day}")
  List.filled_by(last - first + 1, at => line.json_at("months.{first - 1 + at}.{field}")).join(" ")
}

fn listed(day: Str) -> Text {
  page = finance().get("{software}/forecasts?as_of={day}")
  List.filled_by(page.int_at("items.size"), at => page.text_at("items.{at}.reference")).join(" ")
}

test "a month goes by its latest forecast, and on a tie by the one that was loaded later" {
  with_plan_for_2020(() => {
    first = made_on("2020-01-10", "F-1", "150").for_months(4, 9)
    save("forecasts", [first, made_on("2020-01-10", "F-2", "80").for_months(6, 6)])
    save("forecasts", [made_on("2020-01-05", "F-3", "200").for_months(6, 7)])
    expect load("forecasts", [first]).int_at("unchanged") == 1

    expect by_month("2020-01-05", "expected", 5, 8) == "100.00 200.00 200.00 100.00"
    expect listed("2020-01-05") == "F-3"
    expect by_month("2020-01-10", "expected", 5, 8) == "150.00 80.00 150.00 150.00"
    expect listed("2020-01-10") == "F-1 F-2 F-3"

    // A tie doesn't go by the reference, the amount or the months.
    save("forecasts", [made_on("2020-01-10", "A-1", "90").for_months(1, 12)])
    expect by_month("2020-01-10", "expected", 5, 8) == "90.00 90.00 90.00 90.00"
  })
}
