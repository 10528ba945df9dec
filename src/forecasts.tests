// Loading a forecast. The files forecast_*.tests have the other rules for them.
import keys
import tasks
import server/scenarios
import ./harness {
  add_manager, differs, finance, forecast, is_unchanged, load, refusal, revision, save, test_keys,
  with_server,
}

with scenarios, Keys, keys.KeyChecks = test_keys()

test "a forecast is loaded once, and is known by its reference among forecasts" {
  with_server(() => {
    save("revisions", [revision("F 1", "5")])
    save("forecasts", [forecast("F 1", "150")])
    expect is_unchanged("forecasts", [forecast("F 1", "150").named("last_month", "2027-06")])

    for other in [forecast("F 1", "151"), forecast(" f\u{a0}\u{200b} 1", "150")] {
      expect differs(load("forecasts", [forecast("F 2", "0"), other]))
    }

    expect refusal(load("forecasts", [forecast("F 2", "1"), forecast("f  2", "1")]))
      == "400 items[1]"
    expect finance().get("/reports/2027/it/software/forecasts").json_at("items")
      == `[{"reference":"F 1","department":"it","category":"software","first_month":"2027-06",`
        + `"last_month":"2027-06","per_month":150.00,"made_on":"2027-02-01","description":""}]`
  })
}

test "a forecast isn't negative, is for months of one year, and isn't from another department's manager" {
  with_server(() => {
    for bad in [
      forecast("F-1", "-1"),
      forecast("F-1", "5").named("first_month", "2020-12").named("last_month", "2021-01"),
      forecast("F-1", "5").named("last_month", "2027-05"),
      forecast("F-1", "5").without("first_month"),
      forecast("F-1", "5").named("department", "legal"),
      forecast("\u{200b}", "5"),
    ] {
      expect load("forecasts", [bad]).status() == 400
    }

    expect load("forecasts", [forecast("F-1", "5")], add_manager("bo", ["sales"])).status() == 403
    save("forecasts", [forecast("F-1", "0")])
  })
}

test "of several loads of one forecast at once, one adds it" {
  with_server(() => {
    added = tasks.map_index(4, _ => load("forecasts", [forecast("F-1", "10")]).int_at("added"))
    expect added.sorted() == [0, 0, 0, 1]
  })
}
