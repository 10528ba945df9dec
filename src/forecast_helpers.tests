// What the tests of forecasts share. All of it is in 2020.
import server/scenarios { TestClient }
import ./harness { Item, add_manager, finance, forecast, invoice, with_two_departments }

pub const software: Str = "/reports/2020/it/software"

pub fn made_on(day: Str, reference: Str, per_month: Str) -> Item {
  forecast(reference, per_month).named("made_on", day)
}

pub fn billed_on(day: Str, amount: Str) -> Item {
  invoice("{day} {amount}", amount).named("invoiced_on", day)
}

pub fn for_june(department: Str, reference: Str, per_month: Str) -> Item {
  made_on("2020-01-10", reference, per_month).for_months(2020, 6, 6).named("department", department)
}

pub fn price_rise() -> Item { made_on("2020-01-10", "IT-1", "120").for_months(2020, 7, 12) }

// The departments it and hr each plan 100 a month for 2020. Ann manages it, and her account is 2.
pub fn with_ann(scene: fn(TestClient)) {
  with_two_departments(() => scene(add_manager("ann", ["it"])))
}

// Returns the references of it/software's forecasts that count by that day.
pub fn listed(day: Str) -> Text {
  page = finance().get("{software}/forecasts?as_of={day}")
  List.filled_by(page.int_at("items.size"), at => page.text_at("items.{at}.reference")).join(" ")
}

pub fn forecast_count(department: Str) -> Int {
  finance().get("/reports/2020/{department}/software/forecasts").int_at("items.size")
}
