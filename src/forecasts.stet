// What finance or a manager expects some months of a line to cost in all, whatever their budget is.
import error
import json { Json }
import sql { Row }
import time { Date, YearMonth }
import server/db { Tx }
import server/http
import server/verbs { Verbs }
import ./access { Bearer, Forecaster, Forecasts, Viewer }
import ./directory { Filing }
import ./loads { Keyed, Load, Loaded }
import ./money { PlanAmount }
import ./names { Code, Day, Description, Identifier, Identity }
import ./stored { Identified, Stored }

pub fn add_routes(edit router: http.Router<Bearer>) {
  router.with(loads.limits(), group => group.change("POST /forecasts", load_forecasts))
}

data NewForecast is Json {
  reference: Identifier,
  department: Code,
  category: Code,
  first_month: YearMonth,
  last_month: YearMonth?,
  per_month: PlanAmount,
  made_on: Day,
  description: Description = "",
}

pub data Forecast is Json, Row {
  reference: Text,
  department: Text,
  category: Text,
  first_month: YearMonth,
  last_month: YearMonth,
  per_month: PlanAmount,
  made_on: Day,
  description: Text,
}

// A reference belongs to its department, so a load compares forecasts by both. No code has a slash.
fn filed_key(department: Str, key: Str) -> Text { "{department}/{key}" }

fn filed_name(department: Str, reference: Str) -> Identity {
  name = Identity(reference)
  Identity {
    key: filed_key(department, name.key),
    dotted_key: filed_key(department, name.dotted_key),
    spaced_key: filed_key(department, name.spaced_key),
  }
}

pub Forecast is Identified {
  fn identity(self) -> Identity { filed_name(@department, @reference) }
}

// Returns the stored forecasts that these items name, each under its `filed_key`. Every department
// may have the same references, so this reads each in its item's department alone.
fn find(viewer: Viewer, edit tx: Tx, items: [NewForecast]) -> Stored<Forecast> {
  var departments = List<Text>(), keys = List<Text>()
  for item in items {
    name = Identity(item.reference)
    for key in Set.of([name.key, name.dotted_key]) {
      departments.push(item.department)
      keys.push(key)
    }
  }

  var rows = tx.all<Keyed<Forecast>>("""
    with sent (department, key) as (select * from unnest({departments}::text[], {keys}::text[]))
    select * from {viewer.forecasts()}
    where (department, key) in (
      select department, key from sent
      union all
      select department, stored_key from sent join {viewer.earlier_forecast_keys()} using (key))
    """)

  for edit row in rows { row.key = filed_key(row.document.department, row.key) }
  Stored(rows)
}

fn NewForecast.checked(
  self,
  index: Int,
  today: Date,
  filing: Filing,
  known: Stored<Forecast>,
) -> Keyed<Forecast> {
  key = known.key_for(filed_name(@department, @reference))
  if not known.by_key.has(key) {
    loads.check_years(index, today, [
      ("first_month", @first_month.year),
      ("last_month", @last_month?.year),
      ("made_on", @made_on.year),
    ])
  }

  filing.check(index, @department, @category)
  last_month = @last_month else @first_month
  loads.check_months(index, @first_month, last_month)

  forecast = Forecast {
    reference: @reference,
    department: @department,
    category: @category,
    first_month: @first_month,
    last_month,
    per_month: @per_month,
    made_on: @made_on,
    description: @description,
  }

  Keyed { key, document: forecast }
}

fn check_departments(sender: Forecaster, items: [NewForecast]) {
  claim fails == items.any(item => sender.is_forbidden(item.department))

  if items.find_where(item => sender.is_forbidden(item.department)) is some(index) {
    fail loads.about(index, error.forbidden("is for a department that you don't manage"))
  }
}

fn load_forecasts(sender: Forecaster, edit tx: Tx, load: Load<NewForecast>) -> Loaded {
  // No forecast is saved for someone else's department.
  claim before Tx.insert_all<Forecasts, sql.Everyone, Keyed<Forecast>>(_, _, saved, _) {
    every row in saved { not sender.is_forbidden(row.document.department) }
  }

  check_departments(sender, load.items)
  filing = Filing.within(sender.viewer.departments(), edit tx)
  known = find(sender.viewer, edit tx, load.items)

  today = time.date(Clock.now())
  var sent = List<Keyed<Forecast>>()
  for index, item in load.items { sent.push(item.checked(index, today, filing, known)) }

  // The table has a column for the department, so a stored key is the reference's alone.
  var added = loads.new_among(sent, known.by_key)
  for edit new in added { new.key = names.key(new.document.reference) }

  // Ids break ties, so loads take turns from here to their commits. Two at once would mix their
  // ids.
  tx.execute("select pg_advisory_xact_lock(hashtext(current_schema() || '.forecast'))")
  _ = tx.insert_all(sender.forecasts(), added)
  Loaded(sent.size, added.size)
}
