// What finance or a manager expects some months of a line to cost in all, whatever their budget is.
import error
import json { Json }
import sql { Row }
import time { Date, YearMonth }
import server/db { Tx }
import server/http
import server/verbs { Verbs }
import ./access { Bearer, Forecaster, Forecasts }
import ./directory { Filing }
import ./loads { Keyed, Load, Loaded }
import ./money { PlanAmount }
import ./names { Code, Day, Description, Identifier }

pub fn add_routes(edit router: http.Router<Bearer>) {
  router.with(loads.limits(), group => group.change("POST /forecasts", load_forecasts))
}

data NewForecast is Json {
  reference: Identifier,
  department: Code,
  category: Code,
  first_month: YearMonth,
  last_month: YearMonth?,
  per_month: PlanAmount,
  made_on: Day,
  description: Description = "",
}

pub data Forecast is Json, Row {
  reference: Text,
  department: Text,
  category: Text,
  first_month: YearMonth,
  last_month: YearMonth,
  per_month: PlanAmount,
  made_on: Day,
  description: Text,
}

// Stored forecasts that a load names. Several departments may have one reference, so each forecast
// is under its `filed_key`.
type Known {
  by_filed_key: Map<Text, Forecast> = Map(),
  one_with_key: Map<Text, Text> = Map(),  // For each reference's key, a filed key that has it
}

// No reference's key has a line break, so this is never taken for one.
fn filed_key(department: Str, key: Str) -> Text { "{department}\n{key}" }

// Every department may have the same references, so of those that no item is for, one is enough.
fn Known.read(edit tx: Tx, visible: sql.Rows<Forecasts>, items: [NewForecast]) -> Known {
  departments = items.map(item => item.department)
  keys = items.map(item => names.key(item.reference))

  var known = Known {}
  for row in tx.all<Keyed<Forecast>>("""
    select distinct on (key, sent_for) * from (
      select *, case
        when (department, key) in (select * from unnest({departments}::text[], {keys}::text[]))
        then department end as sent_for
      from {visible} where key = any({keys})
    ) as found
    order by key, sent_for, department
    """) {
    filed = filed_key(row.document.department, row.key)
    known.by_filed_key[filed] = row.document
    known.one_with_key[row.key] = filed
  }

  known
}

// Returns the filed key of the stored forecast with this reference, preferring the department's
// own, or else the key for a new one.
fn Known.key_for(self, department: Str, reference: Str) -> Text {
  key = names.key(reference)
  own = filed_key(department, key)
  if @by_filed_key.has(own) { own } else { @one_with_key.get(key) else key }
}

fn NewForecast.checked(
  self,
  index: Int,
  today: Date,
  filing: Filing,
  known: Known,
) -> Keyed<Forecast> {
  key = known.key_for(@department, @reference)
  if not known.by_filed_key.has(key) {
    loads.check_years(index, today, [
      ("first_month", @first_month.year),
      ("last_month", @last_month?.year),
      ("made_on", @made_on.year),
    ])
  }

  filing.check(index, @department, @category)
  last_month = @last_month else @first_month
  loads.check_months(index, @first_month, last_month)

  forecast = Forecast {
    reference: @reference,
    department: @department,
    category: @category,
    first_month: @first_month,
    last_month,
    per_month: @per_month,
    made_on: @made_on,
    description: @description,
  }

  Keyed { key, document: forecast }
}

fn check_departments(sender: Forecaster, items: [NewForecast]) {
  claim fails == items.any(item => sender.is_forbidden(item.department))

  if items.find_where(item => sender.is_forbidden(item.department)) is some(index) {
    fail loads.about(index, error.forbidden("is for a department that you don't manage"))
  }
}

fn load_forecasts(sender: Forecaster, edit tx: Tx, load: Load<NewForecast>) -> Loaded {
  // No forecast is saved for someone else's department.
  claim before Tx.insert_all<Forecasts, sql.Everyone, Keyed<Forecast>>(_, _, saved, _) {
    every row in saved { not sender.is_forbidden(row.document.department) }
  }

  check_departments(sender, load.items)
  filing = Filing.within(sender.viewer.departments(), edit tx)
  forecasts = sender.forecasts()
  known = Known.read(edit tx, forecasts.read_only(), load.items)

  today = time.date(Clock.now())
  var sent = List<Keyed<Forecast>>()
  for index, item in load.items { sent.push(item.checked(index, today, filing, known)) }

  added = loads.new_among(sent, known.by_filed_key)

  // Ids break ties, so loads take turns from here to their commits. Two at once would mix their
  // ids.
  tx.execute("select pg_advisory_xact_lock(hashtext(current_schema() || '.forecast'))")
  _ = tx.insert_all(forecasts, added)
  Loaded(sent.size, added.size)
}
