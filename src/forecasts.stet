// What finance or a manager expects some months of a line to cost in all, whatever their budget is.
import error
import json { Json }
import sql { Row }
import time { Date, Year, YearMonth }
import server/db { Tx }
import server/http
import server/verbs { Verbs }
import ./access { Bearer, Forecaster, Forecasts }
import ./directory { Filing }
import ./identities { DocumentKey, Identified, Identity }
import ./loads { Dated, Keyed, Load, Loaded }
import ./lookup { KeyedRow, Stored }
import ./money { PlanAmount }
import ./names { Code, Day, Description, Identifier }

pub fn add_routes(edit router: http.Router<Bearer>) {
  router.with(loads.limits(), group => group.change("POST /forecasts", load_forecasts))
}

data NewForecast is Json {
  reference: Identifier,
  department: Code,
  category: Code,
  first_month: YearMonth,
  last_month: YearMonth?,
  per_month: PlanAmount,
  made_on: Day,
  description: Description = "",
}

pub data Forecast is Json, Row {
  reference: Text,
  department: Text,
  category: Text,
  first_month: YearMonth,
  last_month: YearMonth,
  per_month: PlanAmount,
  made_on: Day,
  description: Text,
}

pub Forecast is Identified {
  fn identity(self) -> Identity { Identity { number: @reference, department: @department } }
}

fn NewForecast.identity(self) -> Identity {
  Identity { number: @reference, department: @department }
}

NewForecast is Dated {
  fn years(self) -> List<(Str, Year?)> {
    [
      ("first_month", @first_month.year),
      ("last_month", @last_month?.year),
      ("made_on", @made_on.year),
    ]
  }
}

fn NewForecast.checked(self, index: Int, filing: Filing) -> Forecast {
  filing.check(index, @department, @category)
  last_month = @last_month else @first_month
  loads.check_months(index, @first_month, last_month)

  Forecast {
    reference: @reference,
    department: @department,
    category: @category,
    first_month: @first_month,
    last_month,
    per_month: @per_month,
    made_on: @made_on,
    description: @description,
  }
}

fn check_departments(sender: Forecaster, items: [NewForecast]) {
  claim fails == items.any(item => sender.is_forbidden(item.department))

  if items.find_where(item => sender.is_forbidden(item.department)) is some(index) {
    fail loads.about(index, error.forbidden("is for a department that you don't manage"))
  }
}

fn load_forecasts(sender: Forecaster, edit tx: Tx, load: Load<NewForecast>) -> Loaded {
  // No forecast is saved for someone else's department.
  claim before Tx.insert_all<Forecasts, sql.Everyone, KeyedRow<Forecast>>(_, _, saved, _) {
    every row in saved { not sender.is_forbidden(row.document.department) }
  }

  check_departments(sender, load.items)
  filing = Filing.within(sender.viewer.departments(), edit tx)
  wanted = load.items.map(item => item.identity())
  stored = lookup.read_forecasts<Forecast>(sender.viewer, edit tx, wanted)
  added = loads.new_documents(
    load.items,
    stored.by_key,
    (item, _) => stored.key_for(item.identity()),
    (item, context) => item.checked(context.index, filing),
  )

  // Ids break ties, so loads take turns from here to their commits. Two at once would mix their
  // ids.
  tx.execute("select pg_advisory_xact_lock(hashtext(current_schema() || '.forecast'))")
  _ = tx.insert_all(sender.forecasts(), lookup.rows(added))
  Loaded(load.items.size, added.size)
}
