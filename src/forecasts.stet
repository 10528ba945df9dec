// What finance expects some months of a line to cost in all, whatever their budget is.
import json { Json }
import sql { Row }
import time { YearMonth }
import server/db { Tx }
import server/http
import server/verbs { Verbs }
import ./access { Bearer, Finance }
import ./directory { Filing }
import ./loads { Keyed, Load, Loaded }
import ./money { PlanAmount }
import ./names { Code, Day, Description, Identifier, Identity }
import ./stored { Identified, Stored }

pub fn add_routes(edit router: http.Router<Bearer>) {
  router.with(loads.limits(), group => group.change("POST /forecasts", load_forecasts))
}

data NewForecast is Json {
  reference: Identifier,
  department: Code,
  category: Code,
  first_month: YearMonth,
  last_month: YearMonth?,
  per_month: PlanAmount,
  made_on: Day,
  description: Description = "",
}

pub data Forecast is Json, Row {
  reference: Text,
  department: Text,
  category: Text,
  first_month: YearMonth,
  last_month: YearMonth,
  per_month: PlanAmount,
  made_on: Day,
  description: Text,
}

pub Forecast is Identified {
  fn identity(self) -> Identity { Identity(@reference) }
}

fn NewForecast.checked(
  self,
  index: Int,
  filing: Filing,
  known: Stored<Forecast>,
) -> Keyed<Forecast> {
  filing.check(index, @department, @category)
  last_month = @last_month else @first_month
  loads.check_months(index, @first_month, last_month)

  forecast = Forecast {
    reference: @reference,
    department: @department,
    category: @category,
    first_month: @first_month,
    last_month,
    per_month: @per_month,
    made_on: @made_on,
    description: @description,
  }

  Keyed { key: known.key_for(forecast.identity()), document: forecast }
}

fn load_forecasts(finance: Finance, edit tx: Tx, load: Load<NewForecast>) -> Loaded {
  filing = Filing.read(finance, edit tx)
  forecasts = access.all_forecasts(finance)
  wanted = load.items.map(item => Identity(item.reference))
  known = stored.read<Forecast, access.Forecasts>(finance, edit tx, forecasts, wanted)

  var sent = List<Keyed<Forecast>>()
  for index, item in load.items { sent.push(item.checked(index, filing, known)) }

  added = loads.new_among(sent, known.by_key)

  // Ids break ties, so loads take turns from here to their commits. Two at once would mix their
  // ids.
  tx.execute("select pg_advisory_xact_lock(hashtext(current_schema() || '.forecast'))")
  _ = tx.insert_all(forecasts, added)
  Loaded(sent.size, added.size)
}
