// A month-end closes its month and every earlier one, in all departments, from its day on.
import json { Json }
import sql { Row }
import time { Date, Year, YearMonth }
import server/db { Tx }
import server/http
import server/verbs { Verbs }
import ./access { Bearer, Finance }
import ./loads { Dated, Keyed, Load, Loaded }
import ./names { Day }

pub fn add_routes(edit router: http.Router<Bearer>) {
  router.with(loads.limits(), group => group.change("POST /month-ends", load_month_ends))
}

data MonthEnd is Json, Row { month: YearMonth, closed_on: Day }

MonthEnd is Dated {
  fn years(self) -> List<(Str, Year?)> { [("month", @month.year), ("closed_on", @closed_on.year)] }
}

fn MonthEnd.checked(self, index: Int, today: Date) -> MonthEnd {
  claim succeeds == (@month.last_day() <= @closed_on <= today)

  if @closed_on < @month.last_day() or @closed_on > today {
    fail loads.bad_item(index, "needs a closed_on from its month's last day to today in UTC")
  }

  self
}

fn load_month_ends(finance: Finance, edit tx: Tx, load: Load<MonthEnd>) -> Loaded {
  month_ends = access.all_month_ends(finance)
  months = load.items.map(item => item.month)
  found = tx.all<MonthEnd>("select * from {month_ends} where month = any({months})")
  stored = Map.of(found, end => (end.month, end))
  added = loads.new_documents(
    load.items,
    stored,
    (item, _) => item.month,
    (item, context) => item.checked(context.index, context.today),
  )

  _ = tx.insert_all(month_ends, added.map(new => new.document))
  Loaded(load.items.size, added.size)
}
