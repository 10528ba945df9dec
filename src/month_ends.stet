// A month-end closes its month and every earlier one, in all departments, from its day on.
import json { Json }
import sql { Row }
import time { Date, YearMonth }
import server/db { Tx }
import server/http
import server/verbs { Verbs }
import ./access { Bearer, Finance }
import ./loads { Keyed, Load, Loaded }
import ./names { Day }

pub fn add_routes(edit router: http.Router<Bearer>) {
  router.with(loads.limits(), group => group.change("POST /month-ends", load_month_ends))
}

data MonthEnd is Json, Row { month: YearMonth, closed_on: Day }

fn MonthEnd.key(self) -> Text { "{@month}" }

fn MonthEnd.checked(self, index: Int, today: Date) -> Keyed<Text, MonthEnd> {
  claim succeeds == (@month.last_day() <= @closed_on <= today)

  if @closed_on < @month.last_day() or @closed_on > today {
    fail loads.bad_item(index, "needs a closed_on from its month's last day to today in UTC")
  }

  Keyed { key: @key(), document: self }
}

fn load_month_ends(finance: Finance, edit tx: Tx, load: Load<MonthEnd>) -> Loaded {
  month_ends = access.all_month_ends(finance)
  keys = load.items.map(item => item.key())
  found = tx.all<MonthEnd>("select * from {month_ends} where month = any({keys})")
  stored = Map.of(found, end => (end.key(), end))

  today = time.date(Clock.now())
  var sent = List<Keyed<Text, MonthEnd>>()
  for index, item in load.items {
    if not stored.has(item.key()) {
      loads.check_years(index, today, [
        ("month", item.month.year),
        ("closed_on", item.closed_on.year),
      ])
    }

    sent.push(item.checked(index, today))
  }

  added = loads.new_among(sent, stored)
  _ = tx.insert_all(month_ends, added.map(new => new.document))
  Loaded(sent.size, added.size)
}
