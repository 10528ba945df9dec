// One line of a report: its months, and the documents that its figures add up.
import error
import format { Flat }
import json { Json }
import sql { Row }
import time { Year, YearMonth }
import server/db { Page, Tx }
import server/http
import server/verbs { Verbs }
import ./access { Bearer, Viewer }
import ./books { Books, LineKey }
import ./directory { Paging }
import ./document_pages { Numbered }
import ./figures { Figures }
import ./forecasts { Forecast }
import ./invoices { Invoice }
import ./money { Money }
import ./names { Code, Day }
import ./orders { Order }
import ./outlook { Line }
import ./reports { When }
import ./revisions { Revision }

pub fn add_routes(edit router: http.Router<Bearer>) {
  router.with(reports.limits(), group => {
    group.query("GET /reports/:year/:department/:category", show_line)
    group.query("GET /reports/:year/:department/:category/revisions", list_revisions)
    group.query("GET /reports/:year/:department/:category/orders", list_orders)
    group.query("GET /reports/:year/:department/:category/invoices", list_invoices)
    group.query("GET /reports/:year/:department/:category/forecasts", list_forecasts)
  })
}

// The books of the line that the path names, for a caller who may see it.
check OpenLine { key: LineKey, books: Books }

data LinePath { year: Year, department: Code, category: Code, when: When }

OpenLine is verbs.Caller<Bearer> {
  checks = ["current_token", "own_departments"]
  may_write = false

  fn admit(take by: http.MaybeStaff<Bearer>, path: LinePath, edit tx: Tx) -> OpenLine {
    viewer = Viewer.of(by, edit tx).only(path.department)
    category = error.found(
      tx.one<Text>("select code from {access.categories()} where code = {path.category}")
    )

    OpenLine {
      key: LineKey { department: path.department, category },
      books: Books.open(edit tx, viewer, path.year, path.when.as_of, category),
    }
  }
}

data MonthShown {
  month: YearMonth,
  original_plan: Money,
  revisions: Money,
  budget: Money,
  remaining_plan: Money,
  expected: Money,
  remaining_forecast: Money,
}

data LineShown is Json {
  year: Year,
  as_of: Day,
  closed_through: YearMonth?,
  total: Figures,
  months: List<MonthShown>,
}

fn show_line(open: OpenLine, edit tx: Tx) -> LineShown {
  (year, as_of) = (open.books.year, open.books.as_of)
  line = open.books.lines(edit tx).get(open.key) else Line()  // Nothing may be filed under it yet.
  closed_through = open.books.closed_through(edit tx)
  progress = open.books.progress(closed_through)
  remaining_plan = line.remaining_plan(progress)
  (expected, remaining_forecast) = (line.expected(), line.remaining_forecast(progress))

  months = List.filled_by(12, index => MonthShown {
    month: YearMonth { year, month: index + 1 },
    original_plan: line.original_plan[index],
    revisions: line.budget[index] - line.original_plan[index],
    budget: line.budget[index],
    remaining_plan: remaining_plan[index],
    expected: expected[index],
    remaining_forecast: remaining_forecast[index],
  })

  LineShown { year, as_of, closed_through, total: line.figures(progress), months }
}

fn list_revisions(open: OpenLine, edit tx: Tx, paging: Paging) -> Page<Revision> {
  listed: sql.Rows<Numbered<Revision>> = "select * from {open.books.revisions()}"
  document_pages.read(edit tx, listed, open.books.viewer.revisions(), paging)
}

fn list_invoices(open: OpenLine, edit tx: Tx, paging: Paging) -> Page<Invoice> {
  listed: sql.Rows<Numbered<Invoice>> = "select * from {open.books.invoices()}"
  document_pages.read(edit tx, listed, open.books.viewer.invoices(), paging)
}

fn list_forecasts(open: OpenLine, edit tx: Tx, paging: Paging) -> Page<Forecast> {
  listed: sql.Rows<Numbered<Forecast>> = "select * from {open.books.forecasts()}"
  document_pages.read(edit tx, listed, open.books.viewer.forecasts(), paging)
}

data OrderShown is Json { order: Flat<Order>, billed: Money, committed: Money, closed_on: Day? }

fn list_orders(open: OpenLine, edit tx: Tx, paging: Paging) -> Page<OrderShown> {
  listed: sql.Rows<Numbered<Order>> = "select * from {open.books.orders()}"
  page = document_pages.read(edit tx, listed, open.books.viewer.orders(), paging)
  balances = open.books.balances_by_number(edit tx, page.items.map(order => order.number))
  items = page.items.map(order => {
    balance = balances[order.number]
    OrderShown {
      order: Flat(order),
      billed: balance.billed,
      committed: balance.committed(),
      closed_on: balance.closed_on,
    }
  })

  Page { items, next: page.next }
}
