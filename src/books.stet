// The documents that a report counts: those of one year that its reader may see, as they stood at
// the end of one day. A total and its drill-down both take their rows from here, so that they
// agree.
import sql { Row }
import time { Year, YearMonth }
import server/db { Tx }
import ./access { Forecasts, Invoices, Orders, Plans, Revisions, Viewer }
import ./commitment
import ./money { Money, NotNegative, OrderAmount }
import ./names { Day }
import ./outlook { Line, Progress }
import ./phasing { Cost, Monthly }
import ./plans { Plan }

pub type Books {
  pub readonly viewer: Viewer,
  pub readonly year: Year,
  pub readonly as_of: Day,
  today: Day,
  category: Text?,  // With none, they have every category.
}

// Readies the transaction for this file's queries, and returns the books as of that day, or today.
pub fn Books.open(
  edit tx: Tx,
  viewer: Viewer,
  year: Year,
  as_of: Day?,
  category: Text? = none,
) -> Books {
  plan_each_query_afresh(edit tx)
  today = time.date(Clock.now())
  Books { viewer, year, as_of: as_of else today, today, category }
}

// The same query may cover one line or a whole organization. So until this transaction ends,
// Postgres mustn't reuse a plan that it made for other books. Nor may it compile one (`jit`), which
// took longer than a small report does. test/lopsided_books.py times this.
fn plan_each_query_afresh(edit tx: Tx) {
  _ = tx.raw_rows("""
    select set_config('plan_cache_mode', 'force_custom_plan', true), set_config('jit', 'off', true)
    """)
}

// Returns the latest month that was closed by the day of the books, in any year.
pub fn Books.closed_through(self, edit tx: Tx) -> YearMonth? {
  tx.one<YearMonth>("""
    select month from {access.month_ends()} where closed_on <= {@as_of} order by month desc limit 1
    """)
}

pub fn Books.progress(self, closed_through: YearMonth?) -> Progress {
  Progress(@year, @as_of, @today, closed_through)
}

fn Books.plans(self) -> sql.Rows<Plans> {
  @viewer.plans().where("year = {@year} and category = coalesce({@category}, category)")
}

pub fn Books.revisions(self) -> sql.Rows<Revisions> {
  @viewer.revisions().where("""
    year = {@year} and category = coalesce({@category}, category) and approved_on <= {@as_of}
    """)
}

pub fn Books.invoices(self) -> sql.Rows<Invoices> {
  @viewer.invoices().where("""
    year = {@year} and category = coalesce({@category}, category) and invoiced_on <= {@as_of}
    """)
}

pub fn Books.forecasts(self) -> sql.Rows<Forecasts> {
  @viewer.forecasts().where("""
    year = {@year} and category = coalesce({@category}, category) and made_on <= {@as_of}
    """)
}

pub fn Books.orders(self) -> sql.Rows<Orders> {
  @viewer.orders().where("""
    year = {@year} and category = coalesce({@category}, category) and ordered_on <= {@as_of}
    """)
}

// ## Orders' balances

// An order's amount, and what had become of it by the day of the books.
pub data Balance is Row { amount: OrderAmount, billed: Money, closed_on: Day? }

pub fn Balance.committed(self) -> NotNegative {
  commitment.open_amount(@amount, @billed, @closed_on is not none)
}

// A row of `balances`.
data OrderRow is Row {
  number: Text,
  line: LineKey,
  first_month: YearMonth,
  last_month: YearMonth,
  balance: Balance,
}

// Returns these orders with their balances. `bills` has their invoices, which are filed just as
// they are, and so are in the same books.
//
// With a join or a subquery, misleading statistics had Postgres read every invoice for each order
// (test/blanket_order.py). One sort leaves it no slow plan to choose. From the inside out:
// 1. Orders and invoices are stacked in one list. An invoice has only its order's number and its
//    `bill`, so nulls fill its other columns. An order's `bill` is zero.
// 2. The list is sorted by number, and each row gets the sum of its number's bills. Equal numbers
//    only have to meet, so `collate "C"` compares their bytes, which is faster than a language's
//    rules.
// 3. Only an order has a `key`, so `key is not null` leaves the invoices out again. That includes
//    any that's dated before an order which doesn't count yet.
fn Books.balances(self, orders: sql.Rows<Orders>, bills: sql.Rows<Invoices>) -> sql.Rows<OrderRow> {
  """
    select number, department, category, first_month, last_month, amount, billed,
      (select closed_on from {@viewer.closings()}
        where key = summed.key and closed_on <= {@as_of}) as closed_on
    from (
      select *, sum(bill) over (partition by number collate "C") as billed from (
        select number, key, department, category, first_month, last_month, amount, 0 as bill
        from {orders}
        union all
        select order_number, null, null, null, null, null, null, amount
        from {bills} where order_number is not null
      ) as documents
    ) as summed
    where key is not null
    """
}

pub fn Books.balances_by_number(self, edit tx: Tx, numbers: [Text]) -> Map<Text, Balance> {
  orders = @orders().where("number = any({numbers})")
  bills = @invoices().where("order_number = any({numbers})")
  found = tx.all<OrderRow>("select * from {@balances(orders, bills)}")
  Map.of(found, order => (order.number, order.balance))
}

// ## Lines

pub data LineKey is Row { department: Text, category: Text }

pub type Lines = Map<LineKey, Line>

// Returns each line that has a plan or a document.
pub fn Books.lines(self, edit tx: Tx) -> Lines {
  var lines = @planned_lines(edit tx)
  @add_revisions(edit tx, edit lines)
  @add_forecasts(edit tx, edit lines)
  @add_invoices(edit tx, edit lines)
  @add_commitments(edit tx, edit lines)
  lines
}

fn Books.planned_lines(self, edit tx: Tx) -> Lines {
  var lines = Map<LineKey, Line>()
  for plan in tx.all<Plan>("select * from {@plans()}") {
    var months: Monthly = [0; 12]
    for index, amount in plan.months { months[index] = amount }
    lines[LineKey { department: plan.department, category: plan.category }] = Line(months)
  }

  lines
}

data RevisionSum is Row { line: LineKey, month: YearMonth, amount: Money }

fn Books.add_revisions(self, edit tx: Tx, edit lines: Lines) {
  for sum in tx.all<RevisionSum>("""
    select department, category, month, sum(amount) as amount from {@revisions()}
    group by department, category, month
    """) {
    lines.get_or_insert(sum.line, Line()).budget[sum.month.month - 1] += sum.amount
  }
}

data LatestForecast is Row {
  line: LineKey,
  first_month: YearMonth,
  last_month: YearMonth,
  per_month: NotNegative,
}

// The latest forecast of each run of months is enough. Later ones replace earlier ones where they
// overlap, and on a tie the one that was loaded later does.
fn Books.add_forecasts(self, edit tx: Tx, edit lines: Lines) {
  for forecast in tx.all<LatestForecast>("""
    select department, category, first_month, last_month, per_month from (
      select distinct on (department, category, first_month, last_month) * from {@forecasts()}
      order by department, category, first_month, last_month, made_on desc, id desc
    ) as latest
    order by made_on, id
    """) {
    edit line = lines.get_or_insert(forecast.line, Line())
    line.foresee(forecast.first_month.month, forecast.last_month.month, forecast.per_month)
  }
}

data InvoiceSum is Row {
  line: LineKey,
  first_month: YearMonth,
  last_month: YearMonth,
  amount: Money,
}

fn Books.add_invoices(self, edit tx: Tx, edit lines: Lines) {
  for sum in tx.all<InvoiceSum>("""
    select department, category, first_month, last_month, sum(amount) as amount from {@invoices()}
    group by department, category, first_month, last_month
    """) {
    lines.get_or_insert(sum.line, Line()).add(Cost {
      first_month: sum.first_month.month,
      last_month: sum.last_month.month,
      spent: sum.amount,
      committed: 0,
    })
  }
}

// A report holds all of a year's orders at once, so it saves the memory of their numbers.
data OrderRowWithoutNumber is Row {
  line: LineKey,
  first_month: YearMonth,
  last_month: YearMonth,
  balance: Balance,
}

// What an order has been billed is among the invoices, so only the rest of it is added here.
fn Books.add_commitments(self, edit tx: Tx, edit lines: Lines) {
  for order in tx.all<OrderRowWithoutNumber>("""
    select department, category, first_month, last_month, amount, billed, closed_on
    from {@balances(@orders(), @invoices())}
    """) {
    lines.get_or_insert(order.line, Line()).add(Cost {
      first_month: order.first_month.month,
      last_month: order.last_month.month,
      spent: 0,
      committed: order.balance.committed(),
    })
  }
}
