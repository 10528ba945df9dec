// The documents that a report counts: those of one year that its reader may see, as they stood at
// the end of one day. A total and its drill-down both take their rows from here, so that they
// agree.
import sql { Row }
import time { Year, YearMonth }
import server/db { Tx }
import ./access { Forecasts, Invoices, Orders, Plans, Revisions, Viewer }
import ./commitment
import ./money { Money, NotNegative, OrderAmount }
import ./names { Day }
import ./outlook { Line, Progress }
import ./phasing { Cost, Monthly }
import ./plans { Plan }

// With no category, they have them all.
pub data Books { viewer: Viewer, year: Year, as_of: Day, today: Day, category: Text? = none }

// Returns the latest month that was closed by the day of the books, in any year.
pub fn Books.closed_through(self, edit tx: Tx) -> YearMonth? {
  tx.one<YearMonth>("""
    select month from {access.month_ends()} where closed_on <= {@as_of} order by month desc limit 1
    """)
}

pub fn Books.progress(self, closed_through: YearMonth?) -> Progress {
  Progress(@year, @as_of, @today, closed_through)
}

fn Books.plans(self) -> sql.Rows<Plans> {
  @viewer.plans().where("year = {@year} and category = coalesce({@category}, category)")
}

pub fn Books.revisions(self) -> sql.Rows<Revisions> {
  @viewer.revisions().where("""
    year = {@year} and category = coalesce({@category}, category) and approved_on <= {@as_of}
    """)
}

pub fn Books.invoices(self) -> sql.Rows<Invoices> {
  @viewer.invoices().where("""
    year = {@year} and category = coalesce({@category}, category) and invoiced_on <= {@as_of}
    """)
}

pub fn Books.forecasts(self) -> sql.Rows<Forecasts> {
  @viewer.forecasts().where("""
    year = {@year} and category = coalesce({@category}, category) and made_on <= {@as_of}
    """)
}

pub fn Books.orders(self) -> sql.Rows<Orders> {
  @viewer.orders().where("""
    year = {@year} and category = coalesce({@category}, category) and ordered_on <= {@as_of}
    """)
}

// An order's amount, and what had become of it by the day of the books.
pub data Balance is Row { amount: OrderAmount, billed: Money, closed_on: Day? }

pub fn Balance.committed(self) -> NotNegative {
  commitment.open_amount(@amount, @billed, @closed_on is not none)
}

// Returns these orders' balances, given their invoices. An invoice is filed just as its order is,
// so it's in the same books. The two are sorted together, which leaves Postgres no slow plan to
// choose. With a join or a subquery, misleading statistics had it read every invoice for each
// order.
fn Books.balances(self, orders: sql.Rows<Orders>, bills: sql.Rows<Invoices>) -> sql.Rows<Placed> {
  """
    select number, department, category, first_month, last_month, amount, billed,
      (select closed_on from {@viewer.closings()}
        where key = placed.key and closed_on <= {@as_of}) as closed_on
    from (
      select *, sum(bill) over (partition by number collate "C") as billed from (
        select number, key, department, category, first_month, last_month, amount, 0 as bill
        from {orders}
        union all
        select order_number, null, null, null, null, null, null, amount
        from {bills} where order_number is not null
      ) as documents
    ) as placed
    where key is not null
    """
}

data Placed is Row { number: Text, promised: Promised }

pub fn Books.balances_by_number(self, edit tx: Tx, numbers: [Text]) -> Map<Text, Balance> {
  orders = @orders().where("number = any({numbers})")
  bills = @invoices().where("order_number = any({numbers})")
  found = tx.all<Placed>("select * from {@balances(orders, bills)}")
  Map.of(found, placed => (placed.number, placed.promised.balance))
}

pub data LineKey is Row { department: Text, category: Text }

data Revised is Row { line: LineKey, month: YearMonth, amount: Money }
data Billed is Row { line: LineKey, first_month: YearMonth, last_month: YearMonth, amount: Money }

data Foreseen is Row {
  line: LineKey,
  first_month: YearMonth,
  last_month: YearMonth,
  per_month: NotNegative,
}

// A report holds all of a year's orders at once, so it leaves out their texts.
data Promised is Row {
  line: LineKey,
  first_month: YearMonth,
  last_month: YearMonth,
  balance: Balance,
}

// Returns each line that has a plan or a document.
pub fn Books.lines(self, edit tx: Tx) -> Map<LineKey, Line> {
  var lines = Map<LineKey, Line>()
  for plan in tx.all<Plan>("select * from {@plans()}") {
    var months: Monthly = [0; 12]
    for index, amount in plan.months { months[index] = amount }
    lines[LineKey { department: plan.department, category: plan.category }] = Line(months)
  }

  for revised in tx.all<Revised>("""
    select department, category, month, sum(amount) as amount from {@revisions()}
    group by department, category, month
    """) {
    lines.get_or_insert(revised.line, Line()).budget[revised.month.month - 1] += revised.amount
  }

  // The latest forecast of each run of months is enough. Later ones replace earlier ones where they
  // overlap, and on a tie the one that was loaded later does.
  for foreseen in tx.all<Foreseen>("""
    select department, category, first_month, last_month, per_month from (
      select distinct on (department, category, first_month, last_month) * from {@forecasts()}
      order by department, category, first_month, last_month, made_on desc, id desc
    ) as latest
    order by made_on, id
    """) {
    edit line = lines.get_or_insert(foreseen.line, Line())
    line.foresee(foreseen.first_month.month, foreseen.last_month.month, foreseen.per_month)
  }

  for billed in tx.all<Billed>("""
    select department, category, first_month, last_month, sum(amount) as amount from {@invoices()}
    group by department, category, first_month, last_month
    """) {
    lines.get_or_insert(billed.line, Line()).add(Cost {
      first_month: billed.first_month.month,
      last_month: billed.last_month.month,
      spent: billed.amount,
      committed: 0,
    })
  }

  // What an order has been billed is in the invoices above, so only the rest of it is added here.
  for promised in tx.all<Promised>("""
    select department, category, first_month, last_month, amount, billed, closed_on
    from {@balances(@orders(), @invoices())}
    """) {
    lines.get_or_insert(promised.line, Line()).add(Cost {
      first_month: promised.first_month.month,
      last_month: promised.last_month.month,
      spent: 0,
      committed: promised.balance.committed(),
    })
  }

  lines
}
