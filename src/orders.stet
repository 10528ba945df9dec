// Purchase orders, which commit money until they're billed or closed.
import json { Json }
import sql { Row }
import time { Date, Year, YearMonth }
import server/db { Tx }
import server/http
import server/verbs { Verbs }
import ./access { Bearer, Finance }
import ./directory { Filing }
import ./identities { DocumentKey, Identified, Identity }
import ./loads { Dated, Keyed, Load, Loaded }
import ./lookup { KeyedRow, Stored }
import ./money { OrderAmount }
import ./names { Code, Day, Description, Identifier }

pub fn add_routes(edit router: http.Router<Bearer>) {
  router.with(loads.limits(), group => {
    group.change("POST /orders", load_orders)
    group.change("POST /closings", load_closings)
  })
}

data NewOrder is Json {
  number: Identifier,
  supplier: Identifier,
  department: Code,
  category: Code,
  first_month: YearMonth,
  last_month: YearMonth?,
  amount: OrderAmount,
  ordered_on: Day,
  description: Description = "",
}

// The months are those of the plan that the order is for.
pub data Order is Json, Row {
  number: Text,
  supplier: Text,
  department: Text,
  category: Text,
  first_month: YearMonth,
  last_month: YearMonth,
  amount: OrderAmount,
  ordered_on: Day,
  description: Text,
}

pub Order is Identified {
  fn identity(self) -> Identity { Identity { number: @number } }
}

NewOrder is Dated {
  fn years(self) -> List<(Str, Year?)> {
    [
      ("first_month", @first_month.year),
      ("last_month", @last_month?.year),
      ("ordered_on", @ordered_on.year),
    ]
  }
}

fn NewOrder.checked(self, index: Int, filing: Filing) -> Order {
  filing.check(index, @department, @category)
  last_month = @last_month else @first_month
  loads.check_months(index, @first_month, last_month)

  Order {
    number: @number,
    supplier: @supplier,
    department: @department,
    category: @category,
    first_month: @first_month,
    last_month,
    amount: @amount,
    ordered_on: @ordered_on,
    description: @description,
  }
}

// Returns the stored orders that have these numbers.
pub fn find(finance: Finance, edit tx: Tx, numbers: [Identifier]) -> Stored<Order> {
  wanted = numbers.map(number => Identity { number })
  lookup.read<Order, access.Orders>(finance, edit tx, access.all_orders(finance), wanted)
}

// Returns the key of the order that an invoice or a closing names.
pub fn key_named(stored_orders: Stored<Order>, index: Int, number: Str) -> DocumentKey {
  match stored_orders.matches(Identity { number }) {
    [] => fail loads.bad_item(index, "has an unknown order")
    [key] => key
    else => fail loads.bad_item(index, "could mean several orders, so it needs one's exact number")
  }
}

fn load_orders(finance: Finance, edit tx: Tx, load: Load<NewOrder>) -> Loaded {
  filing = Filing.read(finance, edit tx)
  stored = find(finance, edit tx, load.items.map(item => item.number))
  added = loads.new_documents(
    load.items,
    stored.by_key,
    (item, _) => stored.key_for(Identity { number: item.number }),
    (item, context) => item.checked(context.index, filing),
  )

  _ = tx.insert_all(access.all_orders(finance), lookup.rows(added))
  Loaded(load.items.size, added.size)
}

// ## Closings
// A closing releases what's unbilled of an order, from its day on. It has its order's key.

data NewClosing is Json { order: Identifier, closed_on: Day }
data Closing is Row { closed_on: Day }

NewClosing is Dated {
  fn years(self) -> List<(Str, Year?)> { [("closed_on", @closed_on.year)] }
}

fn NewClosing.checked(self, index: Int, order: Order) -> Closing {
  if @closed_on < order.ordered_on { fail loads.bad_item(index, "is dated before its order") }
  Closing { closed_on: @closed_on }
}

fn load_closings(finance: Finance, edit tx: Tx, load: Load<NewClosing>) -> Loaded {
  stored_orders = find(finance, edit tx, load.items.map(item => item.order))
  closings = access.all_closings(finance)
  keys = stored_orders.by_key.map((key, _) => key.text)
  found = tx.all<KeyedRow<Closing>>("select * from {closings} where key = any({keys})")
  stored = Map.of(found, row => (DocumentKey { text: row.key }, row.document))
  added = loads.new_documents(
    load.items,
    stored,
    (item, index) => key_named(stored_orders, index, item.order),
    (item, context) => item.checked(context.index, stored_orders.by_key[context.key]),
  )

  _ = tx.insert_all(closings, lookup.rows(added))
  Loaded(load.items.size, added.size)
}
