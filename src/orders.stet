// Purchase orders, which commit money until they're billed or closed.
import json { Json }
import sql { Row }
import time { YearMonth }
import server/db { Tx }
import server/http
import server/verbs { Verbs }
import ./access { Bearer, Finance }
import ./directory { Filing }
import ./loads { Keyed, Load, Loaded }
import ./money { OrderAmount }
import ./names { Code, Day, Description, Identifier }

pub fn add_routes(edit router: http.Router<Bearer>) {
  router.with(loads.limits(), group => {
    group.change("POST /orders", load_orders)
    group.change("POST /closings", load_closings)
  })
}

data NewOrder is Json {
  number: Identifier,
  supplier: Identifier,
  department: Code,
  category: Code,
  first_month: YearMonth,
  last_month: YearMonth?,
  amount: OrderAmount,
  ordered_on: Day,
  description: Description = "",
}

// The months are those of the plan that the order is for.
pub data Order is Json, Row {
  number: Text,
  supplier: Text,
  department: Text,
  category: Text,
  first_month: YearMonth,
  last_month: YearMonth,
  amount: OrderAmount,
  ordered_on: Day,
  description: Text,
}

fn NewOrder.checked(self, index: Int, filing: Filing) -> Keyed<Order> {
  filing.check(index, @department, @category)
  last_month = @last_month else @first_month
  loads.check_months(index, @first_month, last_month)

  order = Order {
    number: @number,
    supplier: @supplier,
    department: @department,
    category: @category,
    first_month: @first_month,
    last_month,
    amount: @amount,
    ordered_on: @ordered_on,
    description: @description,
  }

  Keyed { key: names.key(@number), document: order }
}

// Returns the stored orders that have these keys.
pub fn find(finance: Finance, edit tx: Tx, keys: [Text]) -> Map<Text, Order> {
  orders = access.all_orders(finance)
  loads.by_key(tx.all<Keyed<Order>>("select * from {orders} where key = any({keys})"))
}

fn load_orders(finance: Finance, edit tx: Tx, load: Load<NewOrder>) -> Loaded {
  filing = Filing.read(finance, edit tx)
  var sent = List<Keyed<Order>>()
  for index, item in load.items { sent.push(item.checked(index, filing)) }

  added = loads.new_among(sent, find(finance, edit tx, sent.map(item => item.key)))
  _ = tx.insert_all(access.all_orders(finance), added)
  Loaded(sent.size, added.size)
}

// ## Closings
// A closing releases what's unbilled of an order, from its day on. It has its order's key.

data NewClosing is Json { order: Identifier, closed_on: Day }
data Closing is Row { closed_on: Day }

fn load_closings(finance: Finance, edit tx: Tx, load: Load<NewClosing>) -> Loaded {
  sent = load.items.map(item => {
    Keyed { key: names.key(item.order), document: Closing { closed_on: item.closed_on } }
  })

  keys = sent.map(item => item.key)
  orders = find(finance, edit tx, keys)
  for index, item in sent {
    order = orders.get(item.key) else fail loads.bad_item(index, "has an unknown order")
    if item.document.closed_on < order.ordered_on {
      fail loads.bad_item(index, "is dated before its order")
    }
  }

  closings = access.all_closings(finance)
  stored = tx.all<Keyed<Closing>>("select * from {closings} where key = any({keys})")
  added = loads.new_among(sent, loads.by_key(stored))
  _ = tx.insert_all(closings, added)
  Loaded(sent.size, added.size)
}
