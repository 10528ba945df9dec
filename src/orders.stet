// Purchase orders, which commit money until they're billed or closed.
import json { Json }
import sql { Row }
import time { Date, YearMonth }
import server/db { Tx }
import server/http
import server/verbs { Verbs }
import ./access { Bearer, Finance }
import ./directory { Filing }
import ./identities { DocumentKey, Identified, Identity }
import ./loads { Keyed, Load, Loaded }
import ./lookup { Stored }
import ./money { OrderAmount }
import ./names { Code, Day, Description, Identifier }

pub fn add_routes(edit router: http.Router<Bearer>) {
  router.with(loads.limits(), group => {
    group.change("POST /orders", load_orders)
    group.change("POST /closings", load_closings)
  })
}

data NewOrder is Json {
  number: Identifier,
  supplier: Identifier,
  department: Code,
  category: Code,
  first_month: YearMonth,
  last_month: YearMonth?,
  amount: OrderAmount,
  ordered_on: Day,
  description: Description = "",
}

// The months are those of the plan that the order is for.
pub data Order is Json, Row {
  number: Text,
  supplier: Text,
  department: Text,
  category: Text,
  first_month: YearMonth,
  last_month: YearMonth,
  amount: OrderAmount,
  ordered_on: Day,
  description: Text,
}

pub Order is Identified {
  fn identity(self) -> Identity { Identity { number: @number } }
}

fn NewOrder.checked(
  self,
  index: Int,
  today: Date,
  filing: Filing,
  known: Stored<Order>,
) -> Keyed<DocumentKey, Order> {
  key = known.key_for(Identity { number: @number })
  if not known.by_key.has(key) {
    loads.check_years(index, today, [
      ("first_month", @first_month.year),
      ("last_month", @last_month?.year),
      ("ordered_on", @ordered_on.year),
    ])
  }

  filing.check(index, @department, @category)
  last_month = @last_month else @first_month
  loads.check_months(index, @first_month, last_month)

  order = Order {
    number: @number,
    supplier: @supplier,
    department: @department,
    category: @category,
    first_month: @first_month,
    last_month,
    amount: @amount,
    ordered_on: @ordered_on,
    description: @description,
  }

  Keyed { key, document: order }
}

// Returns the stored orders that have these numbers.
pub fn find(finance: Finance, edit tx: Tx, numbers: [Identifier]) -> Stored<Order> {
  wanted = numbers.map(number => Identity { number })
  lookup.read<Order, access.Orders>(finance, edit tx, access.all_orders(finance), wanted)
}

// Returns the order that an invoice or a closing names.
pub fn named(known: Stored<Order>, index: Int, number: Str) -> Keyed<DocumentKey, Order> {
  match known.matches(Identity { number }) {
    [] => fail loads.bad_item(index, "has an unknown order")
    [key] => Keyed { key, document: known.by_key[key] }
    else => fail loads.bad_item(index, "could mean several orders, so it needs one's exact number")
  }
}

fn load_orders(finance: Finance, edit tx: Tx, load: Load<NewOrder>) -> Loaded {
  filing = Filing.read(finance, edit tx)
  known = find(finance, edit tx, load.items.map(item => item.number))
  today = time.date(Clock.now())
  var sent = List<Keyed<DocumentKey, Order>>()
  for index, item in load.items { sent.push(item.checked(index, today, filing, known)) }

  added = loads.new_among(sent, known.by_key)
  _ = tx.insert_all(access.all_orders(finance), lookup.rows(added))
  Loaded(sent.size, added.size)
}

// ## Closings
// A closing releases what's unbilled of an order, from its day on. It has its order's key.

data NewClosing is Json { order: Identifier, closed_on: Day }
data Closing is Row { key: Text, closed_on: Day }

fn load_closings(finance: Finance, edit tx: Tx, load: Load<NewClosing>) -> Loaded {
  known = find(finance, edit tx, load.items.map(item => item.order))
  closings = access.all_closings(finance)
  keys = known.by_key.map((key, _) => key.text)
  found = tx.all<Closing>("select * from {closings} where key = any({keys})")
  earlier = Map.of(found, closing => (closing.key, closing))

  today = time.date(Clock.now())
  var sent = List<Keyed<Text, Closing>>()
  for index, item in load.items {
    order = named(known, index, item.order)
    key = order.key.text
    if not earlier.has(key) {
      loads.check_years(index, today, [("closed_on", item.closed_on.year)])
    }

    if item.closed_on < order.document.ordered_on {
      fail loads.bad_item(index, "is dated before its order")
    }

    sent.push(Keyed { key, document: Closing { key, closed_on: item.closed_on } })
  }

  added = loads.new_among(sent, earlier)
  _ = tx.insert_all(closings, added.map(new => new.document))
  Loaded(sent.size, added.size)
}
