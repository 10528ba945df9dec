// Invoices, which are the spending. One with a negative amount is a credit note.
import json { Json }
import sql { Row }
import time { Date, Year, YearMonth }
import server/db { Tx }
import server/http
import server/verbs { Verbs }
import ./access { Bearer, Finance }
import ./directory { Filing }
import ./identities { DocumentKey, Identified, Identity }
import ./loads { Dated, Keyed, Load, Loaded }
import ./lookup { Stored }
import ./money { Amount }
import ./names { Code, Day, Description, Identifier }
import ./orders { Order }

pub fn add_routes(edit router: http.Router<Bearer>) {
  router.with(loads.limits(), group => group.change("POST /invoices", load_invoices))
}

data NewInvoice is Json {
  number: Identifier,
  supplier: Identifier,
  order: Identifier?,
  department: Code,
  category: Code,
  first_month: YearMonth?,
  last_month: YearMonth?,
  amount: Amount,
  invoiced_on: Day,
  description: Description = "",
}

// The months are those of the plan that the invoice is for. Their year is the one that it counts
// in.
pub data Invoice {
  number: Text,
  supplier: Text,
  order: Text?,
  department: Text,
  category: Text,
  first_month: YearMonth,
  last_month: YearMonth,
  amount: Amount,
  invoiced_on: Day,
  description: Text,
}

pub Invoice is Json
pub Invoice is Row { order as "order_number" }

pub Invoice is Identified {
  fn identity(self) -> Identity { Identity { number: @number, supplier: @supplier } }
}

// An invoice is filed just as its order is, so that it adds to the very line and months that it
// stops committing.
fn NewInvoice.months_under(self, index: Int, order: Order) -> (YearMonth, YearMonth) {
  if @department != order.department or @category != order.category {
    fail loads.bad_item(index, "has another department or category than its order")
  }

  if @first_month is not none or @last_month is not none {
    fail loads.bad_item(index, "has an order, so it can't name months of its own")
  }

  (order.first_month, order.last_month)
}

fn NewInvoice.own_months(self, index: Int) -> (YearMonth, YearMonth) {
  // A credit for an early bill has to give back the plan that the bill took. If it went by its own
  // date, the outlook would be too low.
  if @amount < 0 and @first_month is none {
    fail loads.bad_item(index, "is a credit note, so it needs an order or a first_month")
  }

  first = @first_month else @invoiced_on.year_month()
  last = @last_month else first
  loads.check_months(index, first, last)
  (first, last)
}

fn NewInvoice.identity(self) -> Identity { Identity { number: @number, supplier: @supplier } }

NewInvoice is Dated {
  fn years(self) -> List<(Str, Year?)> {
    [
      ("first_month", @first_month?.year),
      ("last_month", @last_month?.year),
      ("invoiced_on", @invoiced_on.year),
    ]
  }
}

spec fn is_from_its_orders_supplier(invoice: Invoice, stored_orders: Stored<Order>) -> Bool {
  invoice.order is not some(number) or any _, order in stored_orders.by_key {
    order.number == number and names.key(order.supplier) == names.key(invoice.supplier)
  }
}

fn NewInvoice.checked(
  self,
  index: Int,
  is_new: Bool,
  filing: Filing,
  stored_orders: Stored<Order>,
) -> Invoice {
  claim if succeeds and is_new { is_from_its_orders_supplier(result, stored_orders) }

  filing.check(index, @department, @category)
  order = @order.map(number => stored_orders.by_key[orders.key_named(stored_orders, index, number)])

  // An earlier release didn't compare suppliers, and what it stored can still be sent again.
  if is_new and order is some(placed) and names.key(placed.supplier) != names.key(@supplier) {
    fail loads.bad_item(index, "names an order whose supplier differs from its own")
  }

  (first_month, last_month) = if order is some(placed) {
    @months_under(index, placed)
  } else {
    @own_months(index)
  }

  Invoice {
    number: @number,
    supplier: @supplier,
    order: order?.number,
    department: @department,
    category: @category,
    first_month,
    last_month,
    amount: @amount,
    invoiced_on: @invoiced_on,
    description: @description,
  }
}

fn new_invoices(
  items: [NewInvoice],
  filing: Filing,
  stored_orders: Stored<Order>,
  stored: Stored<Invoice>,
) -> List<Keyed<DocumentKey, Invoice>> {
  // The harm: a new bill lowers another supplier's commitment.
  claim if succeeds {
    every new in result { is_from_its_orders_supplier(new.document, stored_orders) }
  }

  loads.new_documents(
    items,
    stored.by_key,
    (item, _) => stored.key_for(item.identity()),
    (item, context) => item.checked(context.index, context.is_new, filing, stored_orders),
  )
}

fn load_invoices(finance: Finance, edit tx: Tx, load: Load<NewInvoice>) -> Loaded {
  filing = Filing.read(finance, edit tx)
  stored_orders = orders.find(finance, edit tx, load.items.filter_map(item => item.order))
  invoices = access.all_invoices(finance)
  wanted = load.items.map(item => item.identity())
  stored = lookup.read<Invoice, access.Invoices>(finance, edit tx, invoices, wanted)
  added = new_invoices(load.items, filing, stored_orders, stored)
  _ = tx.insert_all(invoices, lookup.rows(added))
  Loaded(load.items.size, added.size)
}
