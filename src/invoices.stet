// Invoices, which are the spending. One with a negative amount is a credit note.
import json { Json }
import sql { Row }
import time { Date, YearMonth }
import server/db { Tx }
import server/http
import server/verbs { Verbs }
import ./access { Bearer, Finance }
import ./directory { Filing }
import ./identities { DocumentKey, Identified, Identity }
import ./loads { Keyed, Load, Loaded }
import ./lookup { Stored }
import ./money { Amount }
import ./names { Code, Day, Description, Identifier }
import ./orders { Order }

pub fn add_routes(edit router: http.Router<Bearer>) {
  router.with(loads.limits(), group => group.change("POST /invoices", load_invoices))
}

data NewInvoice is Json {
  number: Identifier,
  supplier: Identifier,
  order: Identifier?,
  department: Code,
  category: Code,
  first_month: YearMonth?,
  last_month: YearMonth?,
  amount: Amount,
  invoiced_on: Day,
  description: Description = "",
}

// The months are those of the plan that the invoice is for. Their year is the one that it counts
// in.
pub data Invoice {
  number: Text,
  supplier: Text,
  order: Text?,
  department: Text,
  category: Text,
  first_month: YearMonth,
  last_month: YearMonth,
  amount: Amount,
  invoiced_on: Day,
  description: Text,
}

pub Invoice is Json
pub Invoice is Row { order as "order_number" }

pub Invoice is Identified {
  fn identity(self) -> Identity { Identity { number: @number, supplier: @supplier } }
}

// An invoice is filed just as its order is, so that it adds to the very line and months that it
// stops committing.
fn NewInvoice.months_under(self, index: Int, order: Order) -> (YearMonth, YearMonth) {
  if @department != order.department or @category != order.category {
    fail loads.bad_item(index, "has another department or category than its order")
  }

  if @first_month is not none or @last_month is not none {
    fail loads.bad_item(index, "has an order, so it can't name months of its own")
  }

  (order.first_month, order.last_month)
}

fn NewInvoice.own_months(self, index: Int) -> (YearMonth, YearMonth) {
  // A credit for an early bill has to give back the plan that the bill took. If it went by its own
  // date, the outlook would be too low.
  if @amount < 0 and @first_month is none {
    fail loads.bad_item(index, "is a credit note, so it needs an order or a first_month")
  }

  first = @first_month else @invoiced_on.year_month()
  last = @last_month else first
  loads.check_months(index, first, last)
  (first, last)
}

fn NewInvoice.identity(self) -> Identity { Identity { number: @number, supplier: @supplier } }

fn NewInvoice.checked(
  self,
  index: Int,
  today: Date,
  filing: Filing,
  known: Stored<Order>,
  earlier: Stored<Invoice>,
) -> Keyed<DocumentKey, Invoice> {
  // The harm: a new bill lowers another supplier's commitment.
  claim if succeeds
      and not earlier.by_key.has(result.key)
      and result.document.order is some(number) {
    any _, order in known.by_key {
      order.number == number and names.key(order.supplier) == names.key(result.document.supplier)
    }
  }

  key = earlier.key_for(@identity())
  if not earlier.by_key.has(key) {
    loads.check_years(index, today, [
      ("first_month", @first_month?.year),
      ("last_month", @last_month?.year),
      ("invoiced_on", @invoiced_on.year),
    ])
  }

  filing.check(index, @department, @category)
  order = @order.map(number => orders.named(known, index, number).document)

  // An earlier release didn't compare suppliers, and what it stored can still be sent again.
  if order is some(placed)
      and not earlier.by_key.has(key)
      and names.key(placed.supplier) != names.key(@supplier) {
    fail loads.bad_item(index, "names an order whose supplier differs from its own")
  }

  (first_month, last_month) = if order is some(placed) {
    @months_under(index, placed)
  } else {
    @own_months(index)
  }

  invoice = Invoice {
    number: @number,
    supplier: @supplier,
    order: order?.number,
    department: @department,
    category: @category,
    first_month,
    last_month,
    amount: @amount,
    invoiced_on: @invoiced_on,
    description: @description,
  }

  Keyed { key, document: invoice }
}

fn load_invoices(finance: Finance, edit tx: Tx, load: Load<NewInvoice>) -> Loaded {
  filing = Filing.read(finance, edit tx)
  known = orders.find(finance, edit tx, load.items.filter_map(item => item.order))
  invoices = access.all_invoices(finance)
  wanted = load.items.map(item => item.identity())
  earlier = lookup.read<Invoice, access.Invoices>(finance, edit tx, invoices, wanted)

  today = time.date(Clock.now())
  var sent = List<Keyed<DocumentKey, Invoice>>()
  for index, item in load.items {
    sent.push(item.checked(index, today, filing, known, earlier))
  }

  added = loads.new_among(sent, earlier.by_key)
  _ = tx.insert_all(invoices, lookup.rows(added))
  Loaded(sent.size, added.size)
}
