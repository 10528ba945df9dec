// Starts the server on documents that an earlier release stored, and that it would now refuse.
import keys
import sql
import server/db { Schema }
import server/scenarios
import server/test_db
import ./database
import ./harness { finance, invoice, load, test_keys, total_of }
import ./main

with scenarios, Keys, keys.KeyChecks = test_keys()

const earlier_steps = 23

const directory: Sql = """
  insert into department values ('it', 'IT');
  insert into category values ('software', 'Software')
  """

// Each is filed and dated as the harness's are, and has the key that the earlier release gave it.
const documents: Sql = """
  insert into purchase_order (key, number, supplier, department, category, first_month, last_month,
    amount, ordered_on, description)
  select key, number, 'Acme', 'it', 'software', '2027-06', '2027-06', 100, '2027-01-10', ''
  from (values ('po-1', 'PO-1')) as typed (key, number);

  insert into invoice (key, number, supplier, order_number, department, category, first_month,
    last_month, amount, invoiced_on, description)
  select key, number, supplier, order_number, 'it', 'software', month, month, amount, '2027-02-15', ''
  from (values
    ('["bolt","b-2"]', 'B-2', 'Bolt', 'PO-1', '2027-06', 80)
  ) as typed (key, number, supplier, order_number, month, amount)
  """

fn with_old_books(scene: fn()) {
  steps = database.Migrations.steps[..earlier_steps]
  test_db.run(main.main, steps, inserts: [directory, documents], scene)
}

fn is_unchanged(kind: Str, items: [harness.Item]) -> Bool {
  load(kind, items).body == `{"added":0,"unchanged":` + "{items.size}}"
}

fn totals() -> Text { total_of(finance().get("/reports/2027"), "spent committed") }

test "a stored bill against another supplier's order still counts, and can be sent again" {
  with_old_books(() => {
    misdirected = invoice("B-2", "80").named("supplier", "Bolt").named("order", "PO-1")
    expect is_unchanged("invoices", [misdirected])
    expect load("invoices", [misdirected.set("amount", "90")]).text_at("code") == "differs"
    expect load("invoices", [misdirected, misdirected.named("number", "B-3")]).text_at("field")
      == "items[1]"
    expect totals() == "80.00 20.00"
  })
}
