// Starts the server on documents that an earlier release stored, and that it would now refuse.
import keys
import sql
import server/scenarios
import ./harness {
  Item, add_manager, closing, differs, expect_totals, finance, forecast, invoice, is_unchanged,
  load, order, refusal, revision, save, start_server, test_keys, total_of, with_earlier_database,
}

with scenarios, Keys, keys.KeyChecks = test_keys()

// Each is filed and dated as the harness's are, and has the key that the earlier release gave it.
const documents: Sql = """
  insert into purchase_order (key, number, supplier, department, category, first_month, last_month,
    amount, ordered_on, description)
  select key, number, 'Acme', 'it', 'software', '2027-06', '2027-06', 100, '2027-01-10', ''
  from (values ('po-1', 'PO-1'), ('po 8', 'PO 8'), ('po  8', 'PO  8')) as typed (key, number);

  insert into invoice (key, number, supplier, order_number, department, category, first_month,
    last_month, amount, invoiced_on, description)
  select key, number, supplier, order_number, 'it', 'software', month, month, amount, '2027-02-15', ''
  from (values
    ('["acme ltd","a-1"]', 'A-1', 'Acme Ltd', null, '2027-02', 100),
    ('["acme  ltd","a-1"]', 'A-1', 'Acme  Ltd', null, '2027-02', 100),
    ('["bolt  ltd","b-1"]', 'B-1', 'Bolt  Ltd', null, '2027-02', 5),
    ('["bolt","b-2"]', 'B-2', 'Bolt', 'PO-1', '2027-06', 80)
  ) as typed (key, number, supplier, order_number, month, amount)
  """

fn with_old_books(scene: fn()) {
  with_earlier_database(:first, [documents], () => {
    start_server()
    scene()
  })
}

fn totals() -> Text { total_of(finance().get("/reports/2027"), "spent committed") }

test "a stored bill against another supplier's order still counts, and can be sent again" {
  with_old_books(() => {
    misdirected = invoice("B-2", "80").named("supplier", "Bolt").named("order", "PO-1")
    expect is_unchanged("invoices", [misdirected])
    expect differs(load("invoices", [misdirected.set("amount", "90")]))
    expect refusal(load("invoices", [misdirected, misdirected.named("number", "B-3")]))
      == "400 items[1]"
    expect totals() == "285.00 220.00"
  })
}

fn acme_bill(space: Str) -> Item { invoice("A-1", "100").named("supplier", "Acme{space}Ltd") }
fn bolt_bill(space: Str) -> Item { invoice("B-1", "5").named("supplier", "Bolt{space}Ltd") }

test "stored bills count as before, and are known by the new comparison too" {
  with_old_books(() => {
    stored = [acme_bill(" "), acme_bill("  "), bolt_bill("  ")]
    for bill in stored { expect is_unchanged("invoices", [bill]) }
    expect is_unchanged("invoices", stored)
    expect load("invoices", [acme_bill("  "), acme_bill("  ")]).status() == 400

    for bill in [acme_bill("\u{a0}"), bolt_bill(" ")] {
      expect load("invoices", [bill]).status() == 409
    }

    expect totals() == "285.00 220.00"
  })
}

fn committed_by_po_8() -> Text {
  orders = finance().get("/reports/2027/it/software/orders")
  [1, 2].map(at => orders.json_at("items.{at}.committed")).join(" ")
}

test "two stored orders that are now the same are each found only as they were before" {
  with_old_books(() => {
    save("invoices", [invoice("A-2", "60").named("order", "po 8")])
    expect committed_by_po_8() == "40.00 100.00"
    save("invoices", [invoice("A-3", "10").named("order", "PO  8")])
    expect committed_by_po_8() == "40.00 90.00"

    expect load("invoices", [invoice("A-4", "10").named("order", "PO\u{a0}8")]).status() == 400
    expect load("closings", [closing("PO\u{a0}8", "2027-02-20")]).status() == 400
    expect load("orders", [order("PO\u{a0}8", "100")]).status() == 409
    expect is_unchanged("orders", [order("PO 8", "100"), order("PO  8", "100")])

    save("closings", [closing("po  8 ", "2027-02-20")])
    expect committed_by_po_8() == "40.00 0.00"
    both = [closing("PO 8", "2027-02-21"), closing("PO  8", "2027-02-20")]
    expect load("closings", both).body == `{"added":1,"unchanged":1}`
    expect committed_by_po_8() == "0.00 0.00"
  })
}

const blank_documents: Sql = """
  insert into revision (key, reference, department, category, month, amount, approved_on,
    approved_by, description)
  values (chr(8203), chr(8203), 'it', 'software', '2027-06', 5, '2027-02-01', 'The board', '');

  insert into purchase_order (key, number, supplier, department, category, first_month, last_month,
    amount, ordered_on, description)
  values (chr(8203), chr(8203), chr(8203), 'it', 'software', '2027-06', '2027-06', 100, '2027-01-10', '');

  insert into invoice (key, number, supplier, order_number, department, category, first_month,
    last_month, amount, invoiced_on, description)
  values ('["acme","' || chr(8203) || '"]', chr(8203), 'Acme', chr(8203), 'it', 'software', '2027-06',
    '2027-06', 30, '2027-02-15', '')
  """

test "a stored document whose number is now blank still counts, and is listed as it was typed" {
  with_earlier_database(:first, [blank_documents], () => {
    start_server()
    expect total_of(finance().get("/reports/2027"), "revisions spent committed")
      == "5.00 30.00 70.00"
    for (kind, field, item) in [
      ("revisions", "reference", revision("\u{200b}", "5")),
      ("orders", "number", order("\u{200b}", "100")),
      ("invoices", "number", invoice("\u{200b}", "30")),
    ] {
      expect finance().get("/reports/2027/it/software/{kind}").text_at("items.0.{field}")
        == "\u{200b}"
      expect refusal(load(kind, [item])) == "400 items[0].{field}"
    }
  })
}

// ## Names that differ in the dots of an i

const turkish_bills: Sql = """
  insert into invoice (key, number, supplier, department, category, first_month, last_month, amount,
    invoiced_on, description)
  select key, number, supplier, 'it', 'software', '2020-01', '2020-01', amount, day::date, ''
  from (values
    ('["işık yazılım","a-1"]', 'A-1', 'Işık Yazılım', 100, '2020-01-06'),
    ('["işik yazilim","a-1"]', 'A-1', 'IŞIK YAZILIM', 100, '2020-01-06'),
    ('["acme","c-1"]', 'C-1', 'Acme', 500, '2200-01-06')
  ) as typed (key, number, supplier, amount, day)
  """

test "a bill that was stored in two kinds of capitals counts as before, and isn't added again" {
  with_earlier_database(:second, [turkish_bills], () => {
    start_server()
    bill = invoice("A-1", "100").named("invoiced_on", "2020-01-06")
    stored = [
      bill.named("supplier", "Işık Yazılım"),
      bill.named("supplier", "IŞIK YAZILIM"),
      invoice("C-1", "500").named("first_month", "2020-01").named("invoiced_on", "2200-01-06"),
    ]

    for item in stored { expect is_unchanged("invoices", [item]) }
    expect is_unchanged("invoices", stored)
    expect load("invoices", [bill.named("supplier", "ışık yazılım")]).status() == 409
    expect_totals("2020-01-10", "spent", "200.00")
    expect_totals("2200-01-06", "spent", "700.00")
  })
}

// The second release took "PI 1" and "Pı  1" for two numbers, and the same for references.
const turkish_numbers: Sql = """
  insert into purchase_order (key, number, supplier, department, category, first_month, last_month,
    amount, ordered_on, description)
  select key, number, 'Acme', 'it', 'software', '2027-06', '2027-06', 100, '2027-01-10', ''
  from (values ('pi 1', 'PI 1'), ('pı 1', 'Pı  1')) as typed (key, number);

  insert into forecast (key, reference, department, category, first_month, last_month, per_month,
    made_on, description)
  select key, number, 'it', 'software', '2027-06', '2027-06', 5, date '2027-02-01', ''
  from purchase_order
  union all select 'pı 2', 'Pı 2', 'it', 'software', '2027-06', '2027-06', 5, date '2027-02-01', ''
  """

test "stored numbers that differ in a dot are each found only as they were before" {
  with_earlier_database(:second, [turkish_numbers], () => {
    start_server()
    expect is_unchanged("orders", [order("PI 1", "100"), order("Pı  1", "100")])
    expect load("orders", [order("Pİ 1", "100")]).status() == 409

    bill = invoice("A-1", "60")
    expect load("invoices", [bill.named("order", "Pİ 1")]).status() == 400
    save("invoices", [bill.named("order", "pı\u{a0}1")])
    save("closings", [closing("pi  1", "2027-02-20")])
    expect totals() == "60.00 40.00"

    expect finance().put("/departments/hr", `{"name":"People"}`).status() == 204
    ann = add_manager("ann", ["it", "hr"])
    forecasts = ["PI 1", "Pı  1", "Pı 2"].map(reference => forecast(reference, "5"))
    expect is_unchanged("forecasts", forecasts, ann)
    for reference in ["Pİ 1", "PI 2"] {
      expect load("forecasts", [forecast(reference, "5")], ann).status() == 409
      save("forecasts", [forecast(reference, "5").named("department", "hr")], ann)
    }
  })
}

const dotted_orders: Sql = """
  insert into purchase_order (key, number, supplier, department, category, first_month, last_month,
    amount, ordered_on, description)
  select key, number, 'Acme', 'it', 'software', '2027-06', '2027-06', 100, '2027-01-10', ''
  from (values ('i\u{307}-1', 'İ-1'), ('i-1', 'i-1')) as typed (key, number)
  """

test "stored orders that differ in a dot don't make two references of a new revision's" {
  with_earlier_database(:second, [dotted_orders], () => {
    start_server()
    save("revisions", [revision("ı-1", "5")])
    for reference in ["İ-1", "i-1"] {
      expect load("revisions", [revision(reference, "5")]).status() == 409
    }
  })
}
