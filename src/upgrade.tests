// Starts the server on documents that an earlier release stored, and that it would now refuse.
import keys
import server/scenarios
import ./earlier_releases { of_kind, with_upgrade_from }
import ./harness {
  Item, add_manager, closing, dated_in, differs, expect_totals, finance, forecast, invoice,
  is_unchanged, load, order, refusal, revision, save, test_keys, total_of,
}

with scenarios, Keys, keys.KeyChecks = test_keys()

fn acme_bill(space: Str) -> Item { invoice("A-1", "100").named("supplier", "Acme{space}Ltd") }
fn bolt_bill(space: Str) -> Item { invoice("B-1", "5").named("supplier", "Bolt{space}Ltd") }

// The order is Acme's.
fn misdirected_bill() -> Item {
  invoice("B-2", "80").named("supplier", "Bolt").named("order", "PO-1")
}

fn with_old_books(scene: fn()) {
  orders = ["PO-1", "PO 8", "PO  8"].map(number => order(number, "100"))
  bills = [
    acme_bill(" "),
    acme_bill("  "),
    bolt_bill("  "),
    misdirected_bill().for_months(2027, 6, 6),
  ]
  with_upgrade_from(:first, of_kind("orders", orders) + of_kind("invoices", bills), scene)
}

fn totals() -> Text { total_of(finance().get("/reports/2027"), "spent committed") }

test "a stored bill against another supplier's order still counts, and can be sent again" {
  with_old_books(() => {
    misdirected = misdirected_bill()
    expect is_unchanged("invoices", [misdirected])
    expect differs(load("invoices", [misdirected.set("amount", "90")]))
    expect refusal(load("invoices", [misdirected, misdirected.named("number", "B-3")]))
      == "400 items[1]"
    expect totals() == "285.00 220.00"
  })
}

test "stored bills count as before, and are known by the new comparison too" {
  with_old_books(() => {
    stored = [acme_bill(" "), acme_bill("  "), bolt_bill("  ")]
    for bill in stored { expect is_unchanged("invoices", [bill]) }
    expect is_unchanged("invoices", stored)
    expect load("invoices", [acme_bill("  "), acme_bill("  ")]).status() == 400

    for bill in [acme_bill("\u{a0}"), bolt_bill(" ")] {
      expect load("invoices", [bill]).status() == 409
    }

    expect totals() == "285.00 220.00"
  })
}

fn committed_by_po_8() -> Text {
  orders = finance().get("/reports/2027/it/software/orders")
  [1, 2].map(at => orders.json_at("items.{at}.committed")).join(" ")
}

test "two stored orders that are now the same are each found only as they were before" {
  with_old_books(() => {
    save("invoices", [invoice("A-2", "60").named("order", "po 8")])
    expect committed_by_po_8() == "40.00 100.00"
    save("invoices", [invoice("A-3", "10").named("order", "PO  8")])
    expect committed_by_po_8() == "40.00 90.00"

    expect load("invoices", [invoice("A-4", "10").named("order", "PO\u{a0}8")]).status() == 400
    expect load("closings", [closing("PO\u{a0}8", "2027-02-20")]).status() == 400
    expect load("orders", [order("PO\u{a0}8", "100")]).status() == 409
    expect is_unchanged("orders", [order("PO 8", "100"), order("PO  8", "100")])

    save("closings", [closing("po  8 ", "2027-02-20")])
    expect committed_by_po_8() == "40.00 0.00"
    both = [closing("PO 8", "2027-02-21"), closing("PO  8", "2027-02-20")]
    expect load("closings", both).body == `{"added":1,"unchanged":1}`
    expect committed_by_po_8() == "0.00 0.00"
  })
}

test "a stored document whose number is now blank still counts, and is listed as it was typed" {
  blank = "\u{200b}"
  documents: List<(Text, Item)> = [
    ("revisions", revision(blank, "5")),
    ("orders", order(blank, "100").named("supplier", blank)),
    ("invoices", invoice(blank, "30").named("order", blank).for_months(2027, 6, 6)),
  ]

  with_upgrade_from(:first, documents, () => {
    expect total_of(finance().get("/reports/2027"), "revisions spent committed")
      == "5.00 30.00 70.00"
    for (kind, field, item) in [
      ("revisions", "reference", revision(blank, "5")),
      ("orders", "number", order(blank, "100")),
      ("invoices", "number", invoice(blank, "30")),
    ] {
      expect finance().get("/reports/2027/it/software/{kind}").text_at("items.0.{field}") == blank
      expect refusal(load(kind, [item])) == "400 items[0].{field}"
    }
  })
}

test "what's already stored counts, and can be sent again, whatever its year" {
  var documents = dated_in(1020, "A")
  documents[0].1 =
    documents[0].1.set("months", "[0.09,0.09,0.09,0.09,0.08,0.08,0.08,0.08,0.08,0.08,0.08,0.08]")
  with_upgrade_from(:second, documents, () => {
    for (kind, item) in dated_in(1020, "A") { expect is_unchanged(kind, [item]) }

    expect differs(load("closings", [closing("A", "1020-02-01")]))
    expect total_of(finance().get("/reports/1020"), "budget spent") == "2.00 1.00"

    // A bill takes its order's months, which nobody has typed in it.
    save("invoices", [invoice("B", "1").named("order", "A")])
  })
}

// ## Names that differ in the dots of an i

test "a bill that was stored in two kinds of capitals counts as before, and isn't added again" {
  bill = invoice("A-1", "100").named("invoiced_on", "2020-01-06")
  stored = [
    bill.named("supplier", "Işık Yazılım"),
    bill.named("supplier", "IŞIK YAZILIM"),
    invoice("C-1", "500").named("first_month", "2020-01").named("invoiced_on", "2200-01-06"),
  ]

  with_upgrade_from(:second, of_kind("invoices", stored), () => {
    for item in stored { expect is_unchanged("invoices", [item]) }
    expect is_unchanged("invoices", stored)
    expect load("invoices", [bill.named("supplier", "ışık yazılım")]).status() == 409
    expect_totals("2020-01-10", "spent", "200.00")
    expect_totals("2200-01-06", "spent", "700.00")
  })
}

// The second release took "PI 1" and "Pı  1" for two numbers, and the same for references.
test "stored numbers that differ in a dot are each found only as they were before" {
  orders = ["PI 1", "Pı  1"].map(number => order(number, "100"))
  forecasts = ["PI 1", "Pı  1", "Pı 2"].map(reference => forecast(reference, "5"))
  with_upgrade_from(:second, of_kind("orders", orders) + of_kind("forecasts", forecasts), () => {
    expect is_unchanged("orders", orders)
    expect load("orders", [order("Pİ 1", "100")]).status() == 409

    bill = invoice("A-1", "60")
    expect load("invoices", [bill.named("order", "Pİ 1")]).status() == 400
    save("invoices", [bill.named("order", "pı\u{a0}1")])
    save("closings", [closing("pi  1", "2027-02-20")])
    expect totals() == "60.00 40.00"

    expect finance().put("/departments/hr", `{"name":"People"}`).status() == 204
    ann = add_manager("ann", ["it", "hr"])
    expect is_unchanged("forecasts", forecasts, ann)
    for reference in ["Pİ 1", "PI 2"] {
      expect load("forecasts", [forecast(reference, "5")], ann).status() == 409
      save("forecasts", [forecast(reference, "5").named("department", "hr")], ann)
    }
  })
}

test "stored orders that differ in a dot don't make two references of a new revision's" {
  orders = ["İ-1", "i-1"].map(number => order(number, "100"))
  with_upgrade_from(:second, of_kind("orders", orders), () => {
    save("revisions", [revision("ı-1", "5")])
    for reference in ["İ-1", "i-1"] {
      expect load("revisions", [revision(reference, "5")]).status() == 409
    }
  })
}
