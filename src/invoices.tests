import keys
import tasks
import server/scenarios
import ./harness {
  Item, differs, finance, invoice, is_unchanged, load, order, plan, refusal, save, test_keys,
  total_of, with_server,
}

with scenarios, Keys, keys.KeyChecks = test_keys()

test "an invoice is known by its supplier and its number" {
  with_server(() => {
    save("invoices", [invoice("A-1", "10"), invoice("A-1", "10").named("supplier", "Zenith")])
    expect is_unchanged("invoices", [invoice("A-1", "10")])
    expect differs(load("invoices", [invoice("A-1", "11")]))
    expect load("invoices", [invoice("a-1", "10").named("supplier", "ACME ")]).status() == 409
    expect load("invoices", [invoice("A-2", "10"), invoice("A-2", "10")]).status() == 400
  })
}

test "an invoice has to be filed as its order is" {
  with_server(() => {
    save("orders", [order("PO-1", "100")])
    billed = invoice("A-1", "10").named("order", "po-1")
    for bad in [
      billed.named("order", "PO-2"),
      billed.named("department", "sales"),
      billed.named("category", "travel"),
      billed.named("first_month", "2027-07"),
      billed.named("last_month", "2027-07"),
    ] {
      expect load("invoices", [bad]).status() == 400
    }

    save("invoices", [billed])
  })
}

fn bill_of_2020(number: Str, amount: Str, supplier: Str) -> Item {
  invoice(number, amount).named("supplier", supplier).named("invoiced_on", "2020-01-03")
}

fn in_january_2020(fields: Str) -> Text {
  total_of(finance().get("/reports/2020?as_of=2020-01-15"), fields)
}

test "a mistyped order number doesn't hide an overrun" {
  with_server(() => {
    save("plans", [plan("1200").set("year", "2020")])
    save("orders", [
      order("PO-1", "100").named("first_month", "2020-06").named("ordered_on", "2020-01-02"),
    ])
    acme = bill_of_2020("A-1", "30", " ACME").named("order", "PO-1")
    bolt = bill_of_2020("B-1", "80", "Bolt")

    refused = load("invoices", [acme, bolt.named("order", "PO-1")])
    expect refusal(refused) == "400 items[1]"
    expect refused.contains("supplier differs")
    expect in_january_2020("spent committed") == "0.00 100.00"

    save("invoices", [acme])
    expect in_january_2020("spent committed") == "30.00 70.00"
    credit = bill_of_2020("C-1", "-10", "Bolt").named("order", "PO-1")
    expect load("invoices", [credit]).status() == 400

    save("invoices", [bolt.named("first_month", "2020-06")])
    expect in_january_2020("spent committed remaining_plan outlook label")
      == "110.00 70.00 1100.00 1280.00 overspending"
  })
}

test "a credit note has to say what it's for" {
  with_server(() => {
    expect load("invoices", [invoice("C-1", "-10")]).status() == 400
    save("invoices", [invoice("C-1", "-10").named("first_month", "2027-01")])
  })
}

test "of several loads of one invoice at once, one adds it" {
  with_server(() => {
    added = tasks.map_index(4, _ => load("invoices", [invoice("A-1", "10")]).int_at("added"))
    expect added.sorted() == [0, 0, 0, 1]
  })
}

test "of several spellings of one invoice at once, one is added" {
  with_server(() => {
    statuses = tasks.map_index(4, extra => {
      load("invoices", [invoice("A " + " ".repeat(extra) + "1", "10")]).status()
    })

    expect statuses.sorted() == [200, 409, 409, 409]
  })
}
