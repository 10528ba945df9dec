import keys
import tasks
import server/scenarios
import server/test_db
import ./harness { invoice, load, order, save, test_keys, with_server }

with scenarios, Keys, keys.KeyChecks = test_keys()

test "an invoice is known by its supplier and its number" {
  with_server(() => {
    save("invoices", [invoice("A-1", "10"), invoice("A-1", "10").named("supplier", "Zenith")])
    expect load("invoices", [invoice("A-1", "10")]).body == `{"added":0,"unchanged":1}`
    expect load("invoices", [invoice("A-1", "11")]).text_at("code") == "differs"
    expect load("invoices", [invoice("a-1", "10").named("supplier", "ACME ")]).status() == 409
    expect load("invoices", [invoice("A-2", "10"), invoice("A-2", "10")]).status() == 400
  })
}

test "an invoice has to be filed as its order is" {
  with_server(() => {
    save("orders", [order("PO-1", "100")])
    billed = invoice("A-1", "10").named("order", "po-1")
    for bad in [
      billed.named("order", "PO-2"),
      billed.named("department", "sales"),
      billed.named("category", "travel"),
      billed.named("first_month", "2027-07"),
      billed.named("last_month", "2027-07"),
    ] {
      expect load("invoices", [bad]).status() == 400
    }

    save("invoices", [billed])
  })
}

test "a credit note has to say what it's for" {
  with_server(() => {
    expect load("invoices", [invoice("C-1", "-10")]).status() == 400
    save("invoices", [invoice("C-1", "-10").named("first_month", "2027-01")])
  })
}

test "of several loads of one invoice at once, one adds it" {
  with_server(() => {
    added = tasks.map_index(4, _ => load("invoices", [invoice("A-1", "10")]).int_at("added"))
    expect added.sorted() == [0, 0, 0, 1]
  })
}

test "whatever fails, a load is saved whole or not at all, and can be sent again" {
  set_time_limit(5m)
  with_server(() => {
    items = [invoice("A-1", "10"), invoice("A-2", "20")]
    first = simulate(() => load("invoices", items))
    saved = test_db.rows("select * from invoice").size
    expect saved == 2 or (saved == 0 and first.end is not :status(200))

    expect load("invoices", items).status() == 200
    expect test_db.rows("select * from invoice").size == 2
  })
}
