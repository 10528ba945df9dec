import keys
import server/scenarios { Reply }
import ./harness {
  add_manager, closing, finance, invoice, order, plan, revision, save, test_keys, with_server,
}

with scenarios, Keys, keys.KeyChecks = test_keys()

// Returns some of the total's fields, with spaces between them.
fn total_of(reply: Reply, fields: Str) -> Text {
  fields.words().map(field => reply.json_at("total.{field}").replace(`"`, "")).join(" ")
}

fn as_of(day: Str) -> Reply { finance().get("/reports/2027?as_of={day}") }

test "an early bill is timing, an extra one is overspending, and a revision can cover that" {
  with_server(() => {
    save("plans", [plan("1200")])
    save("invoices", [invoice("A-1", "200"), invoice("A-2", "100").named("first_month", "2027-06")])
    expect total_of(as_of("2027-02-28"), "budget_to_date spent gap remaining_plan outlook label")
      == "200.00 300.00 100.00 900.00 1200.00 timing"

    save("invoices", [invoice("A-3", "0.01")])
    expect total_of(as_of("2027-02-28"), "headroom label") == "-0.01 overspending"

    save("revisions", [revision("R-1", "0.01").named("month", "2027-02")])
    expect total_of(as_of("2027-02-28"), "original_plan revisions budget headroom label")
      == "1200.00 0.01 1200.01 0.00 timing"
  })
}

test "invoices move an order from committed to spent, and closing it releases the rest" {
  with_server(() => {
    save("orders", [order("PO-1", "100")])
    save("invoices", [
      invoice("A-1", "60").named("order", "PO-1"),
      invoice("C-1", "-10").named("order", "PO-1").named("invoiced_on", "2027-02-20"),
    ])
    save("closings", [closing("PO-1", "2027-02-25")])

    for (day, expected) in [
      ("2027-01-09", "0.00 0.00 0.00"),
      ("2027-01-10", "0.00 100.00 100.00"),
      ("2027-02-15", "60.00 40.00 100.00"),
      ("2027-02-24", "50.00 50.00 100.00"),
      ("2027-02-25", "50.00 0.00 50.00"),
    ] {
      expect total_of(as_of(day), "spent committed outlook") == expected
    }
  })
}

test "a bill counts in the year that it's for, and in no other" {
  with_server(() => {
    early = invoice("A-1", "70").named("invoiced_on", "2026-12-20").named("first_month", "2027-01")
    save("invoices", [early, invoice("A-2", "5").named("first_month", "2026-12")])
    expect total_of(finance().get("/reports/2026"), "spent") == "5.00"
    expect total_of(finance().get("/reports/2027"), "spent") == "70.00"
    expect finance().get("/reports/2027").text_at("as_of") == "2027-03-01"
  })
}

test "a manager's totals have only their own departments" {
  with_server(() => {
    ann = add_manager("ann", ["it"])
    save("invoices", [invoice("A-1", "1"), invoice("A-2", "20").named("department", "sales")])
    expect total_of(finance().get("/reports/2027"), "spent") == "21.00"
    expect total_of(finance().get("/reports/2027/sales"), "spent") == "20.00"
    expect ann.get("/reports/2027").body == finance().get("/reports/2027/it").body
    expect ann.get("/reports/2027/sales").status() == 404
    expect finance().get("/reports/2027/legal").status() == 404
  })
}
