// What an order commits, as it's billed, credited and closed.
import keys
import server/scenarios { Reply }
import ./harness {
  Item, closing, expect_totals, finance, invoice, order, save, test_keys, with_plan_for_2020,
  with_server,
}

with scenarios, Keys, keys.KeyChecks = test_keys()

test "invoices move an order from committed to spent, and closing it releases the rest" {
  with_server(() => {
    save("orders", [order("PO-1", "100")])
    save("invoices", [
      invoice("A-1", "60").named("order", "PO-1"),
      invoice("C-1", "-10").named("order", "PO-1").named("invoiced_on", "2027-02-20"),
    ])
    save("closings", [closing("PO-1", "2027-02-25")])

    for (day, expected) in [
      ("2027-01-09", "0.00 0.00 0.00"),
      ("2027-01-10", "0.00 100.00 100.00"),
      ("2027-02-15", "60.00 40.00 100.00"),
      ("2027-02-24", "50.00 50.00 100.00"),
      ("2027-02-25", "50.00 0.00 50.00"),
    ] {
      expect_totals(day, "spent committed outlook", expected, year: 2027)
    }
  })
}

// The order is for 100, for January 2020.
fn place_order_on(day: Str) {
  save("orders", [order("P", "100").named("first_month", "2020-01").named("ordered_on", day)])
}

fn against_order(amount: Str, day: Str) -> Item {
  invoice(day, amount).named("order", "P").named("invoiced_on", day)
}

fn orders_on(day: Str) -> Reply {
  finance().get("/reports/2020/it/software/orders?as_of={day}")
}

test "a credit note is committed again only up to its order's amount" {
  with_plan_for_2020(() => {
    place_order_on("2020-01-02")
    save("invoices", [against_order("-40", "2020-01-06"), against_order("100", "2020-01-08")])
    expect_totals("2020-01-07", "spent committed outlook", "-40.00 100.00 1200.00")
    listed = orders_on("2020-01-07")
    expect listed.json_at("items.0.billed") == "-40.00"
    expect listed.json_at("items.0.committed") == "100.00"
    expect_totals("2020-01-08", "spent committed outlook", "60.00 40.00 1200.00")
  })
}

test "a bill that's dated before its order is only spent until the order's day" {
  with_plan_for_2020(() => {
    place_order_on("2020-01-20")
    save("invoices", [against_order("60", "2020-01-06")])
    expect_totals("2020-01-10", "spent committed outlook", "60.00 0.00 1200.00")
    expect orders_on("2020-01-10").json_at("items") == "[]"
    expect_totals("2020-01-20", "spent committed outlook", "60.00 40.00 1200.00")
  })
}

test "a bill that names no order leaves its supplier's order open until that's closed" {
  with_server(() => {
    save("orders", [order("PO-1", "100")])
    save("invoices", [invoice("A-1", "100").named("first_month", "2027-06")])
    save("closings", [closing("PO-1", "2027-02-25")])
    expect_totals("2027-02-24", "spent committed", "100.00 100.00", year: 2027)
    expect_totals("2027-02-25", "spent committed", "100.00 0.00", year: 2027)
  })
}
