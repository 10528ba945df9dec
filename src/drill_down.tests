import codec
import keys
import server/scenarios
import ./harness {
  add_manager, closing, finance, invoice, order, plan, revision, save, test_keys, with_server,
}

with scenarios, Keys, keys.KeyChecks = test_keys()

const software: Str = "/reports/2027/it/software"

test "a manager sees the months and the documents beneath a line" {
  with_server(() => {
    ann = add_manager("ann", ["it"])
    save("plans", [plan("1200")])
    save("revisions", [revision("R-1", "50")])
    save("orders", [order("PO-1", "120")])
    save("invoices", [
      invoice("A-1", "45").named("order", "po-1"),
      invoice("A-2", "9").named("category", "travel"),
    ])

    line = ann.get(software)
    expect line.json_at("total") == ann.get("/reports/2027").json_at("categories.0.total")
    expect line.json_at("months.5")
      == `{"month":"2027-06","original_plan":100.00,"revisions":50.00,"budget":150.00,`
        + `"remaining_plan":30.00,"expected":150.00,"remaining_forecast":30.00}`

    expect ann.get("{software}/revisions").text_at("items.0.approved_by") == "The board"
    orders_shown = ann.get("{software}/orders")
    expect orders_shown.json_at("items.0.billed") == "45.00"
    expect orders_shown.json_at("items.0.committed") == "75.00"
    expect ann.get("{software}/invoices").json_at("items")
      == `[{"number":"A-1","supplier":"Acme","order":"PO-1","department":"it",`
        + `"category":"software","first_month":"2027-06","last_month":"2027-06","amount":45.00,`
        + `"invoiced_on":"2027-02-15","description":""}]`
  })
}

test "documents come a page at a time, as they stood on the day" {
  with_server(() => {
    save("orders", [order("PO-1", "1"), order("PO-2", "2"), order("PO-3", "3")])
    save("closings", [closing("PO-3", "2027-02-01")])
    after = finance().get("{software}/orders?limit=2").text_at("next")

    last = finance().get("{software}/orders?after={after}")
    expect last.int_at("items.size") == 1 and last.text_at("items.0.closed_on") == "2027-02-01"
    earlier = finance().get("{software}/orders?after={after}&as_of=2027-01-31")
    expect earlier.json_at("items.0.committed") == "3.00"
  })
}

test "a cursor that names no document is refused" {
  with_server(() => {
    save("orders", [order("PO-1", "1")])
    for cursor in ["x", "7", "00", "ff", codec.hex("po-2")] {
      expect finance().get("{software}/orders?after={cursor}").status() == 400
    }
  })
}

test "another department's line isn't found, and nor is an unknown category's" {
  with_server(() => {
    bo = add_manager("bo", ["sales"])
    for beneath in ["", "/revisions", "/orders", "/invoices", "/forecasts"] {
      expect bo.get("{software}{beneath}").status() == 404
      expect bo.get("/reports/2027/sales/food{beneath}").status() == 404
      expect bo.get("/reports/2027/sales/software{beneath}").status() == 200
      expect bo.get("/reports/2027/sales/software{beneath}?as_of=2027-02-30").status() == 400
    }
  })
}
