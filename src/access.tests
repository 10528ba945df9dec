import keys
import server/access_test { Customer }
import server/request_search
import server/scenarios { anonymous }
import ./harness {
  add_manager, closing, finance, invoice, order, plan, revision, save, test_keys, with_server,
}

with scenarios, Keys, keys.KeyChecks = test_keys()

const finance_only: List<Text> = [
  "/accounts/*", "/plans", "/revisions", "/orders", "/closings", "/invoices",
  "/departments/:department/*", "/categories/:category",
]

// Each department has a manager, and documents of each kind.
fn set_up_department(name: Str) -> Customer {
  expect finance().put("/departments/{name}", json.object().text("name", name).finish()).status()
    == 204

  manager = add_manager(name, [name])

  // Its amounts are its own, so that one which leaks can be recognized.
  annual = 1_234_567 + name.bytes.sum(byte => Int(byte))
  by_month = plan("0").without("annual").set("months", json.encode([annual; 12]))
  save("plans", [plan("{annual}").named("department", name)])
  save("plans", [by_month.named("department", name).named("category", "travel")])
  save("revisions", [revision("R-{name}", "5").named("department", name)])
  save("orders", [order("PO-{name}", "100").named("department", name)])
  save("invoices", [invoice(name, "40").named("department", name).named("order", "PO-{name}")])
  prepaid =
    invoice("prepaid {name}", "9").named("first_month", "2027-01").named("last_month", "2027-12")
  save("invoices", [prepaid.named("department", name).named("description", name)])
  save("closings", [closing("PO-{name}", "2027-02-20")])

  line = "/{name}/software"
  for path in ["", "/{name}", line, "{line}/revisions", "{line}/orders", "{line}/invoices"] {
    expect manager.get("/reports/2027{path}").status() == 200
  }

  Customer { people: [manager], staff: [finance()], staff_only: finance_only }
}

// This finds each route by itself, including any that's added later.
test "each route keeps departments apart" {
  set_time_limit(5m)
  access_test.run(with_server, set_up_department, [
    :shared("/categories"),
    :shared_input("GET /reports/*", "category"),
  ])
}

test "no request gets a 500" (seed: request_search.Seed) {
  set_time_limit(5m)
  request_search.run(with_server, seed, set_up_department)
}

test "a stranger sees nothing, and nor does a manager who has lost the department" {
  with_server(() => {
    ann = add_manager("ann", ["it"])
    save("invoices", [invoice("A-1", "10")])
    expect anonymous().get("/reports/2027").status() == 401
    expect ann.get("/reports/2027").json_at("total.spent") == "10.00"

    expect finance().delete("/departments/it/managers/2").status() == 204
    expect ann.get("/reports/2027").json_at("total.spent") == "0.00"
    expect ann.get("/reports/2027/it/software/invoices").status() == 404
  })
}
