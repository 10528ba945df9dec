// Who may see and change what, on every route.
import codec
import keys
import server/access_test { Customer }
import server/request_search
import server/scenarios { Reply, TestClient, anonymous }
import server/test_db
import ./harness {
  add_manager, closing, finance, forecast, invoice, load, month_end, order, plan, revision, save,
  test_keys, with_server,
}
import ./saved_rows

with scenarios, Keys, keys.KeyChecks = test_keys()

const finance_only: List<Text> = [
  "/accounts/*", "/plans", "/revisions", "/orders", "/closings", "/invoices", "/month-ends",
  "/departments/:department/*", "/categories/:category",
]

fn rows_but_forecasts_of(department: Str) -> Sql {
  """
    select * from ({saved_rows.every_row()}) as saved
    where not (table_name = 'forecast' and fields ->> 'department' = {department})
    """
}

// Each department has a manager, and documents of each kind.
fn set_up_department(name: Str) -> Customer {
  expect finance().put("/departments/{name}", json.object().text("name", name).finish()).status()
    == 204

  manager = add_manager(name, [name])

  // Its amounts are its own, so that one which leaks can be recognized.
  annual = 1_234_567 + name.bytes.sum(byte => Int(byte))
  by_month = plan("0").without("annual").set("months", json.encode([annual; 12]))
  save("plans", [plan("{annual}").named("department", name)])
  save("plans", [by_month.named("department", name).named("category", "travel")])
  save("revisions", [revision("R-{name}", "5").named("department", name)])
  save("orders", [order("PO-{name}", "100").named("department", name)])
  save("invoices", [invoice(name, "40").named("department", name).named("order", "PO-{name}")])
  prepaid =
    invoice("prepaid {name}", "9").named("first_month", "2027-01").named("last_month", "2027-12")
  save("invoices", [prepaid.named("department", name).named("description", name)])
  save("closings", [closing("PO-{name}", "2027-02-20")])
  foreseen = forecast("F-{name}", "{annual + 7}").named("last_month", "2027-07")
  save("forecasts", [foreseen.named("department", name).named("description", name)])
  own = forecast("own {name}", "{annual + 9}").named("department", name)
  save("forecasts", [own.named("description", name)], manager)
  expect load("month-ends", [month_end("2027-01", "2027-02-10")]).status() == 200

  line = "/{name}/software"
  for path in [
    "",
    "/{name}",
    line,
    "{line}/revisions",
    "{line}/orders",
    "{line}/invoices",
    "{line}/forecasts",
  ] {
    expect manager.get("/reports/2027{path}").status() == 200
  }

  for (kind, key) in [
    ("revisions", "r-{name}"),
    ("orders", "po-{name}"),
    ("forecasts", "f-{name}"),
    ("invoices", json.encode(["acme", name])),
  ] {
    after = codec.hex(key.lower_ascii())
    expect manager.get("/reports/2027{line}/{kind}?after={after}").status() == 200
  }

  for list in ["/departments", "/categories"] {
    after = finance().get("{list}?limit=1").text_at("next")
    expect manager.get("{list}?after={after}").status() == 200
  }

  Customer {
    people: [manager],
    staff: [finance()],
    staff_only: finance_only,
    never_changes: [([manager], rows_but_forecasts_of(name))],
  }
}

// This finds each route by itself, including any that's added later.
test "each route keeps departments apart" {
  set_time_limit(5m)
  access_test.run(
    with_server,
    set_up_department,
    [:shared("/categories"), :shared_input("GET /reports/*", "category")],
    read_rows: test_db.rows,
  )
}

test "no request gets a 500" (seed: request_search.Seed) {
  set_time_limit(5m)
  request_search.run(with_server, seed, set_up_department)
}

test "a stranger sees nothing, and nor does a manager who has lost the department" {
  with_server(() => {
    ann = add_manager("ann", ["it"])
    save("invoices", [invoice("A-1", "10")])
    expect anonymous().get("/reports/2027").status() == 401
    expect ann.get("/reports/2027").json_at("total.spent") == "10.00"

    expect finance().delete("/departments/it/managers/2").status() == 204
    expect ann.get("/reports/2027").json_at("total.spent") == "0.00"
    expect ann.get("/reports/2027/it/software/invoices").status() == 404
  })
}

test "a manager can load nothing but forecasts" {
  with_server(() => {
    ann = add_manager("ann", ["it"])
    save("orders", [order("PO-1", "100")])
    for (kind, item) in [
      ("plans", plan("1200")),
      ("revisions", revision("R-1", "5")),
      ("orders", order("PO-2", "100")),
      ("invoices", invoice("A-1", "5")),
      ("closings", closing("PO-1", "2027-02-20")),
      ("month-ends", month_end("2020-01", "2020-02-10")),
    ] {
      expect load(kind, [item], ann).status() == 403
      save(kind, [item])
    }
  })
}

// ## With and without another department
// server/two_worlds tries every word in each part of a path, which is too many calls for the
// reports. So the calls are listed here, and a new route needs adding to them.

// Loads a document of each kind but the plan. The bill is far over any budget.
fn file_documents(department: Str, name: Str) {
  save("revisions", [revision("R-{name}", "5").named("department", department)])
  save("forecasts", [forecast("F-{name}", "700").named("department", department)])
  save("orders", [order("PO-{name}", "100").named("department", department)])
  save("closings", [closing("PO-{name}", "2027-02-20")])
  save("invoices", [
    invoice("A-{name}", "4000").named("department", department).named("order", "PO-{name}"),
  ])
}

fn transcribed(call: Str, reply: Reply) -> Text { "{call}: {reply.status()} {reply.body}" }

// Reads a list to its end, one item at a time.
fn pages(reader: TestClient, path: Str, query: Str = "") -> List<Text> {
  var replies = List<Text>(), after = ""
  loop {
    reply = reader.get("{path}?limit=1&after={after}&{query}")
    replies.push(transcribed(path, reply))
    if reply.status() != 200 { return replies }
    after = json.parse(reply.body).at("next").opt_text() else return replies
  }
}

// Calls every route, about the manager's own department and about others.
fn every_reply(manager: TestClient) -> List<Text> {
  var replies = ["/departments", "/categories", "/accounts"].flat_map(path => pages(manager, path))
  for query in ["", "as_of=2027-01-31", "as_of=2027-12-31"] {
    var reports: List<Text> = ["/reports/2027", "/reports/2028"]
    for department in ["it", "sales", "hr"] {
      reports.push("/reports/2027/{department}")
      for category in ["software", "travel"] {
        line = "/reports/2027/{department}/{category}"
        reports.push(line)
        for kind in ["revisions", "orders", "invoices", "forecasts"] {
          replies += pages(manager, "{line}/{kind}", query)
        }
      }
    }

    replies += reports.map(path => transcribed(path, manager.get("{path}?{query}")))
  }

  // A cursor can be made up, to ask whether someone else has a document.
  for (kind, key) in [
    ("revisions", "r-hr"),
    ("orders", "po-hr"),
    ("invoices", `["acme","a-hr"]`),
    ("forecasts", "f-hr"),
  ] {
    path = "/reports/2027/it/software/{kind}?after="
    expect manager.get(path + codec.hex(key.replace("hr", "1"))).status() == 200
    replies.push(transcribed(path, manager.get(path + codec.hex(key))))
  }

  replies += pages(manager, "/departments/hr/managers")
  writes = [
    manager.put("/departments/hr", `{"name":"Mine"}`),
    manager.put("/categories/travel", `{"name":"Mine"}`),
    manager.put("/departments/hr/managers/2", ""),
    manager.delete("/departments/hr/managers/3"),
    manager.post("/accounts", `{"name":"bo","role":"manager"}`),
    manager.post("/accounts/3/token", ""),
    manager.delete("/accounts/3/token"),
    load("plans", [plan("1").named("department", "hr")], manager),
    load("revisions", [revision("R-hr", "1")], manager),
    load("orders", [order("PO-hr", "1")], manager),
    load("closings", [closing("PO-hr", "2027-02-21")], manager),
    load("invoices", [invoice("A-hr", "1").named("order", "PO-hr")], manager),
    load("month-ends", [month_end("2027-02", "2027-02-28")], manager),
    load("forecasts", [forecast("F-hr", "700").named("department", "hr")], manager),
    load("forecasts", [forecast("F-new", "1").named("department", "hr")], manager),
    load("forecasts", [forecast("F-new", "1").named("department", "sales")], manager),

    // A reference can be tried, to ask whether someone else has it.
    load("forecasts", [forecast("F-hr", "1")], manager),
    load("forecasts", [forecast("F-hr", "1"), forecast("F-sales", "1")], manager),
    load("forecasts", [forecast("F-hr", "2")], manager),
  ]

  replies += writes.map(reply => transcribed("a write", reply))
  replies + pages(manager, "/reports/2027/it/software/forecasts")
}

fn replies_to_ann(has_others: Bool) -> List<Text> {
  var replies = List<Text>()
  with_server(() => {
    ann = add_manager("ann", ["it"])
    save("plans", [plan("1200")])
    file_documents("it", "1")
    save("month-ends", [month_end("2027-01", "2027-02-10")])

    // These come among Ann's, so that a counter which the departments share would show.
    if has_others {
      expect finance().put("/departments/hr", `{"name":"People"}`).status() == 204
      _ = add_manager("bo", ["hr", "it"])
      for other in ["hr", "sales"] {
        theirs = plan("600").named("department", other)
        save("plans", [theirs, theirs.named("category", "travel"), theirs.set("year", "2028")])
        file_documents(other, other)
      }
    }

    for name in ["2", "3"] { file_documents("it", name) }
    replies = every_reply(ann)
  })

  replies
}

test "no reply to a manager depends on another department's books, or on whether it exists" {
  set_time_limit(5m)
  (alone, among_others) = (replies_to_ann(false), replies_to_ann(true))
  expect alone.any(reply => reply.contains(`"number":"A-3"`))
  expect alone.any(reply => reply.contains(`"reference":"F-sales"`))
  expect among_others.size == alone.size
  for at, reply in alone { expect among_others[at] == reply }
}
