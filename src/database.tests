// The rules that the database keeps by itself, whichever route writes.
import json
import keys
import sql
import tasks
import server/scenarios
import server/test_db
import ./harness {
  closing, forecast, invoice, month_end, order, plan, revision, save, test_keys, with_server,
}
import ./money { Money }
import ./saved_rows

with scenarios, Keys, keys.KeyChecks = test_keys()

test "the tests that look at all that's saved know of every table" {
  with_server(() => {
    listed = saved_rows.all_tables().map(name => name.with_placeholders())
    others = test_db.rows("""
      select tablename from pg_tables
      where schemaname = current_schema() and tablename <> all({listed}) order by 1
      """)

    // These are the server library's own.
    expect others.map(row => row[0] else "")
      == ["acted_once", "st_rule_turns", "st_step", "st_turn"]
  })
}

fn is_refused(statement: sql.Statement) -> Bool {
  with db.Pool = db.new_pool(), db.Db = test_db.of_scene() {
    db.transaction(tx => tx.execute(statement)) catch _ { return true }
  }

  false
}

test "the database refuses to rewrite or delete a document, or to misfile an invoice" {
  with_server(() => {
    save("plans", [plan("1200")])
    save("revisions", [revision("R-1", "5")])
    save("orders", [order("PO-1", "100"), order("PO-2", "100")])
    save("closings", [closing("PO-1", "2027-02-20")])
    save("invoices", [invoice("A-1", "40").named("order", "PO-1")])
    save("forecasts", [forecast("F-1", "120")])
    save("month-ends", [month_end("2027-01", "2027-02-10")])

    expect not is_refused("update category set name = 'Another'")
    expect is_refused("update plan set year = 2028")
    expect is_refused("update revision set amount = 1")
    expect is_refused("update purchase_order set amount = 1")
    expect is_refused("update closing set closed_on = '2027-02-21'")
    expect is_refused("update invoice set amount = 1")
    expect is_refused("update forecast set per_month = 1")
    expect is_refused("update month_end set closed_on = '2027-02-11'")
    expect is_refused("delete from plan")
    expect is_refused("delete from revision")
    expect is_refused("delete from purchase_order where number = 'PO-2'")
    expect is_refused("delete from closing")
    expect is_refused("delete from invoice")
    expect is_refused("delete from forecast")
    expect is_refused("delete from month_end")

    for department in ["it", "sales"] {
      expect is_refused("""
        insert into invoice (key, number, supplier, order_number, department, category,
          first_month, last_month, amount, invoiced_on, description)
        values ({department}, 'A-2', 'Acme', 'PO-1', {department}, 'software',
          '2027-06', '2027-06', 1, '2027-02-01', '')
        """)
        == (department == "sales")
    }
  })
}

// This goes past the route, and stores the harness's forecast with the reference F-1.
fn can_forecast(department: Str) -> Bool {
  not is_refused("""
    insert into forecast (key, reference, department, category, first_month, last_month, per_month,
      made_on, description)
    values ('f-1', 'F-1', {department}, 'software', '2027-06', '2027-06', 120, '2027-02-01', '')
    """)
}

test "the database keeps a forecast's reference at most once for each department" {
  with_server(() => {
    save("forecasts", [forecast("F-1", "120")])
    expect not can_forecast("it")
    expect can_forecast("sales")
  })
}

// This goes past the route and its own check.
fn can_revise(
  amount: Money,
  day: Str,
  month: Str = "2027-06",
  department: Str = "it",
  category: Str = "software",
) -> Bool {
  key = "{amount} {day} {month} {department} {category}"
  not is_refused("""
    insert into revision (key, reference, department, category, month, amount, approved_on,
      approved_by, description)
    values ({key}, {key}, {department}, {category}, {month}, {amount}, {day}::date, 'Nobody', '')
    """)
}

test "the database refuses to cut more than that very month's plan" {
  with_server(() => {
    only_june = [0, 0, 0, 0, 0, 100, 0, 0, 0, 0, 0, 0]
    save("plans", [plan("0").without("annual").set("months", json.encode(only_june))])
    expect can_revise(50, "2027-01-01")
    for month in ["2027-05", "2027-07", "2028-06"] {
      expect not can_revise(-0.01, "2027-02-01", month)
    }

    expect not can_revise(-0.01, "2027-02-01", department: "sales")
    expect not can_revise(-0.01, "2027-02-01", category: "travel")
    expect not can_revise(-150.01, "2027-02-01")
    expect can_revise(-150, "2027-02-01")
  })
}

test "the database refuses a cut that leaves a month below zero on any day" {
  with_server(() => {
    expect can_revise(100, "2027-02-10")
    expect not can_revise(-100, "2027-02-09")
    expect can_revise(-100, "2027-02-20")
    expect can_revise(100, "2027-02-25")
    expect not can_revise(-1, "2027-02-15")

    // Only the end of a day counts, so a cut may come before the raise that covers it.
    save("revisions", [revision("down", "-5"), revision("up", "5")])
  })
}

test "of several cuts at once, the database keeps only those that fit" {
  with_server(() => {
    save("plans", [plan("1200")])
    saved = tasks.map_index(4, i => can_revise(-40, "2027-02-1{i}"))
    expect saved.count(is_saved => is_saved) == 2
  })
}
