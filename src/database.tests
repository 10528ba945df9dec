import keys
import sql
import server/scenarios
import server/test_db
import ./harness { closing, invoice, order, plan, revision, save, test_keys, with_server }

with scenarios, Keys, keys.KeyChecks = test_keys()

fn is_refused(statement: sql.Statement) -> Bool {
  with db.Pool = db.new_pool(), db.Db = test_db.of_scene() {
    db.transaction(tx => tx.execute(statement)) catch _ { return true }
  }

  false
}

test "the database refuses to rewrite or delete a document, or to misfile an invoice" {
  with_server(() => {
    save("plans", [plan("1200")])
    save("revisions", [revision("R-1", "5")])
    save("orders", [order("PO-1", "100"), order("PO-2", "100")])
    save("closings", [closing("PO-1", "2027-02-20")])
    save("invoices", [invoice("A-1", "40").named("order", "PO-1")])

    expect not is_refused("update category set name = 'Another'")
    expect is_refused("update plan set year = 2028")
    expect is_refused("update revision set amount = 1")
    expect is_refused("update purchase_order set amount = 1")
    expect is_refused("update closing set closed_on = '2027-02-21'")
    expect is_refused("update invoice set amount = 1")
    expect is_refused("delete from plan")
    expect is_refused("delete from revision")
    expect is_refused("delete from purchase_order where number = 'PO-2'")
    expect is_refused("delete from closing")
    expect is_refused("delete from invoice")

    for department in ["it", "sales"] {
      expect is_refused("""
        insert into invoice (key, number, supplier, order_number, department, category,
          first_month, last_month, amount, invoiced_on, description)
        values ({department}, 'A-2', 'Acme', 'PO-1', {department}, 'software',
          '2027-06', '2027-06', 1, '2027-02-01', '')
        """)
        == (department == "sales")
    }
  })
}
