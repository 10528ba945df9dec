// Holds up a change just before it writes, and has finance take its sender's access away meanwhile.
import keys
import sql
import tasks
import server/db
import server/scenarios { Reply, TestClient }
import server/test_db
import ./harness {
  add_manager, add_to_finance, closing, finance, forecast, invoice, load, month_end, order, plan,
  revision, save, test_keys, with_server,
}
import ./saved_rows { book_tables, everything_saved }

with scenarios, Keys, keys.KeyChecks = test_keys()

// The sender's account is 2. The account 3 is another manager's.
fn take_access_away(way: Str) {
  match way {
    "revoke" => expect finance().delete("/accounts/2/token").status() == 204
    "replace" => expect finance().post("/accounts/2/token", "").status() == 201
    else => expect finance().delete("/departments/it/managers/2").status() == 204
  }
}

const held_up: Sql = Sql.join(book_tables, ", ")

// For two seconds, only the sender's own account and departments can be changed.
fn hold_up_writes() {
  with db.Pool = db.new_pool(), db.Db = test_db.of_scene() {
    db.transaction_no_retry(tx => {
      tx.execute("lock table {held_up} in share mode")
      _ = tx.all<Int>("select account_id from manager where account_id = 3 for update")
      _ = tx.all<Int>("select id from account where id = 3 for update")
      scenarios.wait(2s)
    })
  }
}

fn expect_nothing_late(way: Str, change: concurrent fn() -> Reply) {
  _ = add_manager("bo", ["it"])
  save("orders", [order("PO-1", "100")])
  (_, reply, when_told) = tasks.all(
    hold_up_writes,
    () => {
      scenarios.wait(500ms)
      change()
    },
    () => {
      scenarios.wait(1s)
      take_access_away(way)
      everything_saved()
    },
  )

  expect everything_saved() == when_told

  // It began first, so it needn't be refused.
  expect reply.status() < 300
}

test "once finance is told that a manager's access has gone, it saves nothing more" {
  with_server(() => {
    ann = add_manager("ann", ["it", "sales"])
    expect_nothing_late(each("revoke", "replace", "unassign"), () => {
      load("forecasts", [forecast("F-1", "5")], ann)
    })
  })
}

test "a load that comes while finance is waiting is refused, so a stream of them can't keep it waiting" {
  with_server(() => {
    ann = add_manager("ann", ["it"])
    (way, refusal) = each(("revoke", 401), ("replace", 401), ("unassign", 403))
    (_, statuses, _) = tasks.all(
      hold_up_writes,
      () => tasks.map([500ms, 1500ms], delay => {
        scenarios.wait(delay)
        load("forecasts", [forecast("F-{delay}", "5")], ann).status()
      }),
      () => {
        scenarios.wait(1s)
        take_access_away(way)
      },
    )

    expect statuses == [200, refusal]
  })
}

fn change_by(sender: TestClient, kind: Str) -> Reply {
  match kind {
    "plans" => load(kind, [plan("1200")], sender)
    "revisions" => load(kind, [revision("R-1", "5")], sender)
    "orders" => load(kind, [order("PO-2", "5")], sender)
    "closings" => load(kind, [closing("PO-1", "2027-02-20")], sender)
    "invoices" => load(kind, [invoice("A-1", "5")], sender)
    "forecasts" => load(kind, [forecast("F-1", "5")], sender)
    "month-ends" => load(kind, [month_end("2027-01", "2027-02-10")], sender)
    "departments" | "categories" => sender.put("/{kind}/new", `{"name":"New"}`)
    "assign" => sender.put("/departments/sales/managers/3", "")
    "unassign" => sender.delete("/departments/it/managers/3")
    "replace" => sender.post("/accounts/3/token", "")
    else => sender.delete("/accounts/3/token")
  }
}

test "once finance is told that a finance account's token has gone, it saves nothing more" {
  set_time_limit(2m)
  kind = each(
    "plans",
    "revisions",
    "orders",
    "closings",
    "invoices",
    "forecasts",
    "month-ends",
    "departments",
    "categories",
    "assign",
    "unassign",
    "replace",
    "revoke",
  )

  with_server(() => {
    fay = add_to_finance("fay")
    expect_nothing_late(each("revoke", "replace"), () => change_by(fay, kind))
  })
}
