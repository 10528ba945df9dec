// What can still be saved once finance takes a token or a department away.
import keys
import sql
import tasks
import server/db
import server/scenarios { Reply, TestClient }
import server/test_db
import ./forecast_helpers { for_june, forecast_count, price_rise, software, with_ann }
import ./harness {
  add_manager, add_to_finance, closing, finance, forecast, invoice, load, month_end, order, plan,
  revision, save, test_keys, total_of, with_new_token, with_server,
}
import ./saved_rows { book_tables, everything_saved }

with scenarios, Keys, keys.KeyChecks = test_keys()

test "a manager who loses a department can't forecast for it, and what they loaded still counts" {
  with_ann(ann => {
    save("forecasts", [price_rise()], ann)
    next = for_june("it", "IT-2", "5")
    expect finance().delete("/departments/it/managers/2").status() == 204
    for item in [next, price_rise()] { expect load("forecasts", [item], ann).status() == 403 }
    expect total_of(finance().get("{software}?as_of=2020-01-15"), "forecast") == "1320.00"

    expect finance().put("/departments/it/managers/2", "").status() == 204
    expect finance().delete("/accounts/2/token").status() == 204
    expect load("forecasts", [next], ann).status() == 401
  })
}

test "a repeat under its idempotency key gets the first reply, until its token is revoked" {
  with_ann(ann => {
    repeating = ann.with_header("idempotency-key", "the price rise")
    save("forecasts", [price_rise()], repeating)
    expect finance().delete("/departments/it/managers/2").status() == 204

    repeated = load("forecasts", [price_rise()], repeating)
    expect repeated.status() == 200 and repeated.int_at("added") == 1
    expect forecast_count("it") == 1
    expect load("forecasts", [price_rise()], ann).status() == 403

    expect finance().delete("/accounts/2/token").status() == 204
    expect load("forecasts", [price_rise()], repeating).status() == 401
  })
}

test "a load that races the loss of its department or its token comes first, or is refused" {
  with_ann(_ => {
    (path, status) = each(("/departments/it/managers/2", 403), ("/accounts/2/token", 401))
    for round in 0..8 {  // Either call may win, so this tries several times.
      expect finance().put("/departments/it/managers/2", "").status() == 204
      (ann, before) = (with_new_token("ann", 2), forecast_count("it"))
      (reply, after) = tasks.all(
        () => load("forecasts", [for_june("it", "F-{round}", "5")], ann),
        () => {
          expect finance().delete(path).status() == 204
          forecast_count("it")
        },
      )

      // Nothing turns up once finance has seen the books without it.
      expect forecast_count("it") == after
      expect (reply.status(), after) == (200, before + 1)
        or (reply.status(), after) == (status, before)
    }
  })
}

// ## Changes that are under way
// These hold up a change just before it writes, and take its sender's access away meanwhile.

// The sender's account is 2. The account 3 is another manager's.
fn take_access_away(way: Str) {
  match way {
    "revoke" => expect finance().delete("/accounts/2/token").status() == 204
    "replace" => expect finance().post("/accounts/2/token", "").status() == 201
    else => expect finance().delete("/departments/it/managers/2").status() == 204
  }
}

const held_up: Sql = Sql.join(book_tables, ", ")

// For two seconds, only the sender's own account and departments can be changed.
fn hold_up_writes() {
  with db.Pool = db.new_pool(), db.Db = test_db.of_scene() {
    db.transaction_no_retry(tx => {
      tx.execute("lock table {held_up} in share mode")
      _ = tx.all<Int>("select account_id from manager where account_id = 3 for update")
      _ = tx.all<Int>("select id from account where id = 3 for update")
      scenarios.wait(2s)
    })
  }
}

fn expect_nothing_late(way: Str, change: concurrent fn() -> Reply) {
  _ = add_manager("bo", ["it"])
  save("orders", [order("PO-1", "100")])
  (_, reply, when_told) = tasks.all(
    hold_up_writes,
    () => {
      scenarios.wait(500ms)
      change()
    },
    () => {
      scenarios.wait(1s)
      take_access_away(way)
      everything_saved()
    },
  )

  expect everything_saved() == when_told

  // It began first, so it needn't be refused.
  expect reply.status() < 300
}

test "once finance is told that a manager's access has gone, it saves nothing more" {
  with_server(() => {
    ann = add_manager("ann", ["it", "sales"])
    expect_nothing_late(each("revoke", "replace", "unassign"), () => {
      load("forecasts", [forecast("F-1", "5")], ann)
    })
  })
}

test "a load that comes while finance is waiting is refused, so a stream of them can't keep it waiting" {
  with_server(() => {
    ann = add_manager("ann", ["it"])
    (way, status) = each(("revoke", 401), ("replace", 401), ("unassign", 403))
    (_, statuses, _) = tasks.all(
      hold_up_writes,
      () => tasks.map([500ms, 1500ms], delay => {
        scenarios.wait(delay)
        load("forecasts", [forecast("F-{delay}", "5")], ann).status()
      }),
      () => {
        scenarios.wait(1s)
        take_access_away(way)
      },
    )

    expect statuses == [200, status]
  })
}

fn change_by(sender: TestClient, kind: Str) -> Reply {
  match kind {
    "plans" => load(kind, [plan("1200")], sender)
    "revisions" => load(kind, [revision("R-1", "5")], sender)
    "orders" => load(kind, [order("PO-2", "5")], sender)
    "closings" => load(kind, [closing("PO-1", "2027-02-20")], sender)
    "invoices" => load(kind, [invoice("A-1", "5")], sender)
    "forecasts" => load(kind, [forecast("F-1", "5")], sender)
    "month-ends" => load(kind, [month_end("2027-01", "2027-02-10")], sender)
    "departments" | "categories" => sender.put("/{kind}/new", `{"name":"New"}`)
    "assign" => sender.put("/departments/sales/managers/3", "")
    "unassign" => sender.delete("/departments/it/managers/3")
    "replace" => sender.post("/accounts/3/token", "")
    else => sender.delete("/accounts/3/token")
  }
}

test "once finance is told that a finance account's token has gone, it saves nothing more" {
  set_time_limit(2m)
  kind = each(
    "plans",
    "revisions",
    "orders",
    "closings",
    "invoices",
    "forecasts",
    "month-ends",
    "departments",
    "categories",
    "assign",
    "unassign",
    "replace",
    "revoke",
  )

  with_server(() => {
    fay = add_to_finance("fay")
    expect_nothing_late(each("revoke", "replace"), () => change_by(fay, kind))
  })
}
