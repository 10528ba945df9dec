import keys
import server/scenarios
import server/test_db
import ./harness { add_manager, finance, load, plan, refusal, test_keys, with_server }

with scenarios, Keys, keys.KeyChecks = test_keys()

expect spread(1000)
  == [83.34, 83.34, 83.34, 83.34, 83.33, 83.33, 83.33, 83.33, 83.33, 83.33, 83.33, 83.33]

test "a plan is loaded once, and can't be replaced" {
  with_server(() => {
    expect load("plans", [plan("1200")]).body == `{"added":1,"unchanged":0}`

    by_month = plan("1200").without("annual").set("months", json.encode([100; 12]))
    expect load("plans", [by_month, plan("5").named("category", "travel")]).body
      == `{"added":1,"unchanged":1}`

    changed = load("plans", [plan("7").set("year", "2028"), plan("1300")])
    expect refusal(changed) == "409 items[1]"
    expect test_db.rows("select * from plan").size == 2
  })
}

test "a load with one bad plan saves none" {
  with_server(() => {
    for bad in [
      plan("1").named("department", "legal"),
      plan("1").named("category", "food"),
      plan("1").named("category", "travel"),
      plan("-1"),
      plan("0.001"),
      plan("10000000000"),
      plan("1").set("year", "10000"),
      plan("1").without("annual"),
      plan("1").without("annual").set("months", json.encode([1; 11])),
      plan("1").set("months", json.encode([1; 12])),
    ] {
      refused = load("plans", [plan("1").named("category", "travel"), bad])
      expect refused.status() == 400 and refused.text_at("field").starts_with("items[1]")
    }

    expect test_db.rows("select * from plan").is_empty()
  })
}

test "only finance loads a plan" {
  with_server(() => {
    expect add_manager("ann", ["it"]).post("/plans", `{"items":[]}`).status() == 403
    expect finance().post("/plans", `{"items":[]}`).status() == 200
  })
}
