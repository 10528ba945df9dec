import keys
import server/scenarios
import ./harness { add_manager, finance, test_keys, with_server }

with scenarios, Keys, keys.KeyChecks = test_keys()

test "only finance hands out tokens, and a new token ends the last one" {
  with_server(() => {
    ann = add_manager("ann", [])
    expect ann.post("/accounts/2/token", "").status() == 403
    expect finance().post("/accounts/2/token", "").status() == 201
    expect ann.post("/accounts/2/token", "").status() == 401
  })
}

test "a revoked token stops working" {
  with_server(() => {
    ann = add_manager("ann", ["it"])
    expect ann.get("/departments").status() == 200
    expect finance().delete("/accounts/2/token").status() == 204
    expect ann.get("/departments").status() == 401
  })
}

test "only finance lists the accounts" {
  with_server(() => {
    expect add_manager("ann", []).get("/accounts").status() == 403
    expect finance().get("/accounts").json_at("items.1") == `{"id":2,"name":"ann","role":"manager"}`
  })
}

test "an account in finance sees every department, and can load" {
  with_server(() => {
    id = finance().post("/accounts", `{"name":"fay","role":"finance"}`).int_at("id")
    fay = harness.with_token("fay", finance().post("/accounts/{id}/token", "").text_at("token"))
    expect fay.get("/departments").int_at("items.size") == 2
    expect harness.load("plans", [harness.plan("1200")], by: fay).int_at("added") == 1
  })
}
