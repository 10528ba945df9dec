import keys
import server/scenarios
import ./harness { add_manager, finance, test_keys, with_server }

with scenarios, Keys, keys.KeyChecks = test_keys()

test "only finance hands out tokens, and a new token ends the last one" {
  with_server(() => {
    ann = add_manager("ann", [])
    expect ann.post("/accounts/2/token", "").status() == 403
    expect finance().post("/accounts/2/token", "").status() == 201
    expect ann.post("/accounts/2/token", "").status() == 401
  })
}

test "a revoked token stops working" {
  with_server(() => {
    ann = add_manager("ann", ["it"])
    expect ann.get("/departments").status() == 200
    expect finance().delete("/accounts/2/token").status() == 204
    expect ann.get("/departments").status() == 401
  })
}
