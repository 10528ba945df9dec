import keys
import tasks
import server/scenarios
import ./harness { add_manager, add_to_finance, finance, test_keys, with_server, with_token }

with scenarios, Keys, keys.KeyChecks = test_keys()

test "only finance hands out tokens, and a new token ends the last one" {
  with_server(() => {
    ann = add_manager("ann", [])
    expect ann.post("/accounts/2/token", "").status() == 403
    expect finance().post("/accounts/2/token", "").status() == 201
    expect ann.post("/accounts/2/token", "").status() == 401
  })
}

test "a revoked token stops working" {
  with_server(() => {
    ann = add_manager("ann", ["it"])
    expect ann.get("/departments").status() == 200
    expect finance().delete("/accounts/2/token").status() == 204
    expect ann.get("/departments").status() == 401
  })
}

test "only finance lists the accounts" {
  with_server(() => {
    expect add_manager("ann", []).get("/accounts").status() == 403
    expect finance().get("/accounts").json_at("items.1") == `{"id":2,"name":"ann","role":"manager"}`
  })
}

test "an account in finance sees every department, and can load" {
  with_server(() => {
    fay = add_to_finance("fay")
    expect fay.get("/departments").int_at("items.size") == 2
    expect harness.load("plans", [harness.plan("1200")], by: fay).int_at("added") == 1
  })
}

test "someone in finance can't outlast their revocation by replacing their token at that moment" {
  with_server(() => {
    gus = add_to_finance("gus")
    for id in 3..11 {  // Either call may win, so this tries several times.
      (fay, path) = (add_to_finance("fay {id}"), "/accounts/{id}/token")
      (revoked, replaced) = tasks.all(() => gus.delete(path), () => fay.post(path, ""))
      expect revoked.status() == 204
      expect replaced.status() == 401
        or with_token("fay", replaced.text_at("token")).get("/accounts").status() == 401
    }
  })
}
