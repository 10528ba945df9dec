import keys
import tasks
import server/scenarios
import ./harness {
  add_manager, add_to_finance, finance, load, plan, test_keys, with_new_token, with_server,
  with_token,
}

with scenarios, Keys, keys.KeyChecks = test_keys()

test "only finance hands out tokens, and a new token ends the last one" {
  with_server(() => {
    ann = add_manager("ann", [])
    expect ann.post("/accounts/2/token", "").status() == 403
    expect finance().post("/accounts/2/token", "").status() == 201
    expect ann.post("/accounts/2/token", "").status() == 401
  })
}

test "a revoked token stops working" {
  with_server(() => {
    ann = add_manager("ann", ["it"])
    expect ann.get("/departments").status() == 200
    expect finance().delete("/accounts/2/token").status() == 204
    expect ann.get("/departments").status() == 401
  })
}

test "only finance lists the accounts" {
  with_server(() => {
    expect add_manager("ann", []).get("/accounts").status() == 403
    expect finance().get("/accounts").json_at("items.1") == `{"id":2,"name":"ann","role":"manager"}`
  })
}

test "an account in finance sees every department, and can load" {
  with_server(() => {
    fay = add_to_finance("fay")
    expect fay.get("/departments").int_at("items.size") == 2
    expect load("plans", [plan("1200")], by: fay).int_at("added") == 1
  })
}

test "someone in finance can't outlast their revocation by replacing their token at that moment" {
  with_server(() => {
    gus = add_to_finance("gus")
    for id in 3..11 {  // Either call may win, so this tries several times.
      (fay, path) = (add_to_finance("fay {id}"), "/accounts/{id}/token")
      (revoked, replaced) = tasks.all(() => gus.delete(path), () => fay.post(path, ""))
      expect revoked.status() == 204
      expect replaced.status() == 401
        or with_token("fay", replaced.text_at("token")).get("/accounts").status() == 401
    }
  })
}

test "finance isn't told that the admin's token has ended, since that's a setting" {
  with_server(() => {
    fay = add_to_finance("fay")
    expect fay.delete("/accounts/1/token").status() == 409
    expect fay.post("/accounts/1/token", "").status() == 409
  })
}

test "any account's token stops working just when a change of it succeeds" {
  with_server(() => {
    holders = [finance(), add_to_finance("fay"), add_manager("ann", [])]
    (gus, is_revoking) = (add_to_finance("gus"), each(true, false))
    for index, holder in holders {
      path = "/accounts/{index + 1}/token"
      reply = if is_revoking { gus.delete(path) } else { gus.post(path, "") }
      expect holder.get("/departments").status() == if reply.status() < 300 { 401 } else { 200 }
    }
  })
}

// ## Two changes of tokens at once
// Fay's account is 2, and Gus's is 3. Both are in finance.

data TokenCall { caller: Int, account: Int, is_revoking: Bool }

// `holders` says which token of each account works: its first, a call's, or none.
data Outcome { statuses: List<Int>, holders: Map<Int, Text> }

fn one_after_another(calls: [TokenCall], turns: [Int]) -> Outcome {
  var statuses = List.filled(2, 401)
  var holders: Map<Int, Text> = Map.of_pairs([(2, "first"), (3, "first")])
  for turn in turns {
    call = calls[turn]
    if holders[call.caller] != "first" { continue }
    statuses[turn] = if call.is_revoking { 204 } else { 201 }
    holders[call.account] = if call.is_revoking { "" } else { "call {turn}" }
  }

  Outcome { statuses, holders }
}

fn at_once(calls: [TokenCall]) -> Outcome {
  clients = Map.of([2, 3], id => (id, with_new_token("account {id}", id)))
  replies = tasks.map(calls, call => {
    (client, path) = (clients[call.caller], "/accounts/{call.account}/token")
    if call.is_revoking { client.delete(path) } else { client.post(path, "") }
  })

  var holders = Map<Int, Text>()
  for id, client in clients {
    holders[id] = if is_let_in(client) { "first" } else { "" }
  }

  for turn, reply in replies {
    if reply.status() == 201 and is_let_in(with_token("new", reply.text_at("token"))) {
      holders[calls[turn].account] += "call {turn}"
    }
  }

  Outcome { statuses: replies.map(reply => reply.status()), holders }
}

fn is_let_in(client: scenarios.TestClient) -> Bool { client.get("/accounts").status() == 200 }

test "any two changes of tokens at once end as if one had come after the other" {
  set_time_limit(2m)
  var calls = List<TokenCall>()
  for caller in [2, 3] {
    for account in [2, 3] {
      for is_revoking in [true, false] { calls.push(TokenCall { caller, account, is_revoking }) }
    }
  }

  with_server(() => {
    for name in ["fay", "gus"] { _ = add_to_finance(name) }
    for first in calls {
      for second in calls {
        pair = [first, second]
        expect [one_after_another(pair, [0, 1]), one_after_another(pair, [1, 0])].has(at_once(pair))
      }
    }
  })
}
