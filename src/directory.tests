import keys
import server/scenarios { anonymous }
import ./harness { add_manager, finance, test_keys, with_server }

with scenarios, Keys, keys.KeyChecks = test_keys()

test "only finance names a department" {
  with_server(() => {
    expect anonymous().put("/departments/it", `{"name":"IT"}`).status() == 401
    expect add_manager("ann", ["it"]).put("/departments/it", `{"name":"IT"}`).status() == 403
    expect finance().put("/departments/it", `{"name":"IT"}`).status() == 204
    expect finance().put("/departments/it", `{"name":" "}`).status() == 400
    expect finance().put("/departments/IT", `{"name":"IT"}`).status() == 404
    expect finance().get("/departments").json_at("items.0") == `{"code":"it","name":"IT"}`
  })
}

test "a manager lists every category, and only their own departments" {
  with_server(() => {
    ann = add_manager("ann", ["sales"])
    expect ann.get("/categories").int_at("items.size") == 2
    expect ann.get("/departments").json_at("items") == `[{"code":"sales","name":"A name"}]`
    expect finance().get("/departments").int_at("items.size") == 2
  })
}

test "finance gives a manager a department, and takes it away" {
  with_server(() => {
    ann = add_manager("ann", ["it"])
    expect finance().put("/departments/it/managers/2", "").status() == 204
    expect finance().get("/departments/it/managers").json_at("items") == `[{"id":2,"name":"ann"}]`
    expect ann.put("/departments/sales/managers/2", "").status() == 403
    expect finance().put("/departments/legal/managers/2", "").status() == 404
    expect finance().put("/departments/it/managers/3", "").status() == 404

    expect finance().delete("/departments/it/managers/2").status() == 204
    expect ann.get("/departments").int_at("items.size") == 0
  })
}
