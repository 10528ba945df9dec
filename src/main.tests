// These tests run the real server beside an empty database, on a simulated network and clock.
import json
import keys { FakeKeys }
import server/db { Schema }
import server/scenarios { TestClient, anonymous, as_user }
import server/test_db

with scenarios

const admin_token: Str = "the admin's token for tests"

// The test database accepts any client, so its password is empty.
with Keys, KeyChecks =
  FakeKeys.with_keys([("DATABASE_URL", "".bytes), ("ADMIN_TOKEN", admin_token.bytes)])

fn with_server(scene: fn()) { test_db.run(main, database.Migrations.steps, scene) }

fn with_token(name: Str, token: Str) -> TestClient {
  as_user(name).with_header("authorization", "Bearer {token}")
}

fn finance() -> TestClient { with_token("admin", admin_token) }

fn add_manager(name: Str) -> TestClient {
  body = json.object().text("name", name).text("role", "manager").finish()
  id = finance().post("/accounts", body).int_at("id")
  with_token(name, finance().post("/accounts/{id}/token", "").text_at("token"))
}

test "only finance names a department" {
  with_server(() => {
    expect anonymous().put("/departments/it", `{"name":"IT"}`).status() == 401
    expect add_manager("ann").put("/departments/it", `{"name":"IT"}`).status() == 403
    expect finance().put("/departments/it", `{"name":"IT"}`).status() == 204
    expect finance().put("/departments/it", `{"name":" "}`).status() == 400
    expect finance().put("/departments/IT", `{"name":"IT"}`).status() == 404
  })
}

test "only finance hands out tokens, and a new token ends the last one" {
  with_server(() => {
    ann = add_manager("ann")
    expect ann.post("/accounts/2/token", "").status() == 403
    expect finance().post("/accounts/2/token", "").status() == 201
    expect ann.post("/accounts/2/token", "").status() == 401
  })
}
