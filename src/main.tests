// These tests run the real server beside an empty database, on a simulated network and clock.
import json
import keys { FakeKeys }
import server/db { Schema }
import server/scenarios { Reply, TestClient, anonymous, as_user, kill, start }
import server/test_db

with scenarios

const admin_token: Str = "the admin's token for tests"

// The test database accepts any client, so its password is empty.
with Keys, KeyChecks =
  FakeKeys.with_keys([("DATABASE_URL", "".bytes), ("ADMIN_TOKEN", admin_token.bytes)])

fn with_server(scene: fn()) { test_db.run(main, database.Migrations.steps, scene) }

// ## Accounts

fn with_token(name: Str, token: Str) -> TestClient {
  as_user(name).with_header("authorization", "Bearer {token}")
}

fn admin() -> TestClient { with_token("admin", admin_token) }

fn add_account(name: Str, role: Role) -> TestClient {
  body = json.object().put("name", name).put("role", role).finish()
  with_token(name, admin().post("/accounts", body).text_at("token"))
}

test "only an admin adds accounts" {
  with_server(() => {
    body = `{"name":"eve","role":"admin"}`
    expect anonymous().post("/accounts", body).status() == 401
    for role in Role.all {
      status = add_account("ann", role).post("/accounts", body).status()
      expect status == if role is :admin { 201 } else { 403 }
    }

    expect admin().post("/accounts", `{"name":" ","role":"staff"}`).status() == 400
  })
}

test "anyone can sign up, but only as a reporter and only so often" {
  with_server(() => {
    expect anonymous().post("/reporters", `{"name":"eve","role":"admin"}`).status() == 400
    signed_up = anonymous().post("/reporters", `{"name":"ann"}`)
    expect with_token("ann", signed_up.text_at("token")).get("/accounts").status() == 403
    expect admin().get("/accounts").json_at("items.1") == `{"id":2,"name":"ann","role":"reporter"}`

    for _ in 0..20 { _ = anonymous().post("/reporters", `{"name":"eve"}`) }
    expect anonymous().post("/reporters", `{"name":"eve"}`).status() == 429
  })
}

test "a new token ends the last one" {
  with_server(() => {
    before = add_account("ada", :admin)
    after = with_token("ada", admin().post("/accounts/2/token", "").text_at("token"))
    expect before.get("/accounts").status() == 401 and after.get("/accounts").status() == 200
    expect after.post("/accounts/1/token", "").status() == 404
  })
}
