// Signing up, and adding accounts.
import server/scenarios { anonymous }
import ../access { Role }
import ./api { add_account, column, is_conflict }
import ./harness { admin, with_key, with_server, with_token }

with scenarios

test "only an admin adds accounts" {
  with_server(() => {
    body = `{"name":"eve","role":"admin"}`
    expect anonymous().post("/accounts", body).status() == 401
    for role in Role.all {
      status = add_account("ann", role).post("/accounts", body).status()
      expect status == if role is :admin { 201 } else { 403 }
    }

    expect admin().post("/accounts", `{"name":" ","role":"staff"}`).status() == 400
  })
}

test "anyone can sign up, but only as a reporter and only so often" {
  with_server(() => {
    expect anonymous().post("/reporters", `{"name":"eve","role":"admin"}`).status() == 400
    signed_up = anonymous().post("/reporters", `{"name":"ann"}`)
    expect with_token("ann", signed_up.text_at("token")).get("/accounts").status() == 403
    expect admin().get("/accounts").json_at("items.1") == `{"id":2,"name":"ann","role":"reporter"}`

    for _ in 0..20 { _ = anonymous().post("/reporters", `{"name":"eve"}`) }
    expect anonymous().post("/reporters", `{"name":"eve"}`).status() == 429
  })
}

test "a retry doesn't add an account twice, and isn't shown its token" {
  with_server(() => {
    (keyed, body) = (with_key(admin()), `{"name":"sam","role":"staff"}`)
    (added, again) = (keyed.post("/accounts", body), keyed.post("/accounts", body))
    expect added.status() == 201 and is_conflict(again, "already_done")
    expect not again.contains(added.text_at("token")) and not again.contains(`"token"`)
    expect column(admin().get("/accounts"), "items", "name") == ["admin", "sam", "tess"]
  })
}
