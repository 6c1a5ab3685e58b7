import server/scenarios { anonymous }
import /src/main { with_server }
import ./calls { add_account, add_rig, admin, with_token }

with main

test "only the admin adds accounts, and each has a handle of its own" {
  with_server(() => {
    ann = add_account("ann")
    expect anonymous().post("/accounts", `{"handle":"bo"}`).status() == 401
    expect ann.post("/accounts", `{"handle":"bo"}`).status() == 403
    expect admin().post("/accounts", `{"handle":"ann"}`).text_at("code") == "handle_taken"
    expect admin().post("/accounts", `{"handle":"service:admin"}`).status() == 400
  })
}

test "a new token ends the last one" {
  with_server(() => {
    ann = add_account("ann")
    renewed = with_token("ann", admin().post("/accounts/ann/token", "").text_at("token"))
    expect ann.post("/accounts/ann/token", "").status() == 401
    expect renewed.post("/accounts/ann/token", "").status() == 403
    expect admin().post("/accounts/nobody/token", "").status() == 404
  })
}

test "the admin's own account can't be given a token or made a helper" {
  with_server(() => {
    ann = add_account("ann")
    _ = add_rig(admin())
    expect admin().post("/accounts/service:admin/token", "").status() == 404
    expect ann.put("{add_rig(ann)}/helpers/service:admin", "").status() == 404
  })
}
