import keys
import server/scenarios { anonymous }
import ./scene { admin, named, preview_move, refusal, with_server, with_token }

with scenarios
with Keys, keys.KeyChecks = scene.test_keys()

test "only the admin adds accounts, each under a name of its own" {
  with_server(() => {
    ann = scene.add_account("ann")
    expect anonymous().post("/accounts", `{"name":"bo"}`).status() == 401
    expect ann.post("/accounts", `{"name":"bo"}`).status() == 403
    expect refusal(admin().post("/accounts", `{"name":"ann"}`)) == "409 name_taken"
    expect admin().post("/accounts", `{"name":"Ann"}`).status() == 400
  })
}

test "the admin has no special access to projects, and only the health check needs no token" {
  scene.with_ann_leading(["WEB", "APP"], ann => {
    _ = scene.file(ann, "WEB")
    for path in ["/projects/WEB", "/issues/WEB-1"] { expect admin().get(path).status() == 404 }
    expect preview_move(admin(), named(["WEB-1"])).status() == 404
    expect admin().get("/projects").json_at("items") == "[]"
    expect anonymous().get("/healthz").status() == 200
    expect anonymous().get("/projects").status() == 401
  })
}

test "a new token ends the last one" {
  with_server(() => {
    before = scene.add_account("ann")
    after = with_token("ann", admin().post("/accounts/ann/token", "").text_at("token"))
    expect before.post("/accounts/ann/token", "").status() == 401
    expect after.post("/accounts/ann/token", "").status() == 403
    expect admin().post("/accounts/nobody/token", "").status() == 404
  })
}

test "the admin's token is a setting, so no route replaces it" {
  with_server(() => {
    expect admin().post("/accounts/admin/token", "").status() == 409
  })
}

test "the database stores no token for the admin" {
  with_server(() => {
    expect scene.breaks("admin_has_no_stored_token", "update account set token_hash = 'x'")
  })
}
