import keys
import server/scenarios { TestClient }
import ./scene { add_account, add_entries, add_member, file, preview_move }

with scenarios
with Keys, keys.KeyChecks = scene.test_keys()

const apps: Str = """
  \{"prefix":"APP","name":"Apps","statuses":[
    \{"name":"Inbox","kind":"todo"},
    \{"name":"Building","kind":"in_progress"},
    \{"name":"Done","kind":"in_progress"},
    \{"name":"Shipped","kind":"done"}]}
  """

// Ann leads WEB, which has the usual statuses, and APP, where "Done" is unfinished and nothing is
// canceled. Bo is a member of WEB alone. WEB-1 has the subtask WEB-2, which has WEB-3.
fn with_teams(steps: fn(TestClient, TestClient)) {
  scene.with_server(() => {
    ann = add_account("ann")
    scene.add_project(ann, "WEB")
    expect ann.post("/projects", apps).status() == 201
    add_entries(ann, "WEB", "labels", ["bug", "ui"])
    add_entries(ann, "APP", "labels", ["Bug", "design"])
    add_entries(ann, "WEB", "milestones", ["1.0", "2.0"])
    add_entries(ann, "APP", "milestones", ["2.0"])
    bo = add_member(ann, "bo", ["WEB"])
    _ = file(bo, "WEB", `"labels":["bug","ui"],"milestone":"1.0","assignee":"bo"`)
    _ = file(bo, "WEB", `"parent":"WEB-1","status":"Done","milestone":"2.0","assignee":"ann"`)
    _ = file(bo, "WEB", `"parent":"WEB-2","labels":["bug"]`)
    steps(ann, bo)
  })
}

test "a preview shows how everything maps and who lacks access, and changes nothing" {
  with_teams((ann, _) => {
    before = ann.get("/projects/WEB/issues").body
    shown = preview_move(ann, "WEB", "APP", ["WEB-1"])
    expect shown.json_at("issues") == `["WEB-1","WEB-2","WEB-3"]`
    expect shown.json_at("statuses.0") == `{"from":"To do","to":"Inbox","kind":"todo","issues":2}`
    expect shown.json_at("statuses.1") == `{"from":"Done","to":"Shipped","kind":"done","issues":1}`
    expect shown.json_at("labels")
      == `[{"from":"bug","to":"Bug","issues":2},{"from":"ui","to":null,"issues":1}]`
    expect shown.json_at("milestones")
      == `[{"from":"1.0","to":null,"issues":1},{"from":"2.0","to":"2.0","issues":1}]`
    expect shown.json_at("assignees_without_access") == `[{"account":"bo","issues":["WEB-1"]}]`
    expect shown.json_at("blockers") == "[]"
    expect ann.get("/projects/WEB/issues").body == before
  })
}

test "naming an issue twice, or along with its parent, makes no difference" {
  with_teams((ann, _) => {
    expect preview_move(ann, "WEB", "APP", ["WEB-3", "WEB-1", "WEB-1"]).body
      == preview_move(ann, "WEB", "APP", ["WEB-1"]).body
  })
}

test "a move is blocked by a parent that stays, or a kind of status that the target lacks" {
  with_teams((ann, _) => {
    expect preview_move(ann, "WEB", "APP", ["WEB-2"]).json_at("blockers")
      == `[{"problem":"parent_stays","subtask":"WEB-2"}]`
    _ = ann.patch("/issues/WEB-3", `{"status":"Canceled"}`)
    expect preview_move(ann, "WEB", "APP", ["WEB-1"]).json_at("blockers")
      == `[{"problem":"no_status_of_kind","kind":"canceled"}]`
  })
}

test "a move needs a lead of the source who's in the target, and the source's own issues" {
  with_teams((ann, bo) => {
    scene.add_project(bo, "OPS")
    _ = [file(bo, "OPS"), file(ann, "APP")]
    expect preview_move(bo, "WEB", "OPS", ["WEB-1"]).status() == 403
    for to in ["OPS", "NONE", "WEB"] {
      expect preview_move(ann, "WEB", to, ["WEB-1"]).text_at("field") == "to"
    }

    for key in ["OPS-1", "APP-1", "WEB-9"] {
      expect preview_move(ann, "WEB", "APP", ["WEB-1", key]).text_at("field") == "issues"
    }

    expect preview_move(ann, "WEB", "APP", []).status() == 400
  })
}
