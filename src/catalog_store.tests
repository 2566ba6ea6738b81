import json
import keys
import server/scenarios
import ./scene { add_account, add_member, column, refusal, with_server }

with scenarios
with Keys, keys.KeyChecks = scene.test_keys()

test "a project has the usual statuses unless it lists its own" {
  scene.with_ann_leading(["WEB"], ann => {
    expect column(ann.get("/projects/WEB"), "statuses", "name")
      == "To do, In progress, Done, Canceled"

    statuses = `[{"name":"Inbox","kind":"todo"},{"name":"Shipped","kind":"done"}]`
    _ = ann.post("/projects", `{"prefix":"APP","name":"Apps","statuses":` + statuses + "}")
    expect ann.post("/projects/APP/statuses", `{"name":"QA","kind":"in_progress"}`).status() == 201
    expect column(ann.get("/projects/APP"), "statuses", "kind") == "todo, done, in_progress"
  })
}

test "a project always has a status for new issues" {
  with_server(() => {
    ann = add_account("ann")
    expect ann.post("/projects", `{"prefix":"WEB","name":"Web","statuses":[]}`).status() == 409
    scene.add_project(ann, "WEB")
    project = ann.get("/projects/WEB")
    expect ann.delete("/projects/WEB/statuses/{project.int_at("statuses.0.id")}").status() == 409
    expect ann.delete("/projects/WEB/statuses/{project.int_at("statuses.1.id")}").status() == 204
  })
}

test "leads add and delete labels and milestones, whose names differ by more than case" {
  list = each("labels", "milestones")
  scene.with_ann_leading(["WEB", "APP"], ann => {
    bo = add_member(ann, "bo", ["WEB"])
    id = ann.post("/projects/WEB/{list}", `{"name":"Été"}`).int_at("id")
    expect refusal(ann.post("/projects/WEB/{list}", `{"name":" éTÉ"}`)) == "409 name_taken"
    expect ann.post("/projects/WEB/{list}", `{"name":" "}`).status() == 400
    expect bo.post("/projects/WEB/{list}", `{"name":"Mine"}`).status() == 403
    expect column(bo.get("/projects/WEB"), list, "name") == "Été"

    expect bo.delete("/projects/WEB/{list}/{id}").status() == 403
    expect ann.delete("/projects/APP/{list}/{id}").status() == 404
    expect ann.delete("/projects/WEB/{list}/{id}").status() == 204
    expect bo.get("/projects/WEB").json_at(list) == "[]"
  })
}

test "a project has at most 100 statuses" {
  with_server(() => {
    ann = add_account("ann")
    statuses = List.filled_by(100, i => NewStatus { name: "S{i}", kind: :todo })
    body = json.object().put("prefix", "WEB").put("name", "Web").put("statuses", statuses).finish()
    expect ann.post("/projects", body).status() == 201
    expect refusal(ann.post("/projects/WEB/statuses", `{"name":"X","kind":"done"}`))
      == "409 too_many"
  })
}
