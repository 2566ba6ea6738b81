import keys
import tasks
import server/scenarios
import ./scene { add_account, add_member, refusal, with_server }

with scenarios
with Keys, keys.KeyChecks = scene.test_keys()

test "a prefix belongs to one project, which only its members see" {
  with_server(() => {
    (ann, bo) = (add_account("ann"), add_account("bo"))
    scene.add_project(ann, "WEB")
    expect refusal(bo.post("/projects", `{"prefix":"WEB","name":"Mine"}`)) == "409 prefix_taken"
    expect bo.post("/projects", `{"prefix":"web","name":"Mine"}`).status() == 400
    expect ann.get("/projects").json_at("items") == `[{"prefix":"WEB","name":"Team ann"}]`
    expect bo.get("/projects").int_at("items.size") == 0
    expect bo.get("/projects/WEB/members").status() == 404
    expect bo.put("/projects/WEB/members/bo", `{"role":"lead"}`).status() == 404
  })
}

test "only a lead changes who the members are" {
  scene.with_ann_leading(["WEB"], ann => {
    bo = add_member(ann, "bo", ["WEB"])
    expect bo.get("/projects/WEB/members").json_at("items")
      == `[{"account":"ann","role":"lead"},{"account":"bo","role":"member"}]`
    expect bo.put("/projects/WEB/members/bo", `{"role":"lead"}`).status() == 403
    expect bo.delete("/projects/WEB/members/ann").status() == 403
    expect ann.put("/projects/WEB/members/nobody", `{"role":"member"}`).status() == 404
    expect ann.delete("/projects/WEB/members/bo").status() == 204
    expect bo.get("/projects/WEB/members").status() == 404
  })
}

test "a project keeps a lead, even if both step down at once" {
  with_server(() => {
    leads = [add_account("ann"), add_account("bo")]
    scene.add_project(leads[0], "WEB")
    expect leads[0].delete("/projects/WEB/members/ann").status() == 409
    expect leads[0].put("/projects/WEB/members/bo", `{"role":"lead"}`).status() == 204
    statuses = tasks.map_index(2, i => {
      leads[i].put("/projects/WEB/members/{leads[i].name}", `{"role":"member"}`).status()
    })

    expect statuses.sorted() == [204, 409]
  })
}
