// A write goes by the access that its caller has once its wait is over.
import keys
import server/scenarios
import ./busy { add_lead, in_line, with_three_projects }
import ./scene { commit_move, file, move, named, preview_move, try_to_file }

with scenarios
with Keys, keys.KeyChecks = scene.test_keys()

test "a commit is refused if its lead lost access while it waited" {
  (project, method, body, status) = each(
    ("WEB", "PUT", `{"role":"member"}`, 403),
    ("WEB", "DELETE", "", 404),
    ("APP", "DELETE", "", 400),
  )
  with_three_projects(ann => {
    bo = add_lead(ann, ["WEB", "APP"])
    shown = preview_move(bo, named(["WEB-1"]))
    (changed, committed) = in_line(
      project,
      () => ann.call(method, "/projects/{project}/members/bo", body),
      () => commit_move(bo, named(["WEB-1"]), shown),
    )
    expect changed.status() == 204 and committed.status() == status
    expect ann.get("/issues/WEB-1").text_at("key") == "WEB-1"
  })
}

test "a commit brings nothing if its lead was demoted in the target while it waited" {
  with_three_projects(ann => {
    bo = add_lead(ann, ["WEB", "APP"])
    scene.add_entries(ann, "WEB", "labels", ["bug"])
    _ = file(ann, "WEB", `"labels":["bug"]`)
    asked = `"select":{},"bring":["labels"]`
    shown = preview_move(bo, asked)
    (demoted, committed) = in_line(
      "APP",
      () => ann.put("/projects/APP/members/bo", `{"role":"member"}`),
      () => commit_move(bo, asked, shown),
    )
    expect demoted.status() == 204 and committed.status() == 403
    expect ann.get("/projects/APP").json_at("labels") == "[]"
  })
}

test "a write is refused if its member was removed while it waited" {
  with_three_projects(ann => {
    bo = add_lead(ann, ["WEB"])
    (removed, filed) =
      in_line("WEB", () => ann.delete("/projects/WEB/members/bo"), () => try_to_file(bo, "WEB"))
    expect removed.status() == 204 and filed.status() == 404
  })
}

test "an edit that waits for a move follows the issue, but only for the target's members" {
  is_in_target = each(true, false)
  with_three_projects(ann => {
    bo = add_lead(ann, if is_in_target { ["WEB", "APP"][..] } else { ["WEB"][..] })
    (moved, edited) = in_line(
      "WEB",
      () => move(ann, named(["WEB-1"])),
      () => bo.patch("/issues/WEB-1", `{"title":"Edited"}`),
    )
    expect moved.status() == 200 and edited.status() == if is_in_target { 200 } else { 404 }
    expect (ann.get("/issues/APP-2").text_at("title") == "Edited") == is_in_target
  })
}
