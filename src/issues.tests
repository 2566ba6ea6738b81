import keys
import tasks
import server/scenarios { TestClient }
import ./scene { add_entries, add_member, breaks, file, try_to_file }

with scenarios
with Keys, keys.KeyChecks = scene.test_keys()

// Ann leads WEB and APP, and Bo is a member of WEB alone. WEB has two labels and a milestone.
fn with_bo_in_web(steps: fn(TestClient, TestClient)) {
  scene.with_ann_leading(["WEB", "APP"], ann => {
    add_entries(ann, "WEB", "labels", ["bug", "ui"])
    add_entries(ann, "WEB", "milestones", ["1.0"])
    steps(ann, add_member(ann, "bo", ["WEB"]))
  })
}

test "each project numbers its own issues, which only its members see" {
  with_bo_in_web((ann, bo) => {
    expect [file(ann, "WEB"), file(ann, "APP"), file(bo, "WEB")] == ["WEB-1", "APP-1", "WEB-2"]
    expect bo.get("/issues/WEB-1").text_at("status") == "To do"
    for key in ["APP-1", "WEB-3", "WEB-01", "nonsense"] {
      expect bo.get("/issues/{key}").status() == 404
    }

    expect try_to_file(bo, "APP").status() == 404
  })
}

test "an issue has a status, labels, a milestone, an assignee and subtasks" {
  with_bo_in_web((ann, bo) => {
    _ = file(
      bo,
      "WEB",
      `"status":"done","labels":["UI","bug","ui"],"milestone":"1.0","assignee":"ann"`,
    )
    expect try_to_file(bo, "WEB", `"parent":"WEB-1"`).text_at("parent") == "WEB-1"
    issue = ann.get("/issues/WEB-1")
    expect issue.text_at("status") == "Done" and issue.text_at("status_kind") == "done"
    expect issue.json_at("labels") == `["bug","ui"]` and issue.text_at("milestone") == "1.0"
    expect issue.text_at("assignee") == "ann" and issue.text_at("reporter") == "bo"
    expect issue.json_at("subtasks") == `["WEB-2"]` and issue.json_at("parent") == "null"
  })
}

test "an issue can't use what belongs to another project" {
  with_bo_in_web((ann, _) => {
    _ = file(ann, "WEB")
    for field, value in Map.of_pairs([
      ("status", `"Nope"`),
      ("labels", `["bug"]`),
      ("milestone", `"1.0"`),
      ("assignee", `"bo"`),
      ("parent", `"WEB-1"`),
    ]) {
      reply = try_to_file(ann, "APP", "\"{field}\":{value}")
      expect reply.status() == 400 and reply.text_at("field") == field
    }

    expect file(ann, "APP") == "APP-1"
  })
}

test "a project's issues are listed by number, a page at a time" {
  with_bo_in_web((ann, bo) => {
    for project in ["WEB", "APP", "WEB", "WEB"] { _ = file(ann, project) }
    first = bo.get("/projects/WEB/issues?limit=2")
    expect scene.column(first, "items", "key") == "WEB-1, WEB-2"
    rest = bo.get("/projects/WEB/issues?after={first.text_at("next")}")
    expect scene.column(rest, "items", "key") == "WEB-3"
  })
}

test "an edit changes only the fields that it names, and null clears one" {
  with_bo_in_web((ann, bo) => {
    _ = file(ann, "WEB", `"labels":["bug"],"milestone":"1.0","assignee":"bo"`)
    edited = bo.patch("/issues/WEB-1", `{"status":"Done","assignee":null}`)
    expect edited.text_at("status") == "Done" and edited.json_at("assignee") == "null"
    expect edited.json_at("labels") == `["bug"]` and edited.text_at("milestone") == "1.0"
    expect bo.patch("/issues/WEB-1", `{"labels":["ui"]}`).json_at("labels") == `["ui"]`
    for body in [`{"status":null}`, `{"title":" "}`, `{"project":"APP"}`, `{"assignee":"admin"}`] {
      expect bo.patch("/issues/WEB-1", body).status() == 400
    }
  })
}

test "a subtask can be detached from its parent" {
  with_bo_in_web((ann, bo) => {
    _ = [file(ann, "WEB"), file(ann, "WEB", `"parent":"WEB-1"`)]
    expect bo.delete("/issues/WEB-2/parent").status() == 204
    expect bo.get("/issues/WEB-1").json_at("subtasks") == "[]"
  })
}

test "issues that are filed at once get different keys" {
  with_bo_in_web((ann, bo) => {
    filed = tasks.map_index(6, i => file(if i % 2 == 0 { ann } else { bo }, "WEB"))
    expect filed.sorted() == List.filled_by(6, i => "WEB-{i + 1}")
  })
}

test "what an issue uses can't be deleted, and a member who's removed is unassigned" {
  with_bo_in_web((ann, bo) => {
    _ = file(bo, "WEB", `"status":"In progress","labels":["ui"],"milestone":"1.0","assignee":"bo"`)
    project = ann.get("/projects/WEB")
    for (list, at) in [("statuses", 1), ("labels", 1), ("milestones", 0)] {
      expect ann.delete("/projects/WEB/{list}/{project.int_at("{list}.{at}.id")}").status() == 409
    }

    expect ann.delete("/projects/WEB/members/bo").status() == 204
    expect ann.get("/issues/WEB-1").json_at("assignee") == "null"
    expect bo.get("/issues/WEB-1").status() == 404
  })
}

test "the database never lets a key go to a second issue" {
  with_bo_in_web((ann, _) => {
    for _ in 0..2 { _ = file(ann, "WEB") }
    scene.run_sql("insert into issue_key values ('WEB', 9, 1)")
    expect breaks("issue_key_pkey", "insert into issue_key values ('WEB', 9, 2)")
    expect breaks("key_never_changes", "update issue_key set issue_id = 2 where number = 9")
    expect breaks("key_is_never_deleted", "delete from issue_key where number = 9")
    expect breaks("key_is_its_own", "update issue set number = 9 where id = 2")
  })
}

test "the database keeps a subtask in its parent's project" {
  with_bo_in_web((ann, _) => {
    _ = [file(ann, "WEB"), file(ann, "APP"), file(ann, "WEB")]
    scene.run_sql("update issue set parent_id = 1 where id = 3")
    expect breaks("subtask_with_parent", "update issue set parent_id = 1 where id = 2")
    expect breaks("parent_is_older", "update issue set parent_id = 3 where id = 1")
  })
}

test "the database keeps an issue's status, labels, milestone and assignee in its project" {
  with_bo_in_web((ann, _) => {
    // WEB has the statuses 1 to 4, the labels 1 and 2, the milestone 1, and Bo.
    _ = [file(ann, "WEB"), file(ann, "APP")]
    scene.run_sql("update issue set status_id = 2, milestone_id = 1, assignee = 'bo' where id = 1")
    scene.run_sql("insert into issue_label values ('WEB', 1, 1)")
    expect breaks("issue_project_status_id_fkey", "update issue set status_id = 2 where id = 2")
    expect breaks(
      "issue_project_milestone_id_fkey",
      "update issue set milestone_id = 1 where id = 2",
    )
    expect breaks("issue_project_assignee_fkey", "update issue set assignee = 'bo' where id = 2")
    expect breaks("issue_project_assignee_fkey", "delete from member where account = 'bo'")
    expect breaks(
      "issue_label_project_label_id_fkey",
      "insert into issue_label values ('APP', 2, 1)",
    )
    expect breaks(
      "issue_label_project_issue_id_fkey",
      "insert into issue_label values ('WEB', 2, 1)",
    )
  })
}

test "the database keeps the issue that a key finds" {
  with_bo_in_web((ann, _) => {
    _ = file(ann, "WEB")
    expect breaks("issue_key_issue_id_fkey", "delete from issue")
  })
}
