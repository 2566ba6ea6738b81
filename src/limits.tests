// Each limit in NOTES.md, at its edge and one past it. slow/largest_move.py has the largest move.
import json
import keys
import server/scenarios
import ./scene {
  add_entries, commit_move, file, named, preview_move, refusal, run_sql, try_to_file,
  with_one_issue,
}

with scenarios
with Keys, keys.KeyChecks = scene.test_keys()

// Limits count characters, and each of these takes four bytes.
fn text_of(characters: Int) -> Text { json.quote("🙂".repeat(characters)) }

fn label_names(count: Int) -> List<Text> { List.filled_by(count, i => "label {i}") }

fn issue_with(field: Str, value: Str) -> Text {
  if field == "title" {
    "\{\"title\":{value}}"
  } else {
    "\{\"title\":\"Work\",\"{field}\":{value}}"
  }
}

test "a title has at most 255 characters, a description 20,000, and an issue 20 labels" {
  (field, most, too_many) = each(
    ("title", text_of(255), text_of(256)),
    ("description", text_of(20_000), text_of(20_001)),
    ("labels", json.encode(label_names(20)), json.encode(label_names(21))),
  )
  with_one_issue(ann => {
    add_entries(ann, "WEB", "labels", label_names(21).map(name => name[..]))
    for (method, path) in [("POST", "/projects/WEB/issues"), ("PATCH", "/issues/WEB-1")] {
      key = ann.call(method, path, issue_with(field, most)).text_at("key")
      saved = ann.get("/projects/WEB/issues").body
      refused = ann.call(method, path, issue_with(field, too_many))
      expect refused.status() == 400 and refused.text_at("field") == field
      expect ann.get("/projects/WEB/issues").body == saved
      expect ann.get("/issues/{key}").json_at(field) == most
    }
  })
}

test "a body has at most 2,000,000 bytes, no text has U+0000, and a refusal uses up no number" {
  scene.with_ann_leading(["WEB"], ann => {
    (path, body) = ("/projects/WEB/issues", `{"title":"t"}`)
    largest = ann.post(path, body.pad_end(2_000_000))
    expect largest.status() == 201 and largest.text_at("key") == "WEB-1"
    expect ann.post(path, body.pad_end(2_000_001)).status() == 413
    for field in ["title", "description"] {
      expect ann.post(path, issue_with(field, `"a\u0000"`)).status() == 400
    }

    expect ann.post("/projects/WEB/labels", `{"name":"a\u0000"}`).status() == 400
    expect file(ann, "WEB") == "WEB-2"
  })
}

test "a name has at most 100 characters" {
  (path, others) = each(
    ("/projects", `,"prefix":"OPS"`),
    ("/projects/WEB/statuses", `,"kind":"done"`),
    ("/projects/WEB/labels", ""),
    ("/projects/WEB/milestones", ""),
  )
  with_one_issue(ann => {
    refused = ann.post(path, "\{\"name\":{text_of(101)}{others}}")
    expect refused.status() == 400 and refused.text_at("field") == "name"
    expect ann.post(path, "\{\"name\":{text_of(100)}{others}}").status() == 201
  })
}

test "an account's name has at most 40 characters, and a prefix 10" {
  with_one_issue(ann => {
    for (length, status) in [(41, 400), (40, 201)] {
      body = json.object().put("name", "a".repeat(length)).finish()
      expect scene.admin().post("/accounts", body).status() == status
    }

    expect ann.post("/projects", `{"prefix":"ABCDEFGHIJK","name":"Long"}`).status() == 400
    scene.add_project(ann, "ABCDEFGHIJ")
  })
}

test "a project has at most 1,000 labels and 1,000 milestones, whatever others have" {
  with_one_issue(ann => {
    run_sql("""
      with labels as (
        insert into label (project, name, folded) select 'WEB', n, n from generate_series(1, 999) n)
      insert into milestone (project, name, folded) select 'WEB', n, n from generate_series(1, 999) n
      """)
    for list in ["labels", "milestones"] {
      add_entries(ann, "WEB", list, ["the last"])
      expect refusal(ann.post("/projects/WEB/{list}", `{"name":"one more"}`)) == "409 too_many"
      expect ann.get("/projects/WEB").int_at("{list}.size") == 1000
      add_entries(ann, "APP", list, ["one more"])
    }
  })
}

test "a project can't start with 101 statuses" {
  with_one_issue(ann => {
    statuses = List.filled_by(101, i => "\{\"name\":\"S{i}\",\"kind\":\"todo\"}").join(",")
    body = `{"prefix":"OPS","name":"Ops","statuses":[` + statuses + "]}"
    expect refusal(ann.post("/projects", body)) == "409 too_many"
    expect ann.get("/projects/OPS").status() == 404
  })
}

test "an issue has at most 1,000 subtasks of its own, and each of those may have more" {
  with_one_issue(ann => {
    scene.file_many(999, parent_id: "1")
    expect file(ann, "WEB", `"parent":"WEB-1"`) == "WEB-1001"
    expect refusal(try_to_file(ann, "WEB", `"parent":"WEB-1"`)) == "409 too_many"
    expect file(ann, "WEB", `"parent":"WEB-2"`) == "WEB-1002"
  })
}

test "a move names at most 5,000 keys" {
  with_one_issue(ann => {
    expect preview_move(ann, named(List.filled<Str>(5000, "WEB-1"))).status() == 200
    refused = preview_move(ann, named(List.filled<Str>(5001, "WEB-1")))
    expect refused.status() == 400 and refused.text_at("field") == "issues"
  })
}

test "the subtasks that a selection leaves behind count toward its 5,000 issues" {
  with_one_issue(ann => {
    // WEB-2 to WEB-5000 are a chain of subtasks in progress, under WEB-1.
    scene.file_many(4999, parent_id: "n - 1", status: "In progress")
    asked = `"select":{"kinds":["in_progress"]}`
    _ = file(ann, "WEB", `"status":"In progress"`)
    shown = preview_move(ann, asked)
    expect shown.json_at("issues") == `["WEB-5001"]` and shown.int_at("left_behind.size") == 4999

    // One more is too many, whether it would move without matching, or match.
    _ = file(ann, "WEB", `"parent":"WEB-5001"`)
    expect refusal(preview_move(ann, asked)) == "409 too_many"
    expect refusal(commit_move(ann, asked, shown)) == "409 too_many"
    expect ann.delete("/issues/WEB-5002/parent").status() == 204
    expect preview_move(ann, asked).body == shown.body
    expect ann.patch("/issues/WEB-5002", `{"status":"In progress"}`).status() == 200
    expect refusal(preview_move(ann, asked)) == "409 too_many"
  })
}
