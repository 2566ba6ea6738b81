import keys
import sql
import tasks
import server/scenarios { TestClient }
import ./scene {
  add_entries, add_member, column, commit_move, file, move, named, new_keys, preview_move, refusal,
}

with scenarios
with Keys, keys.KeyChecks = scene.test_keys()

const apps: Str = """
  \{"prefix":"APP","name":"Apps","statuses":[
    \{"name":"Inbox","kind":"todo"},
    \{"name":"Building","kind":"in_progress"},
    \{"name":"Done","kind":"in_progress"},
    \{"name":"Shipped","kind":"done"}]}
  """

// Ann leads WEB, which has the usual statuses, and APP, where "Done" is unfinished and nothing is
// canceled. Bo is a member of WEB alone. WEB-1 has the subtask WEB-2, which has WEB-3.
fn with_family_to_move(steps: fn(TestClient, TestClient)) {
  scene.with_ann_leading(["WEB"], ann => {
    expect ann.post("/projects", apps).status() == 201
    add_entries(ann, "WEB", "labels", ["bug", "ui"])
    add_entries(ann, "APP", "labels", ["Bug", "design"])
    add_entries(ann, "WEB", "milestones", ["1.0", "2.0"])
    add_entries(ann, "APP", "milestones", ["2.0"])
    bo = add_member(ann, "bo", ["WEB"])
    _ = file(bo, "WEB", `"labels":["bug","ui"],"milestone":"1.0","assignee":"bo"`)
    _ = file(bo, "WEB", `"parent":"WEB-1","status":"Done","milestone":"2.0","assignee":"ann"`)
    _ = file(bo, "WEB", `"parent":"WEB-2","labels":["bug"]`)
    steps(ann, bo)
  })
}

test "a preview shows how everything maps and who lacks access, and changes nothing" {
  with_family_to_move((ann, _) => {
    before = ann.get("/projects/WEB/issues").body
    shown = preview_move(ann, named(["WEB-1"]))
    expect shown.json_at("issues") == `["WEB-1","WEB-2","WEB-3"]`
    expect shown.json_at("statuses.0") == `{"from":"To do","to":"Inbox","kind":"todo","issues":2}`
    expect shown.json_at("statuses.1") == `{"from":"Done","to":"Shipped","kind":"done","issues":1}`
    expect shown.json_at("labels")
      == `[{"from":"bug","to":"Bug","issues":2},{"from":"ui","to":null,"issues":1}]`
    expect shown.json_at("milestones")
      == `[{"from":"1.0","to":null,"issues":1},{"from":"2.0","to":"2.0","issues":1}]`
    expect shown.json_at("assignees_without_access") == `[{"account":"bo","issues":["WEB-1"]}]`
    expect shown.json_at("blockers") == "[]"
    expect ann.get("/projects/WEB/issues").body == before
  })
}

test "naming an issue twice, or along with its parent, makes no difference" {
  with_family_to_move((ann, _) => {
    expect preview_move(ann, named(["WEB-3", "WEB-1", "WEB-1"])).body
      == preview_move(ann, named(["WEB-1"])).body
  })
}

test "a move is blocked by a parent that stays, or a kind of status that the target lacks" {
  with_family_to_move((ann, _) => {
    expect preview_move(ann, named(["WEB-2"])).json_at("blockers")
      == `[{"problem":"parent_stays","subtask":"WEB-2"}]`
    expect refusal(move(ann, named(["WEB-2"]))) == "409 blocked"
    _ = ann.patch("/issues/WEB-3", `{"status":"Canceled"}`)
    expect preview_move(ann, named(["WEB-1"])).json_at("blockers")
      == `[{"problem":"no_status_of_kind","kind":"canceled"}]`
    expect refusal(move(ann, named(["WEB-1"]))) == "409 blocked"

    _ = ann.post("/projects/APP/statuses", `{"name":"Dropped","kind":"canceled"}`)
    _ = ann.delete("/issues/WEB-2/parent")
    expect new_keys(move(ann, named(["WEB-2"]))) == "APP-1, APP-2"
    expect ann.get("/issues/WEB-3").text_at("status") == "Dropped"
  })
}

test "a move needs a lead of the source who's in the target, and the source's own issues" {
  with_family_to_move((ann, bo) => {
    scene.add_project(bo, "OPS")
    _ = [file(bo, "OPS"), file(ann, "APP")]
    expect preview_move(bo, named(["WEB-1"]), to: "OPS").status() == 403
    for to in ["OPS", "NONE", "WEB"] {
      expect preview_move(ann, named(["WEB-1"]), to: to).text_at("field") == "to"
    }

    for key in ["OPS-1", "APP-1", "WEB-9"] {
      expect preview_move(ann, named(["WEB-1", key])).text_at("field") == "issues"
    }

    expect preview_move(ann, named([])).status() == 400
  })
}

test "a commit renumbers an issue and its subtasks, and maps them as previewed" {
  with_family_to_move((ann, _) => {
    _ = file(ann, "APP")
    expect new_keys(move(ann, named(["WEB-1"]))) == "APP-2, APP-3, APP-4"
    expect ann.get("/projects/WEB/issues").int_at("items.size") == 0

    (parent, subtask) = (ann.get("/issues/APP-2"), ann.get("/issues/APP-3"))
    expect parent.text_at("status") == "Inbox" and parent.json_at("labels") == `["Bug"]`
    expect parent.json_at("milestone") == "null" and parent.json_at("assignee") == "null"
    expect subtask.text_at("status") == "Shipped" and subtask.text_at("parent") == "APP-2"
    expect subtask.text_at("milestone") == "2.0" and subtask.text_at("assignee") == "ann"
  })
}

test "former keys keep working, and aren't given out again even when the issue comes back" {
  with_family_to_move((ann, _) => {
    _ = move(ann, named(["WEB-1"]))
    expect file(ann, "WEB") == "WEB-4"
    expect file(ann, "APP", `"parent":"WEB-1"`) == "APP-4"
    expect scene.try_to_file(ann, "WEB", `"parent":"WEB-1"`).status() == 400
    expect new_keys(move(ann, named(["WEB-1"]), from: "APP", to: "WEB"))
      == "WEB-5, WEB-6, WEB-7, WEB-8"
    for key in ["WEB-1", "APP-1", "WEB-5"] {
      found = ann.get("/issues/{key}")
      expect found.text_at("key") == "WEB-5"
      expect column(found, "moves", "from_key") == "WEB-1, APP-1"
      expect column(found, "moves", "to_key") == "APP-1, WEB-5"
    }

    expect ann.patch("/issues/APP-1", `{"title":"Back"}`).text_at("key") == "WEB-5"
  })
}

test "a move records who made it and what was lost, even once a label is deleted" {
  with_family_to_move((ann, _) => {
    _ = move(ann, named(["WEB-1"]))
    label_id = ann.get("/projects/WEB").int_at("labels.1.id")
    expect ann.delete("/projects/WEB/labels/{label_id}").status() == 204

    found = ann.get("/issues/WEB-1")
    expect found.text_at("moves.0.moved_by") == "ann"
    expect found.text_at("moves.0.moved_at").starts_with("2027-03-01T09:")
    expect found.json_at("moves.0.before")
      == `{"status":"To do","status_kind":"todo","labels":["bug","ui"],"milestone":"1.0","assignee":"bo"}`
    expect found.json_at("moves.0.after")
      == `{"status":"Inbox","status_kind":"todo","labels":["Bug"],"milestone":null,"assignee":null}`
  })
}

test "a former key gives no access to the project that the issue is in now" {
  with_family_to_move((ann, bo) => {
    _ = move(ann, named(["WEB-1"]))
    expect scene.moved_to(bo.get("/issues/WEB-1")) == "APP-1"
    expect bo.patch("/issues/WEB-1", `{"title":"Mine"}`).status() == 404
    expect add_member(ann, "cy", ["APP"]).get("/issues/WEB-1").text_at("key") == "APP-1"
  })
}

test "a commit is refused if the preview would now be different" {
  (method, path, body) = each(
    ("POST", "/projects/WEB/issues", `{"title":"Late","parent":"WEB-3"}`),
    ("PATCH", "/issues/WEB-3", `{"assignee":"bo"}`),
    ("PATCH", "/issues/WEB-3", `{"labels":["ui"]}`),
    ("POST", "/projects/APP/statuses", `{"name":"To do","kind":"todo"}`),
    ("PUT", "/projects/APP/members/bo", `{"role":"member"}`),
  )
  with_family_to_move((ann, _) => {
    shown = preview_move(ann, named(["WEB-1"]))
    expect ann.call(method, path, body).status() < 300
    expect refusal(commit_move(ann, named(["WEB-1"]), shown)) == "409 stale_preview"
    expect ann.get("/issues/WEB-1").text_at("key") == "WEB-1"
  })
}

test "a preview outlasts other work, is only a lead's to commit, and works once" {
  with_family_to_move((ann, bo) => {
    (asked, shown) = (named(["WEB-1"]), preview_move(ann, named(["WEB-1"])))
    _ = [file(ann, "WEB"), file(ann, "APP")]
    _ = bo.patch("/issues/WEB-1", `{"title":"Clearer"}`)
    expect commit_move(bo, asked, shown).status() == 403
    expect commit_move(ann, asked, shown).status() == 200
    expect commit_move(ann, asked, shown).status() == 400
    expect move(ann, named(["WEB-1"]), from: "APP", to: "WEB").status() == 200
    expect refusal(commit_move(ann, asked, shown)) == "409 stale_preview"
  })
}

test "another lead may commit a preview, and the move is then theirs" {
  scene.with_ann_leading(["WEB", "APP"], ann => {
    bo = add_member(ann, "bo", ["APP"])
    expect ann.put("/projects/WEB/members/bo", `{"role":"lead"}`).status() == 204
    shown = preview_move(ann, named([file(ann, "WEB")]))
    expect commit_move(bo, named(["WEB-1"]), shown).status() == 200

    found = ann.get("/issues/WEB-1")
    expect found.text_at("key") == "APP-1" and column(found, "moves", "moved_by") == "bo"
  })
}

test "a preview outlasts a label's passing between its issues, and the target sees who lost it" {
  scene.with_ann_leading(["WEB", "APP"], ann => {
    add_entries(ann, "WEB", "labels", ["secret"])
    cy = add_member(ann, "cy", ["APP"])
    _ = [file(ann, "WEB", `"labels":["secret"]`), file(ann, "WEB")]
    shown = preview_move(ann, named(["WEB-1", "WEB-2"]))
    expect ann.patch("/issues/WEB-1", `{"labels":[]}`).status() == 200
    expect ann.patch("/issues/WEB-2", `{"labels":["secret"]}`).status() == 200
    expect commit_move(ann, named(["WEB-1", "WEB-2"]), shown).status() == 200

    for (key, had) in [("APP-1", "[]"), ("APP-2", `["secret"]`)] {
      found = cy.get("/issues/{key}")
      expect found.json_at("labels") == "[]" and found.json_at("moves.0.after.labels") == "[]"
      expect found.json_at("moves.0.before.labels") == had
    }
  })
}

fn with_choices(chosen: Str) -> Text { `"issues":["WEB-1"],` + chosen }

test "a lead may choose matches, and merge labels" {
  with_family_to_move((ann, _) => {
    _ = ann.patch("/issues/WEB-1", `{"status":"In progress"}`)
    asked = with_choices(
      `"statuses":{"in progress":"Done"},"labels":{"bug":"design","ui":"design"},"milestones":{"1.0":"2.0"}`
    )
    shown = preview_move(ann, asked)
    expect column(shown, "statuses", "to") == "Done, Shipped, Inbox"
    expect refusal(commit_move(ann, named(["WEB-1"]), shown)) == "409 stale_preview"
    expect commit_move(ann, asked, shown).status() == 200

    moved = ann.get("/issues/WEB-1")
    expect moved.text_at("status") == "Done" and moved.text_at("status_kind") == "in_progress"
    expect moved.json_at("labels") == `["design"]` and moved.text_at("milestone") == "2.0"
  })
}

test "a choice can't change a status's kind, name what isn't there, or contradict another" {
  with_family_to_move((ann, _) => {
    for (field, chosen) in [
      ("statuses", `{"Done":"Done"}`),
      ("statuses", `{"To do":"Shipped"}`),
      ("statuses", `{"Inbox":"Inbox"}`),
      ("statuses", `{"To do":"To do"}`),
      ("labels", `{"ui":"ui"}`),
      ("milestones", `{"3.0":"2.0"}`),
      ("statuses", `{"In progress":"Done","in progress":"Building"}`),
      ("labels", `{"bug":"Bug","BUG":"design"}`),
    ] {
      reply = preview_move(ann, with_choices("\"{field}\":{chosen}"))
      expect reply.status() == 400 and reply.text_at("field") == field
    }
  })
}

// ## Races and faults

test "of two moves of the same issue at once, one is made" {
  with_family_to_move((ann, _) => {
    scene.add_project(ann, "OPS")
    targets = ["APP", "OPS"]
    shown = targets.map(to => preview_move(ann, named(["WEB-1"]), to: to))
    statuses = simulate(only: [], () => {
      tasks.map_index(2, i => commit_move(ann, named(["WEB-1"]), shown[i]).status())
    })

    expect statuses.sorted() == [200, 400]
    winner = if statuses[0] == 200 { "APP" } else { "OPS" }
    expect column(ann.get("/issues/WEB-3"), "moves", "to_key") == "{winner}-3"
  })
}

test "a subtask that's filed during a move isn't left behind" {
  with_family_to_move((ann, bo) => {
    shown = preview_move(ann, named(["WEB-1"]))
    statuses = simulate(only: [], () => tasks.map_index(2, i => {
      if i == 0 { return commit_move(ann, named(["WEB-1"]), shown).status() }

      scene.try_to_file(bo, "WEB", `"parent":"WEB-3"`).status()
    }))

    expect statuses == [200, 400] or statuses == [409, 201]
    expect ann.get("/projects/WEB/issues").int_at("items.size")
      == if statuses[0] == 200 { 0 } else { 4 }
  })
}

test "work that's finished during a move stays finished" {
  with_family_to_move((ann, _) => {
    shown = preview_move(ann, named(["WEB-1"]))
    _ = ann.post("/projects/WEB/statuses", `{"name":"Shipped","kind":"done"}`)
    statuses = simulate(only: [], () => tasks.map_index(2, i => {
      if i == 0 { return commit_move(ann, named(["WEB-1"]), shown).status() }

      ann.patch("/issues/WEB-3", `{"status":"Shipped"}`).status()
    }))

    expect statuses == [200, 200] or statuses == [409, 200]
    expect ann.get("/issues/WEB-3").text_at("status_kind") == "done"
  })
}

test "a lead who's demoted during a commit moves nothing afterward" {
  with_family_to_move((ann, bo) => {
    _ = ann.put("/projects/WEB/members/bo", `{"role":"lead"}`)
    shown = preview_move(ann, named(["WEB-1"]))
    outcomes = simulate(only: [], () => tasks.map_index(2, i => {
      if i == 0 { return commit_move(ann, named(["WEB-1"]), shown).status() }

      expect bo.put("/projects/WEB/members/ann", `{"role":"member"}`).status() == 204
      bo.get("/projects/WEB/issues").int_at("items.size")
    }))

    expect outcomes == [200, 0] or outcomes == [403, 3]
  })
}

test "what a move would use can't be taken from the target partway through it" {
  list = each("statuses", "labels", "milestones", "members")
  with_family_to_move((ann, _) => {
    _ = ann.put("/projects/APP/members/bo", `{"role":"member"}`)
    apps_now = ann.get("/projects/APP")
    id = match list {
      "statuses" => apps_now.json_at("statuses.3.id")
      "members" => "bo"
      else => apps_now.json_at("{list}.0.id")
    }

    shown = preview_move(ann, named(["WEB-1"]))
    (committed, deleted) = simulate(
      only: [],
      () => tasks.all(
        () => commit_move(ann, named(["WEB-1"]), shown),
        () => ann.delete("/projects/APP/{list}/{id}").status(),
      ),
    )

    parent = ann.get("/issues/WEB-1")
    if committed.status() == 200 {
      expect deleted == if list == "members" { 204 } else { 409 }
      expect parent.json_at("assignee") == if list == "members" { "null" } else { `"bo"` }
    } else {
      expect refusal(committed) == "409 stale_preview" and deleted == 204
      expect parent.text_at("key") == "WEB-1"
    }
  })
}

test "moves in both directions and new issues, all at once, get different keys" {
  with_family_to_move((ann, _) => {
    _ = file(ann, "APP")
    given = simulate(only: [], () => tasks.map_index(4, i => match i {
      0 => new_keys(move(ann, named(["WEB-1"])))
      1 => new_keys(move(ann, named(["APP-1"]), from: "APP", to: "WEB"))
      2 => file(ann, "APP")
      else => file(ann, "WEB")
    }))

    expect given.join(", ").split_text(", ").list().sorted()
      == ["APP-2", "APP-3", "APP-4", "APP-5", "WEB-4", "WEB-5"]
  })
}

test "whatever fails during a commit, it moves all or nothing, and a retry moves nothing twice" {
  set_time_limit(120s)
  with_family_to_move((ann, _) => {
    (asked, shown) = (named(["WEB-1"]), preview_move(ann, named(["WEB-1"])))
    retrying = ann.with_header("idempotency-key", "k")
    _ = simulate(() => commit_move(retrying, asked, shown))
    expect ann.get("/projects/APP/issues").int_at("items.size") is 0 | 3
    expect new_keys(commit_move(retrying, asked, shown)) == "APP-1, APP-2, APP-3"
    expect column(ann.get("/issues/WEB-3"), "moves", "to_key") == "APP-3"
  })
}

// ## The database's own rules

// Moves WEB-3 to APP with one statement, as a faulty route might. APP's statuses are 5 to 8.
fn move_by_hand(status_id: Int) -> Sql {
  """
    with labels as (delete from issue_label), key as (insert into issue_key values ('APP', 9, 3)),
      history as (insert into move (issue_id, from_key, to_key, moved_by, before, after)
        values (3, 'WEB-3', 'APP-9', 'ann', 'null', 'null'))
    update issue set project = 'APP', number = 9, status_id = {status_id} where id = 3
    """
}

test "the database refuses a move that strands a subtask or changes a status's kind" {
  with_family_to_move((ann, _) => {
    expect scene.breaks("subtask_with_parent", move_by_hand(5))
    _ = ann.delete("/issues/WEB-3/parent")
    expect scene.breaks("move_keeps_kind", move_by_hand(8))
    scene.run_sql(move_by_hand(5))
  })
}

test "the database keeps every move in the issue's history" {
  with_family_to_move((ann, _) => {
    _ = move(ann, named(["WEB-1"]))
    expect scene.breaks("move_never_changes", "update move set moved_by = 'bo'")
    expect scene.breaks("move_is_never_deleted", "delete from move")
    scene.run_sql("insert into issue_key values ('APP', 9, 1)")
    expect scene.breaks("new_key_has_move", "update issue set number = 9 where id = 1")
  })
}
