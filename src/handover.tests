// Handing over a whole area of work in one move.
import keys
import tasks
import server/scenarios { Reply, TestClient }
import ./scene {
  add_entries, add_member, column, commit_move, file, move, named, new_keys, preview_move, refusal,
}

with scenarios
with Keys, keys.KeyChecks = scene.test_keys()

const website: Str = """
  \{"prefix":"WEB","name":"Website","statuses":[
    \{"name":"Backlog","kind":"todo"},
    \{"name":"Doing","kind":"in_progress"},
    \{"name":"Review","kind":"in_progress"},
    \{"name":"Resolved","kind":"done"},
    \{"name":"Shipped","kind":"done"}]}
  """

const apps: Str = """
  \{"prefix":"APP","name":"Apps","statuses":[
    \{"name":"Inbox","kind":"todo"},
    \{"name":"Resolved","kind":"in_progress"}]}
  """

// Ann leads WEB and APP. Bo and Cy are members of WEB alone, and Dee of APP alone. `steps` gets
// Ann, Bo and Dee.
fn with_area_to_hand_over(steps: fn(TestClient, TestClient, TestClient)) {
  scene.with_ann_leading([], ann => {
    for project in [website, apps] { expect ann.post("/projects", project).status() == 201 }
    add_entries(ann, "WEB", "labels", ["Checkout", "bug", "flaky"])
    add_entries(ann, "WEB", "milestones", ["Q1"])
    add_entries(ann, "APP", "labels", ["BUG"])
    _ = add_member(ann, "cy", ["WEB"])
    (bo, dee) = (add_member(ann, "bo", ["WEB"]), add_member(ann, "dee", ["APP"]))
    for fields in [
      `"status":"Review","labels":["Checkout","bug"],"milestone":"Q1","assignee":"bo"`,
      `"parent":"WEB-1","labels":["flaky"],"assignee":"cy"`,
      `"status":"Resolved","labels":["bug"],"assignee":"ann"`,
      `"parent":"WEB-3","labels":["Checkout"]`,
      `"status":"Shipped"`,
    ] {
      _ = file(ann, "WEB", fields)
    }

    steps(ann, bo, dee)
  })
}

const checkout: Str = `"select":{"labels":["checkout"]}`

const whole_checkout: Str =
  `"select":{"labels":["checkout"]},"bring":["statuses","labels","milestones","members"]`

const choices: Str =
  `"statuses":{"Backlog":"Inbox"},"labels":{"flaky":null},"assignees":{"bo":"dee"}`

const no_adds: Str = `{"statuses":[],"labels":[],"milestones":[],"members":[]}`

// A project's statuses, labels, milestones and members.
fn lists_of(member: TestClient, project: Str) -> Text {
  found = member.get("/projects/{project}")
  lists = ["statuses", "labels", "milestones"].map(list => column(found, list, "name"))
  "{lists.join("; ")}; {column(member.get("/projects/{project}/members"), "items", "account")}"
}

const apps_before: Str = "Inbox, Resolved; BUG; ; ann, dee"

const apps_after: Str =
  "Inbox, Resolved, Backlog, Review; BUG, Checkout, flaky; Q1; ann, bo, cy, dee"

fn fields_of(member: TestClient, key: Str) -> Text {
  found = member.get("/issues/{key}")
  ["status", "labels", "milestone", "assignee"].map(field => found.json_at(field)).join(" ")
}

fn expect_invalid(lead: TestClient, options: Str, field: Str) {
  for reply in [
    preview_move(lead, options),
    lead.post("/projects/WEB/moves", scene.move_body(options + `,"digest":""`)),
  ] {
    expect reply.status() == 400 and reply.text_at("field") == field
  }
}

test "a move with none of the options can be committed with the digest of an earlier build" {
  with_area_to_hand_over((ann, _, _) => {
    shown = preview_move(ann, `"issues":["WEB-1"]`)
    expect shown.json_at("left_behind") == "[]" and shown.json_at("reassigned") == "[]"
    expect shown.json_at("adds") == no_adds
    expect shown.text_at("digest")
      == "655e680e352f4404a9837fb3aa47c5acb72cc35f9c04af646c9b7256a5e8a1fc"
    expect commit_move(ann, `"issues":["WEB-1"]`, shown).status() == 200
  })
}

test "a handover can be committed with the digest of an earlier build" {
  with_area_to_hand_over((ann, _, _) => {
    options = "{whole_checkout},{choices}"
    shown = preview_move(ann, options)
    expect shown.text_at("digest")
      == "6c0ce4ea1be849f987cadbac0adb6aab46e1a9e89283e9cf91f5db0821ab90ac"
    expect commit_move(ann, options, shown).status() == 200
  })
}

// ## Selecting

test "a selection takes all of a matching issue's subtasks, and leaves other subtasks behind" {
  with_area_to_hand_over((ann, _, _) => {
    shown = preview_move(ann, checkout)
    expect shown.json_at("issues") == `["WEB-1","WEB-2"]`
    expect shown.json_at("left_behind") == `["WEB-4"]` and shown.json_at("blockers") == "[]"
    expect shown.json_at("adds") == no_adds
    expect column(shown, "assignees_without_access", "account") == "bo, cy"
    expect new_keys(commit_move(ann, checkout, shown)) == "APP-1, APP-2"
    expect column(ann.get("/projects/WEB/issues"), "items", "key") == "WEB-3, WEB-4, WEB-5"
  })
}

test "an issue matches if it fits some value in every list" {
  with_area_to_hand_over((ann, _, _) => {
    _ = file(ann, "APP", `"labels":["bug"],"assignee":"ann"`)
    for (select, issues, left_behind) in [
      (`{"labels":["checkout","bug"],"kinds":["done"]}`, `["WEB-3","WEB-4"]`, "[]"),
      (`{}`, `["WEB-1","WEB-2","WEB-3","WEB-4","WEB-5"]`, "[]"),
      (`{"statuses":[" backlog","Shipped","SHIPPED"]}`, `["WEB-5"]`, `["WEB-2","WEB-4"]`),
      (`{"statuses":["Review"],"kinds":["done"]}`, "[]", "[]"),
      (`{"kinds":["canceled"]}`, "[]", "[]"),
      (`{"milestones":["q1"]}`, `["WEB-1","WEB-2"]`, "[]"),
      (`{"assignees":["ann","cy"]}`, `["WEB-3","WEB-4"]`, `["WEB-2"]`),
    ] {
      shown = preview_move(ann, `"select":` + select)
      expect shown.json_at("issues") == issues and shown.json_at("left_behind") == left_behind
    }
  })
}

test "a label that too many issues have can be narrowed by another list" {
  scene.with_ann_leading(["WEB", "APP"], ann => {
    add_entries(ann, "WEB", "labels", ["bug"])
    add_entries(ann, "WEB", "milestones", ["Q1"])
    scene.file_many(6000)
    scene.run_sql("insert into issue_label select 'WEB', issue.id, label.id from issue, label")
    for key in ["WEB-7", "WEB-5999", file(ann, "WEB")[..]] {
      expect ann.patch("/issues/{key}", `{"milestone":"Q1"}`).status() == 200
    }

    expect refusal(preview_move(ann, `"select":{"labels":["bug"]}`)) == "409 too_many"
    narrowed = `"select":{"labels":["bug"],"milestones":["Q1"]}`
    shown = preview_move(ann, narrowed)
    expect shown.json_at("issues") == `["WEB-7","WEB-5999"]`
      and shown.json_at("left_behind") == "[]"
    expect new_keys(commit_move(ann, narrowed, shown)) == "APP-1, APP-2"
  })
}

test "a selection that would move nothing is blocked" {
  with_area_to_hand_over((ann, _, _) => {
    flaky = `"select":{"labels":["flaky"]}`
    shown = preview_move(ann, flaky)
    expect shown.json_at("issues") == "[]" and shown.json_at("left_behind") == `["WEB-2"]`
    expect shown.json_at("blockers") == `[{"problem":"nothing_to_move"}]`
    expect refusal(commit_move(ann, flaky, shown)) == "409 blocked"
  })
}

test "a commit selects afresh, and is stale if it would move or leave behind other issues" {
  (key, labels) = each(("WEB-5", `["Checkout"]`), ("WEB-4", "[]"), ("WEB-1", `["bug"]`))
  with_area_to_hand_over((ann, _, _) => {
    shown = preview_move(ann, checkout)
    expect ann.patch("/issues/{key}", `{"labels":` + labels + "}").status() == 200
    expect refusal(commit_move(ann, checkout, shown)) == "409 stale_preview"
  })
}

test "a move has either keys or a selection, whose lists name only what the source has" {
  with_area_to_hand_over((ann, _, _) => {
    expect_invalid(ann, `"labels":{}`, "issues")
    expect_invalid(ann, `"select":null`, "issues")
    expect_invalid(ann, `"issues":["WEB-1"],"select":{}`, "issues")
    for (list, unknown) in [
      ("statuses", `["Review","Inbox"]`),
      ("labels", `["bug","design"]`),
      ("milestones", `["Q2"]`),
      ("assignees", `["dee"]`),
    ] {
      for values in ["[]", "null", unknown] {
        expect_invalid(ann, "\"select\":\{\"{list}\":{values}}", "select.{list}")
      }
    }

    for select in [`{"kinds":[]}`, `{"kinds":["open"]}`, `{"label":["bug"]}`] {
      expect preview_move(ann, `"select":` + select).status() == 400
      expect commit_move(ann, `"select":` + select, preview_move(ann, `"select":{}`)).status()
        == 400
    }
  })
}

// ## Choosing

test "null drops a label or a milestone, even if the target has it" {
  with_area_to_hand_over((ann, _, _) => {
    add_entries(ann, "APP", "labels", ["checkout"])
    add_entries(ann, "APP", "milestones", ["Q1"])
    options = `"issues":["WEB-1"],"labels":{"Bug":null},"milestones":{"q1":null}`
    shown = preview_move(ann, options)
    expect shown.json_at("labels.1") == `{"from":"bug","to":null,"issues":1}`
    expect shown.json_at("milestones") == `[{"from":"Q1","to":null,"issues":1}]`
    expect refusal(commit_move(ann, `"issues":["WEB-1"]`, shown)) == "409 stale_preview"
    expect commit_move(ann, options, shown).status() == 200

    moved = ann.get("/issues/APP-1")
    expect moved.json_at("labels") == `["checkout"]` and moved.json_at("milestone") == "null"
  })
}

test "null can't drop a status, a name that the source lacks, or one that has another match" {
  with_area_to_hand_over((ann, _, _) => {
    for (field, chosen) in [
      ("labels", `{"design":null}`),
      ("milestones", `{"Q2":null}`),
      ("labels", `{"bug":null,"Bug":"BUG"}`),
      ("labels", `{"bug":"BUG","Bug":null}`),
    ] {
      expect_invalid(ann, `"issues":["WEB-1"],` + "\"{field}\":{chosen}", field)
    }

    expect preview_move(ann, `"issues":["WEB-1"],"statuses":{"Review":null}`).status() == 400
  })
}

test "two people can swap their issues, and a choice that no issue needs has no row" {
  with_area_to_hand_over((ann, _, _) => {
    expect ann.put("/projects/APP/members/bo", `{"role":"member"}`).status() == 204
    expect ann.put("/projects/APP/members/cy", `{"role":"member"}`).status() == 204
    _ = file(ann, "WEB", `"parent":"WEB-1","assignee":"bo"`)
    options = `"issues":["WEB-1"],"assignees":{"ann":"dee","cy":"bo","bo":"cy"}`
    shown = preview_move(ann, options)
    expect shown.json_at("reassigned")
      == `[{"from":"bo","to":"cy","issues":["WEB-1","WEB-6"]},{"from":"cy","to":"bo","issues":["WEB-2"]}]`
    expect refusal(commit_move(ann, `"issues":["WEB-1"]`, shown)) == "409 stale_preview"
    expect commit_move(ann, options, shown).status() == 200
    expect column(ann.get("/projects/APP/issues"), "items", "assignee") == "cy, bo, cy"
  })
}

test "handing someone their own issues is still a choice, which the commit has to repeat" {
  scene.with_ann_leading(["WEB", "APP"], ann => {
    _ = file(ann, "WEB", `"assignee":"ann"`)
    options = `"issues":["WEB-1"],"assignees":{"ann":"ann"}`
    shown = preview_move(ann, options)
    expect shown.json_at("reassigned") == `[{"from":"ann","to":"ann","issues":["WEB-1"]}]`
    expect refusal(commit_move(ann, `"issues":["WEB-1"]`, shown)) == "409 stale_preview"
    expect commit_move(ann, options, shown).status() == 200
    expect ann.get("/issues/APP-1").text_at("assignee") == "ann"
  })
}

test "someone whose issues are handed to nobody isn't listed as lacking access" {
  with_area_to_hand_over((ann, _, _) => {
    _ = file(ann, "WEB", `"parent":"WEB-1","assignee":"ann"`)
    options = `"issues":["WEB-1"],"assignees":{"ann":null,"bo":null}`
    shown = preview_move(ann, options)
    expect shown.json_at("reassigned")
      == `[{"from":"bo","to":null,"issues":["WEB-1"]},{"from":"ann","to":null,"issues":["WEB-6"]}]`
    expect column(shown, "assignees_without_access", "account") == "cy"
    expect commit_move(ann, options, shown).status() == 200
    expect ann.get("/issues/WEB-6").json_at("assignee") == "null"
  })
}

test "issues are handed only from a member of the source, and only to one of the target" {
  with_area_to_hand_over((ann, _, _) => {
    for chosen in [`{"dee":"ann"}`, `{"dee":null}`, `{"Bo":"dee"}`, `{"bo":"cy"}`, `{"bo":"eve"}`] {
      expect_invalid(ann, `"issues":["WEB-1"],"assignees":` + chosen, "assignees")
    }

    expect preview_move(ann, `"issues":["WEB-1"],"assignees":{"\u0000":null}`).status() == 400
  })
}

// ## Bringing

test "an area of work arrives whole" {
  with_area_to_hand_over((ann, bo, _) => {
    expect ann.put("/projects/WEB/members/cy", `{"role":"lead"}`).status() == 204
    website_before = lists_of(ann, "WEB")
    shown = preview_move(ann, whole_checkout)
    expect shown.json_at("adds")
      == `{"statuses":["Backlog","Review"],"labels":["Checkout","flaky"],"milestones":["Q1"],"members":["bo","cy"]}`
    expect shown.json_at("assignees_without_access") == "[]"
    expect lists_of(ann, "APP") == apps_before

    expect commit_move(ann, whole_checkout, shown).status() == 200
    expect fields_of(bo, "APP-1") == `"Review" ["BUG","Checkout"] "Q1" "bo"`
    expect fields_of(bo, "APP-2") == `"Backlog" ["flaky"] null "cy"`
    expect bo.get("/issues/APP-2").text_at("parent") == "APP-1"
    expect lists_of(ann, "APP") == apps_after and lists_of(ann, "WEB") == website_before
    expect column(ann.get("/projects/APP"), "statuses", "kind")
      == "todo, in_progress, todo, in_progress"
    expect column(ann.get("/projects/APP/members"), "items", "role")
      == "lead, member, member, member"
    expect column(ann.get("/projects/WEB/members"), "items", "role") == "lead, member, lead"
    expect scene.try_to_file(bo, "APP").text_at("status") == "Inbox"
  })
}

test "nothing is brought that the lead made a choice for" {
  with_area_to_hand_over((ann, _, _) => {
    options = "{whole_checkout},{choices}"
    shown = preview_move(ann, options)
    expect shown.json_at("adds")
      == `{"statuses":["Review"],"labels":["Checkout"],"milestones":["Q1"],"members":["cy"]}`
    expect shown.json_at("reassigned") == `[{"from":"bo","to":"dee","issues":["WEB-1"]}]`
    expect commit_move(ann, options, shown).status() == 200
    expect lists_of(ann, "APP") == "Inbox, Resolved, Review; BUG, Checkout; Q1; ann, cy, dee"
    expect fields_of(ann, "APP-2") == `"Inbox" [] null "cy"`

    moved = ann.get("/issues/APP-1")
    expect moved.text_at("moves.0.before.assignee") == "bo"
    expect moved.text_at("moves.0.after.assignee") == "dee"
  })
}

test "a status isn't brought if the target has its name under another kind" {
  with_area_to_hand_over((ann, _, _) => {
    options = `"issues":["WEB-3"],"bring":["statuses"]`
    shown = preview_move(ann, options)
    expect shown.json_at("adds")
      == `{"statuses":["Backlog"],"labels":[],"milestones":[],"members":[]}`
    expect shown.json_at("blockers") == `[{"problem":"no_status_of_kind","kind":"done"}]`
    expect refusal(commit_move(ann, options, shown)) == "409 blocked"
    expect lists_of(ann, "APP") == apps_before

    moved = move(ann, `"select":{"kinds":["done"]},"bring":["statuses"]`)
    expect column(moved, "issues", "from_key") == "WEB-3, WEB-4, WEB-5"
    expect lists_of(ann, "APP") == "Inbox, Resolved, Backlog, Shipped; BUG; ; ann, dee"
    expect ann.get("/issues/WEB-3").text_at("status") == "Shipped"
  })
}

test "a commit that would move or add other things is stale, and adds nothing" {
  (method, path, change) = each(
    ("PATCH", "/issues/WEB-5", `{"labels":["Checkout"]}`),
    ("POST", "/projects/APP/labels", `{"name":"FLAKY"}`),
    // These change nothing in the preview but `adds`.
    ("POST", "/projects/APP/labels", `{"name":"flaky"}`),
    ("POST", "/projects/APP/statuses", `{"name":"Backlog","kind":"todo"}`),
    ("POST", "/projects/APP/milestones", `{"name":"Q1"}`),
    ("PUT", "/projects/APP/members/cy", `{"role":"lead"}`),
  )
  with_area_to_hand_over((ann, _, _) => {
    shown = preview_move(ann, whole_checkout)
    expect ann.call(method, path, change).status() < 300
    before = lists_of(ann, "APP")
    expect refusal(commit_move(ann, whole_checkout, shown)) == "409 stale_preview"
    expect lists_of(ann, "APP") == before
  })
}

test "a change to an issue that still doesn't match leaves a preview fresh" {
  with_area_to_hand_over((ann, _, _) => {
    shown = preview_move(ann, whole_checkout)
    expect ann.patch("/issues/WEB-5", `{"status":"Doing"}`).status() == 200
    expect commit_move(ann, whole_checkout, shown).status() == 200
  })
}

test "a move may fill the target's labels, but not pass their limit" {
  with_area_to_hand_over((ann, _, _) => {
    scene.run_sql(
      "insert into label (project, name, folded) select 'APP', n, n from generate_series(1, 998) n"
    )
    shown = preview_move(ann, whole_checkout)
    expect shown.json_at("blockers") == `[{"problem":"too_many","list":"labels"}]`
    expect refusal(commit_move(ann, whole_checkout, shown)) == "409 blocked"
    expect move(ann, "{whole_checkout},{choices}").status() == 200
    expect ann.get("/projects/APP").int_at("labels.size") == 1000
  })
}

test "statuses and milestones have their limits too, and each list its own blocker" {
  with_area_to_hand_over((ann, _, _) => {
    scene.run_sql("""
      with statuses as (insert into status (project, name, folded, kind)
        select 'APP', n, n, 'done' from generate_series(1, 97) n)
      insert into milestone (project, name, folded) select 'APP', n, n from generate_series(1, 1000) n
      """)
    expect column(preview_move(ann, whole_checkout), "blockers", "list") == "statuses, milestones"
    for list in ["statuses", "milestones"] {
      expect refusal(move(ann, whole_checkout)) == "409 blocked"
      id = ann.get("/projects/APP").int_at("{list}.2.id")
      expect ann.delete("/projects/APP/{list}/{id}").status() == 204
    }

    expect move(ann, whole_checkout).status() == 200
    full = ann.get("/projects/APP")
    expect full.int_at("statuses.size") == 100 and full.int_at("milestones.size") == 1000
  })
}

test "only the four sorts can be brought, and a choice can't name what would be" {
  with_area_to_hand_over((ann, _, _) => {
    expect_invalid(ann, whole_checkout + `,"assignees":{"bo":"cy"}`, "assignees")
    expect_invalid(ann, whole_checkout + `,"labels":{"flaky":"Checkout"}`, "labels")
    expect_invalid(ann, whole_checkout + `,"statuses":{"Doing":"Review"}`, "statuses")
    expect preview_move(ann, whole_checkout + `,"statuses":{"Review":null}`).status() == 400
    expect preview_move(ann, checkout + `,"bring":["assignees"]`).status() == 400
    expect preview_move(ann, checkout + `,"bring":["members","members"]`).json_at("adds")
      == `{"statuses":[],"labels":[],"milestones":[],"members":["bo","cy"]}`
  })
}

test "only a lead of both projects may bring anything" {
  with_area_to_hand_over((ann, bo, _) => {
    expect ann.put("/projects/WEB/members/bo", `{"role":"lead"}`).status() == 204
    expect_invalid(bo, whole_checkout, "to")
    expect ann.put("/projects/APP/members/bo", `{"role":"member"}`).status() == 204
    before = lists_of(ann, "APP")

    // The second would add nothing.
    for options in [whole_checkout, `"issues":["WEB-5"],"bring":["labels"]`] {
      expect preview_move(bo, options).status() == 403
      expect commit_move(bo, options, preview_move(ann, options)).status() == 403
    }

    expect preview_move(bo, checkout + `,"bring":[]`).body == preview_move(bo, checkout).body
    expect move(bo, checkout).status() == 200
    expect lists_of(ann, "APP") == before
  })
}

// ## Races and faults

test "whatever fails during a commit, the target gains all of its additions and issues, or none" {
  set_time_limit(5m)
  with_area_to_hand_over((ann, _, _) => {
    shown = preview_move(ann, whole_checkout)
    retrying = ann.with_header("idempotency-key", "k")
    _ = simulate(() => commit_move(retrying, whole_checkout, shown))

    // A write waits for the commit, which may still be running if its client gave up.
    _ = file(ann, "WEB")
    arrived = ann.get("/projects/APP/issues").int_at("items.size")
    expect arrived is 0 | 2
    expect lists_of(ann, "APP") == if arrived == 0 { apps_before } else { apps_after }
    expect new_keys(commit_move(retrying, whole_checkout, shown)) == "APP-1, APP-2"
    expect lists_of(ann, "APP") == apps_after
  })
}

test "a commit that fails at its last statement adds nothing" {
  with_area_to_hand_over((ann, _, _) => {
    scene.make_commit_fail_last("WEB-2")
    expect move(ann, whole_checkout).status() == 409
    expect lists_of(ann, "APP") == apps_before
  })
}

test "of two moves at once that would bring the same label, one is made" {
  with_area_to_hand_over((ann, _, _) => {
    expect ann.post("/projects/APP/statuses", `{"name":"Out","kind":"done"}`).status() == 201
    options = ["WEB-1", "WEB-3"].map(key => `"bring":["labels"],"issues":["` + key + `"]`)
    shown = options.map(asked => preview_move(ann, asked))
    replies =
      simulate(only: [], () => tasks.map_index(2, i => commit_move(ann, options[i], shown[i])))

    loser = if replies[0].status() == 200 { 1 } else { 0 }
    expect replies[1 - loser].status() == 200 and refusal(replies[loser]) == "409 stale_preview"
    expect column(ann.get("/projects/APP"), "labels", "name")
      == if loser == 1 { "BUG, Checkout, flaky" } else { "BUG, Checkout" }
  })
}

test "a move and a new label can't both take the target's last place" {
  with_area_to_hand_over((ann, _, _) => {
    scene.run_sql(
      "insert into label (project, name, folded) select 'APP', n, n from generate_series(1, 997) n"
    )
    shown = preview_move(ann, whole_checkout)
    statuses = simulate(
      only: [],
      () => tasks.all(
        () => commit_move(ann, whole_checkout, shown).status(),
        () => ann.post("/projects/APP/labels", `{"name":"new"}`).status(),
      ),
    )

    labels = ann.get("/projects/APP").int_at("labels.size")
    expect (statuses, labels) is ((200, 409), 1000) | ((409, 201), 999)
  })
}

test "someone who's made a lead of the target during a move stays one" {
  with_area_to_hand_over((ann, _, _) => {
    shown = preview_move(ann, whole_checkout)
    statuses = simulate(
      only: [],
      () => tasks.all(
        () => commit_move(ann, whole_checkout, shown).status(),
        () => ann.put("/projects/APP/members/bo", `{"role":"lead"}`).status(),
      ),
    )

    expect statuses is (200, 204) | (409, 204)
    expect ann.get("/projects/APP/members").json_at("items.1") == `{"account":"bo","role":"lead"}`
  })
}

// ## Former keys

test "the project that an issue has left is told where it went, and no more" {
  with_area_to_hand_over((ann, bo, dee) => {
    expect move(ann, checkout).status() == 200
    whole = dee.get("/issues/WEB-1")
    expect whole.text_at("key") == "APP-1" and not whole.contains(`"moved":`)
    moved_at = whole.json_at("moves.0.moved_at")
    told = `{"moved":{"to_key":"APP-1","moved_by":"ann","moved_at":` + moved_at + "}}"
    expect bo.get("/issues/WEB-1").body == told

    scene.add_project(ann, "OPS")
    expect move(ann, named(["APP-1"]), from: "APP", to: "OPS").status() == 200
    for query in ["", "?after=WEB-1", "?after=APP-1", "?after=OPS-1"] {
      expect bo.get("/issues/WEB-1{query}").body == told
      expect bo.get("/issues/APP-1{query}").status() == 404
      expect dee.get("/issues/WEB-1{query}").status() == 404
      expect scene.moved_to(dee.get("/issues/APP-1{query}")) == "OPS-1"
    }

    expect bo.patch("/issues/WEB-1", `{"title":"Mine"}`).status() == 404
    expect ann.delete("/projects/WEB/members/bo").status() == 204
    expect bo.get("/issues/WEB-1").body == bo.get("/issues/WEB-99").body
  })
}
