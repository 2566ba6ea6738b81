// Moves that let issues keep their numbers.
import keys
import tasks
import server/scenarios { Reply, TestClient }
import ./scene { column, commit_move, file, move, named, new_keys, preview_move, refusal }

with scenarios
with Keys, keys.KeyChecks = scene.test_keys()

// Ann leads WEB and APP. WEB has WEB-1 to WEB-6, and WEB-5 is a subtask of WEB-2. APP has never had
// an issue.
fn with_six_issues(steps: fn(TestClient)) {
  scene.with_ann_leading(["WEB", "APP"], ann => {
    for number in 1..=6 {
      _ = file(ann, "WEB", if number == 5 { `"parent":"WEB-2"` } else { "" })
    }

    steps(ann)
  })
}

// The fields of a move that asks to keep these issues' numbers.
fn keeping(issues: [Str]) -> Text { named(issues) + `,"keep_numbers":true` }

fn two_and_four() -> Text { keeping(["WEB-2", "WEB-4"]) }

test "issues and their subtasks keep their numbers, and filing goes on from the highest" {
  with_six_issues(ann => {
    shown = preview_move(ann, two_and_four())
    expect shown.json_at("numbers_kept") == `["WEB-2","WEB-4","WEB-5"]`
    expect new_keys(commit_move(ann, two_and_four(), shown)) == "APP-2, APP-4, APP-5"
    expect ann.get("/issues/APP-5").text_at("parent") == "APP-2"

    found = ann.get("/issues/WEB-4")
    expect found.text_at("key") == "APP-4" and column(found, "moves", "to_key") == "APP-4"
    expect ann.get("/issues/APP-3").status() == 404
    expect file(ann, "APP") == "APP-6"
  })
}

test "those whose numbers are taken get the ones after the highest that's kept" {
  with_six_issues(ann => {
    for _ in 0..3 { _ = file(ann, "APP") }
    asked = keeping(["WEB-4", "WEB-2", "WEB-1"])
    shown = preview_move(ann, asked)
    expect shown.json_at("numbers_kept") == `["WEB-4","WEB-5"]`

    moved = commit_move(ann, asked, shown)
    expect column(moved, "issues", "from_key") == "WEB-1, WEB-2, WEB-4, WEB-5"
    expect new_keys(moved) == "APP-6, APP-7, APP-4, APP-5"
    expect ann.get("/issues/APP-5").text_at("parent") == "APP-7"
    expect file(ann, "APP") == "APP-8"
  })
}

test "a gap is filled only by an issue that keeps its number" {
  with_six_issues(ann => {
    expect move(ann, two_and_four()).status() == 200
    expect new_keys(move(ann, keeping(["WEB-3"]))) == "APP-3"
    expect new_keys(move(ann, named(["WEB-1"]))) == "APP-6"
    expect column(ann.get("/projects/APP/issues"), "items", "key")
      == "APP-2, APP-3, APP-4, APP-5, APP-6"
    expect file(ann, "APP") == "APP-7"
  })
}

test "a preview reserves nothing, and outlasts filing that takes none of its numbers" {
  with_six_issues(ann => {
    shown = preview_move(ann, two_and_four())
    expect file(ann, "APP") == "APP-1"
    expect new_keys(commit_move(ann, two_and_four(), shown)) == "APP-2, APP-4, APP-5"
    expect file(ann, "APP") == "APP-6"
  })
}

test "a preview is stale once one of its numbers is taken, and the commit uses up none" {
  with_six_issues(ann => {
    shown = preview_move(ann, two_and_four())
    _ = [file(ann, "APP"), file(ann, "APP")]
    expect refusal(commit_move(ann, two_and_four(), shown)) == "409 stale_preview"
    expect file(ann, "APP") == "APP-3"
  })
}

test "a commit is stale if leaving out or adding the option changes which numbers are kept" {
  with_six_issues(ann => {
    plain = named(["WEB-2", "WEB-4"])
    expect refusal(commit_move(ann, plain, preview_move(ann, two_and_four())))
      == "409 stale_preview"
    expect refusal(commit_move(ann, two_and_four(), preview_move(ann, plain)))
      == "409 stale_preview"

    for _ in 0..5 { _ = file(ann, "APP") }
    expect new_keys(commit_move(ann, plain, preview_move(ann, two_and_four())))
      == "APP-6, APP-7, APP-8"
  })
}

test "a blocked move shows the numbers that it would keep, and uses up none" {
  with_six_issues(ann => {
    asked = keeping(["WEB-5"])
    shown = preview_move(ann, asked)
    expect shown.json_at("numbers_kept") == `["WEB-5"]`
    expect column(shown, "blockers", "problem") == "parent_stays"
    expect refusal(commit_move(ann, asked, shown)) == "409 blocked"
    expect file(ann, "APP") == "APP-1"
  })
}

test "a selection keeps its numbers, for a lead who's only a member of the target" {
  with_six_issues(ann => {
    bo = scene.add_member(ann, "bo", ["APP"])
    expect ann.put("/projects/WEB/members/bo", `{"role":"lead"}`).status() == 204
    expect new_keys(move(bo, `"select":{},"keep_numbers":true`))
      == "APP-1, APP-2, APP-3, APP-4, APP-5, APP-6"
  })
}

test "false is the same as leaving the option out, and any other value gets 400" {
  with_six_issues(ann => {
    for value in [`"yes"`, "null", `"true"`, "1", "[]"] {
      asked = two_and_four().replace("true", value)
      for reply in [
        preview_move(ann, asked),
        commit_move(ann, asked, preview_move(ann, two_and_four())),
      ] {
        expect reply.status() == 400 and reply.text_at("field") == "keep_numbers"
      }
    }

    declined = two_and_four().replace("true", "false")
    shown = preview_move(ann, declined)
    expect shown.json_at("numbers_kept") == "[]"
    expect shown.body == preview_move(ann, named(["WEB-2", "WEB-4"])).body
    expect new_keys(commit_move(ann, declined, shown)) == "APP-1, APP-2, APP-3"
  })
}

test "an issue that returns doesn't get its old key back" {
  with_six_issues(ann => {
    expect move(ann, two_and_four()).status() == 200
    back = keeping(["APP-4"])
    shown = preview_move(ann, back, from: "APP", to: "WEB")
    expect shown.json_at("numbers_kept") == "[]"
    expect new_keys(commit_move(ann, back, shown)) == "WEB-7"
    for key in ["WEB-4", "APP-4"] {
      found = ann.get("/issues/{key}")
      expect found.text_at("key") == "WEB-7" and column(found, "moves", "to_key") == "APP-4, WEB-7"
    }
  })
}

// No issue in APP has the number 1, but its key has been given out. See NOTES.md.
test "an issue doesn't get the key of another that has left the target" {
  with_six_issues(ann => {
    scene.add_project(ann, "OPS")
    expect move(ann, named([file(ann, "APP")]), from: "APP", to: "OPS").status() == 200
    asked = keeping(["WEB-1", "WEB-3"])
    shown = preview_move(ann, asked)
    expect shown.json_at("numbers_kept") == `["WEB-3"]` and shown.json_at("blockers") == "[]"
    expect new_keys(commit_move(ann, asked, shown)) == "APP-4, APP-3"
    expect ann.get("/issues/APP-1").text_at("key") == "OPS-1"
  })
}

test "an issue that's named by a former key keeps the number that it has now" {
  with_six_issues(ann => {
    scene.add_project(ann, "OPS")
    _ = file(ann, "APP")
    expect new_keys(move(ann, named(["WEB-6"]))) == "APP-2"
    onward = keeping(["WEB-6"])
    shown = preview_move(ann, onward, from: "APP", to: "OPS")
    expect shown.json_at("numbers_kept") == `["APP-2"]`
    expect new_keys(commit_move(ann, onward, shown)) == "OPS-2"
  })
}

// ## Races and faults

test "a move and a new issue can't both take a number" {
  with_six_issues(ann => {
    _ = file(ann, "APP")
    shown = preview_move(ann, two_and_four())
    (moved, filed) = simulate(
      only: [],
      () => tasks.all(() => commit_move(ann, two_and_four(), shown), () => file(ann, "APP")),
    )

    if moved.status() == 200 {
      expect new_keys(moved) == "APP-2, APP-4, APP-5" and filed == "APP-6"
      expect file(ann, "APP") == "APP-7"
    } else {
      expect refusal(moved) == "409 stale_preview" and filed == "APP-2"
      expect file(ann, "APP") == "APP-3"
    }
  })
}

test "of two moves at once that would keep the same number, one is made" {
  with_six_issues(ann => {
    scene.add_project(ann, "OPS")
    for _ in 0..3 { _ = file(ann, "OPS") }
    sources = ["WEB", "OPS"]
    asked = sources.map(from => keeping(["{from}-3"]))
    shown = [0, 1].map(i => preview_move(ann, asked[i], sources[i]))
    replies = simulate(only: [], () => {
      tasks.map_index(2, i => commit_move(ann, asked[i], shown[i]))
    })

    loser = if replies[0].status() == 200 { 1 } else { 0 }
    expect new_keys(replies[1 - loser]) == "APP-3"
    expect refusal(replies[loser]) == "409 stale_preview"
    expect new_keys(move(ann, asked[loser], sources[loser])) == "APP-4"
  })
}

test "a commit that fails at its last statement uses up no number" {
  with_six_issues(ann => {
    scene.make_commit_fail_last("WEB-5")
    shown = preview_move(ann, two_and_four())
    expect commit_move(ann, two_and_four(), shown).status() == 409
    expect preview_move(ann, two_and_four()).body == shown.body
    expect file(ann, "APP") == "APP-1"
  })
}

test "whatever fails during a commit, it takes all of its numbers or none" {
  set_time_limit(5m)
  with_six_issues(ann => {
    _ = file(ann, "APP")
    asked = keeping(["WEB-1", "WEB-4"])
    shown = preview_move(ann, asked)
    _ = simulate(() => commit_move(ann, asked, shown))

    // This waits for the commit, which may still be running if its client gave up.
    filed = file(ann, "APP")
    listed = column(ann.get("/projects/APP/issues"), "items", "key")
    if ann.get("/issues/WEB-4").text_at("project") == "APP" {
      expect filed == "APP-6" and listed == "APP-1, APP-4, APP-5, APP-6"
    } else {
      expect filed == "APP-2" and listed == "APP-1, APP-2"
    }
  })
}
