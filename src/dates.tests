// A write that waited is dated when it's carried out.
import keys
import tasks
import time
import server/scenarios { Reply }
import ./busy { staggered, while_locked, with_three_projects }
import ./scene { commit_move, file, named, preview_move }

with scenarios
with Keys, keys.KeyChecks = scene.test_keys()

fn time_at(reply: Reply, path: Str) -> Moment {
  time.parse(reply.text_at(path)) else panic("{path} isn't a time")
}

test "a move is dated once its target is free, with one time for all its issues" {
  with_three_projects(ann => {
    bo = scene.add_member(ann, "bo", ["WEB"])
    _ = file(ann, "WEB", `"parent":"WEB-1"`)
    shown = preview_move(ann, named(["WEB-1"]))
    free_at = Clock.now() + 6s
    answered_at = while_locked(["APP"], 6s, () => {
      expect commit_move(ann, named(["WEB-1"]), shown).status() == 200
      Clock.now()
    })

    moved_at = time_at(ann.get("/issues/WEB-1"), "moves.0.moved_at")
    expect free_at <= moved_at <= answered_at
    expect time_at(ann.get("/issues/WEB-2"), "moves.0.moved_at") == moved_at
    expect time_at(bo.get("/issues/WEB-1"), "moved.moved_at") == moved_at
  })
}

test "whatever a write waits for, what it saves is dated between that wait and its reply" {
  (busy, is_move) = each(("WEB", true), ("APP", true), ("WEB", false))
  (is_body_slow, ahead) = (each(false, true), each(0, 3))
  with_three_projects(ann => {
    shown = preview_move(ann, named(["WEB-1"]))
    writer = if is_body_slow { ann.with_slow_body(2s) } else { copy ann }
    free_at = Clock.now() + 6s
    (_, answered_at) = while_locked(
      [copy busy],
      6s,
      () => staggered(
        500ms,
        () => tasks.map_index(ahead, _ => ann.put("/projects/WEB/members/ann", `{"role":"lead"}`)),
        () => {
          if is_move {
            expect commit_move(writer, named(["WEB-1"]), shown).status() == 200
          } else {
            expect file(writer, "WEB") == "WEB-2"
          }

          Clock.now()
        },
      ),
    )

    (key, field) = if is_move { ("WEB-1", "moves.0.moved_at") } else { ("WEB-2", "created_at") }
    expect free_at <= time_at(ann.get("/issues/{key}"), field) <= answered_at
  })
}
