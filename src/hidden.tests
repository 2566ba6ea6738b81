// Someone outside a project learns nothing of its issues, even from a refusal, except for the key
// that one got when it left a project of theirs.
import keys
import server/scenarios { Reply, TestClient }
import server/two_worlds
import ./scene { add_account, file, move, named, preview_move, try_to_file, with_server }

with scenarios
with Keys, keys.KeyChecks = scene.test_keys()

// Ann leads WEB, APP and OPS. Bo also leads WEB, and is in neither of the others. WEB-1 is now
// APP-1, and WEB-2 has stayed.
fn set_up() -> (TestClient, TestClient) {
  (ann, bo) = (add_account("ann"), add_account("bo"))
  for prefix in ["WEB", "APP", "OPS"] { scene.add_project(ann, prefix) }
  expect ann.put("/projects/WEB/members/bo", `{"role":"lead"}`).status() == 204
  _ = [file(bo, "WEB"), file(bo, "WEB")]
  expect move(ann, named(["WEB-1"])).status() == 200
  (ann, bo)
}

// Both worlds get one more issue, since ids count those of all projects (see NOTES.md).
test "an outsider can't tell what becomes of an issue that has left their project" {
  set_time_limit(15m)
  two_worlds.run(with_server, worlds => {
    (ann, bo) = set_up()
    _ = worlds.secretly_either(
      owner: ann,
      outsiders: [bo],
      () => {
        _ = ann.patch("/issues/APP-1", `{"title":"Layoffs","status":"Done"}`)
        _ = file(ann, "APP", `"parent":"APP-1"`)
        move(ann, named(["APP-1"]), from: "APP", to: "OPS")
      },
      () => try_to_file(ann, "APP"),
    )
  })
}

// These need several inputs to agree, so two_worlds wouldn't make them up.
fn pry(bo: TestClient, key: Str, project: Str, status: Str) -> List<(Int, Text)> {
  move_to = "\{\"to\":\"{project}\",\"issues\":[\"WEB-2\"],\"statuses\":\{\"To do\":\"{status}\"}"
  replies: List<Reply> = [
    bo.get("/issues/{key}"),
    bo.patch("/issues/{key}", `{"title":"Mine"}`),
    bo.patch("/issues/{key}", `{"title":""}`),
    bo.delete("/issues/{key}/parent"),
    try_to_file(bo, "WEB", "\"parent\":\"{key}\""),
    preview_move(bo, named([key]), to: "OWN"),
    preview_move(bo, named([key]), from: project, to: "WEB"),
    bo.post("/projects/WEB/moves/preview", move_to + "}"),
    bo.post("/projects/WEB/moves", move_to + `,"digest":""}`),
  ]
  replies.map(reply => (reply.status(), copy reply.body))
}

test "an outsider is refused just as if the issue and its project didn't exist" {
  with_server(() => {
    (_, bo) = set_up()
    scene.add_project(bo, "OWN")
    missing = pry(bo, "NONE-1", "NONE", "Nothing")
    expect missing.map(((status, _)) => status) == [404, 404, 404, 404, 400, 400, 404, 400, 400]
    for (key, status) in [("APP-1", "Done"), ("APP-9", "Nothing")] {
      expect pry(bo, key, "APP", status) == missing
    }

    // He may look up the key that it had in WEB, and do nothing else with it.
    expect scene.moved_to(bo.get("/issues/WEB-1")) == "APP-1"
    expect pry(bo, "WEB-1", "APP", "To do")[1..] == missing[1..]
  })
}
