// A token is replaced at once, and nothing of its that was still waiting goes ahead.
import keys
import tasks
import server/scenarios { Reply, TestClient }
import ./busy {
  add_lead, add_projects, in_line, promptly, replace_token, staggered, while_locked, while_waiting,
  with_three_projects, writes_to_web,
}
import ./scene { add_account, commit_move, named, preview_move, try_to_file }

with scenarios
with Keys, keys.KeyChecks = scene.test_keys()

test "a stolen token can't make its thief a lead once it has been replaced" {
  with_three_projects(stolen => {
    eve = add_account("eve")
    (reply, _) = in_line(
      "WEB",
      () => stolen.put("/projects/WEB/members/eve", `{"role":"lead"}`),
      () => replace_token("ann").get("/projects"),
    )
    expect reply.status() == 401
    expect eve.get("/issues/WEB-1").status() == 404
  })
}

test "no write to a project is saved if its token was replaced while it waited" {
  with_three_projects(ann => {
    var bo = add_lead(ann, ["WEB", "APP"])
    writes = writes_to_web(ann)
    paths = ["/projects/WEB", "/projects/WEB/members", "/projects/WEB/issues"]
    before = paths.map(path => copy ann.get(path).body)
    for (method, path, body) in writes {
      (reply, replaced) = in_line(
        "WEB",
        () => bo.call(method, path, body),
        () => scene.admin().post("/accounts/bo/token", ""),
      )
      expect reply.status() == 401
      bo = scene.with_token("bo", replaced.text_at("token"))
    }

    expect paths.map(path => copy ann.get(path).body) == before
  })
}

// Replaces Ann's token half a second into `call`, and returns its reply and her new client.
fn replacing_meanwhile(call: concurrent fn() -> Reply) -> (Reply, TestClient) {
  staggered(500ms, call, () => replace_token("ann"))
}

const late_project: Str = `{"prefix":"LATE","name":"x"}`

test "a token that's replaced before its body arrives creates no project" {
  with_three_projects(stolen => {
    (reply, ann) =
      replacing_meanwhile(() => stolen.with_slow_body(1500ms).post("/projects", late_project))
    expect reply.status() == 401
    expect scene.column(ann.get("/projects"), "items", "prefix") == "APP, OPS, WEB"
    expect ann.post("/projects", late_project).status() == 201
  })
}

test "a token that's replaced before its body arrives is shown no preview" {
  with_three_projects(stolen => {
    (reply, ann) =
      replacing_meanwhile(() => preview_move(stolen.with_slow_body(1500ms), named(["WEB-1"])))
    expect reply.status() == 401 and not reply.contains("WEB")
    expect preview_move(ann, named(["WEB-1"])).status() == 200
  })
}

// Even a GET can have a body, and so choose when it's answered.
test "no request is answered if its token was replaced while its body was held back" {
  with_three_projects(first => {
    requests = writes_to_web(first) + [
      ("POST", "/projects", copy late_project),
      ("POST", "/projects", `{"prefix":"WEB","name":"Taken"}`),
      ("POST", "/projects/WEB/moves/preview", scene.move_body(named(["WEB-1"]))),
      ("GET", "/projects", ""),
      ("GET", "/projects/WEB", ""),
      ("GET", "/projects/NONE", ""),
      ("GET", "/projects/WEB/members", ""),
      ("GET", "/projects/WEB/issues", ""),
      ("GET", "/issues/WEB-1", ""),
      ("GET", "/issues/NONE-1", ""),
      ("PATCH", "/issues/NONE-1", ""),
    ]
    var ann = first, answered = List<Text>()
    for (method, path, body) in requests {
      slow = ann.with_slow_body(1500ms)
      (reply, renewed) = replacing_meanwhile(() => slow.call(method, path, body.pad_end(10)))
      if reply.status() != 401 { answered.push("{method} {path}: {reply.status()}") }
      ann = renewed
    }

    expect answered == []
  })
}

test "a replaced token isn't shown a move's reply by repeating it" {
  with_three_projects(ann => {
    asked = named(["WEB-1"])
    shown = preview_move(ann, named(["WEB-1"]))
    stolen = ann.with_header("idempotency-key", "once")
    expect commit_move(stolen, asked, shown).status() == 200
    (reply, _) = replacing_meanwhile(() => commit_move(stolen.with_slow_body(1500ms), asked, shown))

    // That's the library's answer to any repeat whose caller isn't admitted.
    expect scene.refusal(reply) == "409 already_done"
  })
}

test "a token is replaced at once while its writes wait, and none of them is saved" {
  scene.with_server(() => {
    locked = add_projects(add_account("ann"), 12)
    stolen = replace_token("ann")
    ((filed, created), replaced) = while_locked(
      locked,
      6s,
      () => staggered(
        500ms,
        () => staggered(
          100ms,
          () => tasks.map_index(24, i => try_to_file(stolen, locked[i % 12]).status()),
          () => stolen.post("/projects", `{"prefix":"QUEUED","name":"x"}`).status(),
        ),
        () => promptly(scene.admin()).post("/accounts/ann/token", ""),
      ),
    )
    expect replaced.status() == 201 and filed == List.filled(24, 401) and created == 401

    ann = scene.with_token("ann", replaced.text_at("token"))
    expect ann.get("/projects").int_at("items.size") == 12
    for prefix in locked {
      expect ann.get("/projects/{prefix}/issues").int_at("items.size") == 0
    }
  })
}

test "a token is replaced at once, however many accounts have writes waiting" {
  with_three_projects(ann => {
    locked = add_projects(ann, 12)
    writers = [
      copy ann,
      scene.add_member(ann, "bo", locked.map(prefix => prefix[..])),
      scene.admin(),
    ]
    for prefix in locked {
      expect ann.put("/projects/{prefix}/members/admin", `{"role":"member"}`).status() == 204
    }

    _ = while_waiting(
      locked,
      36,
      i => try_to_file(writers[i / 12], locked[i % 12]),
      () => {
        expect promptly(scene.admin()).post("/accounts/ann/token", "").end is :status(201)
      },
    )
  })
}
