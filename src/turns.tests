// In a test a statement takes no time, so these hold a move's locks themselves.
// slow/largest_move.py reads during a real one.
import keys
import tasks
import time
import server/db
import server/scenarios { Reply, TestClient }
import server/test_db
import ./scene { add_account, commit_move, file, move, named, preview_move, try_to_file }

with scenarios
with Keys, keys.KeyChecks = scene.test_keys()

// Starts `first`, and `second` after `gap`, and returns both of their results.
fn staggered<A, B>(
  gap: Duration,
  first: concurrent fn() -> A,
  second: concurrent fn() -> B,
) -> (A, B) {
  tasks.all(first, () => {
    _ = tasks.sleep(gap)
    second()
  })
}

// Locks and updates the projects, as a move that takes `time` does.
fn hold_locks(projects: [Text], time: Duration) {
  with db.Pool = db.new_pool(), db.Db = test_db.of_scene() {
    db.transaction_no_retry(tx => {
      tx.execute(
        db.unchecked("update project set last_number = last_number where prefix = any({projects})")
      )

      // A move's record refers to its lead. This read also sends the write above.
      _ = tx.all<Int>(db.unchecked("select 1 from account for key share"))
      for _ in 0..time.seconds() {
        _ = tasks.sleep(1s)
        _ = tx.all<Int>(db.unchecked("select 1"))  // The database ends a transaction that's idle.
      }
    })
  }
}

// Holds the projects' locks for `time`, and starts `meanwhile` a second into that.
fn while_locked<R>(projects: [Text], time: Duration, meanwhile: concurrent fn() -> R) -> R {
  staggered(1s, () => hold_locks(projects, time), meanwhile).1
}

// Runs `meanwhile` once `count` calls of `write` are waiting for locked projects, and returns
// their statuses.
fn while_waiting(
  locked: [Text],
  count: Int,
  write: concurrent fn(Int) -> Reply,
  meanwhile: concurrent fn(),
) -> List<Int> {
  while_locked(locked, 15s, () => {
    staggered(2s, () => tasks.map_index(count, i => write(i).status()), meanwhile).0
  })
}

fn promptly(client: TestClient) -> TestClient { client.with_timeout(1s) }

// Ann leads WEB, APP and OPS. She has filed WEB-1, and APP-1 used to be OPS-1.
fn with_three_projects(steps: fn(TestClient)) {
  scene.with_ann_leading(["WEB", "APP", "OPS"], ann => {
    _ = file(ann, "WEB")
    expect move(ann, named([file(ann, "OPS")]), from: "OPS").status() == 200
    steps(ann)
  })
}

// Adds that many projects, and returns their prefixes.
fn add_projects(lead: TestClient, count: Size) -> List<Text> {
  prefixes = List.filled_by(count, i => "P{i}")
  for prefix in prefixes { scene.add_project(lead, prefix) }
  prefixes
}

// Returns the method, path and body of each kind of write that a lead can make to WEB.
fn writes_to_web(ann: TestClient) -> List<(Text, Text, Text)> {
  for list in ["labels", "milestones"] { scene.add_entries(ann, "WEB", list, ["old"]) }
  digest = preview_move(ann, named(["WEB-1"])).json_at("digest")
  [
    ("PUT", "/projects/WEB/members/ann", `{"role":"member"}`),
    ("DELETE", "/projects/WEB/members/ann", ""),
    ("POST", "/projects/WEB/statuses", `{"name":"new","kind":"done"}`),
    ("POST", "/projects/WEB/labels", `{"name":"new"}`),
    ("POST", "/projects/WEB/milestones", `{"name":"new"}`),
    ("DELETE", "/projects/WEB/statuses/2", ""),
    ("DELETE", "/projects/WEB/labels/1", ""),
    ("DELETE", "/projects/WEB/milestones/1", ""),
    ("POST", "/projects/WEB/issues", `{"title":"Late"}`),
    ("PATCH", "/issues/WEB-1", `{"title":"Late"}`),
    ("DELETE", "/issues/WEB-1/parent", ""),
    ("POST", "/projects/WEB/moves", `{"to":"APP","issues":["WEB-1"],"digest":` + digest + "}"),
  ]
}

fn expect_prompt_reads(ann: TestClient) {
  for path in ["/projects", "/projects/OPS", "/projects/APP/issues", "/issues/WEB-1"] {
    expect promptly(ann).get(path).status() == 200
  }

  expect preview_move(promptly(ann), named(["WEB-1"])).status() == 200
}

test "writes that wait for a move delay neither reads nor another project's writes" {
  (method, path, body, status) = each(
    ("POST", "/projects/APP/issues", `{"title":"Late"}`, 201),
    ("PUT", "/projects/WEB/members/ann", `{"role":"lead"}`, 204),
    ("PATCH", "/issues/OPS-1", `{"title":"By its former key"}`, 200),
  )
  with_three_projects(ann => {
    statuses = while_waiting(
      ["WEB", "APP"],
      30,
      _ => ann.call(method, path, body),
      () => {
        expect_prompt_reads(ann)
        expect file(promptly(ann), "OPS") == "OPS-2"
      },
    )

    expect statuses == List.filled(30, status)
  })
}

test "reads don't wait, however many projects are locked" {
  with_three_projects(ann => {
    locked = add_projects(ann, 20)
    statuses = while_waiting(
      locked,
      40,
      i => try_to_file(ann, locked[i % 20]),
      () => expect_prompt_reads(ann),
    )
    expect statuses == List.filled(40, 201)
  })
}

test "one account's writes can't take every turn, however many of its projects are busy" {
  with_three_projects(ann => {
    bo = promptly(add_account("bo"))
    scene.add_project(bo, "OWN")
    locked = add_projects(ann, 12)
    statuses = while_waiting(
      locked,
      24,
      i => try_to_file(ann, locked[i % 12]),
      () => { expect file(bo, "OWN") == "OWN-1" },
    )
    expect statuses == List.filled(24, 201)
  })
}

test "someone who isn't a member is refused at once, and so can't tell that a project is busy" {
  with_three_projects(ann => {
    bo = promptly(add_account("bo"))
    _ = while_waiting(
      ["APP"],
      5,
      _ => try_to_file(ann, "APP"),
      () => {
        expect try_to_file(bo, "APP").status() == 404
        expect bo.patch("/issues/OPS-1", `{"title":"Mine"}`).status() == 404
      },
    )
  })
}

test "a busy project's prefix is refused at once" {
  with_three_projects(_ => {
    bo = promptly(add_account("bo"))
    reply = while_locked(["APP"], 5s, () => bo.post("/projects", `{"prefix":"APP","name":"Mine"}`))
    expect scene.refusal(reply) == "409 prefix_taken"
  })
}

test "none of an outsider's writes waits for a busy project" {
  with_three_projects(ann => {
    bo = promptly(add_account("bo"))
    scene.add_project(bo, "OWN")
    _ = file(bo, "OWN")
    writes = writes_to_web(ann)
    while_locked(["WEB", "APP"], 30s, () => {
      for (method, path, body) in writes { expect bo.call(method, path, body).status() == 404 }

      // These name the project in their bodies.
      move = `{"to":"WEB","issues":["OWN-1"],"digest":""}`
      expect bo.post("/projects/OWN/moves", move).status() == 400
      expect try_to_file(bo, "OWN", `"parent":"WEB-1"`).status() == 400
      expect bo.post("/projects", `{"prefix":"WEB","name":"Mine"}`).status() == 409
    })
  })
}

test "a client that's slow to send its write holds nobody up" {
  with_three_projects(ann => {
    slow = ann.with_slow_body(10s)
    statuses = while_waiting(
      [],
      20,
      _ => try_to_file(slow, "WEB"),
      () => { expect file(promptly(ann), "WEB") == "WEB-2" },
    )

    expect statuses == List.filled(20, 201)
  })
}

test "a write gives up after 30 seconds and saves nothing, but a commit waits longer" {
  with_three_projects(ann => {
    patient = ann.with_timeout(5m)
    shown = preview_move(ann, named(["WEB-1"]))
    (filed, committed) = while_locked(
      ["WEB"],
      45s,
      () => staggered(
        1s,
        () => tasks.map_index(5, _ => try_to_file(patient, "WEB").status()),
        () => commit_move(patient, named(["WEB-1"]), shown).status(),
      ),
    )

    expect filed == List.filled(5, 503) and committed == 200
    expect file(ann, "WEB") == "WEB-2"
  })
}

// ## What changes during a write's wait

// Has both writes begin, and wait for the project's lock in this order.
fn in_line(
  project: Str,
  first: concurrent fn() -> Reply,
  second: concurrent fn() -> Reply,
) -> (Reply, Reply) {
  while_locked([project], 3s, () => staggered(1s, first, second))
}

fn add_lead(ann: TestClient, projects: [Str]) -> TestClient {
  bo = add_account("bo")
  for project in projects {
    expect ann.put("/projects/{project}/members/bo", `{"role":"lead"}`).status() == 204
  }

  bo
}

test "a commit is refused if its lead lost access while it waited" {
  (project, method, body, status) = each(
    ("WEB", "PUT", `{"role":"member"}`, 403),
    ("WEB", "DELETE", "", 404),
    ("APP", "DELETE", "", 400),
  )
  with_three_projects(ann => {
    bo = add_lead(ann, ["WEB", "APP"])
    shown = preview_move(bo, named(["WEB-1"]))
    (changed, committed) = in_line(
      project,
      () => ann.call(method, "/projects/{project}/members/bo", body),
      () => commit_move(bo, named(["WEB-1"]), shown),
    )
    expect changed.status() == 204 and committed.status() == status
    expect ann.get("/issues/WEB-1").text_at("key") == "WEB-1"
  })
}

test "a commit brings nothing if its lead was demoted in the target while it waited" {
  with_three_projects(ann => {
    bo = add_lead(ann, ["WEB", "APP"])
    scene.add_entries(ann, "WEB", "labels", ["bug"])
    _ = file(ann, "WEB", `"labels":["bug"]`)
    asked = `"select":{},"bring":["labels"]`
    shown = preview_move(bo, asked)
    (demoted, committed) = in_line(
      "APP",
      () => ann.put("/projects/APP/members/bo", `{"role":"member"}`),
      () => commit_move(bo, asked, shown),
    )
    expect demoted.status() == 204 and committed.status() == 403
    expect ann.get("/projects/APP").json_at("labels") == "[]"
  })
}

test "a write is refused if its member was removed while it waited" {
  with_three_projects(ann => {
    bo = add_lead(ann, ["WEB"])
    (removed, filed) =
      in_line("WEB", () => ann.delete("/projects/WEB/members/bo"), () => try_to_file(bo, "WEB"))
    expect removed.status() == 204 and filed.status() == 404
  })
}

test "an edit that waits for a move follows the issue, but only for the target's members" {
  is_in_target = each(true, false)
  with_three_projects(ann => {
    bo = add_lead(ann, if is_in_target { ["WEB", "APP"][..] } else { ["WEB"][..] })
    (moved, edited) = in_line(
      "WEB",
      () => move(ann, named(["WEB-1"])),
      () => bo.patch("/issues/WEB-1", `{"title":"Edited"}`),
    )
    expect moved.status() == 200 and edited.status() == if is_in_target { 200 } else { 404 }
    expect (ann.get("/issues/APP-2").text_at("title") == "Edited") == is_in_target
  })
}

fn replace_token(name: Str) -> TestClient {
  scene.with_token(name, scene.admin().post("/accounts/{name}/token", "").text_at("token"))
}

test "a stolen token can't make its thief a lead once it has been replaced" {
  with_three_projects(stolen => {
    eve = add_account("eve")
    (reply, _) = in_line(
      "WEB",
      () => stolen.put("/projects/WEB/members/eve", `{"role":"lead"}`),
      () => replace_token("ann").get("/projects"),
    )
    expect reply.status() == 401
    expect eve.get("/issues/WEB-1").status() == 404
  })
}

test "no write to a project is saved if its token was replaced while it waited" {
  with_three_projects(ann => {
    var bo = add_lead(ann, ["WEB", "APP"])
    writes = writes_to_web(ann)
    paths = ["/projects/WEB", "/projects/WEB/members", "/projects/WEB/issues"]
    before = paths.map(path => copy ann.get(path).body)
    for (method, path, body) in writes {
      (reply, replaced) = in_line(
        "WEB",
        () => bo.call(method, path, body),
        () => scene.admin().post("/accounts/bo/token", ""),
      )
      expect reply.status() == 401
      bo = scene.with_token("bo", replaced.text_at("token"))
    }

    expect paths.map(path => copy ann.get(path).body) == before
  })
}

// Replaces Ann's token half a second into `call`, and returns its reply and her new client.
fn replacing_meanwhile(call: concurrent fn() -> Reply) -> (Reply, TestClient) {
  staggered(500ms, call, () => replace_token("ann"))
}

const late_project: Str = `{"prefix":"LATE","name":"x"}`

test "a token that's replaced before its body arrives creates no project" {
  with_three_projects(stolen => {
    (reply, ann) =
      replacing_meanwhile(() => stolen.with_slow_body(1500ms).post("/projects", late_project))
    expect reply.status() == 401
    expect scene.column(ann.get("/projects"), "items", "prefix") == "APP, OPS, WEB"
    expect ann.post("/projects", late_project).status() == 201
  })
}

test "a token that's replaced before its body arrives is shown no preview" {
  with_three_projects(stolen => {
    (reply, ann) =
      replacing_meanwhile(() => preview_move(stolen.with_slow_body(1500ms), named(["WEB-1"])))
    expect reply.status() == 401 and not reply.contains("WEB")
    expect preview_move(ann, named(["WEB-1"])).status() == 200
  })
}

// Even a GET can have a body, and so choose when it's answered.
test "no request is answered if its token was replaced while its body was held back" {
  with_three_projects(first => {
    requests = writes_to_web(first) + [
      ("POST", "/projects", copy late_project),
      ("POST", "/projects", `{"prefix":"WEB","name":"Taken"}`),
      ("POST", "/projects/WEB/moves/preview", scene.move_body(named(["WEB-1"]))),
      ("GET", "/projects", ""),
      ("GET", "/projects/WEB", ""),
      ("GET", "/projects/NONE", ""),
      ("GET", "/projects/WEB/members", ""),
      ("GET", "/projects/WEB/issues", ""),
      ("GET", "/issues/WEB-1", ""),
      ("GET", "/issues/NONE-1", ""),
      ("PATCH", "/issues/NONE-1", ""),
    ]
    var ann = first, answered = List<Text>()
    for (method, path, body) in requests {
      slow = ann.with_slow_body(1500ms)
      (reply, renewed) = replacing_meanwhile(() => slow.call(method, path, body.pad_end(10)))
      if reply.status() != 401 { answered.push("{method} {path}: {reply.status()}") }
      ann = renewed
    }

    expect answered == []
  })
}

test "a replaced token isn't shown a move's reply by repeating it" {
  with_three_projects(ann => {
    asked = named(["WEB-1"])
    shown = preview_move(ann, named(["WEB-1"]))
    stolen = ann.with_header("idempotency-key", "once")
    expect commit_move(stolen, asked, shown).status() == 200
    (reply, _) = replacing_meanwhile(() => commit_move(stolen.with_slow_body(1500ms), asked, shown))

    // That's the library's answer to any repeat whose caller isn't admitted.
    expect scene.refusal(reply) == "409 already_done"
  })
}

// ## Whom one account's waiting writes hold up

test "writes by a token that was just issued don't hold up another account's" {
  scene.with_server(() => {
    locked = add_projects(add_account("ann"), 6)
    gus = add_account("gus")
    scene.add_project(gus, "OPS")
    ann = replace_token("ann")
    (statuses, key) = while_locked(
      locked,
      6s,
      () => staggered(
        500ms,
        () => tasks.map_index(12, i => try_to_file(ann, locked[i % 6]).status()),
        () => file(promptly(gus), "OPS"),
      ),
    )
    expect key == "OPS-1" and statuses == List.filled(12, 201)
  })
}

test "a token is replaced at once while its writes wait, and none of them is saved" {
  scene.with_server(() => {
    locked = add_projects(add_account("ann"), 12)
    stolen = replace_token("ann")
    ((filed, created), replaced) = while_locked(
      locked,
      6s,
      () => staggered(
        500ms,
        () => staggered(
          100ms,
          () => tasks.map_index(24, i => try_to_file(stolen, locked[i % 12]).status()),
          () => stolen.post("/projects", `{"prefix":"QUEUED","name":"x"}`).status(),
        ),
        () => promptly(scene.admin()).post("/accounts/ann/token", ""),
      ),
    )
    expect replaced.status() == 201 and filed == List.filled(24, 401) and created == 401

    ann = scene.with_token("ann", replaced.text_at("token"))
    expect ann.get("/projects").int_at("items.size") == 12
    for prefix in locked {
      expect ann.get("/projects/{prefix}/issues").int_at("items.size") == 0
    }
  })
}

type Waiting = filing | move_in | move_out | retry | in_idle_project

// Sends one of Ann's writes, which waits because the project `busy` is. OPS is idle.
fn send(ann: TestClient, kind: Waiting, busy: Str) -> Reply {
  match kind {
    :filing => try_to_file(ann, busy)
    :move_in => try_to_commit(ann, "OPS", busy)
    :move_out => try_to_commit(ann, busy, "OPS")

    // These wait for the first of them, whose key they share.
    :retry => try_to_commit(ann.with_header("idempotency-key", "once"), "OPS", busy)

    // This only waits if her other writes have used up her share.
    :in_idle_project => try_to_file(ann, "OPS")
  }
}

// It takes its locks, and is then refused for its digest.
fn try_to_commit(lead: TestClient, from: Str, to: Str) -> Reply {
  lead.post("/projects/{from}/moves", scene.move_body(`"select":{},"digest":""`, to))
}

test "whatever one account has waiting, another's write to an idle project doesn't wait" {
  (kind, is_crowded) = (each(Waiting.all), each(false, true))
  busy = each("APP", "WEB")  // One comes before OPS, and one after.
  with_three_projects(first => {
    gus = promptly(scene.add_member(first, "gus", ["OPS"]))
    crowded = add_projects(first, if is_crowded { 12 } else { 0 })
    ann = replace_token("ann")
    _ = while_locked(
      crowded + [copy busy],
      6s,
      () => staggered(
        500ms,
        () => tasks.map_index(2 * crowded.size, i => try_to_file(ann, crowded[i / 2])),
        () => staggered(
          500ms,
          () => tasks.map_index(12, _ => send(ann, kind, busy)),
          () => {
            expect try_to_file(gus, "OPS").end is :status(201)
            expect promptly(scene.admin()).post("/accounts/ann/token", "").end is :status(201)
          },
        ),
      ),
    )
  })
}

test "an edit that follows its issue to a busy project doesn't hold up the one that it left" {
  with_three_projects(ann => {
    gus = promptly(scene.add_member(ann, "gus", ["WEB"]))
    edited = while_locked(
      ["APP"],
      9s,
      () => staggered(
        5s,
        () => while_locked(
          ["WEB"],
          3s,
          () => staggered(
            500ms,
            () => ann.patch("/issues/WEB-1", `{"title":"Edited"}`),

            // No route could move it while both projects are locked.
            () => scene.run_sql("""
              with key as (insert into issue_key values ('APP', 2, 1)),
                record as (insert into move (issue_id, from_key, to_key, moved_by, before, after)
                  values (1, 'WEB-1', 'APP-2', 'ann', 'null', 'null'))
              update issue set project = 'APP', number = 2, status_id = 5 where id = 1
              """),
          ),
        ).0,
        () => { expect try_to_file(gus, "WEB").end is :status(201) },
      ).0,
    )
    expect edited.text_at("key") == "APP-2" and edited.text_at("title") == "Edited"
  })
}

test "a token is replaced at once, however many accounts have writes waiting" {
  with_three_projects(ann => {
    locked = add_projects(ann, 12)
    writers = [
      copy ann,
      scene.add_member(ann, "bo", locked.map(prefix => prefix[..])),
      scene.admin(),
    ]
    for prefix in locked {
      expect ann.put("/projects/{prefix}/members/admin", `{"role":"member"}`).status() == 204
    }

    _ = while_waiting(
      locked,
      36,
      i => try_to_file(writers[i / 12], locked[i % 12]),
      () => {
        expect promptly(scene.admin()).post("/accounts/ann/token", "").end is :status(201)
      },
    )
  })
}

// ## When a write that waited is dated

fn time_at(reply: Reply, path: Str) -> Moment {
  time.parse(reply.text_at(path)) else panic("{path} isn't a time")
}

test "a move is dated once its target is free, with one time for all its issues" {
  with_three_projects(ann => {
    bo = scene.add_member(ann, "bo", ["WEB"])
    _ = file(ann, "WEB", `"parent":"WEB-1"`)
    shown = preview_move(ann, named(["WEB-1"]))
    free_at = Clock.now() + 6s
    answered_at = while_locked(["APP"], 6s, () => {
      expect commit_move(ann, named(["WEB-1"]), shown).status() == 200
      Clock.now()
    })

    moved_at = time_at(ann.get("/issues/WEB-1"), "moves.0.moved_at")
    expect free_at <= moved_at <= answered_at
    expect time_at(ann.get("/issues/WEB-2"), "moves.0.moved_at") == moved_at
    expect time_at(bo.get("/issues/WEB-1"), "moved.moved_at") == moved_at
  })
}

test "whatever a write waits for, what it saves is dated between that wait and its reply" {
  (busy, is_move) = each(("WEB", true), ("APP", true), ("WEB", false))
  (is_body_slow, ahead) = (each(false, true), each(0, 3))
  with_three_projects(ann => {
    shown = preview_move(ann, named(["WEB-1"]))
    writer = if is_body_slow { ann.with_slow_body(2s) } else { copy ann }
    free_at = Clock.now() + 6s
    (_, answered_at) = while_locked(
      [copy busy],
      6s,
      () => staggered(
        500ms,
        () => tasks.map_index(ahead, _ => ann.put("/projects/WEB/members/ann", `{"role":"lead"}`)),
        () => {
          if is_move {
            expect commit_move(writer, named(["WEB-1"]), shown).status() == 200
          } else {
            expect file(writer, "WEB") == "WEB-2"
          }

          Clock.now()
        },
      ),
    )

    (key, field) = if is_move { ("WEB-1", "moves.0.moved_at") } else { ("WEB-2", "created_at") }
    expect free_at <= time_at(ann.get("/issues/{key}"), field) <= answered_at
  })
}
