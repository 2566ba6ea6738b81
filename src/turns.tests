// Who waits for whom while a project is busy.
import keys
import tasks
import server/scenarios { Reply, TestClient }
import ./busy {
  add_projects, promptly, replace_token, staggered, while_locked, while_waiting,
  with_three_projects, writes_to_web,
}
import ./scene { add_account, commit_move, file, move, named, preview_move, try_to_file }

with scenarios
with Keys, keys.KeyChecks = scene.test_keys()

fn expect_prompt_reads(ann: TestClient) {
  for path in ["/projects", "/projects/OPS", "/projects/APP/issues", "/issues/WEB-1"] {
    expect promptly(ann).get(path).status() == 200
  }

  expect preview_move(promptly(ann), named(["WEB-1"])).status() == 200
}

test "writes that wait for a move delay neither reads nor another project's writes" {
  (method, path, body, status) = each(
    ("POST", "/projects/APP/issues", `{"title":"Late"}`, 201),
    ("PUT", "/projects/WEB/members/ann", `{"role":"lead"}`, 204),
    ("PATCH", "/issues/OPS-1", `{"title":"By its former key"}`, 200),
  )
  with_three_projects(ann => {
    statuses = while_waiting(
      ["WEB", "APP"],
      30,
      _ => ann.call(method, path, body),
      () => {
        expect_prompt_reads(ann)
        expect file(promptly(ann), "OPS") == "OPS-2"
      },
    )

    expect statuses == List.filled(30, status)
  })
}

test "reads don't wait, however many projects are locked" {
  with_three_projects(ann => {
    locked = add_projects(ann, 20)
    statuses = while_waiting(
      locked,
      40,
      i => try_to_file(ann, locked[i % 20]),
      () => expect_prompt_reads(ann),
    )
    expect statuses == List.filled(40, 201)
  })
}

test "one account's writes can't take every turn, however many of its projects are busy" {
  with_three_projects(ann => {
    bo = promptly(add_account("bo"))
    scene.add_project(bo, "OWN")
    locked = add_projects(ann, 12)
    statuses = while_waiting(
      locked,
      24,
      i => try_to_file(ann, locked[i % 12]),
      () => { expect file(bo, "OWN") == "OWN-1" },
    )
    expect statuses == List.filled(24, 201)
  })
}

test "someone who isn't a member is refused at once, and so can't tell that a project is busy" {
  with_three_projects(ann => {
    bo = promptly(add_account("bo"))
    _ = while_waiting(
      ["APP"],
      5,
      _ => try_to_file(ann, "APP"),
      () => {
        expect try_to_file(bo, "APP").status() == 404
        expect bo.patch("/issues/OPS-1", `{"title":"Mine"}`).status() == 404
      },
    )
  })
}

test "a busy project's prefix is refused at once" {
  with_three_projects(_ => {
    bo = promptly(add_account("bo"))
    reply = while_locked(["APP"], 5s, () => bo.post("/projects", `{"prefix":"APP","name":"Mine"}`))
    expect scene.refusal(reply) == "409 prefix_taken"
  })
}

test "none of an outsider's writes waits for a busy project" {
  with_three_projects(ann => {
    bo = promptly(add_account("bo"))
    scene.add_project(bo, "OWN")
    _ = file(bo, "OWN")
    writes = writes_to_web(ann)
    while_locked(["WEB", "APP"], 30s, () => {
      for (method, path, body) in writes { expect bo.call(method, path, body).status() == 404 }

      // These name the project in their bodies.
      move = `{"to":"WEB","issues":["OWN-1"],"digest":""}`
      expect bo.post("/projects/OWN/moves", move).status() == 400
      expect try_to_file(bo, "OWN", `"parent":"WEB-1"`).status() == 400
      expect bo.post("/projects", `{"prefix":"WEB","name":"Mine"}`).status() == 409
    })
  })
}

test "a client that's slow to send its write holds nobody up" {
  with_three_projects(ann => {
    slow = ann.with_slow_body(10s)
    statuses = while_waiting(
      [],
      20,
      _ => try_to_file(slow, "WEB"),
      () => { expect file(promptly(ann), "WEB") == "WEB-2" },
    )

    expect statuses == List.filled(20, 201)
  })
}

test "a write gives up after 30 seconds and saves nothing, but a commit waits longer" {
  with_three_projects(ann => {
    patient = ann.with_timeout(5m)
    shown = preview_move(ann, named(["WEB-1"]))
    (filed, committed) = while_locked(
      ["WEB"],
      45s,
      () => staggered(
        1s,
        () => tasks.map_index(5, _ => try_to_file(patient, "WEB").status()),
        () => commit_move(patient, named(["WEB-1"]), shown).status(),
      ),
    )

    expect filed == List.filled(5, 503) and committed == 200
    expect file(ann, "WEB") == "WEB-2"
  })
}

// ## Whom one account's waiting writes hold up

test "writes by a token that was just issued don't hold up another account's" {
  scene.with_server(() => {
    locked = add_projects(add_account("ann"), 6)
    gus = add_account("gus")
    scene.add_project(gus, "OPS")
    ann = replace_token("ann")
    (statuses, key) = while_locked(
      locked,
      6s,
      () => staggered(
        500ms,
        () => tasks.map_index(12, i => try_to_file(ann, locked[i % 6]).status()),
        () => file(promptly(gus), "OPS"),
      ),
    )
    expect key == "OPS-1" and statuses == List.filled(12, 201)
  })
}

type Waiting = filing | move_in | move_out | retry | in_idle_project

// Sends one of Ann's writes, which waits because the project `busy` is. OPS is idle.
fn send(ann: TestClient, kind: Waiting, busy: Str) -> Reply {
  match kind {
    :filing => try_to_file(ann, busy)
    :move_in => try_to_commit(ann, "OPS", busy)
    :move_out => try_to_commit(ann, busy, "OPS")

    // These wait for the first of them, whose key they share.
    :retry => try_to_commit(ann.with_header("idempotency-key", "once"), "OPS", busy)

    // This only waits if her other writes have used up her share.
    :in_idle_project => try_to_file(ann, "OPS")
  }
}

// It takes its locks, and is then refused for its digest.
fn try_to_commit(lead: TestClient, from: Str, to: Str) -> Reply {
  lead.post("/projects/{from}/moves", scene.move_body(`"select":{},"digest":""`, to))
}

test "whatever one account has waiting, another's write to an idle project doesn't wait" {
  (kind, is_crowded) = (each(Waiting.all), each(false, true))
  busy = each("APP", "WEB")  // One comes before OPS, and one after.
  with_three_projects(first => {
    gus = promptly(scene.add_member(first, "gus", ["OPS"]))
    crowded = add_projects(first, if is_crowded { 12 } else { 0 })
    ann = replace_token("ann")
    _ = while_locked(
      crowded + [copy busy],
      6s,
      () => staggered(
        500ms,
        () => tasks.map_index(2 * crowded.size, i => try_to_file(ann, crowded[i / 2])),
        () => staggered(
          500ms,
          () => tasks.map_index(12, _ => send(ann, kind, busy)),
          () => {
            expect try_to_file(gus, "OPS").end is :status(201)
            expect promptly(scene.admin()).post("/accounts/ann/token", "").end is :status(201)
          },
        ),
      ),
    )
  })
}

test "an edit that follows its issue to a busy project doesn't hold up the one that it left" {
  with_three_projects(ann => {
    gus = promptly(scene.add_member(ann, "gus", ["WEB"]))
    edited = while_locked(
      ["APP"],
      9s,
      () => staggered(
        5s,
        () => while_locked(
          ["WEB"],
          3s,
          () => staggered(
            500ms,
            () => ann.patch("/issues/WEB-1", `{"title":"Edited"}`),

            // No route could move it while both projects are locked.
            () => scene.run_sql("""
              with key as (insert into issue_key values ('APP', 2, 1)),
                record as (insert into move (issue_id, from_key, to_key, moved_by, before, after)
                  values (1, 'WEB-1', 'APP-2', 'ann', 'null', 'null'))
              update issue set project = 'APP', number = 2, status_id = 5 where id = 1
              """),
          ),
        ).0,
        () => { expect try_to_file(gus, "WEB").end is :status(201) },
      ).0,
    )
    expect edited.text_at("key") == "APP-2" and edited.text_at("title") == "Edited"
  })
}
