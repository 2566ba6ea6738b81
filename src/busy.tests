// Helpers for tests of what happens while a project is busy. In a test a statement takes no time,
// so these hold a move's locks themselves. slow/largest_move.py calls during a real one.
import tasks
import server/db
import server/scenarios { Reply, TestClient }
import server/test_db
import ./scene { add_account, file, move, named, preview_move }

// Starts `first`, and `second` after `gap`, and returns both of their results.
pub fn staggered<A, B>(
  gap: Duration,
  first: concurrent fn() -> A,
  second: concurrent fn() -> B,
) -> (A, B) {
  tasks.all(first, () => {
    _ = tasks.sleep(gap)
    second()
  })
}

// Locks and updates the projects, as a move that takes `time` does.
fn hold_locks(projects: [Text], time: Duration) {
  with db.Pool = db.new_pool(), db.Db = test_db.of_scene() {
    db.transaction_no_retry(tx => {
      tx.execute(
        db.unchecked("update project set last_number = last_number where prefix = any({projects})")
      )

      // A move's record refers to its lead. This read also sends the write above.
      _ = tx.all<Int>(db.unchecked("select 1 from account for key share"))
      for _ in 0..time.seconds() {
        _ = tasks.sleep(1s)
        _ = tx.all<Int>(db.unchecked("select 1"))  // The database ends a transaction that's idle.
      }
    })
  }
}

// Holds the projects' locks for `time`, and starts `meanwhile` a second into that.
pub fn while_locked<R>(projects: [Text], time: Duration, meanwhile: concurrent fn() -> R) -> R {
  staggered(1s, () => hold_locks(projects, time), meanwhile).1
}

// Runs `meanwhile` once `count` calls of `write` are waiting for locked projects, and returns
// their statuses.
pub fn while_waiting(
  locked: [Text],
  count: Int,
  write: concurrent fn(Int) -> Reply,
  meanwhile: concurrent fn(),
) -> List<Int> {
  while_locked(locked, 15s, () => {
    staggered(2s, () => tasks.map_index(count, i => write(i).status()), meanwhile).0
  })
}

// Has both writes begin, and wait for the project's lock in this order.
pub fn in_line(
  project: Str,
  first: concurrent fn() -> Reply,
  second: concurrent fn() -> Reply,
) -> (Reply, Reply) {
  while_locked([project], 3s, () => staggered(1s, first, second))
}

// A call by this client gets no reply if it has to wait.
pub fn promptly(client: TestClient) -> TestClient { client.with_timeout(1s) }

// ## The scene

// Ann leads WEB, APP and OPS. She has filed WEB-1, and APP-1 used to be OPS-1.
pub fn with_three_projects(steps: fn(TestClient)) {
  scene.with_ann_leading(["WEB", "APP", "OPS"], ann => {
    _ = file(ann, "WEB")
    expect move(ann, named([file(ann, "OPS")]), from: "OPS").status() == 200
    steps(ann)
  })
}

// Adds that many projects, and returns their prefixes.
pub fn add_projects(lead: TestClient, count: Size) -> List<Text> {
  prefixes = List.filled_by(count, i => "P{i}")
  for prefix in prefixes { scene.add_project(lead, prefix) }
  prefixes
}

// Adds Bo as a lead of each of Ann's `projects`.
pub fn add_lead(ann: TestClient, projects: [Str]) -> TestClient {
  bo = add_account("bo")
  for project in projects {
    expect ann.put("/projects/{project}/members/bo", `{"role":"lead"}`).status() == 204
  }

  bo
}

// Returns a client that has the account's new token.
pub fn replace_token(name: Str) -> TestClient {
  scene.with_token(name, scene.admin().post("/accounts/{name}/token", "").text_at("token"))
}

// Returns the method, path and body of each kind of write that a lead can make to WEB.
pub fn writes_to_web(ann: TestClient) -> List<(Text, Text, Text)> {
  for list in ["labels", "milestones"] { scene.add_entries(ann, "WEB", list, ["old"]) }
  digest = preview_move(ann, named(["WEB-1"])).json_at("digest")
  [
    ("PUT", "/projects/WEB/members/ann", `{"role":"member"}`),
    ("DELETE", "/projects/WEB/members/ann", ""),
    ("POST", "/projects/WEB/statuses", `{"name":"new","kind":"done"}`),
    ("POST", "/projects/WEB/labels", `{"name":"new"}`),
    ("POST", "/projects/WEB/milestones", `{"name":"new"}`),
    ("DELETE", "/projects/WEB/statuses/2", ""),
    ("DELETE", "/projects/WEB/labels/1", ""),
    ("DELETE", "/projects/WEB/milestones/1", ""),
    ("POST", "/projects/WEB/issues", `{"title":"Late"}`),
    ("PATCH", "/issues/WEB-1", `{"title":"Late"}`),
    ("DELETE", "/issues/WEB-1/parent", ""),
    ("POST", "/projects/WEB/moves", `{"to":"APP","issues":["WEB-1"],"digest":` + digest + "}"),
  ]
}
