// Helpers for tests that run the real server beside an empty database, on a simulated network.
// A file that needs a scene of its own builds it on `with_ann_leading`.
import json { Json }
import keys { FakeKeys }
import sql
import server/db { Schema }
import server/scenarios { Reply, TestClient, as_user }
import server/test_db
import ./database
import ./main

const admin_token: Str = "the admin's token for tests"

// The test database accepts any client, so its password is empty.
pub fn test_keys() -> FakeKeys {
  FakeKeys.with_keys([("DATABASE_URL", "".bytes), ("ADMIN_TOKEN", admin_token.bytes)])
}

pub fn with_server(scene: fn()) { test_db.run(main.main, database.Migrations.steps, scene) }

// Starts the server, where Ann leads these projects. They're empty, and have the usual statuses.
pub fn with_ann_leading(prefixes: [Str], steps: fn(TestClient)) {
  with_server(() => {
    ann = add_account("ann")
    for prefix in prefixes { add_project(ann, prefix) }
    steps(ann)
  })
}

// Ann leads WEB and APP, and has filed WEB-1.
pub fn with_one_issue(steps: fn(TestClient)) {
  with_ann_leading(["WEB", "APP"], ann => {
    _ = file(ann, "WEB")
    steps(ann)
  })
}

// ## Accounts, projects and issues

pub fn with_token(name: Str, token: Str) -> TestClient {
  as_user(name).with_header("authorization", "Bearer {token}")
}

pub fn admin() -> TestClient { with_token("admin", admin_token) }

pub fn add_account(name: Str) -> TestClient {
  reply = admin().post("/accounts", json.object().put("name", name).finish())
  with_token(name, reply.text_at("token"))
}

pub fn add_project(lead: TestClient, prefix: Str) {
  body = json.object().put("prefix", prefix).put("name", "Team {lead.name}").finish()
  expect lead.post("/projects", body).status() == 201
}

// Adds a new account to each of the lead's `projects`.
pub fn add_member(lead: TestClient, name: Str, projects: [Str]) -> TestClient {
  member = add_account(name)
  for project in projects {
    expect lead.put("/projects/{project}/members/{name}", `{"role":"member"}`).status() == 204
  }

  member
}

// `list` is "labels" or "milestones".
pub fn add_entries(lead: TestClient, project: Str, list: Str, entries: [Str]) {
  for name in entries {
    body = json.object().put("name", name).finish()
    expect lead.post("/projects/{project}/{list}", body).status() == 201
  }
}

// Files an issue with these fields besides its title, and returns the reply.
pub fn try_to_file(member: TestClient, project: Str, fields: Str = "") -> Reply {
  title = `"title":` + json.quote("Work for {member.name}")
  member.post(
    "/projects/{project}/issues",
    "\{{title}{if fields == "" { "" } else { "," }}{fields}}",
  )
}

// Files an issue, and returns its key.
pub fn file(member: TestClient, project: Str, fields: Str = "") -> Text {
  try_to_file(member, project, fields).text_at("key")
}

// ## Straight to the database

// Sends a statement straight to the database, so that no route's checks apply.
pub fn run_sql(take statement: Sql) {
  with db.Pool = db.new_pool(), db.Db = test_db.of_scene() {
    _ = db.execute(db.unchecked(statement))
  }
}

// Files Ann's next `count` issues in WEB by SQL, which is quicker than by the route. `parent_id` is
// an expression, in which `n` is the new issue's number.
pub fn file_many(count: Int, parent_id: Sql = "null", status: Str = "To do") {
  run_sql("""
    with counted as (
        update project set last_number = last_number + {count} where prefix = 'WEB'
        returning last_number),
      filed as (
        insert into issue (project, number, parent_id, title, description, status_id, reporter)
        select 'WEB', n, {parent_id}, 'Work', '',
          (select id from status where project = 'WEB' and name = {status}), 'ann'
        from counted, generate_series(last_number - {count} + 1, last_number) n
        returning project, number, id)
    insert into issue_key select * from filed
    """)
}

// Whether the database refuses the statement because of the rule or constraint with this name.
pub fn breaks(rule: Str, statement: Sql) -> Bool {
  run_sql(statement) catch e { return e.operator_message().contains(rule) }
  false
}

// ## Moves
// `fields` is what a move's body has besides `to`, such as `"select":{}` or `named(["WEB-1"])`.

pub fn named(issues: [Str]) -> Text { `"issues":` + json.encode(issues) }

pub fn move_body(fields: Str, to: Str = "APP") -> Text { "\{\"to\":{json.quote(to)},{fields}}" }

pub fn preview_move(lead: TestClient, fields: Str, from: Str = "WEB", to: Str = "APP") -> Reply {
  lead.post("/projects/{from}/moves/preview", move_body(fields, to))
}

// Commits a move between the projects in the preview `shown`, and quotes its digest.
pub fn commit_move(lead: TestClient, fields: Str, shown: Reply) -> Reply {
  body = move_body(fields + `,"digest":` + shown.json_at("digest"), shown.text_at("to"))
  lead.post("/projects/{shown.text_at("from")}/moves", body)
}

// Previews a move and commits it, and returns the commit's reply.
pub fn move(lead: TestClient, fields: Str, from: Str = "WEB", to: Str = "APP") -> Reply {
  commit_move(lead, fields, preview_move(lead, fields, from, to))
}

// Makes any commit that moves this issue get 409 at its last statement, which records the moves. An
// issue can only have one move from each key, and this plants one from the key that it has now.
pub fn make_commit_fail_last(key: Str) {
  run_sql("""
    insert into move (issue_id, from_key, to_key, moved_by, before, after)
    values ((select id from issue where project || '-' || number = {key}), {key}, 'OLD-1', 'ann',
      'null', 'null')
    """)
}

// ## Reading replies

// A refusal's status and code, as in "409 name_taken".
pub fn refusal(reply: Reply) -> Text { "{reply.status()} {reply.text_at("code")}" }

// The `field` of each item in the list at `path`, joined by commas.
pub fn column(reply: Reply, path: Str, field: Str) -> Text {
  List.filled_by(reply.int_at("{path}.size"), i => reply.text_at("{path}.{i}.{field}")).join(", ")
}

// The keys that a commit gave its issues, in the order of its reply.
pub fn new_keys(committed: Reply) -> Text { column(committed, "issues", "to_key") }

data Departure { to_key: Text, moved_by: Text, moved_at: Moment }
data Gone is Json { moved: Departure }

// Returns where a lookup says that the issue went, and fails if the reply has more than `moved`.
pub fn moved_to(reply: Reply) -> Text {
  expect reply.status() == 200
  json.decode_strict<Gone>(reply.body).moved.to_key
}
