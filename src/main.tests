// Tests of the whole server.
import json
import keys
import server/access_test { Customer }
import server/request_search
import server/scenarios { TestClient, kill, start }
import ./scene { add_account, add_entries, add_member, with_server }

with scenarios
with Keys, keys.KeyChecks = scene.test_keys()

// ## A model, written from the spec, which calls none of the server's code

// The three projects give the same names different kinds. CC has nothing canceled, and no
// label. Bo is in AA and CC.
table Project | prefix: Str | has_bug_label: Bool | has_bo: Bool {
  a           | "AA"        | true                | true
  b           | "BB"        | true                | false
  c           | "CC"        | false               | true
}

data ModelStatus is json.Json { name: Text, kind: Text }

fn Project.statuses(self) -> List<ModelStatus> {
  pairs: List<(Str, Str)> = match self {
    :a => [("New", "todo"), ("Ready", "todo"), ("Fixed", "done"), ("Closed", "canceled")]
    :b => [("Fixed", "todo"), ("Ready", "todo"), ("Closed", "done"), ("New", "canceled")]
    :c => [("Ready", "done"), ("Closed", "todo"), ("Fixed", "done"), ("New", "todo")]
  }

  pairs.map(((name, kind)) => ModelStatus { name, kind })
}

data ModelIssue {
  project: Project,
  keys: List<Text>,  // The last is the one that it has now.
  parent: Int?,
  status: ModelStatus,
  is_bug: Bool,
  is_bos: Bool,
}

data Model { issues: List<ModelIssue> = [], given: List<Project> = [] }

// `given` has an item for each key so far, which is its project.
fn Model.new_key(edit self, project: Project) -> Text {
  @given.push(project)
  "{project.prefix}-{@given.count(given => given == project)}"
}

fn Model.key(self, at: Int) -> Text { copy @issues[at].keys[@issues[at].keys.size - 1] }

fn Model.is_within(self, at: Int, root: Int) -> Bool {
  at == root or (@issues[at].parent is some(parent) and @is_within(parent, root))
}

fn Model.file(edit self, ann: TestClient, project: Project, status_at: Int, parent: Int?) {
  status = project.statuses()[status_at]
  var fields = "\"status\":\"{status.name}\""
  if project.has_bug_label { fields.add(`,"labels":["bug"]`) }
  if project.has_bo { fields.add(`,"assignee":"bo"`) }
  if parent is some(at) { fields.add(",\"parent\":\"{@issues[at].keys[0]}\"") }
  key = @new_key(project)
  expect scene.file(ann, project.prefix, fields) == key
  @issues.push(ModelIssue {
    project,
    keys: [key],
    parent,
    status,
    is_bug: project.has_bug_label,
    is_bos: project.has_bo,
  })
}

fn Model.move(edit self, ann: TestClient, root: Int, to: Project) {
  from = @issues[root].project
  reply = scene.move(ann, from.prefix, to.prefix, [@issues[root].keys[0]])
  moving = List.filled_by(@issues.size, at => at).filter(at => @is_within(at, root))
  if @issues[root].parent is not none
      or moving.any(at => to.statuses().all(status => status.kind != @issues[at].status.kind)) {
    expect scene.refusal(reply) == "409 blocked"
    return
  }

  expect reply.int_at("issues.size") == moving.size
  for at in moving {
    key = @new_key(to)
    edit issue = @issues[at]
    issue.project = to
    issue.keys.push(key)
    same_kind = to.statuses().filter(status => status.kind == issue.status.kind)
    if not same_kind.has(issue.status) { issue.status = same_kind[0] }
    issue.is_bug = issue.is_bug and to.has_bug_label
    issue.is_bos = issue.is_bos and to.has_bo
  }
}

fn Model.expect_same(self, ann: TestClient) {
  for at, issue in @issues {
    for key in issue.keys {
      found = ann.get("/issues/{key}")
      expect found.text_at("key") == @key(at)
      expect found.json_at("parent")
        == if issue.parent is some(parent) { json.quote(@key(parent)) } else { "null" }
      expect found.text_at("status") == issue.status.name
      expect found.text_at("status_kind") == issue.status.kind
      expect found.json_at("labels") == if issue.is_bug { `["bug"]` } else { "[]" }
      expect found.json_at("assignee") == if issue.is_bos { `"bo"` } else { "null" }
      expect scene.column(found, "moves", "to_key") == issue.keys[1..].join(", ")
    }
  }
}

// A step picks an issue by its position, modulo how many there are.
type StatusAt = Int where 0 <= it < 4

type Step =
  | file(Project, StatusAt)
  | file_subtask(u8, StatusAt)
  | move_to_next(u8)
  | move_to_previous(u8)
  | detach(u8)
  | restart

type Steps = List<Step> where it.size <= 14

test "the server agrees with a plain model" (steps: Steps) {
  set_time_limit(120s)
  with_server(() => {
    ann = add_account("ann")
    for project in Project.all {
      body = json.object()
        .put("prefix", project.prefix)
        .put("name", "Team")
        .put("statuses", project.statuses())
      expect ann.post("/projects", body.finish()).status() == 201
      if project.has_bug_label { add_entries(ann, project.prefix, "labels", ["bug"]) }
    }

    _ = add_member(ann, "bo", ["AA", "CC"])
    var model = Model {}
    model.file(ann, :a, 1, none)
    model.file(ann, :a, 2, 0)
    for step in steps {
      count = model.issues.size
      match step {
        :file(project, status_at) => model.file(ann, project, status_at, none)
        :file_subtask(pick, status_at) => {
          at = Int(pick) % count
          model.file(ann, model.issues[at].project, status_at, at)
        }
        :move_to_next(pick) | :move_to_previous(pick) => {
          at = Int(pick) % count
          turn = if step is :move_to_next(_) { 1 } else { 2 }
          model.move(ann, at, Project.all[(Int(model.issues[at].project) + turn) % 3])
        }
        :detach(pick) => {
          at = Int(pick) % count
          expect ann.delete("/issues/{model.key(at)}/parent").status() == 204
          model.issues[at].parent = none
        }
        :restart => {
          kill()
          start([])
        }
      }

      model.expect_same(ann)
    }
  })
}

// ## Every route, including any that's added later

// A team has two projects, with a lead, a member, and someone who's about to be removed.
fn set_up_team(name: Str) -> Customer {
  lead = add_account(name)
  (first, second) = ("{name.upper_ascii().first_bytes(8)}1", "{name.upper_ascii().first_bytes(8)}2")
  for project in [first[..], second[..]] {
    scene.add_project(lead, project)
    for list in ["labels", "milestones"] {
      add_entries(lead, project, list, ["{name} a", "{name} b"])
    }
  }

  member = add_member(lead, "{name}-member", [first, second])
  leaver = add_member(lead, "{name}-leaver", [first])
  fields = "\"labels\":[\"{name} a\"],\"milestone\":\"{name} a\",\"assignee\":\"{name}\""
  parent = scene.file(member, first, fields)
  _ = scene.file(member, first, "\"parent\":\"{parent}\"")
  _ = scene.move(lead, second, first, [scene.file(member, second, fields)])
  _ = scene.preview_move(lead, first, second, [parent])
  Customer {
    people: [lead, member],
    refused: [
      (member, "POST PUT PATCH DELETE /projects/:project/* except /projects/:project/issues"),
    ],
    leavers: [(leaver, lead.new_request("DELETE", "/projects/{first}/members/{name}-leaver", ""))],
  }
}

test "each route keeps teams apart, and members from what only leads may do" {
  set_time_limit(5m)
  access_test.run(with_server, set_up_team, [
    // Accounts belong to no team, so a lead may add any of them.
    :shared_input("PUT /projects/:project/members/:account", "account"),
    :untested("/accounts/*"),  // These are the admin's, and accounts.tests covers them.
  ])
}

test "no sequence of requests breaks a rule or gets a 500" (seed: request_search.Seed) {
  set_time_limit(5m)
  request_search.run(
    with_server,
    seed,
    set_up_team,
    except: ["POST /accounts", "POST /accounts/:name/token"],
    requests: 400,
  )
}
