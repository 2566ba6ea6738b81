// Takes the same steps in the server and in model.tests, and compares them after each.
import format
import json { Json }
import keys
import server/scenarios { Reply, TestClient, kill, start }
import ./model { Fields, Matches, Model, Move, Preview, Project, Request, Status }
import ./scene { add_account, add_entries, column, refusal }

with scenarios
with Keys, keys.KeyChecks = scene.test_keys()

// ## The projects at the start

fn statuses(all: Str) -> List<Status> {
  all.split(',').map(status => {
    (name, kind) = status.cut(':')
    Status { name, kind: kind else panic("each has a kind") }
  })
}

// They give the same names different kinds and spellings. CC has nothing canceled, and no label.
fn projects() -> List<Project> {
  [
    Project {
      prefix: "AA",
      statuses: statuses(
        "New:todo,Ready:todo,Doing:in_progress,QA:in_progress,Fixed:done,Closed:canceled"
      ),
      labels: ["bug", "ui", "docs"],
      milestones: ["alpha", "beta"],
      members: ["ann", "bo", "cy"],
    },
    Project {
      prefix: "BB",
      statuses: statuses(
        "Fixed:todo,READY:todo,Review:in_progress,qa:in_progress,Closed:done,New:canceled"
      ),
      labels: ["UI", "Bug"],
      milestones: ["Beta", "bug"],
      members: ["ann"],
    },
    Project {
      prefix: "CC",
      statuses: statuses("Ready:done,Closed:todo,Fixed:done,New:todo,QA:todo,Doing:in_progress"),
      labels: [],
      milestones: ["alpha"],
      members: ["ann", "bo"],
    },
  ]
}

// Ann leads every project. Bo comes and goes.
data Both { model: Model, ann: TestClient, bo: TestClient }

fn set_up() -> Both {
  var both = Both {
    model: Model { projects: projects() },
    ann: add_account("ann"),
    bo: add_account("bo"),
  }

  _ = add_account("cy")
  for project in projects() {
    (ann, prefix) = (both.ann, project.prefix)
    body = json.object().put("prefix", prefix).put("name", "Team").put("statuses", project.statuses)
    expect ann.post("/projects", body.finish()).status() == 201
    add_entries(ann, prefix, "labels", project.labels.map(name => name[..]))
    add_entries(ann, prefix, "milestones", project.milestones.map(name => name[..]))
    for account in project.members[1..] {
      expect ann.put("/projects/{prefix}/members/{account}", `{"role":"member"}`).status() == 204
    }
  }

  // AA-1 has the subtask AA-3, and AA-2 is on its own.
  both.file(0, none, Drawn { status: 1, labels: [0, 1], milestone: 0, assignee: 1 })
  both.file(0, none, Drawn { status: 3, labels: [1, 2], milestone: 1, assignee: 2 })
  both.file(0, 0, Drawn { status: 4, labels: [0], milestone: 1, assignee: 0 })
  both
}

// ## Steps

// A step picks something by its position, modulo how many there are.
type Pick = u8
type Few<T> = List<T> where it.size <= 3

fn pick<T: Copy + Owned>(all: [T], at: Pick?) -> T? {
  if all.is_empty() { none } else { all[Int(try at) % all.size] }
}

data Drawn { status: Pick, labels: Few<Pick>, milestone: Pick?, assignee: Pick? }
type Team = aa | bb | cc
type Word = bug | ui | alpha | beta | ready
type Kind = todo | in_progress | done | canceled

type Selector = statuses | kinds | labels | milestones | assignees
type Sort = statuses | labels | milestones | members

type Change =
  | file(Team, Drawn)
  | file_subtask(Pick, Drawn)
  | rewrite(Pick, Drawn)
  | detach(Pick)
  | add_status(Team, Word, Kind)
  | add_or_delete_label(Team, Word)
  | add_or_delete_milestone(Team, Word)
  | add_or_remove_bo(Team)
  | move_at_once(Pick)
  | restart

// The move is from the project that `issue` is in. It names that issue's root and those of
// `others`, or if it `may_strand`, the issues themselves. With `select`, it names none.
data DrawnMove {
  issue: Pick,
  select: Few<(Selector, Pick)>? = none,
  others: Few<Pick> = [],
  may_strand: Bool = false,
  goes_back: Bool = false,
  statuses: Few<(Pick, Pick)> = [],
  labels: Few<(Pick, Pick?)> = [],
  milestones: Few<(Pick, Pick?)> = [],
  assignees: Few<(Pick, Pick?)> = [],
  bring: Set<Sort> = Set(),
  keep_numbers: Bool = false,
}

type Step = change(Change) | move(DrawnMove) | move_after(DrawnMove, Change)

fn fields_in(project: Project, drawn: Drawn) -> Fields {
  status = project.statuses[Int(drawn.status) % project.statuses.size]
  Fields {
    status: status.name,
    status_kind: status.kind,
    labels: Set.of(drawn.labels.filter_map(at => pick(project.labels, at))).keys().sorted(),
    milestone: pick(project.milestones, drawn.milestone),
    assignee: pick(project.members, drawn.assignee),
  }
}

data Sent {
  title: Text = "Work",
  status: Text,
  labels: List<Text>,
  milestone: Text?,
  assignee: Text?,
  parent: Text?? = none,
}

Sent is Json { writes_null = true }

fn sent(fields: Fields) -> Sent {
  Sent {
    status: fields.status,
    labels: fields.labels,
    milestone: fields.milestone,
    assignee: fields.assignee,
  }
}

fn Both.issue_at(self, at: Pick) -> Int { Int(at) % @model.issues.size }

// Steps name an issue by its first key, which is soon a former one.
fn Both.first_key(self, at: Int) -> Text { copy @model.issues[at].keys[0] }

fn Both.path(self, project: Int) -> Text { "/projects/{@model.projects[project].prefix}" }

fn Both.file(edit self, project: Int, parent: Int?, drawn: Drawn) {
  fields = fields_in(@model.projects[project], drawn)
  body = json.encode(Sent { ..sent(fields), parent: some(parent.map(at => @first_key(at))) })
  key = @ann.post("{@path(project)}/issues", body).text_at("key")
  expect key == @model.file(project, parent, fields)
}

// Returns what the project's `list` then has. An entry that's in use can't be deleted.
fn Both.add_or_delete(
  self,
  project: Int,
  list: Str,
  all: [Text],
  word: Word,
  is_used: fn(Fields, Text) -> Bool,
) -> List<Text> {
  name = model.named(all, word.name) else {
    add_entries(@ann, @model.projects[project].prefix, list, [word.name])
    return all + [copy word.name]
  }

  id = @ann.get(@path(project)).int_at("{list}.{all.find(name) else panic("it's there")}.id")
  stays = @model.issues.any(issue => issue.project == project and is_used(issue.fields, name))
  expect @ann.delete("{@path(project)}/{list}/{id}").status() == if stays { 409 } else { 204 }
  all.filter(other => stays or other != name)
}

fn Both.add_or_remove_bo(edit self, project: Int) {
  path = "{@path(project)}/members/bo"
  if not @model.projects[project].members.has("bo") {
    @model.projects[project].members.push("bo")
    expect @ann.put(path, `{"role":"member"}`).status() == 204
    return
  }

  expect @ann.delete(path).status() == 204
  @model.projects[project].members.retain(account => account != "bo")
  for edit issue in @model.issues {
    if issue.project == project and issue.fields.assignee == "bo" { issue.fields.assignee = none }
  }
}

fn Both.change(edit self, change: Change) {
  match change {
    :file(team, drawn) => @file(Int(team), none, drawn)
    :file_subtask(at, drawn) => @file(@model.issues[@issue_at(at)].project, @issue_at(at), drawn)
    :rewrite(picked, drawn) => {
      at = @issue_at(picked)
      fields = fields_in(@model.projects[@model.issues[at].project], drawn)
      expect @ann.patch("/issues/{@first_key(at)}", json.encode(sent(fields))).status() == 200
      @model.issues[at].fields = fields
    }
    :detach(picked) => {
      at = @issue_at(picked)
      expect @ann.delete("/issues/{@first_key(at)}/parent").status() == 204
      @model.issues[at].parent = none
    }
    :add_status(team, word, kind) => {
      status = Status { name: word.name, kind: kind.name }
      reply = @ann.post("{@path(Int(team))}/statuses", json.encode(status))
      edit all = @model.projects[Int(team)].statuses
      is_taken = all.any(other => other.name.lower_ascii() == word.name)
      expect reply.status() == if is_taken { 409 } else { 201 }
      if not is_taken { all.push(status) }
    }
    :add_or_delete_label(team, word) => {
      all = copy @model.projects[Int(team)].labels
      @model.projects[Int(team)].labels =
        @add_or_delete(Int(team), "labels", all, word, (fields, name) => fields.labels.has(name))
    }
    :add_or_delete_milestone(team, word) => {
      all = copy @model.projects[Int(team)].milestones
      @model.projects[Int(team)].milestones = @add_or_delete(
        Int(team),
        "milestones",
        all,
        word,
        (fields, name) => fields.milestone == name,
      )
    }
    :add_or_remove_bo(team) => @add_or_remove_bo(Int(team))
    :move_at_once(issue) => _ = @move(DrawnMove { issue }, none)
    :restart => {
      kill()
      start([])
    }
  }
}

fn matches(picks: [(Pick, Pick?)], source: [Text], target: [Text]) -> Matches {
  Map.of_pairs(picks.filter_map(((from, to)) => (try pick(source, from), pick(target, to))))
}

fn selection(picks: [(Selector, Pick)], source: Project) -> model.Selection {
  var lists = model.Selection()
  for (list, at) in picks {
    value = pick(source.offers(list.name), at) else continue
    lists.get_or_insert(list.name, []).push(value)
  }

  lists
}

fn Both.request(self, drawn: DrawnMove) -> Request {
  first = @issue_at(drawn.issue)
  from = @model.issues[first].project
  to = (from + if drawn.goes_back { 2 } else { 1 }) % 3
  (source, target) = (@model.projects[from], @model.projects[to])
  picked = drawn.others.filter_map(at => pick(@model.issues_in(from), at)) + [first]
  named = picked.map(at => if drawn.may_strand { at } else { @model.root_of(at) })
  Request {
    from,
    to,
    named: if drawn.select is none { named } else { [] },
    select: drawn.select.map(picks => selection(picks, source)),
    statuses: Map.of_pairs(drawn.statuses.filter_map(((from_at, to_at)) => {
      status = try pick(source.statuses, from_at)
      chosen = try pick(target.statuses.filter(other => other.kind == status.kind), to_at)
      (copy status.name, some(copy chosen.name))
    })),
    labels: matches(drawn.labels, source.labels, target.labels),
    milestones: matches(drawn.milestones, source.milestones, target.milestones),
    assignees: matches(drawn.assignees, source.members, target.members),
    bring: drawn.bring.map(sort => copy sort.name),
    keep_numbers: drawn.keep_numbers,
  }
}

type Outcome = moved | blocked | stale | invalid

// Previews a move, makes the change, and commits what was previewed.
fn Both.move(edit self, drawn: DrawnMove, between: Change?) -> Outcome {
  request = @request(drawn)
  named = if request.select is none { some(request.named.map(at => @first_key(at))) } else { none }
  options = json.object()
    .put("issues", named)
    .put("select", request.select)
    .put("statuses", request.statuses)
    .put("labels", request.labels)
    .put("milestones", request.milestones)
    .put("assignees", request.assignees)
    .put("bring", request.bring)
    .put("keep_numbers", request.keep_numbers)
    .finish()
  asked = options.trim_prefix("\{").trim_suffix("}")
  (from, to) = (copy @model.projects[request.from].prefix, copy @model.projects[request.to].prefix)
  previewed = scene.preview_move(@ann, asked, from, to)
  shown = json.decode<Preview>(previewed.body)
  expect shown == @model.preview(request)

  if between is some(change) { @change(change) }

  reply = scene.commit_move(@ann, asked, previewed)
  now = @model.preview(request) else {
    expect reply.status() == 400
    return :invalid
  }

  if now != shown {
    expect refusal(reply) == "409 stale_preview"
    return :stale
  }

  if not shown.blockers.is_empty() {
    expect refusal(reply) == "409 blocked"
    return :blocked
  }

  expect column(reply, "issues", "from_key") == shown.issues.join(", ")
  expect column(reply, "issues", "to_key") == @model.commit(request, shown).join(", ")
  :moved
}

// ## Comparing them

data Found is Json {
  key: Text,
  parent: Text?,
  subtasks: List<Text>,
  fields: format.Flat<Fields>,
  moves: List<Move>,
}

// The order of an issue's labels isn't promised.
fn in_order(fields: Fields) -> Fields { Fields { ..fields, labels: fields.labels.sorted() } }

fn Both.expect_same(self) {
  for at, project in @model.projects {
    found = @ann.get(@path(at))
    expect json.decode<List<Status>>(found.json_at("statuses")) == project.statuses
    expect column(found, "labels", "name") == project.labels.join(", ")
    expect column(found, "milestones", "name") == project.milestones.join(", ")
    expect column(@ann.get("{@path(at)}/members"), "items", "account")
      == project.members.sorted().join(", ")
  }

  for at, issue in @model.issues {
    subtasks = @model.issues_in(issue.project).filter(other => @model.issues[other].parent == at)
    for key in issue.keys {
      found = json.decode<Found>(@ann.get("/issues/{key}").body)
      expect found.key == issue.key()
      expect found.parent == issue.parent.map(parent => @model.issues[parent].key())
      expect found.subtasks == subtasks.map(subtask => @model.issues[subtask].key())
      expect in_order(found.fields.value) == issue.fields
      expect found.moves.map(past => {
        Move { ..past, before: in_order(past.before), after: in_order(past.after) }
      }) == issue.moves
    }
  }
}

fn Both.expect_same_access(self) {
  for at, project in @model.projects {
    listed = @model.issues_in(at).map(issue => @model.issues[issue].key())
    expect column(@ann.get("{@path(at)}/issues"), "items", "key") == listed.join(", ")
    for issue in @model.issues_in(at) { @expect_bo_finds(@model.issues[issue]) }
  }
}

fn Both.expect_bo_finds(self, issue: model.Issue) {
  joined = @model.projects.filter(project => project.members.has("bo"))
  for at, key in issue.keys {
    reply = @bo.get("/issues/{key}")
    if @model.projects[issue.project].members.has("bo") {
      expect reply.text_at("key") == issue.key()
    } else if joined.any(project => key.starts_with("{project.prefix}-")) {
      expect scene.moved_to(reply) == issue.keys[at + 1]
    } else {
      expect reply.status() == 404
    }
  }
}

type Steps = List<Step> where it.size <= 14

test "the server agrees with a plain model" (steps: Steps) {
  set_time_limit(120s)
  scene.with_server(() => {
    var both = set_up()
    for step in steps {
      match step {
        :change(change) => both.change(change)
        :move(drawn) => _ = both.move(drawn, none)
        :move_after(drawn, change) => _ = both.move(drawn, change)
      }

      both.expect_same()
    }

    both.expect_same_access()
  })
}

// Generated steps needn't come to each of these.
test "they agree on two trees with chosen matches, whatever changes before the commit" {
  plain = Drawn { status: 0, labels: [], milestone: none, assignee: none }
  (between, outcome) = each<(Change, Outcome)>(
    (:restart, :moved),
    (:file(:bb, plain), :moved),
    (:detach(1), :moved),
    (:add_or_delete_label(:bb, :beta), :moved),
    (:add_or_remove_bo(:cc), :moved),
    (:detach(2), :stale),
    (:file_subtask(1, plain), :stale),
    (:rewrite(2, Drawn { status: 4, labels: [0], milestone: none, assignee: 0 }), :stale),
    (:rewrite(2, Drawn { status: 5, labels: [0], milestone: 1, assignee: 0 }), :stale),
    (:add_or_delete_label(:bb, :bug), :stale),
    (:add_or_delete_milestone(:bb, :beta), :stale),
    (:add_or_remove_bo(:aa), :stale),
    (:add_or_remove_bo(:bb), :stale),
    (:add_or_delete_label(:bb, :ui), :invalid),
    (:move_at_once(1), :invalid),
  )
  scene.with_server(() => {
    var both = set_up()

    // QA becomes Review, docs merges with ui, and alpha becomes the milestone named bug.
    drawn = DrawnMove {
      issue: 0,
      others: [1],
      statuses: [(3, 0)],
      labels: [(2, 0)],
      milestones: [(0, 1)],
    }

    expect both.move(drawn, between) == outcome
    both.expect_same()
    expect both.move(DrawnMove { issue: 0, others: [0, 1, 2], goes_back: true }, none)
      == if between is :rewrite(_, Drawn { status: 5, .. }) { :blocked } else { :moved }
    both.expect_same()
    both.expect_same_access()
  })
}

test "they agree on every selection of one or two values" {
  scene.with_server(() => {
    var both = set_up()
    both.file(0, 2, Drawn { status: 0, labels: [2], milestone: none, assignee: none })
    values = Selector.all.flat_map(list => {
      List.filled_by(both.model.projects[0].offers(list.name).size, at => (list, u8(at)))
    })

    for at, first in values {
      for second in values[at..] {
        request = both.request(DrawnMove { issue: 0, select: [first, second] })
        body = json.object().put("to", "BB").put("select", request.select).finish()
        expect json.decode<Preview>(both.ann.post("/projects/AA/moves/preview", body).body)
          == both.model.preview(request)
      }
    }
  })
}

test "they agree on moving everything around the projects, whichever sorts are brought" {
  set_time_limit(120s)
  sorts = each(0..16)
  bring = Set.of(Sort.all.filter(sort => ((sorts >> Int(sort)) & 1) == 1))
  scene.with_server(() => {
    var both = set_up()
    for _ in 0..3 {
      expect both.move(DrawnMove { issue: 0, select: [], bring }, none) == :moved
      both.expect_same()
      both.expect_same_access()
    }
  })
}

// AA-2 goes ahead, and leaves gaps or former keys in each project that the others then come to.
test "they agree on moving issues around the projects, whichever moves keep numbers" {
  set_time_limit(120s)
  keeping = each(0..32)
  scene.with_server(() => {
    var both = set_up()
    for at, issue in [Pick(1), 1, 0, 0, 0] {
      keep_numbers = ((keeping >> at) & 1) == 1
      expect both.move(DrawnMove { issue, bring: Set.of(Sort.all), keep_numbers }, none) == :moved
    }

    for team in Team.all {
      both.file(Int(team), none, Drawn { status: 0, labels: [], milestone: none, assignee: none })
    }

    both.expect_same()
    both.expect_same_access()
  })
}
