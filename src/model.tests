// A plain model of the tracker, written from README.md and NOTES.md. It calls none of the server's
// code. against_model.tests takes the same steps in both.
import json { Json }

pub data Status { name: Text, kind: Text }
pub Status is Json

pub data Project {
  prefix: Text,
  statuses: List<Status>,
  labels: List<Text>,
  milestones: List<Text>,
  members: List<Text>,
  last_number: Int = 0,
}

pub data Fields {
  status: Text,
  status_kind: Text,
  labels: List<Text>,
  milestone: Text?,
  assignee: Text?,
}

pub data Move { from_key: Text, to_key: Text, before: Fields, after: Fields }
pub Move is Json
pub Fields is Json

// A project or an issue is known by its position in the model.
pub data Issue {
  project: Int,
  number: Int,
  keys: List<Text>,  // The last is the one that it has now.
  parent: Int?,
  fields: Fields,
  moves: List<Move> = [],
}

pub fn Issue.key(self) -> Text { copy @keys[@keys.size - 1] }

pub data Model { projects: List<Project>, issues: List<Issue> = [] }

pub fn named(all: [Text], name: Str) -> Text? {
  all.first_where(other => other.lower_ascii() == name.lower_ascii())
}

fn Project.new_number(edit self) -> Int {
  @last_number += 1
  @last_number
}

pub fn Model.file(edit self, project: Int, parent: Int?, fields: Fields) -> Text {
  number = @projects[project].new_number()
  key = "{@projects[project].prefix}-{number}"
  @issues.push(Issue { project, number, keys: [key], parent, fields })
  key
}

// In order of number.
pub fn Model.issues_in(self, project: Int) -> List<Int> {
  List
    .filled_by(@issues.size, at => at)
    .filter(at => @issues[at].project == project)
    .sorted_by(at => @issues[at].number)
}

pub fn Model.root_of(self, at: Int) -> Int { @root_of(@issues[at].parent else return at) }

fn Model.is_under(self, at: Int, roots: [Int]) -> Bool {
  roots.has(at) or (@issues[at].parent is some(parent) and @is_under(parent, roots))
}

// ## Moves

pub type Matches = Map<Text, Text?>

// By the name of each list that's given.
pub type Selection = Map<Text, List<Text>>

pub data Request {
  from: Int,
  to: Int,
  named: List<Int>,
  select: Selection? = none,
  statuses: Matches = Map(),
  labels: Matches = Map(),
  milestones: Matches = Map(),
  assignees: Matches = Map(),
  bring: List<Text> = [],
  keep_numbers: Bool = false,
}

pub data Row { from: Text, to: Text?, kind: Text? = none, issues: Int = 0 }
pub data Unassigned { account: Text, issues: List<Text> }
pub data Reassigned { from: Text, to: Text?, issues: List<Text> }
pub data Blocker { problem: Text, kind: Text? = none, subtask: Text? = none }

pub data Adds {
  statuses: List<Text>,
  labels: List<Text>,
  milestones: List<Text>,
  members: List<Text>,
}

pub data Preview {
  issues: List<Text> = [],
  statuses: List<Row> = [],
  labels: List<Row> = [],
  milestones: List<Row> = [],
  assignees_without_access: List<Unassigned> = [],
  blockers: List<Blocker> = [],
  left_behind: List<Text> = [],
  reassigned: List<Reassigned> = [],
  adds: Adds,
  numbers_kept: List<Text> = [],
}

pub Preview is Json

// What a request may name in this list.
pub fn Project.offers(self, list: Str) -> List<Text> {
  match list {
    "statuses" => @statuses.map(status => copy status.name)
    "kinds" => ["todo", "in_progress", "done", "canceled"]
    "labels" => @labels
    "milestones" => @milestones
    else => @members
  }
}

fn Fields.has(self, list: Str, value: Str) -> Bool {
  match list {
    "statuses" => @status == value
    "kinds" => @status_kind == value
    "labels" => @labels.has(value)
    "milestones" => @milestone == value
    else => @assignee == value
  }
}

fn Model.matching(self, request: Request) -> List<Int> {
  select = request.select else return []
  @issues_in(request.from).filter(at => {
    select.all((list, values) => values.any(value => @issues[at].fields.has(list, value)))
  })
}

fn Model.moving(self, request: Request) -> List<Int> {
  roots = request.named + @matching(request).filter(at => @issues[at].parent is none)
  @issues_in(request.from).filter(at => @is_under(at, roots))
}

fn match_in(offered: [Text], chosen: Matches, name: Str) -> Text? {
  named(offered, if chosen.has(name) { try chosen[name] } else { name })
}

fn status_in(target: Project, chosen: Matches, fields: Fields) -> Text? {
  of_kind = target.statuses
    .filter(status => status.kind == fields.status_kind)
    .map(status => copy status.name)
  match_in(of_kind, chosen, fields.status) else of_kind.first()
}

fn add_use(edit rows: List<Row>, row: Row) {
  if rows.all(other => other.from != row.from) { rows.push(row) }
  for edit other in rows {
    if other.from == row.from { other.issues += 1 }
  }
}

fn are_known(chosen: Matches, source: [Text], target: [Text]) -> Bool {
  chosen.all((from, to) => source.has(from) and (to is none or target.any(name => name == to)))
}

fn Model.adds(self, request: Request) -> Adds {
  Adds {
    statuses: @brought(request, "statuses", request.statuses),
    labels: @brought(request, "labels", request.labels),
    milestones: @brought(request, "milestones", request.milestones),
    members: @brought(request, "members", request.assignees).sorted(),
  }
}

fn Model.brought(self, request: Request, list: Str, chosen: Matches) -> List<Text> {
  @projects[request.from].offers(list).filter(name => {
    request.bring.has(list)
      and @moving(request).any(at => @issues[at].fields.has(list, name))
      and not chosen.has(name)
      and named(@projects[request.to].offers(list), name) is none
  })
}

// The model's projects never come near their limits.
fn Model.enlarged_target(self, request: Request, adds: Adds) -> Project {
  (source, target) = (@projects[request.from], @projects[request.to])
  Project {
    ..target,
    statuses: target.statuses + source.statuses.filter(status => adds.statuses.has(status.name)),
    labels: target.labels + adds.labels,
    milestones: target.milestones + adds.milestones,
    members: target.members + adds.members,
  }
}

fn Model.keeps_number(self, request: Request, at: Int) -> Bool {
  key = "{@projects[request.to].prefix}-{@issues[at].number}"
  request.keep_numbers and @issues.all(issue => not issue.keys.has(key))
}

// Returns none if the request names something that isn't there.
pub fn Model.preview(self, request: Request) -> Preview? {
  (source, target) = (@projects[request.from], @projects[request.to])
  if request.named.any(at => @issues[at].project != request.from)
      or not are_known(request.labels, source.labels, target.labels)
      or not are_known(request.milestones, source.milestones, target.milestones)
      or not are_known(request.assignees, source.members, target.members) {
    return none
  }

  if request.select is some(select)
      and select.any((list, values) => values.any(value => not source.offers(list).has(value))) {
    return none
  }

  moving = @moving(request)
  var shown = Preview {
    issues: moving.map(at => @issues[at].key()),
    left_behind: @matching(request).filter(at => not moving.has(at)).map(at => @issues[at].key()),
    adds: @adds(request),
    numbers_kept: moving.filter(at => @keeps_number(request, at)).map(at => @issues[at].key()),
  }

  enlarged = @enlarged_target(request, shown.adds)
  if moving.is_empty() { shown.blockers.push(Blocker { problem: "nothing_to_move" }) }
  for at in moving {
    (issue, fields) = (@issues[at], @issues[at].fields)
    status = status_in(enlarged, request.statuses, fields)
    add_use(edit shown.statuses, Row { from: fields.status, to: status, kind: fields.status_kind })
    for label in source.labels.filter(label => fields.labels.has(label)) {
      add_use(edit shown.labels, Row {
        from: label,
        to: match_in(enlarged.labels, request.labels, label),
      })
    }

    if fields.milestone is some(milestone) {
      to = match_in(enlarged.milestones, request.milestones, milestone)
      add_use(edit shown.milestones, Row { from: milestone, to })
    }

    if fields.assignee is some(account) {
      theirs = moving.filter(other => @issues[other].fields.assignee == account)
      issues = theirs.map(other => @issues[other].key())
      if request.assignees.get(account) is some(to) {
        shown.reassigned.push_unique(Reassigned { from: account, to, issues })
      } else if not enlarged.members.has(account) {
        shown.assignees_without_access.push_unique(Unassigned { account, issues })
      }
    }

    if status is none {
      shown.blockers.push_unique(Blocker { problem: "no_status_of_kind", kind: fields.status_kind })
    }

    if issue.parent is some(parent) and not moving.has(parent) {
      shown.blockers.push(Blocker { problem: "parent_stays", subtask: issue.key() })
    }
  }

  shown
}

fn shown_match(rows: [Row], name: Str) -> Text? {
  (rows.first_where(row => row.from == name) else panic("the preview lists all that's used")).to
}

// Does what `shown` says, and looks nothing up in the target. Returns the new keys.
pub fn Model.commit(edit self, request: Request, shown: Preview) -> List<Text> {
  @projects[request.to] = @enlarged_target(request, shown.adds)
  keeping = @moving(request).filter(at => shown.numbers_kept.has(@issues[at].key()))
  for at in keeping {
    @projects[request.to].last_number = max(@projects[request.to].last_number, @issues[at].number)
  }

  var new_keys = List<Text>()
  for at in @moving(request) {
    number = if keeping.has(at) { @issues[at].number } else { @projects[request.to].new_number() }
    key = "{@projects[request.to].prefix}-{number}"
    edit issue = @issues[at]
    (from_key, before) = (issue.key(), copy issue.fields)
    loses_assignee = shown.assignees_without_access.any(row => row.issues.has(from_key))
    handed = shown.reassigned.first_where(row => row.issues.has(from_key))
    kept = if loses_assignee { none } else { before.assignee }
    after = Fields {
      status: shown_match(shown.statuses, before.status) else panic("that's a blocker"),
      status_kind: before.status_kind,
      labels: Set.of(before.labels.filter_map(label => shown_match(shown.labels, label)))
        .keys()
        .sorted(),
      milestone: if before.milestone is some(name) {
        shown_match(shown.milestones, name)
      } else {
        none
      },
      assignee: if handed is some(row) { row.to } else { kept },
    }

    issue.project = request.to
    issue.number = number
    issue.keys.push(key)
    issue.fields = after
    issue.moves.push(Move { from_key, to_key: key, before, after })
    new_keys.push(key)
  }

  new_keys
}
