// Members file issues, look them up and edit them.
import error
import format
import json { Json }
import sql { Row }
import unicode
import server/db { Page, Tx }
import server/http { Created }
import server/owned
import server/row
import server/row_ids { Id }
import server/verbs { Verbs }
import ./access { EditingIssue, Editor, Issues, LookingUp, Member, User }
import ./catalog { Kind, entry_named }
import ./catalog_store
import ./history { Departure, MovesPage }
import ./issue_key { Key }
import ./names { Name, Username }
import ./turns

const max_subtasks = 1000

pub fn add_routes(edit router: http.Router<User>) {
  router.query("GET /projects/:project/issues", list_issues)
  router.query("GET /issues/:key", show_issue)
  turns.change(edit router, "POST /projects/:project/issues", file_issue)
  turns.change(edit router, "PATCH /issues/:key", edit_issue)
  turns.change(edit router, "DELETE /issues/:key/parent", detach)
}

// ## Showing issues

data Issue {
  id: Id<Issues>,
  project: Text,
  number: Int,
  key: Key,
  title: Text,
  description: Text,
  status: Text,
  status_kind: Kind,
  labels: List<Text>,
  milestone: Text?,
  assignee: Text?,
  parent: Key?,
  subtasks: List<Key>,
  reporter: Text,
  created_at: Moment,
}

Issue is Row
Issue is Json { writes_null = true }

fn shown(member: Member) -> sql.Rows<Issue> {
  """
    select issue.id, issue.project, issue.number, issue.project || '-' || issue.number as key,
      issue.title, issue.description, issue.assignee, issue.reporter, issue.created_at,
      status.name as status, status.kind as status_kind, milestone.name as milestone,
      array(select label.name from {member.issue_labels()}
        join {member.labels()} on label.id = issue_label.label_id
        where issue_label.issue_id = issue.id order by label.id) as labels,
      (select parent.project || '-' || parent.number from {member.issues()} parent
        where parent.id = issue.parent_id) as parent,
      array(select child.project || '-' || child.number from {member.issues()} child
        where child.parent_id = issue.id order by child.number) as subtasks
    from {member.issues()}
    join {member.statuses()} on status.id = issue.status_id
    left join {member.milestones()} on milestone.id = issue.milestone_id
    """
}

fn load(edit tx: Tx, member: Member, id: Int) -> Issue {
  row.required(tx.find<Issue>(shown(member), id))
}

data WithMoves is Json { issue: format.Flat<Issue>, moves: format.Flat<MovesPage> }
data WantedMoves is http.Query { after: Key? = none }

data Gone is Json { moved: Departure }
type LookedUp = whole(WithMoves) | gone(Gone)

LookedUp is http.Reply {
  fn respond(take self) -> http.Response {
    match take self {
      :whole(issue) => http.Reply.respond(issue)
      :gone(gone) => http.Reply.respond(gone)
    }
  }
}

fn show_issue(caller: LookingUp, edit tx: Tx, wanted: WantedMoves) -> LookedUp {
  match caller.sight {
    :whole(on) => :whole(WithMoves {
      issue: format.Flat(load(edit tx, on.member, on.id)),
      moves: format.Flat(history.moves_of(edit tx, on, wanted.after)),
    })
    :only_move(on) => :gone(Gone { moved: history.departure(edit tx, on) })
  }
}

fn list_issues(member: Member, edit tx: Tx, paging: owned.Wanted<100>) -> Page<Issue> {
  // Every issue fits this, and only with it can Postgres use the index `issue_by_number`.
  tx.page<Issue>(shown(member).where("number > 0"), "number", paging.page())
}

// ## Filing them

type Title = Text
  where it.char_count() <= 255 and not unicode.trim(it).is_empty(),
    "must be 1 to 255 characters, and not blank"

type Description = Text where it.char_count() <= 20_000, "must be at most 20,000 characters"
type LabelNames = List<Name> where it.size <= 20, "must have at most 20 labels"

data NewIssue is Json {
  title: Title,
  description: Description = "",
  status: Name? = none,
  labels: LabelNames = [],
  milestone: Name? = none,
  assignee: Username? = none,
  parent: Key? = none,
}

// The rows that an issue's names stand for.
data Links { status_id: Int, label_ids: List<Int>, milestone_id: Int? }

// Fails with 400 if the project lacks something that's named. With no status, it's the first to-do.
fn look_up(
  edit tx: Tx,
  member: Member,
  status: Str?,
  labels: [Name],
  milestone: Str?,
  assignee: Str?,
) -> Links {
  if assignee is some(account) {
    _ = known("assignee", access.find_member(edit tx, account, member.project))
  }

  offered = catalog_store.load(edit tx, member)
  chosen = if status is some(name) {
    known("status", offered.status_named(name))
  } else {
    offered.first_of_kind(:todo) else panic("the database keeps a to-do status in each project")
  }

  Links {
    status_id: chosen.id,
    label_ids: labels.map(name => known("labels", entry_named(offered.labels, name)).id),
    milestone_id: milestone.map(
      name => known("milestone", entry_named(offered.milestones, name)).id
    ),
  }
}

fn file_issue(editor: Editor, edit tx: Tx, new: NewIssue) -> Created<Issue> {
  member = editor.member
  links = look_up(edit tx, member, new.status, new.labels, new.milestone, new.assignee)
  parent_id = new.parent.map(key => parent_with_room(edit tx, member, key))

  number = editor.take_numbers(edit tx, 1)
  id = row.required(tx.execute_one<Int>("""
    insert into {editor.issues()}
      (project, number, parent_id, title, description, status_id, milestone_id, assignee, reporter,
        created_at)
    values ({member.project}, {number}, {parent_id}, {new.title}, {new.description},
      {links.status_id}, {links.milestone_id}, {new.assignee}, {member.account}, clock_timestamp())
    returning id
    """))
  editor.record_keys(edit tx, [id])
  add_labels(edit tx, editor, id, links.label_ids)
  Created(load(edit tx, member, id))
}

fn known<T>(field: Str, take found: T?) -> T {
  error.check_field(field, found, "isn't in this project")
}

fn parent_with_room(edit tx: Tx, member: Member, key: Key) -> Int {
  id = known("parent", member.find_issues(edit tx, [key]).get(key))
  count = row.required(tx.one<Int>("select count(*) from {member.issues()} where parent_id = {id}"))
  if count >= max_subtasks {
    fail error.conflict("An issue can have {max_subtasks} subtasks.", code: "too_many")
  }

  id
}

fn add_labels(edit tx: Tx, editor: Editor, id: Int, label_ids: [Int]) {
  member = editor.member
  tx.execute("""
    insert into {editor.issue_labels()} (project, issue_id, label_id)
    select {member.project}, {id}, label.id from {member.labels()} where label.id = any({label_ids})
    """)
}

// ## Editing them

data Editable is Json {
  title: Title,
  description: Description,
  status: Name,
  labels: LabelNames,
  milestone: Name?,
  assignee: Username?,
}

Editable is Row

fn edit_issue(on: EditingIssue, edit tx: Tx, patch: http.Patch<Editable>) -> Issue {
  editor = on.lock(edit tx)
  member = editor.member
  current = row.required(tx.one<Editable>("select * from {shown(member)} issue where id = {on.id}"))
  new = patch.applied_to(current)
  links = look_up(edit tx, member, new.status, new.labels, new.milestone, new.assignee)
  tx.must_change("""
    update {editor.issues()}
    set title = {new.title}, description = {new.description}, status_id = {links.status_id},
      milestone_id = {links.milestone_id}, assignee = {new.assignee}
    where id = {on.id}
    """)
  tx.execute("delete from {editor.issue_labels()} where issue_id = {on.id}")
  add_labels(edit tx, editor, on.id, links.label_ids)
  load(edit tx, member, on.id)
}

// Makes a subtask an issue of its own, which can then be moved without its parent.
fn detach(on: EditingIssue, edit tx: Tx) {
  editor = on.lock(edit tx)
  tx.must_change("update {editor.issues()} set parent_id = null where id = {on.id}")
}
