// Members file issues, and look them up by key.
import error
import json { Json }
import sql { Row }
import unicode
import server/db { Tx }
import server/http { Created }
import server/row
import server/row_ids { Id }
import server/verbs { Verbs }
import ./access { Issues, Member, OnIssue }
import ./catalog { Kind }
import ./catalogs
import ./issue_key { Key }
import ./names { Name, Username }

const max_subtasks = 1000

pub fn add_routes(edit router: http.Router<Text>) {
  router.change("POST /projects/:project/issues", file_issue)
  router.query("GET /issues/:key", show_issue)
}

// ## Showing issues

data Issue {
  id: Id<Issues>,
  project: Text,
  number: Int,
  key: Key,
  title: Text,
  description: Text,
  status: Text,
  status_kind: Kind,
  labels: List<Text>,
  milestone: Text?,
  assignee: Text?,
  parent: Key?,
  subtasks: List<Key>,
  reporter: Text,
  created_at: Moment,
}

Issue is Row
Issue is Json { writes_null = true }

fn shown(member: Member, issues: sql.Writable<Issues, sql.Everyone>) -> sql.Rows<Issue> {
  """
    select issue.id, issue.project, issue.number, issue.project || '-' || issue.number as key,
      issue.title, issue.description, issue.assignee, issue.reporter, issue.created_at,
      status.name as status, status.kind as status_kind, milestone.name as milestone,
      array(select label.name from {member.issue_labels()}
        join {member.labels()} on label.id = issue_label.label_id
        where issue_label.issue_id = issue.id order by label.id) as labels,
      (select parent.project || '-' || parent.number from {member.issues()} parent
        where parent.id = issue.parent_id) as parent,
      array(select child.project || '-' || child.number from {member.issues()} child
        where child.parent_id = issue.id order by child.number) as subtasks
    from {issues}
    join {member.statuses()} on status.id = issue.status_id
    left join {member.milestones()} on milestone.id = issue.milestone_id
    """
}

fn load(edit tx: Tx, member: Member, id: Int) -> Issue {
  row.required(tx.find<Issue>(shown(member, member.issues()), id))
}

fn show_issue(on: OnIssue, edit tx: Tx) -> Issue { load(edit tx, on.member, on.id) }

// ## Filing them

type Title = Text
  where it.char_count() <= 255 and not unicode.trim(it).is_empty(),
    "must be 1 to 255 characters, and not blank"

type Description = Text where it.char_count() <= 20_000, "must be at most 20,000 characters"
type LabelNames = List<Name> where it.size <= 20, "must have at most 20 labels"

data NewIssue is Json {
  title: Title,
  description: Description = "",
  status: Name? = none,
  labels: LabelNames = [],
  milestone: Name? = none,
  assignee: Username? = none,
  parent: Key? = none,
}

fn file_issue(member: Member, edit tx: Tx, new: NewIssue) -> Created<Issue> {
  offered = catalogs.load(edit tx, member)
  status = if new.status is some(name) {
    offered.status_named(name)
  } else {
    offered.first_of_kind(:todo)
  }

  status_id = known("status", status).id
  label_ids = new.labels.map(name => known("labels", catalog.entry_named(offered.labels, name)).id)
  milestone_id =
    new.milestone.map(name => known("milestone", catalog.entry_named(offered.milestones, name)).id)
  if new.assignee is some(account) {
    _ = known("assignee", access.find_member(edit tx, account, member.project))
  }

  parent_id = new.parent.map(key => parent_with_room(edit tx, member, key))

  number = member.take_numbers(edit tx, 1)
  id = row.required(tx.execute_one<Int>("""
    insert into {member.issues()}
      (project, number, parent_id, title, description, status_id, milestone_id, assignee, reporter)
    values ({member.project}, {number}, {parent_id}, {new.title}, {new.description}, {status_id},
      {milestone_id}, {new.assignee}, {member.account})
    returning id
    """))
  member.record_keys(edit tx, [id])
  add_labels(edit tx, member, id, label_ids)
  Created(load(edit tx, member, id))
}

fn known<T>(field: Str, take found: T?) -> T {
  error.check_field(field, found, "isn't in this project")
}

fn parent_with_room(edit tx: Tx, member: Member, key: Key) -> Int {
  id = known("parent", member.find_issue(edit tx, key))
  count = row.required(tx.one<Int>("select count(*) from {member.issues()} where parent_id = {id}"))
  if count >= max_subtasks {
    fail error.conflict("An issue can have {max_subtasks} subtasks.", code: "too_many")
  }

  id
}

fn add_labels(edit tx: Tx, member: Member, id: Int, label_ids: [Int]) {
  tx.execute("""
    insert into {member.issue_labels()} (project, issue_id, label_id)
    select {member.project}, {id}, label.id from {member.labels()} where label.id = any({label_ids})
    """)
}
