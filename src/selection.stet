// Which issues a move takes: those that a lead names or selects, and all their subtasks.
import error
import json { Json }
import sql { Row }
import server/db { Tx }
import ./access { Member }
import ./catalog { Catalog, Entries, Kind, entry_named }
import ./issue_key { Key, Number }

const max_issues = 5000  // in one move, counting subtasks and those that it leaves behind

// Each statement stops once it has found this many, since that's already too many.
const too_many = max_issues + 1

pub type KeyList = List<Key> where 1 <= it.size <= max_issues, "must have 1 to 5000 keys"
pub type AnyOf<T> = List<T> where not it.is_empty(), "can't be empty"

// An issue matches if it fits some value in every list that's given.
pub data Selection {
  statuses: AnyOf<Text>? = none,
  kinds: AnyOf<Kind>? = none,
  labels: AnyOf<Text>? = none,
  milestones: AnyOf<Text>? = none,
  assignees: AnyOf<Text>? = none,
}

// Some clients write an empty list as null, which mustn't match everything.
pub Selection is Json { null_is_none = false }

// The ids of the issues that would move, and the keys of the matching subtasks that wouldn't.
pub data Found { moving: List<Int>, left_behind: List<Key> }

// Fails with 400 unless there's either `keys` or `select`, and it names only what the source has.
// Fails with 409 if it comes to too many issues. `offered` is the source's catalog.
pub fn find(
  edit tx: Tx,
  source: Member,
  offered: Catalog,
  keys: KeyList?,
  select: Selection?,
) -> Found {
  found = match (keys, select) {
    (some(named), none) => find_named(edit tx, source, named)
    (none, some(selected)) => find_selected(edit tx, source, offered, selected)
    else => fail error.with_field(error.bad_request("or select is needed, but not both"), "issues")
  }

  if found.moving.size + found.left_behind.size > max_issues {
    fail error.conflict("A move can have {max_issues} issues, counting subtasks.", code: "too_many")
  }

  found
}

fn find_named(edit tx: Tx, source: Member, keys: [Key]) -> Found {
  named = source.find_issues(edit tx, keys)
  ids = keys.map(key => {
    named.get(key) else fail error.with_field(
      error.bad_request("has a key that isn't in this project"),
      "issues",
    )
  })

  Found { moving: source.with_subtasks(edit tx, ids, too_many), left_behind: [] }
}

fn find_selected(edit tx: Tx, source: Member, offered: Catalog, selected: Selection) -> Found {
  search = selected.as_search(edit tx, source, offered)
  matching = search.run(edit tx, source)
  roots = matching.filter(issue => issue.parent_id is none).map(issue => issue.id)
  moving = Set.of(source.with_subtasks(edit tx, roots, too_many))
  staying = matching.filter(issue => not moving.has(issue.id))
  Found {
    moving: moving.keys(),
    left_behind: staying.map(issue => Key { project: source.project, number: issue.number }),
  }
}

// ## From a selection's names to the source's ids

// Each list has an index, so the issues that fit none of them aren't read. There has to be one list
// at least, or Postgres would have no index to start from (see database.stet).
data Search {
  status_ids: List<Int>?,
  label_ids: List<Int>?,
  milestone_ids: List<Int>?,
  assignees: List<Text>?,
}
  where status_ids is not none
    or label_ids is not none
    or milestone_ids is not none
    or assignees is not none

// Fails with 400 if the source lacks something that's named.
fn Selection.as_search(self, edit tx: Tx, source: Member, offered: Catalog) -> Search {
  fitting = @fitting_statuses(offered)
  milestone_ids =
    @milestones.map(names => entry_ids("select.milestones", names, offered.milestones))
  assignees = @assignees.map(accounts => {
    members = source.members_among(edit tx, accounts)
    if not accounts.all(account => members.has(account)) { fail unknown("select.assignees") }
    members.keys()
  })

  label_ids = @labels.map(names => entry_ids("select.labels", names, offered.labels))

  // If the lead named no status or kind, then all of the source's fit, and they lead to every one
  // of its issues. That's the way to search only when there's no other.
  narrows_statuses = @statuses is not none or @kinds is not none
  has_other_list = label_ids is not none or milestone_ids is not none or assignees is not none
  status_ids = if narrows_statuses or not has_other_list { some(fitting) } else { none }
  Search { status_ids, label_ids, milestone_ids, assignees }
}

// Returns the ids of the statuses that fit both `statuses` and `kinds`.
fn Selection.fitting_statuses(self, offered: Catalog) -> List<Int> {
  var fitting = copy offered.statuses
  if @statuses is some(names) {
    ids = Set.of(
      names.map(name => offered.status_named(name)?.id else fail unknown("select.statuses"))
    )
    fitting.retain(status => ids.has(status.id))
  }

  if @kinds is some(kinds) { fitting.retain(status => kinds.has(status.kind)) }

  fitting.map(status => status.id)
}

fn entry_ids(field: Str, names: [Text], offered: Entries) -> List<Int> {
  Set.of(names.map(name => entry_named(offered, name)?.id else fail unknown(field))).keys()
}

fn unknown(field: Str) -> error.Error {
  error.with_field(error.bad_request("has a name that the source lacks"), field)
}

// ## Searching

data Candidate is Row {
  id: Int,
  number: Number,
  parent_id: Int?,
  status_id: Int,
  milestone_id: Int?,
  assignee: Text?,
}

data Matching is Row { id: Int, number: Number, parent_id: Int? }

// Returns the source's issues that match, in order of number.
fn Search.run(self, edit tx: Tx, source: Member) -> List<Matching> {
  var rows: sql.Rows<Candidate> = "select * from {source.issues()}"
  if @label_ids is some(ids) {
    labeled = issues_labeled(edit tx, source, ids)
    is_complete = labeled.size < too_many
    rows = if is_complete { starting_from(source, labeled) } else { testing_labels(source, ids) }
  }

  if @status_ids is some(ids) { rows = rows.where("status_id = any({ids})") }
  if @milestone_ids is some(ids) { rows = rows.where("milestone_id = any({ids})") }
  if @assignees is some(accounts) { rows = rows.where("assignee = any({accounts})") }

  tx.all<Matching>("select id, number, parent_id from {rows} limit {too_many}")
    .sorted_by(issue => issue.number)
}

// Returns the ids of the source's issues that have any of these labels.
fn issues_labeled(edit tx: Tx, source: Member, ids: [Int]) -> List<Int> {
  // The order has Postgres use the index on labels.
  tx.all<Int>("""
    select distinct used.issue_id from (
      select issue_id from {source.issue_labels()} where label_id = any({ids}) order by label_id) used
    limit {too_many}
    """)
}

// This is for labels on 5,000 issues or fewer. Those are all known by then, so no others are read.
fn starting_from(source: Member, labeled: [Int]) -> sql.Rows<Candidate> {
  // The offset has Postgres start from these, whatever other conditions are added.
  "select * from {source.issues()} where id = any({labeled}) offset 0"
}

// This is for labels on more issues than that. Another list may still narrow those to a few, so
// Postgres starts from that list, and tests each issue's own labels.
fn testing_labels(source: Member, ids: [Int]) -> sql.Rows<Candidate> {
  // With `exists`, it could make this a join, and read every use of the labels again for each
  // issue.
  """
    select * from {source.issues()}
    where (select bool_or(issue_label.label_id = any({ids})) from {source.issue_labels()}
      where issue_label.issue_id = issue.id)
    """
}
