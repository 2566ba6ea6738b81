// A lead's description of the issues to move, in place of a list of keys.
import error
import json { Json }
import sql { Row }
import server/db { Tx }
import ./access { Member }
import ./catalog { Catalog, Entries, Kind, entry_named }
import ./issue_key { Number }

pub type AnyOf<T> = List<T> where not it.is_empty(), "can't be empty"

// An issue matches if it fits some value in every list that's given.
pub data Selection {
  statuses: AnyOf<Text>? = none,
  kinds: AnyOf<Kind>? = none,
  labels: AnyOf<Text>? = none,
  milestones: AnyOf<Text>? = none,
  assignees: AnyOf<Text>? = none,
}

// Some clients write an empty list as null, which mustn't match everything.
pub Selection is Json { null_is_none = false }

pub data Matching { id: Int, number: Number, parent_id: Int? }
pub Matching is Row

// Returns up to `most` of the source's issues that match, in order of number. Fails with 400 if the
// source lacks something that's named.
//
// Each list has an index, so the issues that fit none of them aren't read.
pub fn Selection.find(
  self,
  edit tx: Tx,
  source: Member,
  offered: Catalog,
  most: Int,
) -> List<Matching> {
  statuses = @status_ids(offered)
  milestones = @milestones.map(names => entry_ids("select.milestones", names, offered.milestones))
  assignees = @assignees.map(accounts => {
    members = source.members_among(edit tx, accounts)
    if not accounts.all(account => members.has(account)) { fail unknown("select.assignees") }
    members.keys()
  })

  var rows: sql.Rows<Candidate> = if @labels is some(names) {
    with_labels(edit tx, source, entry_ids("select.labels", names, offered.labels), most)
  } else {
    "select * from {source.issues()}"
  }

  // With no list at all, the source's statuses are the way to its issues.
  if @statuses is not none or @kinds is not none or self == Selection {} {
    rows = rows.where("status_id = any({statuses})")
  }

  if milestones is some(ids) { rows = rows.where("milestone_id = any({ids})") }
  if assignees is some(accounts) { rows = rows.where("assignee = any({accounts})") }

  tx.all<Matching>("select id, number, parent_id from {rows} limit {most}")
    .sorted_by(issue => issue.number)
}

data Candidate is Row {
  id: Int,
  number: Number,
  parent_id: Int?,
  status_id: Int,
  milestone_id: Int?,
  assignee: Text?,
}

// Returns the source's issues that have any of these labels.
fn with_labels(edit tx: Tx, source: Member, ids: [Int], most: Int) -> sql.Rows<Candidate> {
  // The order has Postgres use the index on labels.
  labeled = tx.all<Int>("""
    select distinct used.issue_id from (
      select issue_id from {source.issue_labels()} where label_id = any({ids}) order by label_id) used
    limit {most}
    """)

  // The offset has it start from these few, whatever other conditions are added.
  if labeled.size < most {
    return "select * from {source.issues()} where id = any({labeled}) offset 0"
  }

  // This looks up each issue's own labels. With `exists`, Postgres could make it a join, and read
  // every use of the labels again for each issue.
  """
    select * from {source.issues()}
    where (select bool_or(issue_label.label_id = any({ids})) from {source.issue_labels()}
      where issue_label.issue_id = issue.id)
    """
}

// Returns the statuses that fit both `statuses` and `kinds`.
fn Selection.status_ids(self, offered: Catalog) -> List<Int> {
  var fitting = copy offered.statuses
  if @statuses is some(names) {
    ids = Set.of(
      names.map(name => offered.status_named(name)?.id else fail unknown("select.statuses"))
    )
    fitting.retain(status => ids.has(status.id))
  }

  if @kinds is some(kinds) { fitting.retain(status => kinds.has(status.kind)) }

  fitting.map(status => status.id)
}

fn entry_ids(field: Str, names: [Text], offered: Entries) -> List<Int> {
  Set.of(names.map(name => entry_named(offered, name)?.id else fail unknown(field))).keys()
}

fn unknown(field: Str) -> error.Error {
  error.with_field(error.bad_request("has a name that the source lacks"), field)
}
