// A lead's description of the issues to move, in place of a list of keys.
import error
import json { Json }
import sql { Row }
import server/db { Tx }
import ./access { Member }
import ./catalog { Catalog, Entries, Kind, entry_named }
import ./issue_key { Number }

pub type AnyOf<T> = List<T> where not it.is_empty(), "can't be empty"

// An issue matches if it fits some value in every list that's given.
pub data Selection {
  statuses: AnyOf<Text>? = none,
  kinds: AnyOf<Kind>? = none,
  labels: AnyOf<Text>? = none,
  milestones: AnyOf<Text>? = none,
  assignees: AnyOf<Text>? = none,
}

// Some clients write an empty list as null, which mustn't match everything.
pub Selection is Json { null_is_none = false }

pub data Matching { id: Int, number: Number, parent_id: Int? }
pub Matching is Row

// Returns the first `most` of the source's issues that match, in order of number. Fails with 400 if
// the source lacks something that's named.
pub fn Selection.find(
  self,
  edit tx: Tx,
  source: Member,
  offered: Catalog,
  most: Int,
) -> List<Matching> {
  var rows = source.issues().where("status_id = any({@status_ids(offered)})")
  if @milestones is some(names) {
    rows =
      rows.where("milestone_id = any({entry_ids("select.milestones", names, offered.milestones)})")
  }

  if @assignees is some(accounts) {
    members = source.members_among(edit tx, accounts)
    if not accounts.all(account => members.has(account)) { fail unknown("select.assignees") }
    rows = rows.where("assignee = any({members.keys()})")
  }

  // This looks up each issue's own labels. With `exists`, Postgres could make it a join, and read
  // every use of the labels again for each issue.
  if @labels is some(names) {
    ids = entry_ids("select.labels", names, offered.labels)
    rows = rows.where("""
      (select bool_or(issue_label.label_id = any({ids})) from {source.issue_labels()}
        where issue_label.issue_id = issue.id)
      """)
  }

  tx.all<Matching>("select id, number, parent_id from {rows} order by number limit {most}")
}

// Returns the statuses that fit both `statuses` and `kinds`.
fn Selection.status_ids(self, offered: Catalog) -> List<Int> {
  var fitting = copy offered.statuses
  if @statuses is some(names) {
    ids = Set.of(
      names.map(name => offered.status_named(name)?.id else fail unknown("select.statuses"))
    )
    fitting.retain(status => ids.has(status.id))
  }

  if @kinds is some(kinds) { fitting.retain(status => kinds.has(status.kind)) }

  fitting.map(status => status.id)
}

fn entry_ids(field: Str, names: [Text], offered: Entries) -> List<Int> {
  Set.of(names.map(name => entry_named(offered, name)?.id else fail unknown(field))).keys()
}

fn unknown(field: Str) -> error.Error {
  error.with_field(error.bad_request("has a name that the source lacks"), field)
}
