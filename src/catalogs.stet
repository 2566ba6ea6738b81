// Stores each project's catalog, which its leads change.
import error
import json { Json }
import sql { Row }
import server/db { Tx }
import server/http { Created }
import server/row
import server/verbs { Verbs }
import ./access { Lead, Member, User }
import ./catalog { Catalog, Entries, EntryRow, Kind, Status }
import ./names { Name }
import ./turns

const max_statuses = 100
const max_entries = 1000  // A project may have this many labels, and this many milestones.

pub fn add_routes(edit router: http.Router<User>) {
  router.with(turns.may_wait, group => {
    group.change("POST /projects/:project/statuses", add_status)
    group.change("POST /projects/:project/labels", add_label)
    group.change("POST /projects/:project/milestones", add_milestone)
    group.change("DELETE /projects/:project/statuses/:id", delete_status)
    group.change("DELETE /projects/:project/labels/:id", delete_label)
    group.change("DELETE /projects/:project/milestones/:id", delete_milestone)
  })
}

pub fn load(edit tx: Tx, member: Member) -> Catalog {
  Catalog {
    statuses: tx.all<Status>("select * from {member.statuses()} order by id"),
    labels: by_name(tx.all<EntryRow>("select * from {member.labels()} order by id")),
    milestones: by_name(tx.all<EntryRow>("select * from {member.milestones()} order by id")),
  }
}

fn by_name(entries: [EntryRow]) -> Entries {
  Map.of(entries, entry => (copy entry.folded, Frozen.of(copy entry)))
}

pub data NewStatus { name: Name, kind: Kind }
pub NewStatus is Json

// What a project starts with, unless it lists its own.
pub const usual_statuses: List<NewStatus> = [
  NewStatus { name: "To do", kind: :todo },
  NewStatus { name: "In progress", kind: :in_progress },
  NewStatus { name: "Done", kind: :done },
  NewStatus { name: "Canceled", kind: :canceled },
]

data NewEntry is Json { name: Name }
pub data Added is Json, Row { id: Int }

pub fn add_status(lead: Lead, edit tx: Tx, new: NewStatus) -> Created<Added> {
  check_room(edit tx, lead.statuses(), max_statuses)
  added = tx.execute_one<Added>("""
    insert into {lead.statuses()} (project, name, folded, kind)
    values ({lead.member.project}, {new.name}, {names.fold(new.name)}, {new.kind})
    on conflict (project, folded) do nothing returning id
    """)
  Created(added else fail name_taken())
}

fn add_label(lead: Lead, edit tx: Tx, new: NewEntry) -> Created<Added> {
  add_entry(edit tx, lead.labels(), lead.member.project, new.name)
}

fn add_milestone(lead: Lead, edit tx: Tx, new: NewEntry) -> Created<Added> {
  add_entry(edit tx, lead.milestones(), lead.member.project, new.name)
}

fn add_entry<T: sql.Named>(
  edit tx: Tx,
  rows: sql.Writable<T, sql.Everyone>,
  project: Str,
  name: Str,
) -> Created<Added> {
  check_room(edit tx, rows, max_entries)
  added = tx.execute_one<Added>("""
    insert into {rows} (project, name, folded) values ({project}, {name}, {names.fold(name)})
    on conflict (project, folded) do nothing returning id
    """)
  Created(added else fail name_taken())
}

fn check_room<T: sql.Named>(edit tx: Tx, rows: sql.Writable<T, sql.Everyone>, most: Int) {
  if row.required(tx.one<Int>("select count(*) from {rows}")) >= most {
    fail error.conflict("A project can have {most} of those.", code: "too_many")
  }
}

fn name_taken() -> error.Error { error.conflict("That name is taken.", code: "name_taken") }

// The database refuses each of these with 409 while an issue uses the row.
fn delete_status(lead: Lead, edit tx: Tx, id: Int) {
  tx.must_change("delete from {lead.statuses()} where id = {id}")
}

fn delete_label(lead: Lead, edit tx: Tx, id: Int) {
  tx.must_change("delete from {lead.labels()} where id = {id}")
}

fn delete_milestone(lead: Lead, edit tx: Tx, id: Int) {
  tx.must_change("delete from {lead.milestones()} where id = {id}")
}
