// Keeps each project's catalog in the database, and has the routes by which its leads change it.
import error
import json { Json }
import sql { Row }
import server/db { Tx }
import server/http { Created }
import server/row
import ./access { Lead, Member, User }
import ./catalog { Catalog, Entries, EntryRow, Kind, Status, max_entries, max_statuses }
import ./names { Name }
import ./turns

pub fn add_routes(edit router: http.Router<User>) {
  turns.change(edit router, "POST /projects/:project/statuses", add_status)
  turns.change(edit router, "POST /projects/:project/labels", add_label)
  turns.change(edit router, "POST /projects/:project/milestones", add_milestone)
  turns.change(edit router, "DELETE /projects/:project/statuses/:id", delete_status)
  turns.change(edit router, "DELETE /projects/:project/labels/:id", delete_label)
  turns.change(edit router, "DELETE /projects/:project/milestones/:id", delete_milestone)
}

pub fn load(edit tx: Tx, member: Member) -> Catalog {
  Catalog {
    statuses: tx.all<Status>("select * from {member.statuses()} order by id"),
    labels: by_name(tx.all<EntryRow>("select * from {member.labels()} order by id")),
    milestones: by_name(tx.all<EntryRow>("select * from {member.milestones()} order by id")),
  }
}

fn by_name(entries: [EntryRow]) -> Entries {
  Map.of(entries, entry => (copy entry.folded, Frozen.of(copy entry)))
}

pub data NewStatus { name: Name, kind: Kind }
pub NewStatus is Json

// What a project starts with, unless it lists its own.
pub const usual_statuses: List<NewStatus> = [
  NewStatus { name: "To do", kind: :todo },
  NewStatus { name: "In progress", kind: :in_progress },
  NewStatus { name: "Done", kind: :done },
  NewStatus { name: "Canceled", kind: :canceled },
]

data NewEntry is Json { name: Name }
pub data Added is Json, Row { id: Int }

pub fn add_status(lead: Lead, edit tx: Tx, new: NewStatus) -> Created<Added> {
  check_room(edit tx, lead.statuses(), max_statuses)
  added = tx.execute_one<Added>("""
    insert into {lead.statuses()} (project, name, folded, kind)
    values ({lead.member.project}, {new.name}, {names.fold(new.name)}, {new.kind})
    on conflict (project, folded) do nothing returning id
    """)
  Created(added else fail name_taken())
}

fn add_label(lead: Lead, edit tx: Tx, new: NewEntry) -> Created<Added> {
  add_entry(edit tx, lead.labels(), lead.member.project, new.name)
}

fn add_milestone(lead: Lead, edit tx: Tx, new: NewEntry) -> Created<Added> {
  add_entry(edit tx, lead.milestones(), lead.member.project, new.name)
}

fn add_entry<T: sql.Named>(
  edit tx: Tx,
  rows: sql.Writable<T, sql.Everyone>,
  project: Str,
  name: Str,
) -> Created<Added> {
  check_room(edit tx, rows, max_entries)
  added = tx.execute_one<Added>("""
    insert into {rows} (project, name, folded) values ({project}, {name}, {names.fold(name)})
    on conflict (project, folded) do nothing returning id
    """)
  Created(added else fail name_taken())
}

fn check_room<T: sql.Named>(edit tx: Tx, rows: sql.Writable<T, sql.Everyone>, most: Int) {
  if row.required(tx.one<Int>("select count(*) from {rows}")) >= most {
    fail error.conflict("A project can have {most} of those.", code: "too_many")
  }
}

fn name_taken() -> error.Error { error.conflict("That name is taken.", code: "name_taken") }

// The database refuses each of these with 409 while an issue uses the row.
fn delete_status(lead: Lead, edit tx: Tx, id: Int) {
  tx.must_change("delete from {lead.statuses()} where id = {id}")
}

fn delete_label(lead: Lead, edit tx: Tx, id: Int) {
  tx.must_change("delete from {lead.labels()} where id = {id}")
}

fn delete_milestone(lead: Lead, edit tx: Tx, id: Int) {
  tx.must_change("delete from {lead.milestones()} where id = {id}")
}

// ## Copying from another project

// From the id of each row that was copied to that of its copy.
pub data CopiedIds {
  statuses: Map<Int, Int> = Map(),
  labels: Map<Int, Int> = Map(),
  milestones: Map<Int, Int> = Map(),
}

data StatusCopy is Row { project: Text, name: Text, folded: Text, kind: Kind }
data EntryCopy is Row { project: Text, name: Text, folded: Text }

// Adds all of `originals` in order. The project has to lack their names, and have room for them.
pub fn add_copies(lead: Lead, edit tx: Tx, originals: Catalog) -> CopiedIds {
  project = lead.member.project
  _ = tx.insert_all(
    lead.statuses(),
    originals.statuses.map(status => {
      StatusCopy { project, name: status.name, folded: status.folded, kind: status.kind }
    }),
  )
  _ = tx.insert_all(lead.labels(), entry_copies(project, originals.labels))
  _ = tx.insert_all(lead.milestones(), entry_copies(project, originals.milestones))

  now = load(edit tx, lead.member)
  status_ids = Map.of(now.statuses, status => (copy status.folded, status.id))
  CopiedIds {
    statuses: Map.of(originals.statuses, status => (status.id, status_ids[status.folded])),
    labels: copied_ids(originals.labels, now.labels),
    milestones: copied_ids(originals.milestones, now.milestones),
  }
}

fn entry_copies(project: Str, originals: Entries) -> List<EntryCopy> {
  originals.map((folded, entry) => EntryCopy { project, name: entry.name, folded })
}

fn copied_ids(originals: Entries, now: Entries) -> Map<Int, Int> {
  Map.of_pairs(originals.map((folded, entry) => (entry.id, now[folded].id)))
}
