// What a project offers its issues: statuses, labels and milestones. catalog_store.stet reads and
// writes them.
import json { Json }
import sql { Row }
import ./names

pub const max_statuses = 100
pub const max_entries = 1000  // A project may have this many labels, and this many milestones.

// What a status means, whatever its project calls it. The last two are finished.
pub type Kind = todo | in_progress | done | canceled
pub Kind is Json
pub Kind is Row

// Names are compared by `folded` (see names.fold).
pub data Status { id: Int, name: Text, kind: Kind, folded: Text = "" }
pub Status is Row
pub Status is Json { skip folded }

pub data EntryRow { id: Int, name: Text, folded: Text = "" }
pub EntryRow is Row
pub EntryRow is Json { skip folded }

// A label or a milestone. A move's issues share each one, or they'd hold 300,000 copies of names.
pub type Entry = Frozen<EntryRow>

// A project's labels or milestones, by their folded names.
pub type Entries = Map<Text, Entry>

// Each of these is in the order that it was added.
pub data Catalog {
  statuses: List<Status> = [],
  labels: Entries = Map(),
  milestones: Entries = Map(),
}

pub fn Catalog.status_named(self, name: Str) -> Status? {
  folded = names.fold(name)
  @statuses.first_where(status => status.folded == folded)
}

pub fn Catalog.first_of_kind(self, kind: Kind) -> Status? {
  @statuses.first_where(status => status.kind == kind)
}

pub fn entry_named(entries: Entries, name: Str) -> Entry? { entries.get(names.fold(name)) }
