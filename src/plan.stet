// A move that's been asked for, and what stands in its way.
import json { Json }
import ./catalog { Kind }
import ./issue_key { Key }
import ./mapping { Fields, Target }

pub data Issue { id: Int, key: Key, parent_id: Int?, fields: Fields }

// `issues` has those that the lead named and all of their subtasks, in order of number.
pub data Plan { from: Text, to: Text, issues: List<Issue>, target: Target }

pub type Blocker = no_status_of_kind(MissingKind) | parent_stays(Stranded)
pub data MissingKind { kind: Kind }
pub data Stranded { subtask: Key }
pub Blocker is Json { tag = :member("problem") }

pub fn Plan.blockers(self) -> List<Blocker> {
  claim result.is_empty() == every issue in @issues {
    @target.catalog.statuses.any(status => status.kind == issue.fields.status.kind)
      and if issue.parent_id is some(parent) { @issues.any(other => other.id == parent) }
  }

  moving = Set.of(@issues.map(issue => issue.id))
  var found = List<Blocker>()
  for issue in @issues {
    kind = issue.fields.status.kind
    if @target.catalog.first_of_kind(kind) is none {
      found.push_unique(:no_status_of_kind(MissingKind { kind }))
    }

    if issue.parent_id is some(parent) and not moving.has(parent) {
      found.push(:parent_stays(Stranded { subtask: issue.key }))
    }
  }

  found
}
