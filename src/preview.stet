// What a lead is shown before a move.
import codec
import json { Json }
import sha256
import ./catalog { Kind }
import ./issue_key { Key }
import ./plan { Blocker, Plan }

// Each of these says how many of the moving issues it applies to. A `to` of none means that there's
// no match, which blocks the move for a status, and drops a label or a milestone.
pub data StatusMapping { from: Text, to: Text?, kind: Kind, issues: Int = 0 }
pub data EntryMapping { from: Text, to: Text?, issues: Int = 0 }
pub StatusMapping is Json { writes_null = true }
pub EntryMapping is Json { writes_null = true }

// Someone who isn't a member of the target, and the issues that they'd be unassigned from.
pub data Unassigned { account: Text, issues: List<Key> = [] }

pub data Preview {
  from: Text,
  to: Text,
  issues: List<Key>,
  statuses: List<StatusMapping>,
  labels: List<EntryMapping>,
  milestones: List<EntryMapping>,
  assignees_without_access: List<Unassigned>,
  blockers: List<Blocker>,
}

pub Preview is Json

pub fn of(move: Plan) -> Preview {
  target = move.target
  var statuses = Map<Int, StatusMapping>(), unassigned = Map<Text, Unassigned>()
  var labels = Map<Int, EntryMapping>(), milestones = Map<Int, EntryMapping>()
  for issue in move.issues {
    status = issue.fields.status
    statuses.get_or_insert_by(status.id, () => {
      StatusMapping { from: status.name, to: target.status_for(status)?.name, kind: status.kind }
    }).issues += 1

    for label in issue.fields.labels {
      labels.get_or_insert_by(label.id, () => {
        EntryMapping { from: label.name, to: target.label_for(label)?.name }
      }).issues += 1
    }

    if issue.fields.milestone is some(milestone) {
      milestones.get_or_insert_by(milestone.id, () => {
        EntryMapping { from: milestone.name, to: target.milestone_for(milestone)?.name }
      }).issues += 1
    }

    if issue.fields.assignee is some(account) and not target.members.has(account) {
      unassigned.get_or_insert(account, Unassigned { account }).issues.push(issue.key)
    }
  }

  Preview {
    from: move.from,
    to: move.to,
    issues: move.issues.map(issue => copy issue.key),
    statuses: statuses.values(),
    labels: labels.values(),
    milestones: milestones.values(),
    assignees_without_access: unassigned.values(),
    blockers: move.blockers(),
  }
}

// A commit quotes this, to show which preview the lead agreed to. Nothing is stored in between.
pub fn Preview.digest(self) -> Text { codec.hex(sha256.sha256(json.encode(self))) }
