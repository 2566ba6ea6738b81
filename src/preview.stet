// What a lead is shown before a move.
import codec
import json { Json }
import sha256
import ./catalog { Entry, Kind, Status }
import ./issue_key { Key }
import ./mapping { Target }
import ./plan { Blocker, Issue, Plan }

// Each of these says how many of the moving issues it applies to. A `to` of none means that there's
// no match, which blocks the move for a status, and drops a label or a milestone.
pub data StatusMapping { from: Text, to: Text?, kind: Kind, issues: Int }
pub data EntryMapping { from: Text, to: Text?, issues: Int }
pub StatusMapping is Json { writes_null = true }
pub EntryMapping is Json { writes_null = true }

// Someone who isn't a member of the target, and the issues that they'd be unassigned from.
pub data Unassigned is Json { account: Text, issues: List<Key> }

// Someone whose issues the lead hands to another, or to nobody.
pub data Reassigned { from: Text, to: Text?, issues: List<Key> }
pub Reassigned is Json { writes_null = true }

// The names of what the target would gain, each in the order that it's added.
pub data Adds is Json {
  statuses: List<Text> = [],
  labels: List<Text> = [],
  milestones: List<Text> = [],
  members: List<Text> = [],
}

// `digest` hashes the JSON of the rows above and of the blockers. So renaming, reordering or adding
// to their fields would make every preview that a lead still holds stale.
pub data Preview {
  from: Text,
  to: Text,
  issues: List<Key>,
  statuses: List<StatusMapping>,
  labels: List<EntryMapping>,
  milestones: List<EntryMapping>,
  assignees_without_access: List<Unassigned>,
  blockers: List<Blocker>,
  left_behind: List<Key>,
  reassigned: List<Reassigned>,
  adds: Adds,
  numbers_kept: List<Key>,
}

pub Preview is Json

pub fn of(move: Plan) -> Preview {
  // So what's claimed of each list below is true of the whole move.
  claim result.statuses == status_rows(move.issues, move.target)
    and result.labels == label_rows(move.issues, move.target)
    and result.milestones == milestone_rows(move.issues, move.target)
    and result.assignees_without_access == without_access(move.issues, move.target)
    and result.blockers == move.blockers()
    and result.reassigned == reassigned_rows(move.issues, move.target)

  claim every issue in move.issues {
    result.numbers_kept.has(issue.key)
      == (move.keep_numbers and not move.given_out.has(issue.key.number))
  }

  Preview {
    from: move.from,
    to: move.to,
    issues: move.issues.map(issue => copy issue.key),
    statuses: status_rows(move.issues, move.target),
    labels: label_rows(move.issues, move.target),
    milestones: milestone_rows(move.issues, move.target),
    assignees_without_access: without_access(move.issues, move.target),
    blockers: move.blockers(),
    left_behind: move.left_behind,
    reassigned: reassigned_rows(move.issues, move.target),
    adds: Adds {
      statuses: move.adds.catalog.statuses.map(status => copy status.name),
      labels: move.adds.catalog.labels.map((_, label) => copy label.name),
      milestones: move.adds.catalog.milestones.map((_, milestone) => copy milestone.name),
      members: move.adds.members,
    },
    numbers_kept: move.kept_keys(),
  }
}

// Each of these lists has a row for everything that the issues use, and no other rows.

fn status_rows(issues: [Issue], target: Target) -> List<StatusMapping> {
  claim every issue in issues {
    result.any(row => shows_status(row, issue.fields.status, issues, target))
  }

  claim every row in result {
    issues.any(issue => shows_status(row, issue.fields.status, issues, target))
  }

  var uses = Map<Status, Int>()
  for at, issue in issues {
    invariant every status: Status {
      (uses.get(status) else 0) == issues[..at].count(done => done.fields.status == status)
    }

    invariant every status, _ in uses { issues[..at].any(done => done.fields.status == status) }
    invariant every done in issues[..at] { uses.has(done.fields.status) }

    uses.get_or_insert(issue.fields.status, 0) += 1
  }

  uses.map((status, count) => StatusMapping {
    from: status.name,
    to: target.status_for(status)?.name,
    kind: status.kind,
    issues: count,
  })
}

spec fn shows_status(row: StatusMapping, status: Status, issues: [Issue], target: Target) -> Bool {
  row.from == status.name
    and row.kind == status.kind
    and row.to == target.status_for(status)?.name
    and row.issues == issues.count(issue => issue.fields.status == status)
}

fn label_rows(issues: [Issue], target: Target) -> List<EntryMapping> {
  claim every issue in issues {
    every label in issue.fields.labels {
      result.any(row => shows_label(row, label, issues, target))
    }
  }

  claim every row in result {
    issues.any(issue => issue.fields.labels.any(label => shows_label(row, label, issues, target)))
  }

  var uses = Map<Entry, Int>()
  for at, issue in issues {
    invariant every label: Entry {
      (uses.get(label) else 0)
        == issues[..at].sum(done => done.fields.labels.count(other => other == label))
    }

    invariant every label, _ in uses { issues[..at].any(done => done.fields.labels.has(label)) }

    count_each(edit uses, issue.fields.labels)
  }

  uses.map((label, count) => {
    EntryMapping { from: label.name, to: target.label_for(label)?.name, issues: count }
  })
}

fn count_each(edit uses: Map<Entry, Int>, labels: [Entry]) {
  claim every label: Entry {
    (uses.get(label) else 0)
      == ((old uses).get(label) else 0) + labels.count(other => other == label)
  }

  claim every label: Entry {
    uses.has(label) == ((old uses).has(label) or labels.has(label))
  }

  for label in labels { uses.get_or_insert(label, 0) += 1 }
}

spec fn shows_label(row: EntryMapping, label: Entry, issues: [Issue], target: Target) -> Bool {
  row.from == label.name
    and row.to == target.label_for(label)?.name
    and row.issues == issues.sum(issue => issue.fields.labels.count(other => other == label))
}

fn milestone_rows(issues: [Issue], target: Target) -> List<EntryMapping> {
  claim every issue in issues {
    if issue.fields.milestone is some(milestone) {
      result.any(row => shows_milestone(row, milestone, issues, target))
    }
  }

  claim every row in result {
    issues.any(issue => {
      issue.fields.milestone is some(milestone) and shows_milestone(row, milestone, issues, target)
    })
  }

  var uses = Map<Entry, Int>()
  for at, issue in issues {
    invariant every milestone: Entry {
      (uses.get(milestone) else 0) == issues[..at].count(done => done.fields.milestone == milestone)
    }

    invariant every milestone, _ in uses {
      issues[..at].any(done => done.fields.milestone == milestone)
    }

    invariant every done in issues[..at] {
      if done.fields.milestone is some(milestone) { uses.has(milestone) }
    }

    if issue.fields.milestone is some(milestone) { uses.get_or_insert(milestone, 0) += 1 }
  }

  uses.map((milestone, count) => {
    EntryMapping { from: milestone.name, to: target.milestone_for(milestone)?.name, issues: count }
  })
}

spec fn shows_milestone(
  row: EntryMapping,
  milestone: Entry,
  issues: [Issue],
  target: Target,
) -> Bool {
  row.from == milestone.name
    and row.to == target.milestone_for(milestone)?.name
    and row.issues == issues.count(issue => issue.fields.milestone == milestone)
}

fn without_access(issues: [Issue], target: Target) -> List<Unassigned> {
  claim every issue in issues {
    if issue.fields.assignee is some(account)
        and not target.members.has(account)
        and not target.choices.assignees.has(account) {
      result.any(row => row.account == account and row.issues.has(issue.key))
    }
  }

  claim every row in result {
    not target.members.has(row.account)
      and not target.choices.assignees.has(row.account)
      and are_assigned(row.issues, row.account, issues)
  }

  by_assignee(issues).filter_map((account, keys) => {
    if target.members.has(account) or target.choices.assignees.has(account) { return none }
    Unassigned { account, issues: keys }
  })
}

fn reassigned_rows(issues: [Issue], target: Target) -> List<Reassigned> {
  claim every issue in issues {
    if issue.fields.assignee is some(account) and target.choices.assignees.has(account) {
      result.any(row => row.from == account and row.issues.has(issue.key))
    }
  }

  claim every row in result {
    target.choices.assignees.has(row.from)
      and row.to == target.assignee_for(row.from)
      and are_assigned(row.issues, row.from, issues)
  }

  by_assignee(issues).filter_map((account, keys) => {
    if not target.choices.assignees.has(account) { return none }
    Reassigned { from: account, to: target.assignee_for(account), issues: keys }
  })
}

// The accounts are in the order of their first issues.
fn by_assignee(issues: [Issue]) -> Map<Text, List<Key>> {
  claim every issue in issues {
    if issue.fields.assignee is some(account) {
      result.get(account) is some(keys) and keys.has(issue.key)
    }
  }

  claim every account, keys in result { are_assigned(keys, account, issues) }

  var found = Map<Text, List<Key>>()
  for issue in issues {
    if issue.fields.assignee is some(account) { found.get_or_insert(account, []).push(issue.key) }
  }

  found
}

spec fn are_assigned(keys: [Key], account: Str, issues: [Issue]) -> Bool {
  not keys.is_empty() and every key in keys {
    issues.any(issue => issue.key == key and issue.fields.assignee == account)
  }
}

// A commit quotes this, to show which preview the lead agreed to. Nothing is stored in between.
//
// A preview doesn't expire, so no build may change its digest. That fixes the names and the order
// here, and the JSON of each row. To add a list, put it last, and leave it out while it's empty.
pub fn Preview.digest(self) -> Text {
  // This names every field, so that a new one can't be forgotten here.
  Preview {
    from,
    to,
    issues,
    statuses,
    labels,
    milestones,
    assignees_without_access,
    blockers,
    left_behind,
    reassigned,
    adds,
    numbers_kept,
  } = self

  var hashed = json.object()
    .put("from", from)
    .put("to", to)
    .put("issues", issues)
    .put("statuses", statuses)
    .put("labels", labels)
    .put("milestones", milestones)
    .put("assignees_without_access", assignees_without_access)
    .put("blockers", blockers)

  // These three are left out together, or not at all.
  if not (left_behind.is_empty() and reassigned.is_empty() and adds == Adds {}) {
    hashed = hashed.put("left_behind", left_behind).put("reassigned", reassigned).put("adds", adds)
  }

  if not numbers_kept.is_empty() { hashed = hashed.put("numbers_kept", numbers_kept) }
  codec.hex(sha256.sha256(hashed.finish()))
}
