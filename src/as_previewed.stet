// The proof that a move does just what its preview showed. It reads the preview as a lead would, by
// names and keys, and says nothing of how a match is chosen. Nothing here runs.
import ./issue_key { Number }
import ./plan { Issue, Plan, Step }
import ./preview { Preview }

// The database's unique keys see to this, since the issues are all in one project.
spec fn are_told_apart(a: Issue, b: Issue) -> Bool {
  (a.key != b.key or a == b)
    and (a.fields.status.name != b.fields.status.name or a.fields.status == b.fields.status)
    and a.fields.labels.all(x => b.fields.labels.all(y => x.name != y.name or x == y))
    and (a.fields.milestone?.name != b.fields.milestone?.name
      or a.fields.milestone == b.fields.milestone)
}

spec fn has_distinct_names(move: Plan) -> Bool {
  every a in move.issues {
    every b in move.issues { are_told_apart(a, b) }
  }
}

spec fn status_is_as_shown(step: Step, shown: Preview) -> Bool {
  shown.statuses.any(row => row.from == step.before.status.name) and every row in shown.statuses {
    if row.from == step.before.status.name {
      row.to == step.after.status.name and row.kind == step.after.status.kind
    }
  }
}

spec fn labels_are_as_shown(step: Step, shown: Preview) -> Bool {
  step.before.labels.all(had => shown.labels.any(row => row.from == had.name))
    and step.before.labels.all(had => shown.labels.all(row => {
      row.from != had.name or row.to is none or step.after.labels.any(has => row.to == has.name)
    }))
    and step.after.labels.all(has => step.before.labels.any(had => {
      shown.labels.any(row => row.from == had.name and row.to == has.name)
    }))
}

spec fn milestone_is_as_shown(step: Step, shown: Preview) -> Bool {
  had = step.before.milestone else return step.after.milestone is none
  shown.milestones.any(row => row.from == had.name) and every row in shown.milestones {
    if row.from == had.name { row.to == step.after.milestone?.name }
  }
}

spec fn assignee_is_as_shown(step: Step, shown: Preview) -> Bool {
  if shown.assignees_without_access.any(row => row.issues.has(step.from_key)) {
    step.before.assignee is not none
      and step.after.assignee is none
      and not shown.reassigned.any(row => row.issues.has(step.from_key))
  } else if shown.reassigned.any(row => row.issues.has(step.from_key)) {
    every row in shown.reassigned {
      if row.issues.has(step.from_key) {
        step.before.assignee == row.from and step.after.assignee == row.to
      }
    }
  } else {
    step.after.assignee == step.before.assignee
  }
}

// It goes ahead just if no blocker was shown, and then takes the issues that were listed to the
// project that was named.
pub proof fn moves_what_was_shown(move: Plan, first_number: Number) {
  claim (move.steps(first_number) is not none) == preview.of(move).blockers.is_empty()
  claim if move.steps(first_number) is some(steps) {
    steps.size == preview.of(move).issues.size and every at, step in steps {
      step.from_key == preview.of(move).issues[at] and step.to_key.project == preview.of(move).to
    }
  }
}

// Each issue in `numbers_kept` moves and keeps its number, and each other gets one that was taken
// for it.
pub proof fn keeps_what_was_shown(move: Plan, first_number: Number) {
  claim every key in preview.of(move).numbers_kept { preview.of(move).issues.has(key) }
  claim if move.steps(first_number) is some(steps) {
    every step in steps {
      if preview.of(move).numbers_kept.has(step.from_key) {
        step.to_key.number == step.from_key.number
      } else {
        step.to_key.number >= first_number
      }
    }
  }
}

pub proof fn adds_what_was_shown(move: Plan) {
  claim preview.of(move).adds.statuses == move.adds.catalog.statuses.map(status => status.name)
  claim preview.of(move).adds.labels == move.adds.catalog.labels.values().map(label => label.name)
  claim preview.of(move).adds.milestones
    == move.adds.catalog.milestones.values().map(milestone => milestone.name)
  claim preview.of(move).adds.members == move.adds.members
}

pub proof fn changes_what_was_shown(move: Plan, first_number: Number) {
  require has_distinct_names(move)

  claim if move.steps(first_number) is some(steps) {
    every at in 0..steps.size {
      status_is_as_shown(steps[at], preview.of(move))
        and labels_are_as_shown(steps[at], preview.of(move))
        and milestone_is_as_shown(steps[at], preview.of(move))
        and assignee_is_as_shown(steps[at], preview.of(move))
    }
  }

  if move.steps(first_number) is some(steps) {
    prove every at in 0..steps.size { status_is_as_shown(steps[at], preview.of(move)) } by {
      status_of_one(move, move.issues[at], steps[at])
    }

    prove every at in 0..steps.size { labels_are_as_shown(steps[at], preview.of(move)) } by {
      labels_of_one(move, move.issues[at], steps[at])
    }

    prove every at in 0..steps.size { milestone_is_as_shown(steps[at], preview.of(move)) } by {
      milestone_of_one(move, move.issues[at], steps[at])
    }

    prove every at in 0..steps.size { assignee_is_as_shown(steps[at], preview.of(move)) } by {
      assignee_of_one(move, move.issues[at], steps[at])
    }
  }
}

// ## One step at a time

spec fn is_step_of(move: Plan, issue: Issue, step: Step) -> Bool {
  move.issues.has(issue) and step.from_key == issue.key and step.before == issue.fields
}

proof fn status_of_one(move: Plan, issue: Issue, step: Step) {
  require has_distinct_names(move), is_step_of(move, issue, step)
  require move.target.fields_for(step.before) == step.after
  claim status_is_as_shown(step, preview.of(move))
}

proof fn labels_of_one(move: Plan, issue: Issue, step: Step) {
  require has_distinct_names(move), is_step_of(move, issue, step)
  require move.target.fields_for(step.before) == step.after
  claim labels_are_as_shown(step, preview.of(move))
}

proof fn milestone_of_one(move: Plan, issue: Issue, step: Step) {
  require has_distinct_names(move), is_step_of(move, issue, step)
  require move.target.fields_for(step.before) == step.after
  claim milestone_is_as_shown(step, preview.of(move))
}

proof fn assignee_of_one(move: Plan, issue: Issue, step: Step) {
  require has_distinct_names(move), is_step_of(move, issue, step)
  require move.target.fields_for(step.before) == step.after
  claim assignee_is_as_shown(step, preview.of(move))
}
