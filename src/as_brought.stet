// The proof that a move's additions are all used, and that they're enough. Nothing here runs.
import ./additions { Sort }
import ./catalog { Catalog }
import ./issue_key { Number }
import ./mapping { Fields, Target }
import ./plan { Issue, Plan }

// Each of these is about a plan that's made as in move_reading.load_plan, where `was` is the target
// before its additions.

pub proof fn uses_each_addition(
  move: Plan,
  sorts: List<Sort>,
  source: Catalog,
  was: Target,
  first_number: Number,
) {
  require identical(move.adds, additions.needed(sorts, move.issues, source, was))
  require identical(move.target, move.adds.added_to(was))

  claim if move.steps(first_number) is some(steps) {
    every status in move.adds.catalog.statuses {
      steps.any(step => step.after.status.folded == status.folded)
    }
  }

  claim if move.steps(first_number) is some(steps) {
    every _, label in move.adds.catalog.labels { steps.any(step => step.after.labels.has(label)) }
  }

  claim if move.steps(first_number) is some(steps) {
    every _, milestone in move.adds.catalog.milestones {
      steps.any(step => step.after.milestone == milestone)
    }
  }

  claim if move.steps(first_number) is some(steps) {
    every account in move.adds.members { steps.any(step => step.after.assignee == account) }
  }
}

// An issue loses nothing of a sort that's brought, unless the lead made a choice for it.
pub proof fn arrives_whole(
  move: Plan,
  sorts: List<Sort>,
  source: Catalog,
  was: Target,
  issue: Issue,
  after: Fields,
) {
  require identical(move.adds, additions.needed(sorts, move.issues, source, was))
  require identical(move.target, move.adds.added_to(was))
  require move.issues.has(issue), move.target.fields_for(issue.fields) == after

  claim if sorts.has(:statuses)
      and source.statuses.has(issue.fields.status)
      and not was.choices.statuses.has(issue.fields.status.folded)
      and was.catalog.statuses.all(
        own => own.folded != issue.fields.status.folded or own.kind == issue.fields.status.kind
      ) {
    after.status.folded == issue.fields.status.folded
  }

  claim every label in issue.fields.labels {
    if sorts.has(:labels)
        and source.labels.has(label.folded)
        and not was.choices.labels.has(label.folded) {
      move.target.catalog.labels.get(label.folded) is some(kept) and after.labels.has(kept)
    }
  }

  claim if sorts.has(:milestones)
      and issue.fields.milestone is some(milestone)
      and source.milestones.has(milestone.folded)
      and not was.choices.milestones.has(milestone.folded) {
    move.target.catalog.milestones.get(milestone.folded) is some(kept) and after.milestone == kept
  }

  claim if sorts.has(:members)
      and issue.fields.assignee is some(account)
      and not was.choices.assignees.has(account) {
    after.assignee == account
  }
}
