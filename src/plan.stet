// A move that's been asked for, what stands in its way, and what it does to each issue.
import json { Json }
import ./additions { Additions, Sort }
import ./catalog { Kind, max_entries, max_statuses }
import ./issue_key { Key, Number }
import ./mapping { Fields, Target }
import ./names { Prefix }

pub data Issue { id: Int, key: Key, parent_id: Int?, fields: Fields }

pub data Plan {
  from: Prefix,
  to: Prefix,
  issues: List<Issue>,          // Those that the lead asked for and all their subtasks, by number.
  left_behind: List<Key> = [],  // Subtasks that match the selection, but whose parents stay.
  adds: Additions = Additions {},
  target: Target,  // As it will be, once it has `adds`.
  keep_numbers: Bool = false,
  given_out: Set<Int> = Set(),  // With that, the issues' numbers that the target has ever used.
}

// A number stays taken when its issue leaves the target, since that key still has to find it.
fn Plan.keeps_number(self, issue: Issue) -> Bool {
  @keep_numbers and not @given_out.has(issue.key.number)
}

pub fn Plan.kept_keys(self) -> List<Key> {
  @issues.filter_map(issue => if @keeps_number(issue) { issue.key } else { none })
}

// This is 0 if no issue keeps its number.
pub fn Plan.highest_kept(self) -> Int {
  claim every issue in @issues {
    if @keeps_number(issue) { issue.key.number <= result }
  }

  claim result == 0 or @issues.any(issue => @keeps_number(issue) and issue.key.number == result)

  @kept_keys().map(key => key.number).max() else 0
}

pub fn Plan.renumbered_count(self) -> Int { @issues.count(issue => not @keeps_number(issue)) }

pub type Blocker =
  | no_status_of_kind(MissingKind)
  | parent_stays(Stranded)
  | nothing_to_move
  | too_many(Overfull)

pub data MissingKind { kind: Kind }
pub data Stranded { subtask: Key }
pub data Overfull { list: Sort }
pub Blocker is Json { tag = :member("problem") }

pub fn Plan.blockers(self) -> List<Blocker> {
  claim result.is_empty()
    == (not @issues.is_empty()
      and not Sort.all.any(list => @overfills(list))
      and every issue in @issues {
        @target.catalog.statuses.any(status => status.kind == issue.fields.status.kind)
          and if issue.parent_id is some(parent) { @issues.any(other => other.id == parent) }
      })

  // Each one that's listed is real.
  claim every blocker in result { @is_blocked_by(blocker) }

  if @issues.is_empty() { return [:nothing_to_move] }

  moving = Set.of(@issues.map(issue => issue.id))
  var found = List<Blocker>()
  for issue in @issues {
    kind = issue.fields.status.kind
    if @target.catalog.first_of_kind(kind) is none {
      found.push_unique(:no_status_of_kind(MissingKind { kind }))
    }

    if issue.parent_id is some(parent) and not moving.has(parent) {
      found.push(:parent_stays(Stranded { subtask: issue.key }))
    }
  }

  for list in Sort.all {
    if @overfills(list) { found.push(:too_many(Overfull { list })) }
  }

  found
}

// Whether the move's additions would take this list of the target's past its limit.
fn Plan.overfills(self, list: Sort) -> Bool {
  // A list may be filled.
  claim if result {
    (list is :statuses and @target.catalog.statuses.size > 100)
      or (list is :labels and @target.catalog.labels.size > 1000)
      or (list is :milestones and @target.catalog.milestones.size > 1000)
  }

  (added, all) = (@adds.catalog, @target.catalog)
  match list {
    :statuses => not added.statuses.is_empty() and all.statuses.size > max_statuses
    :labels => not added.labels.is_empty() and all.labels.size > max_entries
    :milestones => not added.milestones.is_empty() and all.milestones.size > max_entries
    :members => false
  }
}

spec fn Plan.is_blocked_by(self, blocker: Blocker) -> Bool {
  match blocker {
    :no_status_of_kind(missing) => @issues.any(issue => missing.kind == issue.fields.status.kind)
      and @target.catalog.statuses.all(status => status.kind != missing.kind)
    :parent_stays(stranded) => @issues.any(issue => {
      stranded.subtask == issue.key
        and issue.parent_id is some(parent)
        and @issues.all(other => other.id != parent)
    })
    :nothing_to_move => @issues.is_empty()
    :too_many(overfull) => @overfills(overfull.list)
  }
}

pub data Step { issue_id: Int, from_key: Key, to_key: Key, before: Fields, after: Fields }

// The issues that don't keep their numbers are renumbered in order, from `first_number`. Returns
// none if the move is blocked.
pub fn Plan.steps(self, first_number: Number) -> List<Step>? {
  claim (result is not none) == @blockers().is_empty()

  // Each issue has one step, which starts from how it is now.
  claim if result is some(steps) {
    steps.size == @issues.size and every at, issue in @issues {
      steps[at].issue_id == issue.id
        and steps[at].from_key == issue.key
        and steps[at].before == issue.fields
    }
  }

  // An issue keeps its number if the lead asked for that and the target has never given it out. The
  // others get consecutive ones.
  claim if result is some(steps) {
    every at, step in steps {
      step.to_key.project == @to
        and if @keep_numbers and not @given_out.has(step.from_key.number) {
          step.to_key.number == step.from_key.number
        } else {
          step.to_key.number == first_number + @issues[..at].count(done => not @keeps_number(done))
        }
    }
  }

  // Each status is the target's, and is of the kind that it was.
  claim if result is some(steps) {
    every step in steps {
      step.after.status.kind == step.before.status.kind
        and @target.catalog.statuses.has(step.after.status)
    }
  }

  // All of its fields are mapped as `fields_for` says, which follows the lead's choices.
  claim if result is some(steps) {
    every step in steps { @target.fields_for(step.before) == step.after }
  }

  // It gets no label or milestone that isn't the target's.
  claim if result is some(steps) {
    every step in steps {
      step.after.labels.all(label => @target.catalog.labels.values().has(label))
        and if step.after.milestone is some(milestone) {
          @target.catalog.milestones.values().has(milestone)
        }
    }
  }

  // Unless the lead chose for them, an assignee is kept if they have access to the target, and
  // otherwise there's none.
  claim if result is some(steps) {
    every step in steps {
      if step.before.assignee is some(account) and @target.choices.assignees.has(account) {
        step.after.assignee == @target.assignee_for(account)
      } else if step.before.assignee is some(account) and @target.members.has(account) {
        step.after.assignee == step.before.assignee
      } else {
        step.after.assignee is none
      }
    }
  }

  // It takes none of the target's lists past its limit.
  claim if result is not none {
    (@adds.catalog.statuses.is_empty() or @target.catalog.statuses.size <= 100)
      and (@adds.catalog.labels.is_empty() or @target.catalog.labels.size <= 1000)
      and (@adds.catalog.milestones.is_empty() or @target.catalog.milestones.size <= 1000)
  }

  // No subtask leaves without its parent.
  claim if result is some(steps) {
    every issue in @issues {
      if issue.parent_id is some(parent) { steps.any(step => step.issue_id == parent) }
    }
  }

  if not @blockers().is_empty() { return none }

  var steps = List<Step>(), renumbered = 0
  for issue in @issues {
    is_kept = @keeps_number(issue)
    number = if is_kept { issue.key.number } else { first_number + renumbered }
    if not is_kept { renumbered += 1 }
    steps.push(Step {
      issue_id: issue.id,
      from_key: issue.key,
      to_key: Key { project: @to, number },
      before: issue.fields,
      after: @target.fields_for(issue.fields) else panic("a missing kind is a blocker"),
    })
  }

  steps
}
