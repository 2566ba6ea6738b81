// What a move brings to its target, so that its issues can keep what they have.
import json { Json }
import ./catalog { Catalog, Entries, Status }
import ./choices { Matches }
import ./mapping { Target }
import ./plan { Issue }

pub type Sort = statuses | labels | milestones | members
pub Sort is Json

// Each list is in the order that it's added. `catalog` has the source's own rows, and so their ids.
pub data Additions { catalog: Catalog = Catalog {}, members: List<Text> = [] }

pub fn Additions.is_empty(self) -> Bool { self == Additions {} }

// Returns those of each sort that the issues use, that the lead made no choice for, and whose name
// the target lacks.
pub fn needed(sorts: [Sort], issues: [Issue], source: Catalog, target: Target) -> Additions {
  // So what's claimed of each sort below is true of the whole move, and no other sort is added.
  claim if sorts.has(:statuses) {
    result.catalog.statuses == statuses(issues, source.statuses, target)
  } else {
    result.catalog.statuses.is_empty()
  }

  claim if sorts.has(:labels) {
    identical(result.catalog.labels, labels(issues, source.labels, target))
  } else {
    result.catalog.labels.is_empty()
  }

  claim if sorts.has(:milestones) {
    identical(result.catalog.milestones, milestones(issues, source.milestones, target))
  } else {
    result.catalog.milestones.is_empty()
  }

  claim if sorts.has(:members) {
    result.members == members(issues, target)
  } else {
    result.members.is_empty()
  }

  var adds = Additions {}
  if sorts.has(:statuses) {
    adds.catalog.statuses = statuses(issues, source.statuses, target)
  }

  if sorts.has(:labels) { adds.catalog.labels = labels(issues, source.labels, target) }
  if sorts.has(:milestones) {
    adds.catalog.milestones = milestones(issues, source.milestones, target)
  }

  if sorts.has(:members) { adds.members = members(issues, target) }
  adds
}

fn statuses(issues: [Issue], source: [Status], target: Target) -> List<Status> {
  claim every status: Status {
    result.has(status)
      == (source.has(status)
        and issues.any(issue => issue.fields.status == status)
        and not target.choices.statuses.has(status.folded)
        and not target.catalog.statuses.any(own => own.folded == status.folded))
  }

  used = Set.of(issues.map(issue => copy issue.fields.status))
  source.filter(status => {
    used.has(status)
      and not target.choices.statuses.has(status.folded)
      and target.catalog.statuses.all(own => own.folded != status.folded)
  })
}

fn labels(issues: [Issue], source: Entries, target: Target) -> Entries {
  claim every name: Text {
    if issues.any(issue => issue.fields.labels.any(label => label.folded == name))
        and not target.choices.labels.has(name)
        and not target.catalog.labels.has(name) {
      result.get(name) == source.get(name)
    } else {
      not result.has(name)
    }
  }

  var used = Set<Text>()
  for at, issue in issues {
    invariant every name: Text {
      used.has(name)
        == issues[..at].any(done => done.fields.labels.any(label => label.folded == name))
    }

    for label in issue.fields.labels { used.add(label.folded) }
  }

  unmatched(source, used, target.choices.labels, target.catalog.labels)
}

fn milestones(issues: [Issue], source: Entries, target: Target) -> Entries {
  claim every name: Text {
    if issues.any(issue => issue.fields.milestone is some(milestone) and milestone.folded == name)
        and not target.choices.milestones.has(name)
        and not target.catalog.milestones.has(name) {
      result.get(name) == source.get(name)
    } else {
      not result.has(name)
    }
  }

  var used = Set<Text>()
  for at, issue in issues {
    invariant every name: Text {
      used.has(name) == issues[..at].any(
        done => done.fields.milestone is some(milestone) and milestone.folded == name
      )
    }

    if issue.fields.milestone is some(milestone) { used.add(milestone.folded) }
  }

  unmatched(source, used, target.choices.milestones, target.catalog.milestones)
}

fn unmatched(source: Entries, used: Set<Text>, chosen: Matches, own: Entries) -> Entries {
  claim every name: Text {
    if used.has(name) and not chosen.has(name) and not own.has(name) {
      result.get(name) == source.get(name)
    } else {
      not result.has(name)
    }
  }

  source.filter((name, _) => used.has(name) and not chosen.has(name) and not own.has(name))
}

fn members(issues: [Issue], target: Target) -> List<Text> {
  claim every account: Text {
    result.has(account)
      == (issues.any(issue => issue.fields.assignee == account)
        and not target.choices.assignees.has(account)
        and not target.members.has(account))
  }

  var joining = Set<Text>()
  for at, issue in issues {
    invariant every account: Text {
      joining.has(account)
        == (issues[..at].any(done => done.fields.assignee == account)
          and not target.choices.assignees.has(account)
          and not target.members.has(account))
    }

    if issue.fields.assignee is some(account)
        and not target.choices.assignees.has(account)
        and not target.members.has(account) {
      joining.add(account)
    }
  }

  joining.keys().sorted()
}

// Returns the target as it will be, with the additions after its own.
pub fn Additions.added_to(self, was: Target) -> Target {
  claim result.catalog.statuses == was.catalog.statuses + @catalog.statuses
  claim every name: Text {
    result.catalog.labels.get(name) == (@catalog.labels.get(name) else was.catalog.labels.get(name))
      and result.catalog.milestones.get(name)
        == (@catalog.milestones.get(name) else was.catalog.milestones.get(name))
      and result.members.has(name) == (was.members.has(name) or @members.has(name))
  }

  claim identical(result.choices, was.choices)

  var target = copy was
  target.catalog.statuses.extend(@catalog.statuses)
  for name, label in @catalog.labels { target.catalog.labels[name] = label }
  for name, milestone in @catalog.milestones { target.catalog.milestones[name] = milestone }
  target.members.extend(@members)
  target
}
