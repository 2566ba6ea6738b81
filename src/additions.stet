// What a move brings to its target, so that its issues can keep what they have.
import json { Json }
import ./catalog { Catalog, Entries, Status }
import ./mapping { Target }
import ./plan { Issue }

pub type Sort = statuses | labels | milestones | members
pub Sort is Json

// Each list is in the order that it's added. `catalog` has the source's own rows, and so their ids.
pub data Additions { catalog: Catalog = Catalog {}, members: List<Text> = [] }

pub fn Additions.is_empty(self) -> Bool { self == Additions {} }

// Returns those of each sort that the issues use, that the lead made no choice for, and whose name
// the target lacks.
pub fn needed(sorts: [Sort], issues: [Issue], source: Catalog, target: Target) -> Additions {
  var adds = Additions {}
  if sorts.has(:statuses) {
    adds.catalog.statuses = statuses(issues, source.statuses, target)
  }

  if sorts.has(:labels) { adds.catalog.labels = labels(issues, source.labels, target) }
  if sorts.has(:milestones) {
    adds.catalog.milestones = milestones(issues, source.milestones, target)
  }

  if sorts.has(:members) { adds.members = members(issues, target) }
  adds
}

fn statuses(issues: [Issue], source: [Status], target: Target) -> List<Status> {
  used = Set.of(issues.map(issue => copy issue.fields.status))
  source.filter(status => {
    used.has(status)
      and not target.choices.statuses.has(status.folded)
      and target.catalog.statuses.all(own => own.folded != status.folded)
  })
}

fn labels(issues: [Issue], source: Entries, target: Target) -> Entries {
  var used = Set<Text>()
  for issue in issues {
    for label in issue.fields.labels { used.add(label.folded) }
  }

  source.filter((name, _) => {
    used.has(name) and not target.choices.labels.has(name) and not target.catalog.labels.has(name)
  })
}

fn milestones(issues: [Issue], source: Entries, target: Target) -> Entries {
  var used = Set<Text>()
  for issue in issues {
    if issue.fields.milestone is some(milestone) { used.add(milestone.folded) }
  }

  source.filter((name, _) => {
    used.has(name)
      and not target.choices.milestones.has(name)
      and not target.catalog.milestones.has(name)
  })
}

fn members(issues: [Issue], target: Target) -> List<Text> {
  var joining = Set<Text>()
  for issue in issues {
    if issue.fields.assignee is some(account)
        and not target.choices.assignees.has(account)
        and not target.members.has(account) {
      joining.add(account)
    }
  }

  joining.keys().sorted()
}

// Returns the target as it will be, with the additions after its own.
pub fn Additions.added_to(self, take target: Target) -> Target {
  target.catalog.statuses.extend(@catalog.statuses)
  for name, label in @catalog.labels { target.catalog.labels[name] = label }
  for name, milestone in @catalog.milestones { target.catalog.milestones[name] = milestone }
  target.members.extend(@members)
  target
}
