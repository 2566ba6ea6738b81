// What an issue's status, labels, milestone and assignee become in another project.
import ./catalog { Catalog, Entries, Entry, Status }
import ./choices { Choices, Matches }

// The parts of an issue that belong to its project.
pub data Fields { status: Status, labels: List<Entry>, milestone: Entry?, assignee: Text? }

// The project that issues are moving to, and what the lead says that names are there.
pub data Target { catalog: Catalog, members: Set<Text>, choices: Choices = Choices {} }

// Returns the target's status of the same kind that has the same name, or the one that the lead
// chose, or else its first of that kind. A name alone isn't a match, since "Resolved" may be
// finished in one project and not in another.
pub fn Target.status_for(self, status: Status) -> Status? {
  claim (result is not none) == @catalog.statuses.any(other => other.kind == status.kind)
  claim if result is some(mapped) { mapped.kind == status.kind and @catalog.statuses.has(mapped) }

  // The lead's choice is followed. If there's none, a status keeps its name where it can.
  claim every other in @catalog.statuses {
    if other.kind == status.kind
        and other.folded == (@choices.statuses.get(status.folded) else status.folded) {
      result is some(mapped) and mapped.folded == other.folded
    }
  }

  // With no such match, it's the first of its kind.
  claim if @catalog.statuses.all(other => {
    other.kind != status.kind
      or other.folded != (@choices.statuses.get(status.folded) else status.folded)
  }) {
    result == @catalog.statuses.first_where(other => other.kind == status.kind)
  }

  name = @choices.statuses.get(status.folded) else status.folded
  @catalog.statuses.first_where(other => other.kind == status.kind and other.folded == name)
    else @catalog.first_of_kind(status.kind)
}

// A label or a milestone is dropped if the lead chose that, or made no choice and the target has
// none of its name.
pub fn Target.label_for(self, label: Entry) -> Entry? {
  claim is_match(result, label, @choices.labels, @catalog.labels)

  match_in(@catalog.labels, @choices.labels, label)
}

pub fn Target.milestone_for(self, milestone: Entry) -> Entry? {
  claim is_match(result, milestone, @choices.milestones, @catalog.milestones)

  match_in(@catalog.milestones, @choices.milestones, milestone)
}

fn match_in(offered: Entries, chosen: Matches, entry: Entry) -> Entry? {
  choice = chosen.get(entry.folded) else return offered.get(entry.folded)
  offered.get(try choice)
}

spec fn is_match(mapped: Entry?, entry: Entry, chosen: Matches, offered: Entries) -> Bool {
  match chosen.get(entry.folded) {
    none => mapped == offered.get(entry.folded)
    some(none) => mapped is none
    some(some(name)) => mapped == offered.get(name)
  }
}

// Returns who gets this account's issues.
pub fn Target.assignee_for(self, account: Str) -> Text? {
  // Nobody is given work that they can't see.
  claim if result is some(assignee) { @members.has(assignee) }

  // The lead's choice is followed, once. If there's none, they stay just if they have access.
  claim match @choices.assignees.get(account) {
    none => if @members.has(account) { result == account } else { result is none }
    some(none) => result is none
    some(some(chosen)) => if @members.has(chosen) { result == chosen } else { result is none }
  }

  assignee = if @choices.assignees.get(account) is some(chosen) {
    (try chosen)[..]
  } else {
    account
  }

  if @members.has(assignee) { assignee } else { none }
}

// Returns none if the target has no status of the same kind.
pub fn Target.fields_for(self, before: Fields) -> Fields? {
  claim (result is not none) == @catalog.statuses.any(status => status.kind == before.status.kind)

  // Finished work isn't reopened, and unfinished work isn't closed.
  claim if result is some(after) {
    (after.status.kind is :done | :canceled) == (before.status.kind is :done | :canceled)
  }

  claim if result is some(after) { after.status == @status_for(before.status) }

  // It has each label that one of its own maps to, just once, and no other.
  claim if result is some(after) {
    every label in before.labels {
      if @label_for(label) is some(mapped) { after.labels.has(mapped) }
    }
  }

  claim if result is some(after) {
    every mapped in after.labels {
      before.labels.any(label => @label_for(label) == mapped)
        and after.labels.count(other => other == mapped) == 1
    }
  }

  claim if result is some(after) {
    if before.milestone is some(milestone) {
      after.milestone == @milestone_for(milestone)
    } else {
      after.milestone is none
    }
  }

  // A move can't take an issue over the limit on labels.
  claim if result is some(after) { after.labels.size <= before.labels.size }

  claim if result is some(after) {
    if before.assignee is some(account) {
      after.assignee == @assignee_for(account)
    } else {
      after.assignee is none
    }
  }

  // Several labels may become the same one.
  var labels = List<Entry>()
  for label in before.labels {
    if @label_for(label) is some(mapped) { labels.push_unique(mapped) }
  }

  Fields {
    status: try @status_for(before.status),
    labels,
    milestone: if before.milestone is some(milestone) { @milestone_for(milestone) } else { none },
    assignee: if before.assignee is some(account) { @assignee_for(account) } else { none },
  }
}
