// A lead's own matches for a move, such as that "Review" is called "QA" in the target.
import error
import ./catalog { Catalog, Entries, entry_named }

// From a name in the source to one in the target.
pub type Renames = Map<Text, Text>

// The same, where none means that the name is dropped.
pub type Matches = Map<Text, Text?>

// The names here are folded, except for accounts', which have only one spelling.
pub data Choices {
  statuses: Renames = Map(),
  labels: Matches = Map(),
  milestones: Matches = Map(),
  assignees: Matches = Map(),
}

// Fails with 400 if a name is unknown or is given two matches, or if a status would change its
// kind.
pub fn of_statuses(asked: Renames, source: Catalog, target: Catalog) -> Renames {
  // Every choice is kept, and names two statuses of one kind.
  claim if succeeds {
    every from_name, to_name in asked {
      source.status_named(from_name) is some(from)
        and target.status_named(to_name) is some(to)
        and from.kind == to.kind
        and result.get(from.folded) == to.folded
    }
  }

  // None is made up.
  claim if succeeds {
    every folded, _ in result {
      any name, _ in asked { source.status_named(name)?.folded == folded }
    }
  }

  var renames = Renames()
  for from_name, to_name in asked {
    from = error.check_field(
      "statuses",
      source.status_named(from_name),
      "has a name that the source lacks",
    )
    to = error.check_field(
      "statuses",
      target.status_named(to_name),
      "has a name that the target lacks",
    )
    if from.kind != to.kind {
      fail error.with_field(error.bad_request("can't map {from.kind} to {to.kind}"), "statuses")
    }

    add_choice("statuses", edit renames, from.folded, to.folded)
  }

  renames
}

// Fails with 400 if a name is unknown or is given two matches.
pub fn of_entries(field: Str, asked: Matches, source: Entries, target: Entries) -> Matches {
  claim if succeeds {
    every from_name, to_name in asked {
      entry_named(source, from_name) is some(from)
        and result.get(from.folded) is some(chosen)
        and if to_name is some(name) {
          entry_named(target, name) is some(to) and chosen == to.folded
        } else {
          chosen is none
        }
    }
  }

  claim if succeeds {
    every folded, _ in result {
      any name, _ in asked { entry_named(source, name)?.folded == folded }
    }
  }

  var matches = Matches()
  for from_name, to_name in asked {
    from =
      error.check_field(field, entry_named(source, from_name), "has a name that the source lacks")
    to = to_name.map(name => {
      error.check_field(field, entry_named(target, name), "has a name that the target lacks")
    })

    add_choice(field, edit matches, from.folded, to?.folded)
  }

  matches
}

// Fails with 400 unless each choice is from a member of the source, to one of the target or nobody.
pub fn of_assignees(asked: Matches, source: Set<Text>, target: Set<Text>) -> Matches {
  claim succeeds == every from, to in asked {
    source.has(from) and if to is some(account) { target.has(account) }
  }

  claim if succeeds { result == asked }

  for from, to in asked {
    if not source.has(from) {
      fail error.with_field(error.bad_request("has a member that the source lacks"), "assignees")
    }

    if to is some(account) and not target.has(account) {
      fail error.with_field(error.bad_request("has a member that the target lacks"), "assignees")
    }
  }

  asked
}

// "Bug" and "bug" are different fields in JSON, but the same name here.
fn add_choice<T: Equal>(field: Str, edit chosen: Map<Text, T>, from: Str, take to: T) {
  if chosen.get(from) is some(earlier) and earlier != to {
    fail error.with_field(error.bad_request("has two matches for one name"), field)
  }

  chosen[from] = to
}
