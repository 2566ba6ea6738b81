// A lead's own matches for a move, such as that "Review" is called "QA" in the target.
import error
import ./catalog { Catalog, Entries, entry_named }

// From a name in the source to one in the target.
pub type Renames = Map<Text, Text>

// The names here are folded.
pub data Choices { statuses: Renames = Map(), labels: Renames = Map(), milestones: Renames = Map() }

// Returns the folded name to look for in the target.
pub fn sought(renames: Renames, folded: Str) -> Str { renames.get(folded) else folded }

// Fails with 400 if a name is unknown, or if a status would change its kind.
pub fn of_statuses(asked: Renames, source: Catalog, target: Catalog) -> Renames {
  var renames = Renames()
  for from_name, to_name in asked {
    from = error.check_field(
      "statuses",
      source.status_named(from_name),
      "has a name that the source lacks",
    )
    to = error.check_field(
      "statuses",
      target.status_named(to_name),
      "has a name that the target lacks",
    )
    if from.kind != to.kind {
      fail error.with_field(error.bad_request("can't map {from.kind} to {to.kind}"), "statuses")
    }

    renames[from.folded] = to.folded
  }

  renames
}

// Fails with 400 if a name is unknown.
pub fn of_entries(field: Str, asked: Renames, source: Entries, target: Entries) -> Renames {
  var renames = Renames()
  for from_name, to_name in asked {
    from =
      error.check_field(field, entry_named(source, from_name), "has a name that the source lacks")
    to = error.check_field(field, entry_named(target, to_name), "has a name that the target lacks")
    renames[from.folded] = to.folded
  }

  renames
}
