import ./catalog { Catalog, Entry, EntryRow, Status }
import ./choices { Choices }
import ./mapping { Fields, Target }

// With so few names, the two projects often share one.
type Word = red | green | blue
data Drawn { status: Word, labels: Set<Word>, milestone: Word?, assignee: Word? }

fn entry(word: Word) -> Entry {
  Frozen.of(EntryRow { id: Int(word), name: word.name, folded: word.name })
}

fn status(word: Word, kind: Kind) -> Status {
  Status { id: Int(word), name: word.name, kind, folded: word.name }
}

fn source_issue(at: Int, drawn: Drawn) -> plan.Issue {
  plan.Issue {
    id: at,
    key: Key { project: "WEB", number: at + 1 },
    parent_id: none,
    fields: Fields {
      status: status(drawn.status, if drawn.status is :red { :done } else { :todo }),
      labels: drawn.labels.keys().map(word => entry(word)),
      milestone: drawn.milestone.map(word => entry(word)),
      assignee: drawn.assignee.map(word => copy word.name),
    },
  }
}

fn shown_match(mappings: [EntryMapping], from: Entry) -> Text? {
  mapping = mappings.first_where(shown => shown.from == from.name) else panic("it isn't shown")
  mapping.to
}

test "each step does what the preview showed" (
  drawn: List<Drawn>,
  in_target: Set<Word>,
  chosen: Word,
  dropped: Word?,
) {
  entries = Map.of(in_target.keys(), word => (copy word.name, entry(word)))
  renames: Map<Text, Text> = Map.of_pairs([(copy "green", copy chosen.name)])
  var matches = choices.Matches()
  matches["green"] = chosen.name
  if dropped is some(word) { matches[word.name] = none }
  move = Plan {
    from: "WEB",
    to: "APP",
    issues: List.filled_by(drawn.size, at => source_issue(at, drawn[at])),
    target: Target {
      catalog: Catalog {
        statuses: [status(:red, :todo), status(:green, :todo), status(:blue, :done)],
        labels: entries,
        milestones: entries,
      },
      members: Set.of(entries.keys()),
      choices: Choices { statuses: renames, labels: matches, assignees: matches },
    },
  }

  shown = of(move)
  if drawn.is_empty() {
    expect shown.blockers == [:nothing_to_move] and move.steps(1) is none
    return
  }

  steps = move.steps(1) else panic("the target has both kinds")
  expect steps.map(step => copy step.from_key) == shown.issues
  for step in steps {
    (before, after) = (step.before, step.after)
    expect shown.statuses.any(row => row.from == before.status.name and row.to == after.status.name)
    expect Set.of(after.labels.map(label => copy label.name))
      == Set.of(before.labels.filter_map(label => shown_match(shown.labels, label)))
    expect after.milestone?.name
      == if before.milestone is some(milestone) {
        shown_match(shown.milestones, milestone)
      } else {
        none
      }

    lacks_access = shown.assignees_without_access.any(row => row.issues.has(step.from_key))
    if shown.reassigned.first_where(row => row.issues.has(step.from_key)) is some(handed) {
      expect before.assignee == handed.from and after.assignee == handed.to and not lacks_access
    } else {
      expect (after.assignee != before.assignee) == lacks_access
    }
  }
}
