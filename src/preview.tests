import ./catalog { Catalog, Entry, EntryRow, Status }
import ./choices { Choices }
import ./mapping { Fields, Target }

// With so few names, the two projects often share one.
type Word = red | green | blue
data Drawn { status: Word, labels: Set<Word>, milestone: Word?, assignee: Word? }

fn entry(word: Word) -> Entry {
  Frozen.of(EntryRow { id: Int(word), name: word.name, folded: word.name })
}

fn status(word: Word, kind: Kind) -> Status {
  Status { id: Int(word), name: word.name, kind, folded: word.name }
}

fn source_issue(at: Int, drawn: Drawn) -> plan.Issue {
  plan.Issue {
    id: at,
    key: Key { project: "WEB", number: at + 1 },
    parent_id: none,
    fields: Fields {
      status: status(drawn.status, if drawn.status is :red { :done } else { :todo }),
      labels: drawn.labels.keys().map(word => entry(word)),
      milestone: drawn.milestone.map(word => entry(word)),
      assignee: drawn.assignee.map(word => copy word.name),
    },
  }
}

fn shown_match(mappings: [EntryMapping], from: Entry) -> Text? {
  mapping = mappings.first_where(shown => shown.from == from.name) else panic("it isn't shown")
  mapping.to
}

test "each step does what the preview showed" (
  drawn: List<Drawn>,
  in_target: Set<Word>,
  chosen: Word,
  dropped: Word?,
) {
  entries = Map.of(in_target.keys(), word => (copy word.name, entry(word)))
  renames: Map<Text, Text> = Map.of_pairs([(copy "green", copy chosen.name)])
  var matches = choices.Matches()
  matches["green"] = chosen.name
  if dropped is some(word) { matches[word.name] = none }
  move = Plan {
    from: "WEB",
    to: "APP",
    issues: List.filled_by(drawn.size, at => source_issue(at, drawn[at])),
    target: Target {
      catalog: Catalog {
        statuses: [status(:red, :todo), status(:green, :todo), status(:blue, :done)],
        labels: entries,
        milestones: entries,
      },
      members: Set.of(entries.keys()),
      choices: Choices { statuses: renames, labels: matches, assignees: matches },
    },
  }

  shown = of(move)
  if drawn.is_empty() {
    expect shown.blockers == [:nothing_to_move] and move.steps(1) is none
    return
  }

  steps = move.steps(1) else panic("the target has both kinds")
  expect steps.map(step => copy step.from_key) == shown.issues
  for step in steps {
    (before, after) = (step.before, step.after)
    expect shown.statuses.any(row => row.from == before.status.name and row.to == after.status.name)
    expect Set.of(after.labels.map(label => copy label.name))
      == Set.of(before.labels.filter_map(label => shown_match(shown.labels, label)))
    expect after.milestone?.name
      == if before.milestone is some(milestone) {
        shown_match(shown.milestones, milestone)
      } else {
        none
      }

    lacks_access = shown.assignees_without_access.any(row => row.issues.has(step.from_key))
    if shown.reassigned.first_where(row => row.issues.has(step.from_key)) is some(handed) {
      expect before.assignee == handed.from and after.assignee == handed.to and not lacks_access
    } else {
      expect (after.assignee != before.assignee) == lacks_access
    }
  }
}

// ## Digests

type Extra = left_behind | reassigned | adds | numbers_kept

// The digest of one preview, in which just these of the lists that may be left out aren't empty.
fn digest_with(extras: [Extra]) -> Text {
  (first, second) = (Key { project: "WEB", number: 1 }, Key { project: "WEB", number: 2 })
  var shown = Preview {
    from: "WEB",
    to: "APP",
    issues: [first],
    statuses: [StatusMapping { from: `"Né"`, to: none, kind: :done, issues: 1 }],
    labels: [EntryMapping { from: "bug", to: "Bug", issues: 1 }],
    milestones: [],
    assignees_without_access: [Unassigned { account: "cy", issues: [first] }],
    blockers: [:no_status_of_kind(plan.MissingKind { kind: :done })],
    left_behind: [],
    reassigned: [],
    adds: Adds {},
    numbers_kept: [],
  }

  for extra in extras {
    match extra {
      :left_behind => shown.left_behind.push(second)
      :reassigned => shown.reassigned.push(Reassigned { from: "bo", to: none, issues: [first] })
      :adds => shown.adds.members.push("bo")
      :numbers_kept => shown.numbers_kept.push(first)
    }
  }

  shown.digest()
}

// A lead may still hold any of these, so they can never change.
test digest_with {
  []                     => "4f718b8ef89bc351b992771f53dda066fed38ec0dd70523d72da5a7cec044d1a"
  [:left_behind]         => "1e7d81ab6c691ee9788f2ea4db0859dc9ed44874603ef6decd8751fa4d1bb0a4"
  [:reassigned]          => "fcc0e6d33d4cd481a8b6161817eb7e770a57616cf8b40d08ba595303771edeaf"
  [:adds]                => "9920bc13a7ea3894be1c16255a5a3b337fd47e3fbb148e2f2f29702df19f5496"
  [:numbers_kept]        => "4b26e5be78e66bfd5b78b85529e5fed92064cc5ee8857720009adc1ff033047a"
  [:adds, :numbers_kept] => "7707284b845489ca3bcc727d002eea6542d0f6dbeb7e943b9977da3a97144c1a"
}
