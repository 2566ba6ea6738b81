// Turns what a lead asks for into a plan, by reading the issues and both projects. It saves
// nothing.
import error
import json { Json }
import sql { Row }
import server/db { Tx }
import ./access { Member }
import ./additions { Sort }
import ./catalog { Catalog, Entries, Entry }
import ./catalog_store
import ./choices { Choices, Matches, Renames }
import ./issue_key { Key }
import ./mapping { Fields, Target }
import ./names { Prefix }
import ./plan { Plan }
import ./selection { KeyList, Selection }

pub data Wanted is Json {
  to: Prefix,
  issues: KeyList? = none,
  select: Selection? = none,
  statuses: Renames = Map(),
  labels: Matches = Map(),
  milestones: Matches = Map(),
  assignees: Matches = Map(),
  bring: List<Sort> = [],
  keep_numbers: Bool = false,
}

pub fn load_plan(edit tx: Tx, source: Member, target: Member, wanted: Wanted) -> Plan {
  if target.project == source.project {
    fail error.with_field(error.bad_request("is the project that they're in"), "to")
  }

  if not wanted.bring.is_empty() { access.check_is_lead(target) }

  offered = catalog_store.load(edit tx, source)
  statuses = Map.of(offered.statuses, status => (status.id, copy status))
  (labels, milestones) = (by_id(offered.labels), by_id(offered.milestones))
  found = selection.find(edit tx, source, offered, wanted.issues, wanted.select)
  issues = load_issues(edit tx, source, found.moving).map(stored => plan.Issue {
    id: stored.id,
    key: Key { project: source.project, number: stored.number },
    parent_id: stored.parent_id,
    fields: Fields {
      status: linked(statuses, stored.status_id),
      labels: stored.label_ids.map(id => linked(labels, id)),
      milestone: stored.milestone_id.map(id => linked(milestones, id)),
      assignee: stored.assignee,
    },
  })

  as_it_is = load_target(edit tx, source, target, offered, wanted)
  adds = additions.needed(wanted.bring, issues, offered, as_it_is)
  given_out = if wanted.keep_numbers {
    target.given_out_among(edit tx, issues.map(issue => issue.key.number))
  } else {
    Set<Int>()
  }

  Plan {
    from: source.project,
    to: target.project,
    issues,
    left_behind: found.left_behind,
    target: adds.added_to(as_it_is),
    adds,
    keep_numbers: wanted.keep_numbers,
    given_out,
  }
}

// `from` is the source's catalog.
fn load_target(
  edit tx: Tx,
  source: Member,
  target: Member,
  from: Catalog,
  wanted: Wanted,
) -> Target {
  to = catalog_store.load(edit tx, target)
  members = Set.of(tx.all<Text>("select account from {target.members()}"))
  named = source.members_among(edit tx, wanted.assignees.keys())
  Target {
    choices: Choices {
      statuses: choices.of_statuses(wanted.statuses, from, to),
      labels: choices.of_entries("labels", wanted.labels, from.labels, to.labels),
      milestones: choices.of_entries(
        "milestones",
        wanted.milestones,
        from.milestones,
        to.milestones,
      ),
      assignees: choices.of_assignees(wanted.assignees, named, members),
    },
    catalog: to,
    members,
  }
}

fn by_id(entries: Entries) -> Map<Int, Entry> {
  Map.of(entries.values(), entry => (entry.id, copy entry))
}

fn linked<T: Copy>(rows: Map<Int, T>, id: Int) -> T {
  copy rows.get(id) else panic("foreign keys keep what an issue uses in its project")
}

data Stored is Row {
  id: Int,
  number: issue_key.Number,
  parent_id: Int?,
  status_id: Int,
  label_ids: List<Int>,
  milestone_id: Int?,
  assignee: Text?,
}

fn load_issues(edit tx: Tx, source: Member, moving: [Int]) -> List<Stored> {
  tx.all<Stored>("""
    select issue.id, issue.number, issue.parent_id, issue.status_id, issue.milestone_id,
      issue.assignee,
      array(select issue_label.label_id from {source.issue_labels()}
        where issue_label.issue_id = issue.id order by issue_label.label_id) as label_ids
    from {source.issues()}
    where issue.id = any({moving})
    order by issue.number
    """)
}
