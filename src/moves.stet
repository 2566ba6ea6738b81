// A lead previews a move, and then commits it.
import error
import format
import json { Json }
import sql { Row }
import server/db { Tx }
import server/http
import server/row_ids { Id }
import server/verbs { Verbs }
import ./access { Editor, Issues, Lead, Member, Mover, User }
import ./additions { Additions, Sort }
import ./as_brought
import ./as_numbered
import ./as_previewed
import ./catalog { Catalog, Entries, Entry }
import ./catalogs { CopiedIds }
import ./choices { Choices, Matches, Renames }
import ./history
import ./issue_key { Key }
import ./mapping { Fields, Target }
import ./names { Prefix }
import ./plan { Plan, Step }
import ./preview { Preview }
import ./projects
import ./selection { KeyList, Selection }
import ./turns

pub fn add_routes(edit router: http.Router<User>) {
  // This is for the largest move, which slow/largest_move.py makes.
  router.with(http.Options { cpu: 2s }, group => {
    group.query("POST /projects/:project/moves/preview", show_preview)
    turns.change(edit group, "POST /projects/:project/moves", commit, time_limit: 2m)
  })
}

data Wanted is Json {
  to: Prefix,
  issues: KeyList? = none,
  select: Selection? = none,
  statuses: Renames = Map(),
  labels: Matches = Map(),
  milestones: Matches = Map(),
  assignees: Matches = Map(),
  bring: List<Sort> = [],
  keep_numbers: Bool = false,
}

data Previewed is Json { preview: format.Flat<Preview>, digest: Text }

fn show_preview(mover: Mover, edit tx: Tx, wanted: Wanted) -> Previewed {
  target = joined(access.find_member(edit tx, mover.member.account, wanted.to))
  shown = preview.of(load_plan(edit tx, mover.member, target, wanted))
  Previewed { digest: shown.digest(), preview: format.Flat(shown) }
}

data Agreed is Json { wanted: format.Flat<Wanted>, digest: Text }
data Moved is Json { id: Id<Issues>, from_key: Key, to_key: Key }
data Committed is Json { issues: List<Moved> }

// The move is worked out afresh, in the transaction that makes it.
fn commit(mover: Mover, edit tx: Tx, agreed: Agreed) -> Committed {
  // All that's saved is the additions and the steps of a plan whose preview has the digest that the
  // lead quoted.
  claim before save(_, _, _, added, saved) {
    any Plan.steps(planned, _) returned made {
      made == saved
        and identical(planned.adds, added)
        and preview.of(planned).digest() == agreed.digest
    }
  }

  // That plan is the one that it read, and it's numbered from as many numbers as it took for it,
  // which come after all that it keeps.
  claim before Plan.steps(planned, first) {
    (any load_plan(_, _, _, _) returned loaded { loaded == planned })
      and any Editor.take_numbers(_, _, count, after) returned taken {
        count == planned.renumbered_count() and after == planned.highest_kept() and taken == first
      }
  }

  // It reads the plan only once it holds the locks, and answers only once it has saved.
  claim before load_plan(_, _, _, _) { Mover.lock_with returned _ }
  claim if succeeds { save returned _ }

  wanted = agreed.wanted.value
  (lead, found) = mover.lock_with(edit tx, wanted.to)
  target = joined(found)
  move = load_plan(edit tx, lead.member, target.member, wanted)
  if preview.of(move).digest() != agreed.digest {
    fail error.conflict("The move is no longer as it was previewed.", code: "stale_preview")
  }

  first_number = target.take_numbers(edit tx, move.renumbered_count(), after: move.highest_kept())
  steps = move.steps(first_number)
    else fail error.conflict("The preview lists what blocks this move.", code: "blocked")
  save(edit tx, lead, target, move.adds, steps)
  Committed {
    issues: steps.map(step => Moved {
      id: Id<Issues>(step.issue_id),
      from_key: step.from_key,
      to_key: step.to_key,
    }),
  }
}

data IssueLabel is Row { project: Text, issue_id: Int, label_id: Int }

fn save(edit tx: Tx, lead: Lead, target: Editor, adds: Additions, steps: [Step]) {
  // The steps know each addition by the source's id, and everything else by the target's.
  copied = bring(edit tx, target, adds)

  source = lead.editor()
  ids = steps.map(step => step.issue_id)
  tx.execute("delete from {source.issue_labels()} where issue_id = any({ids})")

  var labels = List<IssueLabel>()
  for step in steps {
    after = step.after
    status_id = copied.statuses.get(after.status.id) else after.status.id
    milestone_id =
      after.milestone.map(milestone => copied.milestones.get(milestone.id) else milestone.id)
    tx.must_change("""
      update {source.issues()}
      set project = {step.to_key.project}, number = {step.to_key.number},
        status_id = {status_id}, milestone_id = {milestone_id}, assignee = {after.assignee}
      where id = {step.issue_id}
      """)
    for label in after.labels {
      labels.push(IssueLabel {
        project: step.to_key.project,
        issue_id: step.issue_id,
        label_id: copied.labels.get(label.id) else label.id,
      })
    }
  }

  _ = tx.insert_all(target.issue_labels(), labels)
  target.record_keys(edit tx, ids)
  history.record(edit tx, lead, steps)
}

fn bring(edit tx: Tx, target: Editor, adds: Additions) -> CopiedIds {
  // It hands over just these additions, for the target, and only if the caller leads it.
  claim before catalogs.add_copies(by, _, added) {
    by.member == target.member and by.member.role is :lead and identical(added, adds.catalog)
  }

  claim before projects.add_plain_members(by, _, added) {
    by.member == target.member and by.member.role is :lead and added == adds.members
  }

  claim if succeeds and not adds.is_empty() {
    (catalogs.add_copies returned _) and (projects.add_plain_members returned _)
  }

  if adds.is_empty() { return CopiedIds {} }

  lead = target.as_lead()
  projects.add_plain_members(lead, edit tx, adds.members)
  catalogs.add_copies(lead, edit tx, adds.catalog)
}

// ## Reading what would move

// Issues can only be moved to where the lead could have filed them.
fn joined<T>(take target: T?) -> T {
  error.check_field("to", target, "isn't one of your projects")
}

data Stored is Row {
  id: Int,
  number: issue_key.Number,
  parent_id: Int?,
  status_id: Int,
  label_ids: List<Int>,
  milestone_id: Int?,
  assignee: Text?,
}

fn load_plan(edit tx: Tx, source: Member, target: Member, wanted: Wanted) -> Plan {
  if target.project == source.project {
    fail error.with_field(error.bad_request("is the project that they're in"), "to")
  }

  if not wanted.bring.is_empty() { access.check_is_lead(target) }

  offered = catalogs.load(edit tx, source)
  statuses = Map.of(offered.statuses, status => (status.id, copy status))
  (labels, milestones) = (by_id(offered.labels), by_id(offered.milestones))
  found = selection.find(edit tx, source, offered, wanted.issues, wanted.select)
  issues = load_issues(edit tx, source, found.moving).map(stored => plan.Issue {
    id: stored.id,
    key: Key { project: source.project, number: stored.number },
    parent_id: stored.parent_id,
    fields: Fields {
      status: linked(statuses, stored.status_id),
      labels: stored.label_ids.map(id => linked(labels, id)),
      milestone: stored.milestone_id.map(id => linked(milestones, id)),
      assignee: stored.assignee,
    },
  })

  as_it_is = load_target(edit tx, source, target, offered, wanted)
  adds = additions.needed(wanted.bring, issues, offered, as_it_is)
  given_out = if wanted.keep_numbers {
    target.given_out_among(edit tx, issues.map(issue => issue.key.number))
  } else {
    Set<Int>()
  }

  Plan {
    from: source.project,
    to: target.project,
    issues,
    left_behind: found.left_behind,
    target: adds.added_to(as_it_is),
    adds,
    keep_numbers: wanted.keep_numbers,
    given_out,
  }
}

// `from` is the source's catalog.
fn load_target(
  edit tx: Tx,
  source: Member,
  target: Member,
  from: Catalog,
  wanted: Wanted,
) -> Target {
  to = catalogs.load(edit tx, target)
  members = Set.of(tx.all<Text>("select account from {target.members()}"))
  named = source.members_among(edit tx, wanted.assignees.keys())
  Target {
    choices: Choices {
      statuses: choices.of_statuses(wanted.statuses, from, to),
      labels: choices.of_entries("labels", wanted.labels, from.labels, to.labels),
      milestones: choices.of_entries(
        "milestones",
        wanted.milestones,
        from.milestones,
        to.milestones,
      ),
      assignees: choices.of_assignees(wanted.assignees, named, members),
    },
    catalog: to,
    members,
  }
}

fn by_id(entries: Entries) -> Map<Int, Entry> {
  Map.of(entries.values(), entry => (entry.id, copy entry))
}

fn linked<T: Copy>(rows: Map<Int, T>, id: Int) -> T {
  copy rows.get(id) else panic("foreign keys keep what an issue uses in its project")
}

fn load_issues(edit tx: Tx, source: Member, moving: [Int]) -> List<Stored> {
  tx.all<Stored>("""
    select issue.id, issue.number, issue.parent_id, issue.status_id, issue.milestone_id,
      issue.assignee,
      array(select issue_label.label_id from {source.issue_labels()}
        where issue_label.issue_id = issue.id order by issue_label.label_id) as label_ids
    from {source.issues()}
    where issue.id = any({moving})
    order by issue.number
    """)
}
