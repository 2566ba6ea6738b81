// Writes a move that's been worked out: its additions, its issues, their new keys and their
// history.
import sql { Row }
import server/db { Tx }
import ./access { Editor, Lead }
import ./additions { Additions }
import ./catalog_store { CopiedIds }
import ./history
import ./plan { Step }
import ./projects

data IssueLabel is Row { project: Text, issue_id: Int, label_id: Int }

pub fn save(edit tx: Tx, lead: Lead, target: Editor, adds: Additions, steps: [Step]) {
  // The steps know each addition by the source's id, and everything else by the target's.
  copied = bring(edit tx, target, adds)

  source = lead.editor()
  ids = steps.map(step => step.issue_id)
  tx.execute("delete from {source.issue_labels()} where issue_id = any({ids})")

  var labels = List<IssueLabel>()
  for step in steps {
    after = step.after
    status_id = copied.statuses.get(after.status.id) else after.status.id
    milestone_id =
      after.milestone.map(milestone => copied.milestones.get(milestone.id) else milestone.id)
    tx.must_change("""
      update {source.issues()}
      set project = {step.to_key.project}, number = {step.to_key.number},
        status_id = {status_id}, milestone_id = {milestone_id}, assignee = {after.assignee}
      where id = {step.issue_id}
      """)
    for label in after.labels {
      labels.push(IssueLabel {
        project: step.to_key.project,
        issue_id: step.issue_id,
        label_id: copied.labels.get(label.id) else label.id,
      })
    }
  }

  _ = tx.insert_all(target.issue_labels(), labels)
  target.record_keys(edit tx, ids)
  history.record(edit tx, lead, steps)
}

fn bring(edit tx: Tx, target: Editor, adds: Additions) -> CopiedIds {
  // It hands over just these additions, for the target, and only if the caller leads it.
  claim before catalog_store.add_copies(by, _, added) {
    by.member == target.member and by.member.role is :lead and identical(added, adds.catalog)
  }

  claim before projects.add_plain_members(by, _, added) {
    by.member == target.member and by.member.role is :lead and added == adds.members
  }

  claim if succeeds and not adds.is_empty() {
    (catalog_store.add_copies returned _) and (projects.add_plain_members returned _)
  }

  if adds.is_empty() { return CopiedIds {} }

  lead = target.as_lead()
  projects.add_plain_members(lead, edit tx, adds.members)
  catalog_store.add_copies(lead, edit tx, adds.catalog)
}
