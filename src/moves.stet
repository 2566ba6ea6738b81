// A lead previews a move, and then commits it. move_reading.stet reads its plan from the database,
// and move_saving.stet writes the result.
import error
import format
import json { Json }
import server/db { Tx }
import server/http
import server/row_ids { Id }
import server/verbs { Verbs }
import ./access { Editor, Issues, Mover, User }
import ./as_brought
import ./as_numbered
import ./as_previewed
import ./issue_key { Key }
import ./move_reading { Wanted, load_plan }
import ./move_saving { save }
import ./plan { Plan }
import ./preview { Preview }
import ./turns

pub fn add_routes(edit router: http.Router<User>) {
  // This is for the largest move, which slow/largest_move.py makes.
  router.with(http.Options { cpu: 2s }, group => {
    group.query("POST /projects/:project/moves/preview", show_preview)
    turns.change(edit group, "POST /projects/:project/moves", commit, time_limit: 2m)
  })
}

data Previewed is Json { preview: format.Flat<Preview>, digest: Text }

fn show_preview(mover: Mover, edit tx: Tx, wanted: Wanted) -> Previewed {
  target = joined(access.find_member(edit tx, mover.member.account, wanted.to))
  shown = preview.of(load_plan(edit tx, mover.member, target, wanted))
  Previewed { digest: shown.digest(), preview: format.Flat(shown) }
}

data Agreed is Json { wanted: format.Flat<Wanted>, digest: Text }
data Moved is Json { id: Id<Issues>, from_key: Key, to_key: Key }
data Committed is Json { issues: List<Moved> }

// The move is worked out afresh, in the transaction that makes it.
fn commit(mover: Mover, edit tx: Tx, agreed: Agreed) -> Committed {
  // All that's saved is the additions and the steps of a plan whose preview has the digest that the
  // lead quoted.
  claim before save(_, _, _, added, saved) {
    any Plan.steps(planned, _) returned made {
      made == saved
        and identical(planned.adds, added)
        and preview.of(planned).digest() == agreed.digest
    }
  }

  // That plan is the one that it read, and it's numbered from as many numbers as it took for it,
  // which come after all that it keeps.
  claim before Plan.steps(planned, first) {
    (any load_plan(_, _, _, _) returned loaded { loaded == planned })
      and any Editor.take_numbers(_, _, count, after) returned taken {
        count == planned.renumbered_count() and after == planned.highest_kept() and taken == first
      }
  }

  // It reads the plan only once it holds the locks, and answers only once it has saved.
  claim before load_plan(_, _, _, _) { Mover.lock_with returned _ }
  claim if succeeds { save returned _ }

  wanted = agreed.wanted.value
  (lead, found) = mover.lock_with(edit tx, wanted.to)
  target = joined(found)
  move = load_plan(edit tx, lead.member, target.member, wanted)
  if preview.of(move).digest() != agreed.digest {
    fail error.conflict("The move is no longer as it was previewed.", code: "stale_preview")
  }

  first_number = target.take_numbers(edit tx, move.renumbered_count(), after: move.highest_kept())
  steps = move.steps(first_number)
    else fail error.conflict("The preview lists what blocks this move.", code: "blocked")
  save(edit tx, lead, target, move.adds, steps)
  Committed {
    issues: steps.map(step => Moved {
      id: Id<Issues>(step.issue_id),
      from_key: step.from_key,
      to_key: step.to_key,
    }),
  }
}

// Issues can only be moved to where the lead could have filed them.
fn joined<T>(take target: T?) -> T {
  error.check_field("to", target, "isn't one of your projects")
}
