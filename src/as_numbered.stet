// The proof that a move gives no key to a second issue, and leaves none for a later issue to run
// into. It says nothing of which issues keep their numbers. Nothing here runs.
import ./issue_key { Number }
import ./plan { Plan }

// `used` has every number that the target has given out, and its numbering has got to
// `last_number`. The requirements say what moves.commit gets from the database.
pub proof fn gives_no_key_twice(
  move: Plan,
  used: Set<Int>,
  last_number: Int,
  first_number: Number,
) {
  require every number in used { number <= last_number }
  require every issue in move.issues {
    if move.keep_numbers and used.has(issue.key.number) { move.given_out.has(issue.key.number) }
  }

  require every at, issue in move.issues {
    every earlier in move.issues[..at] { earlier.key.number != issue.key.number }
  }

  require first_number > last_number, first_number > move.highest_kept()

  claim if move.steps(first_number) is some(steps) {
    every step in steps { not used.has(step.to_key.number) }
  }

  claim if move.steps(first_number) is some(steps) {
    every at in 0..steps.size {
      every earlier in 0..at { steps[earlier].to_key.number != steps[at].to_key.number }
    }
  }

  // The target's numbering goes on from this.
  claim if move.steps(first_number) is some(steps) {
    every step in steps { step.to_key.number < first_number + move.renumbered_count() }
  }
}
