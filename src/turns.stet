// Where a write waits for its turn.
//
// A write that waits for a project's lock holds a database connection, so during a long move a few
// of those could leave none for reads. They wait here instead, before they take one. It's still the
// lock that keeps writes apart (see access/locks.stet), so no rule about the data depends on this.
import error
import json
import settings
import type_parts
import server/db { Tx }
import server/http { Input }
import server/marks
import server/repeats
import server/row_ids { Searchable }
import server/slots
import server/verbs { Outcome }
import ./access { User, Writer }
import ./issue_key { Key }
import ./names { Prefix }

// One has the project's lock, and the next is ready for it.
const writes_per_project = 2

// How many writes may have a connection at once, in all projects together. Main gives this.
pub type Share { max_writes: Int }

pub fn Share.new(connections: Int) -> Share { Share { max_writes: share_for_writes(connections) } }

// The pool keeps two of its connections from all transactions, and a read is usually one too.
fn share_for_writes(connections: Int) -> Int {
  claim result >= 1
  claim if connections >= 4 { result < connections - 2 }

  // The two projects of a move leave a turn for the others.
  claim if connections >= 10 { result > 2 * writes_per_project }

  max((connections - 2) * 2 / 3, 1)
}

// ## Routes that take turns

// Like the library's `change`, but the write first waits for its turn.
//
// It has to wait inside a route that has a time limit of its own. The library runs only a few
// hundred other requests at once, so writes that waited anywhere else would hold up previews.
pub fn change<W: Writer, A: record of Input, O: Searchable + Outcome of db.Recorded>(
  edit router: http.Router<User>,
  route: Route<W, A>,
  handler: pure fn(W, edit Tx, ..A) -> O fails error.Error | json.Error allowing marks.InTx,
  time_limit: http.TimeLimit = 30s,
) {
  from handler

  use = router.use_of_keys<O>(:optional)
  router.with(http.Options { time_limit }, group => group.writes(route.planned, call => {
    key = repeats.key_sent(call, use)
    account = W.account_of(call.by)
    in_turns(account, project_to_lock(account, call.sent()), () => {
      verbs.change_once<http.Router<User>, W, A, O, json.Error>(
        call,
        key,
        use,
        (caller, tx) => handler(caller, edit tx, ..call.inputs<A>()),
      )
    })
  }))
}

// A method and a path, which is checked against the handler's inputs when the program is built.
pub type Route<W: Writer, A> { planned: read http.Planned<http.Writes, W.By> }

pub Route<W: Writer, A: record of Input> is FromLiteral<()> {
  fn plan(pieces: [Str], _known: [type_parts.Nothing?]) -> http.Planned<http.Writes, W.By>
      fails type_parts.Refused {
    http.plan<http.Writes, User, W.By>(
      pieces[0],
      W.checks,
      http.taken_by<A>,
      http.taken_by<W.Given>,
    )
  }

  fn fill(plan: http.Planned<http.Writes, W.By>, .._holes: ()) -> Route<W, A> {
    Route { planned: plan }
  }
}

// ## Waiting

type Write = fn() -> http.Response fails error.Error | json.Error

// Returns none if the caller isn't a member, so that they can't tell that a project is busy.
fn project_to_lock(account: Str, sent: http.Sent) -> Prefix? {
  if sent.opt_param("project") is some(prefix) {
    return access.joined_project(account, try Prefix.of(prefix))
  }

  access.joined_project_with(account, try Key.read(try sent.opt_param("key")))
}

// A write waits for its account's own turns first, so that it holds nothing meanwhile that others
// need. And no account may have all of a project's turns, or all of the share, since a write can go
// on waiting once it has them, as a move does for its target.
fn in_turns(account: Str, project: Prefix?, write: Write) -> http.Response {
  prefix = project else return as_account(account, () => in_share(write))
  in_turn("writes by {account} to {prefix}", writes_per_project - 1, () => {
    as_account(
      account,
      () => in_turn("writes to {prefix}", writes_per_project, () => in_share(write)),
    )
  })
}

fn as_account(account: Str, write: Write) -> http.Response {
  in_turn("writes by {account}", max(settings.Given<Share>.get().max_writes - 1, 1), write)
}

fn in_share(write: Write) -> http.Response {
  in_turn("writes", settings.Given<Share>.get().max_writes, write)
}

// The wait ends with the route's own time limit.
fn in_turn(queue: Str, at_once: Int, write: Write) -> http.Response {
  slots.run_when_free(queue, () => at_once, forever, write)
    else fail error.unavailable("a write waited too long for its turn", code: "busy")
}
