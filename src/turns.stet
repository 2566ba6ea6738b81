// Where a write waits for its turn.
//
// A write that waits for a project's lock holds a database connection, so during a long move a few
// of those could leave none for reads. They wait here instead, before they take one. It's still the
// lock that keeps writes apart (see access.stet), so no rule about the data depends on this.
import error
import server/http
import server/slots
import ./access { User }
import ./issue_key { Key }
import ./names { Prefix }

// One has the project's lock, and the next is ready for it.
const writes_per_project = 2

// For each route that a member writes by. The library runs only so many requests at once, but has a
// separate count for routes with their own time limit, so they can't crowd out reads there either.
pub const may_wait = http.Options { time_limit: 30s }

// `max_writes` is how many may have a connection at once, in all projects together.
pub type WritesQueue { max_writes: Int, max_body: Size }

pub fn WritesQueue.new(connections: Int, max_body: Size) -> WritesQueue {
  WritesQueue { max_writes: share_for_writes(connections), max_body }
}

// The pool keeps two of its connections from all transactions, and a read is usually one too.
fn share_for_writes(connections: Int) -> Int {
  claim result >= 1
  claim if connections >= 4 { result < connections - 2 }

  // The two projects of a move leave a turn for the others.
  claim if connections >= 10 { result > 2 * writes_per_project }

  max((connections - 2) * 2 / 3, 1)
}

type Write = fn() -> http.Response fails error.Error

pub WritesQueue is http.Order<User> {
  fn answer(self, edit arrived: http.Arrived<User>, steps: http.OrderSteps<User>) -> http.Response {
    arrived.require_path()
    route = arrived.require_route()

    // The admin's routes lock no project, and a leaked token has to be stopped at once.
    is_admins = arrived.pattern(route).contains("/accounts")
    if not route.writes or is_admins { return arrived.run(steps, route) }
    user = arrived.caller() else return arrived.run(steps, route)

    // A client that's slow to send its body mustn't hold a turn meanwhile.
    arrived.read_body(steps, @max_body)

    project = project_to_lock(user.account, arrived.values(route))
    @in_turns(user.account, project, () => arrived.run(steps, route))
  }
}

// A write waits for its account's own turns first, so that it holds nothing meanwhile that others
// need. And no account may have all of a project's turns, or all of the share, since a write can go
// on waiting once it has them, as a move does for its target.
fn WritesQueue.in_turns(self, account: Str, project: Prefix?, write: Write) -> http.Response {
  prefix = project else return @as_account(account, () => in_turn("writes", @max_writes, write))
  in_turn("writes by {account} to {prefix}", writes_per_project - 1, () => {
    @as_account(account, () => {
      in_turn("writes to {prefix}", writes_per_project, () => in_turn("writes", @max_writes, write))
    })
  })
}

fn WritesQueue.as_account(self, account: Str, write: Write) -> http.Response {
  in_turn("writes by {account}", max(@max_writes - 1, 1), write)
}

// Returns none if the caller isn't a member, so that they can't tell that a project is busy.
fn project_to_lock(account: Str, path_values: [(Str, Str)]) -> Prefix? {
  match try path_values.first() {
    ("project", prefix) => access.joined_project(account, try Prefix.of(prefix))
    ("key", key) => access.joined_project_with(account, try Key.read(key))
    else => none
  }
}

// The wait ends with the route's own time limit.
fn in_turn(queue: Str, at_once: Int, write: Write) -> http.Response {
  slots.run_when_free(queue, () => at_once, forever, write)
    else fail error.unavailable("a write waited too long for its turn", code: "busy")
}
