// Where a write waits for its turn.
//
// A write that waits for a project's lock holds a database connection, so during a long move a few
// of those could leave none for reads. They wait here instead, before they take one. It's still the
// lock that keeps writes apart (see access.stet), so no rule about the data depends on this.
import error
import server/http
import server/slots
import ./access { User }
import ./issue_key { Key }
import ./names { Prefix }

// One has the project's lock, and the next is ready for it.
const writes_per_project = 2

// For each route that a member writes by. The library runs only so many requests at once, but has a
// separate count for routes with their own time limit, so they can't crowd out reads there either.
pub const may_wait = http.Options { time_limit: 30s }

// `max_writes` is how many may have a connection at once, in all projects together.
pub type WritesQueue { max_writes: Int, max_body: Size }

pub fn WritesQueue.new(connections: Int, max_body: Size) -> WritesQueue {
  WritesQueue { max_writes: share_for_writes(connections), max_body }
}

// The pool keeps two of its connections from all transactions, and a read is usually one too.
fn share_for_writes(connections: Int) -> Int {
  claim result >= 1
  claim if connections >= 4 { result < connections - 2 }

  // The two projects of a move leave a turn for the others.
  claim if connections >= 10 { result > 2 * writes_per_project }

  max((connections - 2) * 2 / 3, 1)
}

pub WritesQueue is http.Order<User> {
  fn answer(self, edit arrived: http.Arrived<User>, steps: http.OrderSteps<User>) -> http.Response {
    arrived.require_path()
    route = arrived.require_route()
    if not route.writes { return arrived.run(steps, route) }
    user = arrived.caller() else return arrived.run(steps, route)

    // A client that's slow to send its body mustn't hold a turn meanwhile.
    arrived.read_body(steps, @max_body)

    // The project's turn comes first, so that one project's writes don't take all of the share.
    project = project_to_lock(user.account, arrived.values(route))
      else return @in_share(() => arrived.run(steps, route))
    in_turn("writes to {project}", writes_per_project, writes_per_project, () => {
      @in_share(() => arrived.run(steps, route))
    })
  }
}

// No account may have the whole share, or its long moves would hold up everyone's writes.
fn WritesQueue.in_share(self, write: fn() -> http.Response fails error.Error) -> http.Response {
  in_turn("writes", @max_writes, max(@max_writes - 1, 1), write)
}

// Returns none if the caller isn't a member, so that they can't tell that a project is busy.
fn project_to_lock(account: Str, path_values: [(Str, Str)]) -> Prefix? {
  match try path_values.first() {
    ("project", prefix) => access.joined_project(account, try Prefix.of(prefix))
    ("key", key) => access.joined_project_with(account, try Key.read(key))
    else => none
  }
}

// The wait ends with the route's own time limit.
fn in_turn(
  queue: Str,
  at_once: Int,
  per_account: Int,
  write: fn() -> http.Response fails error.Error,
) -> http.Response {
  slots.run_when_free(queue, () => at_once, forever, max_per_tenant: per_account, write)
    else fail error.unavailable("a write waited too long for its turn", code: "busy")
}
