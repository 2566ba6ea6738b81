// How a write locks.
//
// A project's writes take turns. Only a caller that holds the lock on the project's row can get
// rows to write, so what it has read stays true until it commits. There are three ways to get it:
// - An Editor or a Lead is admitted by `lock_project`, so its handler begins with the lock.
// - An edit calls `EditingIssue.lock`, since its issue may move while it waits.
// - A commit calls `Mover.lock_with`, since it needs two projects.
//
// A project that's being added needs no lock, since nobody else can see it yet.
part of access

fn lock_project(edit tx: Tx, user: User, prefix: Prefix) -> Editor {
  error.found(lock_if_joined(edit tx, user, prefix))
}

// Locks the issue's project. If the issue moves away during the wait, it lets go and follows it.
pub fn EditingIssue.lock(self, edit tx: Tx) -> Editor {
  var project = copy @project
  loop {
    (editor, now_in) = tx.savepoint(same => {
      locked = lock_project(edit same, @user, project)
      found = error.found(locate(edit same, [@key]).first())
      if found.project != project { same.rollback() }
      (locked, copy found.project)
    })

    if now_in == project { return editor }
    project = now_in
  }
}

// Locks the mover's project and the target, which is none unless they belong to it.
//
// It never holds one lock while it waits for the other. That would hold up an idle project's
// writes, and moves in opposite directions could deadlock.
pub fn Mover.lock_with(self, edit tx: Tx, target: Prefix) -> (Lead, Editor?) {
  var awaited = min(copy @member.project, copy target)
  var other = max(copy @member.project, copy target)
  loop {
    locked = tx.savepoint(same => {
      first = lock_if_joined(edit same, @user, awaited)
      if lock_if_free(edit same, @user, other) {
        return some((first, lock_if_joined(edit same, @user, other)))
      }

      same.rollback()
      none
    })

    if locked is some((first, second)) {
      (source, found) = if awaited == target { (second, first) } else { (first, second) }
      return (error.found(source).as_lead(), found)
    }

    swap(edit awaited, edit other)
  }
}

// Waits for the project's lock. Returns none if the user doesn't belong to it.
fn lock_if_joined(edit tx: Tx, user: User, prefix: Prefix) -> Editor? {
  locked = tx.one<Prefix>(
    "select prefix from {joined_by(user.account)} where prefix = {prefix} for no key update"
  )

  // The token or the membership may have changed during the wait, so later statements read them.
  check_still_signed_in(edit tx, user)
  Editor { member: try find_member(edit tx, user.account, try locked) }
}

// Takes the project's lock if it's free. Returns false if the user would have to wait for it.
fn lock_if_free(edit tx: Tx, user: User, prefix: Prefix) -> Bool {
  locked = tx.one<Prefix>("""
    select prefix from {joined_by(user.account)} where prefix = {prefix}
    for no key update skip locked
    """)
  locked is not none or find_member(edit tx, user.account, prefix) is none
}

// ## Before a write's transaction
// These only choose where it waits (see turns.stet), so they give no access.

// Returns the project, if the account belongs to it.
pub fn joined_project(account: Str, project: Prefix) -> Prefix? {
  db.one<Prefix>("select prefix from {joined_by(account)} where prefix = {project}")
}

// Returns the project that the issue is in now, if the account belongs to it.
pub fn joined_project_with(account: Str, key: Key) -> Prefix? {
  db.one<Prefix>("""
    select project.prefix
    from {locations()} found join {joined_by(account)} on project.prefix = found.project
    where found.key_project = {key.project} and found.key_number = {key.number}
    """)
}
