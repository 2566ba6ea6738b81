// Who is calling, and which rows they may reach. A statement takes each table from one of these
// functions, so a handler can't forget whose rows they are.
//
// A project's writes take turns. Only a caller that holds the lock on the project's row can get
// rows to write, so what it has read stays true until it commits.

import error
import json { Json }
import keys
import sql { Row }
import server/auth
import server/db { Tx }
import server/http { SignedIn, Staff }
import server/row
import server/row_ids
import server/tables
import server/verbs
import ./issue_key { Key }
import ./names { Prefix }

// ## Signing in

// The library knows each of these by its number. The admin manages accounts, and has no special
// access to projects.
pub type Rank = user | admin

pub const admin_name: Str = "admin"

// An account, and the hash of the token that it signed in with. The admin's isn't stored.
pub type User { pub readonly account: Text, token_hash: [u8; 32]? }

data TokenOwner is Row { name: Text }

// The admin's token is a setting. Every other is stored, as its hash.
pub fn sign_in(request: http.SignInRequest, admin_token: keys.Key) -> auth.SignIn<User> {
  proof = auth.verify_key("ADMIN_TOKEN", request.bearer(), admin_token) catch e {
    return auth.key_unavailable(e)
  }

  if proof is not none {
    return auth.by_proof_lookup_with_id<User>(
      proof,
      _ => :found(User { account: admin_name, token_hash: none }, Int(Rank.admin)),
      user => copy user.account,
    )
  }

  auth.by_hash_with_id<User>(
    request.bearer(),
    hash => {
      owner = Accounts.whole().find_by_token<TokenOwner>("token_hash", hash) else return :unknown
      :found(User { account: owner.name, token_hash: hash }, Int(Rank.user))
    },
    user => copy user.account,
  )
}

// A client can hold back its body, even a GET's, and a write waits for its turn. So each caller's
// `admit` calls this, and it's called again after any wait for a lock.
fn check_still_signed_in(edit tx: Tx, user: User) {
  hash = user.token_hash else return
  if tx.one<Text>("select name from {Accounts.rows()} where token_hash = {hash}") is none {
    fail error.new(401, code: "token_replaced")
  }
}

// The caller has an account, and needn't belong to any project.
pub check AnyUser { user: User }

pub AnyUser is verbs.Caller<User> {
  checks = []

  fn admit(take by: SignedIn<User>, _given: (), edit tx: Tx) -> AnyUser {
    check_still_signed_in(edit tx, by.id)
    AnyUser { user: by.id }
  }
}

// ## Accounts

pub type Accounts {}

Accounts is tables.Shared {
  name = "account"
  fixed = ["name"]
}

pub fn accounts(admin: Staff<User>) -> sql.Writable<Accounts, sql.Everyone> {
  Accounts.whole().for_staff(admin)
}

pub fn has_account(edit tx: Tx, _lead: Lead, name: Str) -> Bool {
  tx.one<Text>("select name from {Accounts.rows()} where name = {name}") is not none
}

// ## Members and leads

pub type Role = member | lead
pub Role is Json
pub Role is Row

// The caller belongs to this project.
pub check Member { pub project: Prefix, pub account: Text, pub role: Role }

// The caller belongs to this project, and has locked it.
pub check Editor { pub member: Member }

// The caller leads this project, and has locked it.
pub check Lead { pub member: Member }

pub fn Lead.editor(self) -> Editor { Editor { member: @member } }

pub fn find_member(edit tx: Tx, account: Str, project: Prefix) -> Member? {
  role = try tx.one<Role>(
    "select role from {Members.rows()} where project = {project} and account = {account}"
  )
  Member { project, account, role }
}

// Waits for the project's lock. Returns none if the user doesn't belong to it.
fn lock_if_joined(edit tx: Tx, user: User, prefix: Prefix) -> Editor? {
  locked = tx.one<Prefix>(
    "select prefix from {joined_by(user.account)} where prefix = {prefix} for no key update"
  )

  // The token or the membership may have changed during the wait, so later statements read them.
  check_still_signed_in(edit tx, user)
  Editor { member: try find_member(edit tx, user.account, try locked) }
}

fn lock_project(edit tx: Tx, user: User, prefix: Prefix) -> Editor {
  error.found(lock_if_joined(edit tx, user, prefix))
}

// Takes the project's lock if it's free. Returns false if the user would have to wait for it.
fn lock_if_free(edit tx: Tx, user: User, prefix: Prefix) -> Bool {
  locked = tx.one<Prefix>("""
    select prefix from {joined_by(user.account)} where prefix = {prefix}
    for no key update skip locked
    """)
  locked is not none or find_member(edit tx, user.account, prefix) is none
}

pub fn check_is_lead(member: Member) {
  if member.role is not :lead { fail error.forbidden("Only a lead may do that.") }
}

// Fails with 403 for a plain member.
pub fn Editor.as_lead(self) -> Lead {
  claim succeeds == (@member.role is :lead)

  check_is_lead(@member)
  Lead { member: @member }
}

data InProject { project: Prefix }

// To anyone else, a project looks as if it didn't exist.
pub Member is verbs.Caller<User> {
  checks = ["member"]

  fn admit(take by: SignedIn<User>, given: InProject, edit tx: Tx) -> Member {
    check_still_signed_in(edit tx, by.id)
    error.found(find_member(edit tx, by.id.account, given.project))
  }
}

pub Editor is verbs.Caller<User> {
  checks = ["member"]

  fn admit(take by: SignedIn<User>, given: InProject, edit tx: Tx) -> Editor {
    lock_project(edit tx, by.id, given.project)
  }
}

pub Lead is verbs.Caller<User> {
  checks = ["member", "lead"]

  fn admit(take by: SignedIn<User>, given: InProject, edit tx: Tx) -> Lead {
    lock_project(edit tx, by.id, given.project).as_lead()
  }
}

// ## Projects

pub type Projects {}

Projects is tables.Shared {
  name = "project"
  fixed = ["prefix"]
}

pub Projects is row_ids.Table {
  fn column() -> row_ids.Column { Projects.whole().ids_in("prefix") }
}

pub type Members {}

Members is tables.Shared {
  name = "member"
  fixed = ["project", "account"]
}

// Adds a project with the caller as its lead, or returns none if the prefix is taken.
pub fn add_project(edit tx: Tx, caller: AnyUser, prefix: Prefix, name: Str) -> Lead? {
  // Look first, since the insert would wait for a move into the project that has the prefix.
  if tx.one<Prefix>("select prefix from {Projects.rows()} where prefix = {prefix}") is not none {
    return none
  }

  added = tx.execute_and_count("""
    insert into {Projects.rows()} (prefix, name) values ({prefix}, {name})
    on conflict (prefix) do nothing
    """)
  check_still_signed_in(edit tx, caller.user)  // That may have waited for another such insert.
  if added == 0 { return none }

  account = caller.user.account
  tx.execute(
    "insert into {Members.rows()} (project, account, role) values ({prefix}, {account}, 'lead')"
  )
  Lead { member: Member { project: prefix, account, role: :lead } }
}

fn joined_by(account: Str) -> sql.Writable<Projects, sql.Everyone> {
  mine = Members.rows().where("account = {account}")
  Projects.rows().where("prefix in (select member.project from {mine})")
}

pub fn projects_of(caller: AnyUser) -> sql.Rows<Projects> {
  joined_by(caller.user.account).read_only()
}

pub fn Member.project_row(self) -> sql.Rows<Projects> {
  Projects.rows().where("prefix = {@project}").read_only()
}

pub fn Member.members(self) -> sql.Rows<Members> {
  Members.rows().where("project = {@project}").read_only()
}

// Returns those of `wanted` who belong to the project.
pub fn Member.members_among(self, edit tx: Tx, wanted: [Text]) -> Set<Text> {
  if wanted.is_empty() { return Set() }
  Set.of(tx.all<Text>("select account from {@members()} where account = any({wanted})"))
}

pub fn Lead.members(self) -> sql.Writable<Members, sql.Everyone> {
  Members.rows().restrict_to("project = {@member.project}")
}

// ## Statuses, labels and milestones
// Members read them, and leads change them.

pub type Statuses {}

Statuses is tables.Shared {
  name = "status"
  fixed = ["project", "kind"]
}

pub type Labels {}

Labels is tables.Shared {
  name = "label"
  fixed = ["project"]
}

pub type Milestones {}

Milestones is tables.Shared {
  name = "milestone"
  fixed = ["project"]
}

pub fn Member.statuses(self) -> sql.Rows<Statuses> {
  Statuses.rows().where("project = {@project}").read_only()
}

pub fn Lead.statuses(self) -> sql.Writable<Statuses, sql.Everyone> {
  Statuses.rows().restrict_to("project = {@member.project}")
}

pub fn Member.labels(self) -> sql.Rows<Labels> {
  Labels.rows().where("project = {@project}").read_only()
}

pub fn Lead.labels(self) -> sql.Writable<Labels, sql.Everyone> {
  Labels.rows().restrict_to("project = {@member.project}")
}

pub fn Member.milestones(self) -> sql.Rows<Milestones> {
  Milestones.rows().where("project = {@project}").read_only()
}

pub fn Lead.milestones(self) -> sql.Writable<Milestones, sql.Everyone> {
  Milestones.rows().restrict_to("project = {@member.project}")
}

// ## Issues
// Any member may change any of the project's issues.

pub type Issues {}

Issues is tables.Shared {
  name = "issue"
  fixed = ["reporter", "created_at"]
}

pub Issues is row_ids.Table {
  Key = Int
  fn column() -> row_ids.Column { Issues.whole().ids_in("id") }
}

pub type IssueLabels {}
IssueLabels is tables.Shared { name = "issue_label" }

type IssueKeys {}
IssueKeys is tables.Shared { name = "issue_key" }

pub fn Member.issues(self) -> sql.Rows<Issues> {
  Issues.rows().where("project = {@project}").read_only()
}

pub fn Editor.issues(self) -> sql.Writable<Issues, sql.Everyone> {
  Issues.rows().where("project = {@member.project}")
}

// Returns those of `ids` that are in the project, and their subtasks at any depth, up to `most`.
//
// Each issue's subtasks are looked up by their parent alone, since they're always in its project.
// With a join, or a test of the project, Postgres may read all of the project for each level.
pub fn Member.with_subtasks(self, edit tx: Tx, ids: [Int], most: Int) -> List<Int> {
  tx.all<Int>("""
    with recursive found (id) as (
      select issue.id from {@issues()} where issue.id = any({ids})
      union
      select unnest(array(select issue.id from {Issues.rows()} where issue.parent_id = found.id))
      from found)
    select found.id from found limit {most}
    """)
}

pub fn Member.issue_labels(self) -> sql.Rows<IssueLabels> {
  IssueLabels.rows().where("project = {@project}").read_only()
}

pub fn Editor.issue_labels(self) -> sql.Writable<IssueLabels, sql.Everyone> {
  IssueLabels.rows().where("project = {@member.project}")
}

// ## Keys

// Takes the project's next `count` numbers, and returns the first of them. Its numbering first
// skips ahead to `after`, if it hasn't got that far.
pub fn Editor.take_numbers(self, edit tx: Tx, count: Int, after: Int = 0) -> Int {
  row.required(tx.execute_one<Int>("""
    update {Projects.rows()} set last_number = greatest(last_number, {after}) + {count}
    where prefix = {@member.project} returning last_number - {count} + 1
    """))
}

// Returns those of `numbers` that an issue has, or has ever had, in the project.
pub fn Member.given_out_among(self, edit tx: Tx, numbers: [Int]) -> Set<Int> {
  given = IssueKeys.rows().where("project = {@project}")

  // This looks up each number. With `any` or a join, Postgres may read all of the project's keys.
  Set.of(tx.all<Int>("""
    select wanted.number from unnest({numbers}::bigint[]) wanted (number)
    where (select true from {given} where issue_key.number = wanted.number)
    """))
}

// Records for good the keys that these issues of the project now have.
pub fn Editor.record_keys(self, edit tx: Tx, issue_ids: [Int]) {
  tx.execute("""
    insert into {IssueKeys.rows()} (project, number, issue_id)
    select issue.project, issue.number, issue.id from {@issues()} where issue.id = any({issue_ids})
    """)
}

// Where the issue that has or had `key` is now.
data Location is Row { key: Key, id: Int, project: Prefix }

// Leaves out a key that was never given out.
fn locate(edit tx: Tx, wanted: [Key]) -> List<Location> {
  projects: List<Text> = wanted.map(key => copy key.project)
  numbers: List<Int> = wanted.map(key => key.number)
  tx.all<Location>("""
    select issue_key.project || '-' || issue_key.number as key, issue.id, issue.project
    from {IssueKeys.rows()} join {Issues.rows()} on issue.id = issue_key.issue_id
    where (issue_key.project, issue_key.number)
      in (select * from unnest({projects}::text[], {numbers}::bigint[]))
    """)
}

// Returns the id of the issue that has or had each key, if it's in the member's project now.
pub fn Member.find_issues(self, edit tx: Tx, wanted: [Key]) -> Map<Key, Int> {
  here = locate(edit tx, wanted).filter(found => found.project == @project)
  Map.of(here, found => (copy found.key, found.id))
}

// The caller belongs to the project that this issue is in now, whichever of its keys they used.
pub check OnIssue { pub member: Member, pub id: Int }

// The caller can't see this issue, but belongs to the project where it had this key.
pub check OnFormerKey { id: Int, key: Key }

pub type Sight = whole(OnIssue) | only_move(OnFormerKey)

// What the caller may see of the issue that has or had a key.
pub check LookingUp { pub sight: Sight }

data WithKey { key: Key }

pub LookingUp is verbs.Caller<User> {
  checks = ["member"]

  fn admit(take by: SignedIn<User>, given: WithKey, edit tx: Tx) -> LookingUp {
    check_still_signed_in(edit tx, by.id)
    found = error.found(locate(edit tx, [given.key]).first())
    if find_member(edit tx, by.id.account, found.project) is some(member) {
      return LookingUp { sight: :whole(OnIssue { member, id: found.id }) }
    }

    _ = error.found(find_member(edit tx, by.id.account, given.key.project))
    LookingUp { sight: :only_move(OnFormerKey { id: found.id, key: given.key }) }
  }
}

// The caller belongs to the project that this issue is in now, but hasn't locked it.
pub check EditingIssue { pub id: Int, key: Key, project: Prefix, user: User }

pub EditingIssue is verbs.Caller<User> {
  checks = ["member"]

  fn admit(take by: SignedIn<User>, given: WithKey, edit tx: Tx) -> EditingIssue {
    check_still_signed_in(edit tx, by.id)
    found = error.found(locate(edit tx, [given.key]).first())
    _ = error.found(find_member(edit tx, by.id.account, found.project))
    EditingIssue { id: found.id, key: given.key, project: found.project, user: by.id }
  }
}

// Locks the issue's project. If the issue moves away during the wait, it lets go and follows it.
pub fn EditingIssue.lock(self, edit tx: Tx) -> Editor {
  var project = copy @project
  loop {
    (editor, now_in) = tx.savepoint(same => {
      locked = lock_project(edit same, @user, project)
      found = error.found(locate(edit same, [@key]).first())
      if found.project != project { same.rollback() }
      (locked, copy found.project)
    })

    if now_in == project { return editor }
    project = now_in
  }
}

// ## Before a write's transaction
// These only choose where it waits (see turns.stet), so they give no access.

// A caller whose writes take turns.
pub trait Writer: verbs.Caller<User> { account_of(by: Self.By) -> Text uses nothing }

pub AnyUser is Writer {
  fn account_of(by: SignedIn<User>) -> Text { by.id.account }
}

pub Editor is Writer {
  fn account_of(by: SignedIn<User>) -> Text { by.id.account }
}

pub Lead is Writer {
  fn account_of(by: SignedIn<User>) -> Text { by.id.account }
}

pub EditingIssue is Writer {
  fn account_of(by: SignedIn<User>) -> Text { by.id.account }
}

pub Mover is Writer {
  fn account_of(by: SignedIn<User>) -> Text { by.id.account }
}

// Returns the project, if the account belongs to it.
pub fn joined_project(account: Str, project: Prefix) -> Prefix? {
  db.one<Prefix>("select prefix from {joined_by(account)} where prefix = {project}")
}

// Returns the project that the issue is in now, if the account belongs to it.
pub fn joined_project_with(account: Str, key: Key) -> Prefix? {
  db.one<Prefix>("""
    select project.prefix
    from {IssueKeys.rows()} join {Issues.rows()} on issue.id = issue_key.issue_id
    join {joined_by(account)} on project.prefix = issue.project
    where issue_key.project = {key.project} and issue_key.number = {key.number}
    """)
}

// ## Moves

// The caller leads this project, but hasn't locked it. A preview needs no lock, and a commit has to
// take two together.
pub check Mover { pub member: Member, user: User }

pub Mover is verbs.Caller<User> {
  checks = ["member", "lead"]

  fn admit(take by: SignedIn<User>, given: InProject, edit tx: Tx) -> Mover {
    check_still_signed_in(edit tx, by.id)
    member = error.found(find_member(edit tx, by.id.account, given.project))
    check_is_lead(member)
    Mover { member, user: by.id }
  }
}

// Locks the mover's project and the target, which is none unless they belong to it.
//
// It never holds one lock while it waits for the other. That would hold up an idle project's
// writes, and moves in opposite directions could deadlock.
pub fn Mover.lock_with(self, edit tx: Tx, target: Prefix) -> (Lead, Editor?) {
  var awaited = min(copy @member.project, copy target)
  var other = max(copy @member.project, copy target)
  loop {
    locked = tx.savepoint(same => {
      first = lock_if_joined(edit same, @user, awaited)
      if lock_if_free(edit same, @user, other) {
        return some((first, lock_if_joined(edit same, @user, other)))
      }

      same.rollback()
      none
    })

    if locked is some((first, second)) {
      (source, found) = if awaited == target { (second, first) } else { (first, second) }
      return (error.found(source).as_lead(), found)
    }

    swap(edit awaited, edit other)
  }
}

pub type Moves {}
Moves is tables.Shared { name = "move" }

pub fn OnIssue.moves(self) -> sql.Rows<Moves> { Moves.rows().where("issue_id = {@id}").read_only() }

pub fn OnFormerKey.move(self) -> sql.Rows<Moves> {
  Moves.rows().where("issue_id = {@id} and from_key = {@key}").read_only()
}

pub fn Lead.new_moves(self) -> sql.Writable<Moves, sql.Everyone> {
  Moves.rows().where("moved_by = {@member.account}")
}
