// The lookups and writes that this module makes for its callers, mostly since they need rows that
// no caller is given. Several are shaped for Postgres's planner, and test/what_stays.py counts what
// they read.
part of access

// ## Accounts, members and projects

pub fn has_account(edit tx: Tx, _lead: Lead, name: Str) -> Bool {
  tx.one<Text>("select name from {Accounts.rows()} where name = {name}") is not none
}

pub fn find_member(edit tx: Tx, account: Str, project: Prefix) -> Member? {
  role = try tx.one<Role>(
    "select role from {Members.rows()} where project = {project} and account = {account}"
  )
  Member { project, account, role }
}

// Returns those of `wanted` who belong to the project.
pub fn Member.members_among(self, edit tx: Tx, wanted: [Text]) -> Set<Text> {
  if wanted.is_empty() { return Set() }
  Set.of(tx.all<Text>("select account from {@members()} where account = any({wanted})"))
}

// Adds a project with the caller as its lead, or returns none if the prefix is taken.
pub fn add_project(edit tx: Tx, caller: AnyUser, prefix: Prefix, name: Str) -> Lead? {
  // Look first, since the insert would wait for a move into the project that has the prefix.
  if tx.one<Prefix>("select prefix from {Projects.rows()} where prefix = {prefix}") is not none {
    return none
  }

  added = tx.execute_and_count("""
    insert into {Projects.rows()} (prefix, name) values ({prefix}, {name})
    on conflict (prefix) do nothing
    """)
  check_still_signed_in(edit tx, caller.user)  // That may have waited for another such insert.
  if added == 0 { return none }

  account = caller.user.account
  tx.execute(
    "insert into {Members.rows()} (project, account, role) values ({prefix}, {account}, 'lead')"
  )
  Lead { member: Member { project: prefix, account, role: :lead } }
}

// ## Finding issues

// Where the issue that has or had a key is now.
data Location is Row { key_project: Prefix, key_number: Number, id: Int, project: Prefix }

fn Location.key(self) -> Key { Key { project: @key_project, number: @key_number } }

// There's one for every key that was ever given out.
fn locations() -> sql.Rows<Location> {
  """
    select issue_key.project as key_project, issue_key.number as key_number, issue.id, issue.project
    from {IssueKeys.rows()} join {Issues.rows()} on issue.id = issue_key.issue_id
    """
}

// Leaves out a key that was never given out.
fn locate(edit tx: Tx, wanted: [Key]) -> List<Location> {
  projects: List<Text> = wanted.map(key => copy key.project)
  numbers: List<Int> = wanted.map(key => key.number)
  tx.all<Location>("""
    select * from {locations()} found
    where (found.key_project, found.key_number)
      in (select * from unnest({projects}::text[], {numbers}::bigint[]))
    """)
}

// Returns the id of the issue that has or had each key, if it's in the member's project now.
pub fn Member.find_issues(self, edit tx: Tx, wanted: [Key]) -> Map<Key, Int> {
  here = locate(edit tx, wanted).filter(found => found.project == @project)
  Map.of(here, found => (found.key(), found.id))
}

// Returns those of `ids` that are in the project, and their subtasks at any depth, up to `most`.
//
// Each issue's subtasks are looked up by their parent alone, since they're always in its project.
// With a join, or a test of the project, Postgres may read all of the project for each level.
pub fn Member.with_subtasks(self, edit tx: Tx, ids: [Int], most: Int) -> List<Int> {
  tx.all<Int>("""
    with recursive found (id) as (
      select issue.id from {@issues()} where issue.id = any({ids})
      union
      select unnest(array(select issue.id from {Issues.rows()} where issue.parent_id = found.id))
      from found)
    select found.id from found limit {most}
    """)
}

// ## Giving out keys

// Takes the project's next `count` numbers, and returns the first of them. Its numbering first
// skips ahead to `after`, if it hasn't got that far.
pub fn Editor.take_numbers(self, edit tx: Tx, count: Int, after: Int = 0) -> Int {
  row.required(tx.execute_one<Int>("""
    update {Projects.rows()} set last_number = greatest(last_number, {after}) + {count}
    where prefix = {@member.project} returning last_number - {count} + 1
    """))
}

// Returns those of `numbers` that an issue has, or has ever had, in the project.
pub fn Member.given_out_among(self, edit tx: Tx, numbers: [Int]) -> Set<Int> {
  given = IssueKeys.rows().where("project = {@project}")

  // This looks up each number. With `any` or a join, Postgres may read all of the project's keys.
  Set.of(tx.all<Int>("""
    select wanted.number from unnest({numbers}::bigint[]) wanted (number)
    where (select true from {given} where issue_key.number = wanted.number)
    """))
}

// Records for good the keys that these issues of the project now have.
pub fn Editor.record_keys(self, edit tx: Tx, issue_ids: [Int]) {
  tx.execute("""
    insert into {IssueKeys.rows()} (project, number, issue_id)
    select issue.project, issue.number, issue.id from {@issues()} where issue.id = any({issue_ids})
    """)
}
