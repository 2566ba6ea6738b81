// Each table, and which of its rows each caller may read or write.
part of access

// ## Accounts

pub type Accounts {}

Accounts is tables.Shared {
  name = "account"
  fixed = ["name"]
}

pub fn accounts(admin: Staff<User>) -> sql.Writable<Accounts, sql.Everyone> {
  Accounts.whole().for_staff(admin)
}

// ## Projects and their members

pub type Projects {}

Projects is tables.Shared {
  name = "project"
  fixed = ["prefix"]
}

pub Projects is row_ids.Table {
  fn column() -> row_ids.Column { Projects.whole().ids_in("prefix") }
}

pub type Members {}

Members is tables.Shared {
  name = "member"
  fixed = ["project", "account"]
}

fn joined_by(account: Str) -> sql.Writable<Projects, sql.Everyone> {
  mine = Members.rows().where("account = {account}")
  Projects.rows().where("prefix in (select member.project from {mine})")
}

pub fn projects_of(caller: AnyUser) -> sql.Rows<Projects> {
  joined_by(caller.user.account).read_only()
}

pub fn Member.project_row(self) -> sql.Rows<Projects> {
  Projects.rows().where("prefix = {@project}").read_only()
}

pub fn Member.members(self) -> sql.Rows<Members> {
  Members.rows().where("project = {@project}").read_only()
}

pub fn Lead.members(self) -> sql.Writable<Members, sql.Everyone> {
  Members.rows().restrict_to("project = {@member.project}")
}

// ## Statuses, labels and milestones
// Members read them, and leads change them.

pub type Statuses {}

Statuses is tables.Shared {
  name = "status"
  fixed = ["project", "kind"]
}

pub type Labels {}

Labels is tables.Shared {
  name = "label"
  fixed = ["project"]
}

pub type Milestones {}

Milestones is tables.Shared {
  name = "milestone"
  fixed = ["project"]
}

pub fn Member.statuses(self) -> sql.Rows<Statuses> {
  Statuses.rows().where("project = {@project}").read_only()
}

pub fn Lead.statuses(self) -> sql.Writable<Statuses, sql.Everyone> {
  Statuses.rows().restrict_to("project = {@member.project}")
}

pub fn Member.labels(self) -> sql.Rows<Labels> {
  Labels.rows().where("project = {@project}").read_only()
}

pub fn Lead.labels(self) -> sql.Writable<Labels, sql.Everyone> {
  Labels.rows().restrict_to("project = {@member.project}")
}

pub fn Member.milestones(self) -> sql.Rows<Milestones> {
  Milestones.rows().where("project = {@project}").read_only()
}

pub fn Lead.milestones(self) -> sql.Writable<Milestones, sql.Everyone> {
  Milestones.rows().restrict_to("project = {@member.project}")
}

// ## Issues
// Any member may change any of the project's issues.

pub type Issues {}

Issues is tables.Shared {
  name = "issue"
  fixed = ["reporter", "created_at"]
}

pub Issues is row_ids.Table {
  Key = Int
  fn column() -> row_ids.Column { Issues.whole().ids_in("id") }
}

pub type IssueLabels {}
IssueLabels is tables.Shared { name = "issue_label" }

type IssueKeys {}
IssueKeys is tables.Shared { name = "issue_key" }

pub fn Member.issues(self) -> sql.Rows<Issues> {
  Issues.rows().where("project = {@project}").read_only()
}

pub fn Editor.issues(self) -> sql.Writable<Issues, sql.Everyone> {
  Issues.rows().where("project = {@member.project}")
}

pub fn Member.issue_labels(self) -> sql.Rows<IssueLabels> {
  IssueLabels.rows().where("project = {@project}").read_only()
}

pub fn Editor.issue_labels(self) -> sql.Writable<IssueLabels, sql.Everyone> {
  IssueLabels.rows().where("project = {@member.project}")
}

// ## Moves

pub type Moves {}
Moves is tables.Shared { name = "move" }

pub fn OnIssue.moves(self) -> sql.Rows<Moves> { Moves.rows().where("issue_id = {@id}").read_only() }

pub fn OnFormerKey.move(self) -> sql.Rows<Moves> {
  Moves.rows().where("issue_id = {@id} and from_key = {@key}").read_only()
}

pub fn Lead.new_moves(self) -> sql.Writable<Moves, sql.Everyone> {
  Moves.rows().where("moved_by = {@member.account}")
}
