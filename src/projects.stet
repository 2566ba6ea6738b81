// Projects and their members.
import error
import json { Json }
import sql { Row }
import server/db { Page, Tx }
import server/http { Created }
import server/owned
import server/row
import server/row_ids { Id }
import server/verbs { Verbs }
import ./access { AnyUser, Lead, Member, Projects, Role, User }
import ./catalog { Entry, Status }
import ./catalog_store { NewStatus }
import ./names { Name, Prefix, Username }
import ./turns

pub fn add_routes(edit router: http.Router<User>) {
  router.query("GET /projects", list_projects)
  router.query("GET /projects/:project", show_project)
  router.query("GET /projects/:project/members", list_members)
  turns.change(edit router, "POST /projects", add_project)
  turns.change(edit router, "PUT /projects/:project/members/:account", set_member)
  turns.change(edit router, "DELETE /projects/:project/members/:account", remove_member)
}

type Paging = owned.Wanted<100>

data NewProject is Json { prefix: Prefix, name: Name, statuses: List<NewStatus>? = none }
data Project is Json, Row { prefix: Id<Projects>, name: Text }

fn add_project(caller: AnyUser, edit tx: Tx, new: NewProject) -> Created<Project> {
  lead = access.add_project(edit tx, caller, new.prefix, new.name)
    else fail error.conflict("That prefix is taken.", code: "prefix_taken")
  for status in new.statuses else catalog_store.usual_statuses {
    _ = catalog_store.add_status(lead, edit tx, status)
  }

  Created(Project { prefix: Id<Projects>(new.prefix), name: new.name })
}

fn list_projects(caller: AnyUser, edit tx: Tx, paging: Paging) -> Page<Project> {
  tx.page<Project>(access.projects_of(caller), "prefix", paging.page())
}

data ProjectDetail is Json {
  prefix: Text,
  name: Text,
  statuses: List<Status>,
  labels: List<Entry>,
  milestones: List<Entry>,
}

fn show_project(member: Member, edit tx: Tx) -> ProjectDetail {
  offered = catalog_store.load(edit tx, member)
  ProjectDetail {
    prefix: member.project,
    name: row.required(tx.one<Text>("select name from {member.project_row()}")),
    statuses: offered.statuses,
    labels: offered.labels.values(),
    milestones: offered.milestones.values(),
  }
}

data Membership is Json, Row { account: Text, role: Role }

fn list_members(member: Member, edit tx: Tx, paging: Paging) -> Page<Membership> {
  tx.page<Membership>(member.members(), "account", paging.page())
}

data NewRole is Json { role: Role }

// The database refuses this and `remove_member` if the project would be left without a lead.
fn set_member(lead: Lead, edit tx: Tx, account: Username, new: NewRole) {
  if not access.has_account(edit tx, lead, account) { fail error.not_found("No such account.") }
  tx.execute("""
    insert into {lead.members()} (project, account, role)
    values ({lead.member.project}, {account}, {new.role})
    on conflict (project, account) do update set role = excluded.role
    """)
}

data NewMember is Row { project: Text, account: Text, role: Role }

// None of `accounts` may belong to the project already.
pub fn add_plain_members(lead: Lead, edit tx: Tx, accounts: [Text]) {
  project = lead.member.project
  _ = tx.insert_all(
    lead.members(),
    accounts.map(account => NewMember { project, account, role: :member }),
  )
}

fn remove_member(lead: Lead, edit tx: Tx, account: Username) {
  tx.execute("update {lead.editor().issues()} set assignee = null where assignee = {account}")
  tx.must_change("delete from {lead.members()} where account = {account}")
}
