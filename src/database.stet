// The tables, and the rules that the database keeps whichever route writes to them.
import server/db
import server/db_rules
import server/idempotency_sql

pub type Migrations {}

// At startup the server runs any of these that it hasn't run before. To change a table, add a step
// at the end, and never edit one that has run.
pub Migrations is db.Schema {
  steps = [
    db.app_id("b49cc3b169a4a27b"),
    idempotency_sql.create_table,
    db.step(
      "create_account",
      """
        create table account (name text primary key, token_hash bytea unique);
        insert into account (name) values ('admin')
        """,
    ),
    db.step(
      "create_project",
      """
        create table project (prefix text primary key, name text not null);
        create table member (
          project text not null references project,
          account text not null references account,
          role text not null check (role in ('member', 'lead')),
          primary key (project, account));
        create index member_by_account on member (account, project)
        """,
    ),
    db_rules.always(
      "project_has_lead",
      "project",
      "exists (select 1 from member where member.project = project.prefix and role = 'lead')",
      message: "A project needs a lead.",
    ),
    db.step(
      "create_catalog",
      """
        create table status (
          id bigserial primary key,
          project text not null references project,
          name text not null,
          folded text not null,
          kind text not null check (kind in ('todo', 'in_progress', 'done', 'canceled')),
          unique (project, id),
          unique (project, folded));
        create table label (
          id bigserial primary key,
          project text not null references project,
          name text not null,
          folded text not null,
          unique (project, id),
          unique (project, folded));
        create table milestone (
          id bigserial primary key,
          project text not null references project,
          name text not null,
          folded text not null,
          unique (project, id),
          unique (project, folded))
        """,
    ),
    db_rules.always(
      "project_has_todo_status",
      "project",
      "exists (select 1 from status where status.project = project.prefix and kind = 'todo')",
      message: "A project needs a status of the kind todo, for new issues.",
    ),
  ]
}
