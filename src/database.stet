// The tables, and the rules that the database keeps whichever route writes to them.
//
// ## Indexes on `issue`
// Once all the steps have run, it has these. Keep the list true when you add a step.
//
//     issue_pkey          unique (id)
//     issue_by_id         unique (id, project)
//     issue_by_number     unique (project, number)  where number > 0
//     subtask_by_parent   (parent_id, project)      where parent_id is not null
//     issue_by_member     (assignee, project)       where assignee is not null
//     issue_by_status     (status_id)
//     issue_by_milestone  (milestone_id)
//
// Postgres can take a big project for a small one, and then reads all of it to find one issue, even
// to check a foreign key. So no index on `issue` may offer a project's issues to a statement that
// didn't ask for them: `project` doesn't come first, and rows that the index isn't for are left
// out. The exception is `issue_by_number`, whose condition fits every issue, but hides it from a
// statement that doesn't repeat it.
import server/db
import server/db_rules
import server/idempotency_sql

pub type Migrations {}

// At startup the server runs any of these that it hasn't run before. To change a table, add a step
// at the end, and never edit one that has run.
pub Migrations is db.Schema {
  steps = [
    db.app_id("b49cc3b169a4a27b"),
    idempotency_sql.create_table,
    db.step(
      "create_account",
      """
        create table account (name text primary key, token_hash bytea unique);
        insert into account (name) values ('admin')
        """,
    ),
    db.step(
      "create_project",
      """
        create table project (prefix text primary key, name text not null);
        create table member (
          project text not null references project,
          account text not null references account,
          role text not null check (role in ('member', 'lead')),
          primary key (project, account));
        create index member_by_account on member (account, project)
        """,
    ),
    db_rules.always(
      "project_has_lead",
      "project",
      "exists (select 1 from member where member.project = project.prefix and role = 'lead')",
      message: "A project needs a lead.",
    ),
    db.step(
      "create_catalog",
      """
        create table status (
          id bigserial primary key,
          project text not null references project,
          name text not null,
          folded text not null,
          kind text not null check (kind in ('todo', 'in_progress', 'done', 'canceled')),
          unique (project, id),
          unique (project, folded));
        create table label (
          id bigserial primary key,
          project text not null references project,
          name text not null,
          folded text not null,
          unique (project, id),
          unique (project, folded));
        create table milestone (
          id bigserial primary key,
          project text not null references project,
          name text not null,
          folded text not null,
          unique (project, id),
          unique (project, folded))
        """,
    ),
    db_rules.always(
      "project_has_todo_status",
      "project",
      "exists (select 1 from status where status.project = project.prefix and kind = 'todo')",
      message: "A project needs a status of the kind todo, for new issues.",
    ),
    // `project` is in each foreign key, so all that an issue refers to is in the same project. The
    // keys that are deferred can be broken partway through a transaction, but not at its commit.
    db.step(
      "create_issue",
      """
        alter table project add last_number bigint not null default 0;
        create table issue (
          id bigserial primary key,
          project text not null references project,
          number bigint not null,
          parent_id bigint constraint parent_is_older check (parent_id < id),
          title text not null,
          description text not null,
          status_id bigint not null,
          milestone_id bigint,
          assignee text,
          reporter text not null references account,
          created_at timestamptz not null default now(),
          unique (project, id),
          unique (project, number),
          constraint subtask_with_parent foreign key (project, parent_id)
            references issue (project, id) deferrable initially deferred,
          foreign key (project, status_id) references status (project, id),
          foreign key (project, milestone_id) references milestone (project, id),
          foreign key (project, assignee) references member (project, account));
        create index issue_by_parent on issue (parent_id);
        create index issue_by_status on issue (status_id);
        create index issue_by_milestone on issue (milestone_id);
        create index issue_by_assignee on issue (project, assignee);
        create table issue_label (
          project text not null,
          issue_id bigint not null,
          label_id bigint not null,
          primary key (issue_id, label_id),
          foreign key (project, issue_id) references issue (project, id),
          foreign key (project, label_id) references label (project, id));
        create index issue_label_by_label on issue_label (label_id)
        """,
    ),

    // Every key that was ever given out. A row can be neither changed nor deleted, so its primary
    // key stops the key from going to a second issue.
    db.step(
      "create_issue_key",
      """
        create table issue_key (
          project text not null references project,
          number bigint not null check (number >= 1),
          issue_id bigint not null references issue,
          primary key (project, number),
          unique (issue_id, project, number));
        alter table issue add constraint key_is_its_own foreign key (id, project, number)
          references issue_key (issue_id, project, number) deferrable initially deferred
        """,
    ),
    db_rules.on_update("key_never_changes", "issue_key", "false"),
    db_rules.on_delete("key_is_never_deleted", "issue_key", "false"),
    db_rules.on_update(
      "move_keeps_kind",
      "issue",
      """
        new.project = old.project
          or (select kind from status where status.id = new.status_id)
            = (select kind from status where status.id = old.status_id)
        """,
    ),
    db.step(
      "create_move",
      """
        create table move (
          id bigserial primary key,
          issue_id bigint not null references issue,
          from_key text not null,
          to_key text not null,
          moved_by text not null references account,
          moved_at timestamptz not null default now(),
          before jsonb not null,
          after jsonb not null,
          unique (issue_id, from_key))
        """,
    ),
    db_rules.on_update("move_never_changes", "move", "false"),
    db_rules.on_delete("move_is_never_deleted", "move", "false"),
    db_rules.on_update(
      "new_key_has_move",
      "issue",
      """
        (new.project = old.project and new.number = old.number)
          or exists (select 1 from move where move.issue_id = new.id
            and move.from_key = old.project || '-' || old.number
            and move.to_key = new.project || '-' || new.number)
        """,
    ),

    // The admin's token is a setting. A stored one would go on working after that was changed.
    db.step(
      "admin_has_no_stored_token",
      """
        update account set token_hash = null where name = 'admin';
        alter table account add constraint admin_has_no_stored_token
          check (name <> 'admin' or token_hash is null)
        """,
    ).ignorable(),
    db.step(
      "index_move_by_issue",
      "create index concurrently if not exists move_by_issue on move (issue_id, id)",
    ),

    // If its statistics list every project, Postgres takes a newer one to be empty, and may read
    // all of that one's issues to find each of them. With a short list, it assumes the average
    // size.
    db.step("expect_average_projects", "alter table issue alter column project set statistics 1")
      .ignorable(),

    // The next six steps follow the note on indexes, at the top of this file.
    db.step(
      "index_issue_by_id",
      "create unique index concurrently if not exists issue_by_id on issue (id, project)",
    ),
    db.step(
      "index_issue_by_number",
      """
        create unique index concurrently if not exists issue_by_number on issue (project, number)
        where number > 0
        """,
    ),
    db.step(
      "index_subtasks",
      """
        create index concurrently if not exists subtask_by_parent on issue (parent_id, project)
        where parent_id is not null
        """,
    ),
    db.step(
      "index_assigned_issues",
      """
        create index concurrently if not exists issue_by_member on issue (assignee, project)
        where assignee is not null
        """,
    ),

    // Two foreign keys used one of the old indexes, so they're made again.
    db.step(
      "drop_indexes_by_project",
      """
        alter table issue drop constraint issue_project_id_key cascade,
          drop constraint issue_project_number_key;
        drop index issue_by_parent, issue_by_assignee;
        alter table issue add constraint subtask_with_parent foreign key (project, parent_id)
          references issue (project, id) deferrable initially deferred not valid;
        alter table issue_label add constraint issue_label_project_issue_id_fkey
          foreign key (project, issue_id) references issue (project, id) not valid
        """,
    ).ignorable(),
    db.step(
      "validate_remade_keys",
      """
        alter table issue validate constraint subtask_with_parent;
        alter table issue_label validate constraint issue_label_project_issue_id_fkey
        """,
    ).ignorable(),

    // To change a column that a foreign key could refer to, Postgres waits for every transaction
    // that has referred to its row. A partial index doesn't count, so a new token waits for no
    // move.
    db.step(
      "index_account_by_token",
      """
        create unique index concurrently if not exists account_by_token on account (token_hash)
        where token_hash is not null
        """,
    ),
    db.step("drop_token_key", "alter table account drop constraint account_token_hash_key")
      .ignorable(),
  ]
}
