// The tables, and the rules that the database keeps whichever route writes to them.
import server/db
import server/idempotency_sql

pub type Migrations {}

// At startup the server runs any of these that it hasn't run before. To change a table, add a step
// at the end, and never edit one that has run.
pub Migrations is db.Schema {
  steps = [
    db.app_id("b49cc3b169a4a27b"),
    idempotency_sql.create_table,
    db.step(
      "create_account",
      """
        create table account (name text primary key, token_hash bytea unique);
        insert into account (name) values ('admin')
        """,
    ),
  ]
}
