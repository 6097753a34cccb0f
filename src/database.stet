// The tables. To change one, add a step at the end, and never edit a step that has run.

import server/db
import server/idempotency_sql

pub type Migrations {}

pub Migrations is db.Schema {
  steps = [
    db.app_id("e55d22a1f3922e1d"),
    idempotency_sql.create_table,
    db.step(
      "create_account",
      "create table account (id bigserial primary key, name text not null, token_hash bytea unique)",
    ),
  ]
}
