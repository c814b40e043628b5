// The tables, and whether they can be reached.
import tasks
import server/api_keys_sql
import server/db
import server/db_group
import server/idempotency_sql
import server/members_sql
import server/session_sql

pub type Migrations {}

// At startup the server runs any of these that it hasn't run before. To change a table, add a step
// at the end, and never edit one that has run.
pub Migrations is db.Schema {
  steps = [
    db.app_id("e555366b97c1f6f8"),
    idempotency_sql.create_table,
    members_sql.create_table,
    session_sql.create_table,
    db.step("create_product", "create table product (code text primary key)"),
    api_keys_sql.create_table,
    db.step(
      "create_machine",
      "create table machine (id bigserial primary key, name text not null unique)",
    ),
    db_group.create_table,
    db.step(
      "create_quote",
      """
        create table assignment (
          product text not null references product,
          machine bigint not null references machine,
          primary key (product, machine));
        create table quote (
          id bigserial primary key,
          product text not null references product,
          machine bigint not null references machine,
          instrument text not null,
          side text not null,
          price bigint not null,
          size bigint not null);
        create index quote_by_product on quote (product, id)
        """,
    ),
    db.step("add_implied", "alter table product add column implied text not null default '[]'"),
    db.step("add_place", "alter table quote add column place bigint not null default 0"),
    db.step("add_timer", "alter table assignment add column runs_out_at timestamptz"),
    db.step(
      "create_timer_call",
      """
        create unlogged table timer_call (
          id bigserial primary key,
          product text not null,
          listed_at timestamptz not null default now(),
          backend integer not null default pg_backend_pid())
        """,
    ),
    db.step(
      "create_lapse",
      """
        create table lapse (
          product text not null references product,
          machine bigint not null references machine,
          ran_out_at timestamptz not null,
          primary key (product, machine))
        """,
    ),
  ]
}

// After a failover, the first try can land on a dead connection. Once that has been silent for 2 s
// the pool closes the others like it, so the second try gets a new one.
pub fn is_reachable() -> Bool { answers_within(2s) or answers_within(1s) }

fn answers_within(time: Duration) -> Bool {
  _ = tasks.limit_waits(time, () => db.one<Int>("select 1")) catch _ { return false }
  true
}
