// The tables. `stet test` checks every statement in the program against them.
import server/db
import server/idempotency_sql

pub type Migrations {}

// At startup the server runs any of these that it hasn't run before. To change a table, add a step
// at the end, and never edit one that has run.
pub Migrations is db.Schema {
  steps = [
    // Another app has another id, so neither starts on the other's database. Only change it if you
    // copy this project to begin a new app.
    db.app_id("e308e2e8b46e9399"),
    idempotency_sql.create_table,
    db.step(
      "create_account",
      """
        create table account (
          id bigserial primary key,
          name text not null,
          role text not null,
          token_hash bytea unique);
        insert into account (name, role) values ('admin', 'maintainer')
        """,
    ),
    db.step(
      "create_operation",
      """
        create table operation (
          name text primary key,
          arity integer not null check (arity between 0 and 8),
          cost integer not null check (cost between 0 and 1000000),
          blend text not null check (blend in ('safe', 'safe_if_one_varies', 'unsafe')),
          earliest text not null check (earliest in ('object', 'corner', 'pixel')))
        """,
    ),
    db.step(
      "create_node_group",
      """
        create table node_group (
          id bigserial primary key,
          author_id bigint not null references account,
          name text not null,
          definition jsonb not null);
        create index node_group_by_author on node_group (author_id)
        """,
    ),
    db.step(
      "create_shader",
      """
        create table shader (
          id bigserial primary key,
          owner_id bigint not null references account,
          name text not null,
          definition jsonb not null);
        create index shader_by_owner on shader (owner_id, id)
        """,
    ),
    db.step(
      "add_operation_width",
      """
        alter table operation add column width jsonb not null default '4'
          check (width::text ~ '^([1-9]|1[0-6])$' or (width = '"widest"' and arity > 0))
        """,
    ),
    // A node's width is saved inside its definition, where an earlier build would skip it.
    db.step("allow_node_width", "select 1 as allow_node_width").block_rollback(),
  ]
}
