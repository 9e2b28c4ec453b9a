// The tables, and whether they can be reached.
import tasks
import server/api_keys_sql
import server/cached
import server/db
import server/db_group
import server/db_rules
import server/idempotency_sql
import server/members_sql
import server/session_sql

pub type Migrations {}

// At startup the server runs any of these that it hasn't run before. To change a table, add a step
// at the end, and never edit one that has run.
pub Migrations is db.Schema {
  steps = [
    // Another app has another id, so neither starts on the other's database.
    db.app_id("31181f3bf97717cb"),
    idempotency_sql.create_table,
    members_sql.create_table,
    session_sql.create_table,
    db.step(
      "create_panel_model",
      """
        create table panel_model (
          id bigserial primary key,
          name text not null unique,
          base jsonb not null)
        """,
    ),

    // Accepted patches were checked against this base and its timing table.
    db_rules.on_update("base_is_final", "panel_model", "new.base = old.base"),
    db.step(
      "create_batch",
      """
        create table batch (
          id bigserial primary key,
          model_id bigint not null references panel_model,
          name text not null,
          unique (model_id, name))
        """,
    ),
    db_rules.on_update("batch_keeps_its_model", "batch", "new.model_id = old.model_id"),
    db_group.create_table,
    db.step(
      "create_patch",
      """
        create table patch (
          batch_id bigint not null references batch,
          revision bigint not null check (revision >= 1),
          edits jsonb not null,
          note text not null,
          author text not null,
          accepted_at timestamptz not null default now(),
          primary key (batch_id, revision))
        """,
    ),
    db_rules.on_update("patch_is_never_changed", "patch", "false"),
    db_rules.on_delete("patch_is_never_removed", "patch", "false"),
    cached.create_table,
    db.step(
      "create_station",
      """
        create table station (
          id bigserial primary key,
          name text not null unique,
          batch_id bigint not null references batch)
        """,
    ),
    api_keys_sql.create_table,

    // Every admin used to have role 1. Members' ids sort in the order that they joined.
    db.step(
      "rank_admins",
      """
        update st_member set role = ranked.rank
        from (
          select id, row_number() over (order by id collate "C") as rank
          from st_member where role >= 1) ranked
        where st_member.id = ranked.id;
        create table admin_rank (highest bigint not null);
        insert into admin_rank select coalesce(max(role), 0) from st_member
        """,
    ),

    // An older build takes a copy for an ordinary batch, which it is.
    db.step("add_from_batch", "alter table batch add column from_batch bigint references batch")
      .ignorable(),
  ]
}

// This is a read outside any transaction. Those have connections that are kept for them, and this
// one takes no lock, so no patch can hold it up. A database that's gone may just be silent.
pub fn is_reachable() -> Bool {
  tasks.limit_waits(3s, () => db.one<Int>("select 1") == 1) catch _ { false }
}
