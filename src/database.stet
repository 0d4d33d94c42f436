// The tables.
import server/db
import server/db_rules
import server/idempotency_sql

pub type Migrations {}

// At startup the server runs any of these that it hasn't run before. To change a table, add a step
// at the end, and never edit one that has run.
pub Migrations is db.Schema {
  steps = [
    // Another app has another id, so neither starts on the other's database. Only change it if you
    // copy this project to begin a new app.
    db.app_id("6e5fd4b22f365fb9"),
    idempotency_sql.create_table,
    db.step(
      "create_account",
      """
        create table account (
          id bigserial primary key,
          name text not null,
          role text not null,
          token_hash bytea unique);
        insert into account (name, role) values ('admin', 'admin')
        """,
    ),
    db.step(
      "create_node",
      """
        create table node (
          name text primary key,
          kind text not null check (kind in ('profile', 'model')),
          parent text references node deferrable initially deferred check (parent <> name));
        create index node_by_parent on node (parent)
        """,
    ),
    db.step(
      "create_entry",
      """
        create table entry (
          node text not null references node on delete cascade,
          section text not null check (section in ('program', 'setting')),
          item text not null,
          value text,
          primary key (node, section, item))
        """,
    ),

    // Every change to the catalog begins by locking this one row.
    db.step(
      "create_catalog",
      "create table catalog (version bigint not null); insert into catalog values (0)",
    ),
    db.step(
      "create_reorganization",
      """
        create table reorganization (
          id bigserial primary key,
          made_at timestamptz not null default now(),
          made_by text not null,
          plan jsonb not null,
          entries_before bigint not null,
          entries_after bigint not null,
          entries_saved bigint not null generated always as (entries_before - entries_after) stored)
        """,
    ),
    db.step(
      "keep_totals_in_catalog",
      """
        alter table catalog drop column version,
          add column nodes bigint not null default 0, add column entries bigint not null default 0;
        update catalog
          set nodes = (select count(*) from node), entries = (select count(*) from entry)
        """,
    ),
    db_rules.always(
      "parent_is_profile",
      "node",
      """
        parent is null
          or exists (select 1 from node above where above.name = node.parent and above.kind = 'profile')
        """,
    ),

    // There's no loop if every node can be reached from the top. As one of db_rules, this would
    // either run at every change, or once for each row, which takes seconds on a long chain.
    db.step(
      "refuse_loops",
      """
        create function refuse_loop() returns trigger language plpgsql as $$
        begin
          -- Writers take turns, so that two can't each add half of a loop.
          update catalog set nodes = nodes;
          if not exists (select from written join node on node.parent = written.name) then
            return null;
          end if;

          if (select count(*) from node) <> (
            with recursive reached (name) as (
              select name from node
              where not exists (select from node above where above.name = node.parent)
              union all
              select unnest(array(select name from node where parent = reached.name)) from reached)
            select count(*) from reached)
          then
            raise check_violation using message = 'a profile would inherit from itself';
          end if;
          return null;
        end $$;
        create trigger added_makes_no_loop after insert on node
          referencing new table as written execute function refuse_loop();
        create trigger changed_makes_no_loop after update on node
          referencing new table as written execute function refuse_loop()
        """,
    ),
    db_rules.on_update("report_is_never_changed", "reorganization", "false"),
    db_rules.on_delete("report_is_never_deleted", "reorganization", "false"),
  ]
}
