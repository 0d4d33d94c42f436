// The tables.
import server/db
import server/db_rules
import server/idempotency_sql

pub type Migrations {}

// At startup the server runs any of these that it hasn't run before. To change a table, add a step
// at the end, and never edit one that has run.
pub Migrations is db.Schema {
  steps = [
    // Another app has another id, so neither starts on the other's database. Only change it if you
    // copy this project to begin a new app.
    db.app_id("6e5fd4b22f365fb9"),
    idempotency_sql.create_table,
    db.step(
      "create_account",
      """
        create table account (
          id bigserial primary key,
          name text not null,
          role text not null,
          token_hash bytea unique);
        insert into account (name, role) values ('admin', 'admin')
        """,
    ),
    db.step(
      "create_node",
      """
        create table node (
          name text primary key,
          kind text not null check (kind in ('profile', 'model')),
          parent text references node deferrable initially deferred check (parent <> name));
        create index node_by_parent on node (parent)
        """,
    ),
    db.step(
      "create_entry",
      """
        create table entry (
          node text not null references node on delete cascade,
          section text not null check (section in ('program', 'setting')),
          item text not null,
          value text,
          primary key (node, section, item))
        """,
    ),

    // Every change to the catalog begins by locking this one row.
    db.step(
      "create_catalog",
      "create table catalog (version bigint not null); insert into catalog values (0)",
    ),
    db.step(
      "create_reorganization",
      """
        create table reorganization (
          id bigserial primary key,
          made_at timestamptz not null default now(),
          made_by text not null,
          plan jsonb not null,
          entries_before bigint not null,
          entries_after bigint not null,
          entries_saved bigint not null generated always as (entries_before - entries_after) stored)
        """,
    ),
    db.step(
      "keep_totals_in_catalog",
      """
        alter table catalog drop column version,
          add column nodes bigint not null default 0, add column entries bigint not null default 0;
        update catalog
          set nodes = (select count(*) from node), entries = (select count(*) from entry)
        """,
    ),
    db_rules.always(
      "parent_is_profile",
      "node",
      """
        parent is null
          or exists (select 1 from node above where above.name = node.parent and above.kind = 'profile')
        """,
    ),

    // There's no loop if every node can be reached from the top. As one of db_rules, this would
    // either run at every change, or once for each row, which takes seconds on a long chain.
    db.step(
      "refuse_loops",
      """
        create function refuse_loop() returns trigger language plpgsql as $$
        begin
          -- Writers take turns, so that two can't each add half of a loop.
          update catalog set nodes = nodes;
          if not exists (select from written join node on node.parent = written.name) then
            return null;
          end if;

          if (select count(*) from node) <> (
            with recursive reached (name) as (
              select name from node
              where not exists (select from node above where above.name = node.parent)
              union all
              select unnest(array(select name from node where parent = reached.name)) from reached)
            select count(*) from reached)
          then
            raise check_violation using message = 'a profile would inherit from itself';
          end if;
          return null;
        end $$;
        create trigger added_makes_no_loop after insert on node
          referencing new table as written execute function refuse_loop();
        create trigger changed_makes_no_loop after update on node
          referencing new table as written execute function refuse_loop()
        """,
    ),
    db_rules.on_update("report_is_never_changed", "reorganization", "false"),
    db_rules.on_delete("report_is_never_deleted", "reorganization", "false"),

    // The totals follow each insert and delete, and can't be set to anything else. A rule that
    // counted the rows would say the same, but it made filling the catalog three times as slow.
    db.step(
      "count_rows_in_catalog",
      """
        lock table catalog, node, entry in exclusive mode;
        update catalog
          set nodes = (select count(*) from node), entries = (select count(*) from entry);

        create function count_rows() returns trigger language plpgsql as $$
        declare
          change bigint := (select count(*) from counted) * case tg_op when 'INSERT' then 1 else -1 end;
        begin
          if change <> 0 and tg_table_name = 'node' then update catalog set nodes = nodes + change;
          elsif change <> 0 then update catalog set entries = entries + change;
          end if;
          return null;
        end $$;
        create trigger count_added after insert on node
          referencing new table as counted execute function count_rows();
        create trigger count_deleted after delete on node
          referencing old table as counted execute function count_rows();
        create trigger count_added after insert on entry
          referencing new table as counted execute function count_rows();
        create trigger count_deleted after delete on entry
          referencing old table as counted execute function count_rows();

        create function refuse_miscount() returns trigger language plpgsql as $$
        begin
          raise check_violation using message = 'the totals would not be the numbers of rows';
        end $$;
        create trigger totals_are_counted before update on catalog for each row
          when (pg_trigger_depth() = 0 and new is distinct from old)
          execute function refuse_miscount();
        create trigger has_one_row before insert or delete or truncate on catalog
          execute function refuse_miscount();
        create trigger is_never_truncated before truncate on entry
          execute function refuse_miscount()
        """,
    ),
    db_rules.on_insert(
      "report_has_true_total",
      "reorganization",
      "new.entries_after = (select catalog.entries from catalog)",
    ),

    // An earlier build would accept such a token, if it's still serving or is started again.
    db.step(
      "account_1_has_no_token",
      """
        update account set token_hash = null where id = 1;
        alter table account add constraint account_1_has_no_token check (id <> 1 or token_hash is null)
        """,
    ),
    db.step(
      "add_report_made_by_id",
      "alter table reorganization add column made_by_id bigint references account",
    ),
  ]
}
