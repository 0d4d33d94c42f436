// Keeps the catalog in the database. No other module can write to its tables.
import settings
import sql
import server/db { Tx }
import server/row
import server/row_ids
import server/tables
import ./access { Engineer }
import ./catalog { Catalog, Refusal }
import ./quotas { Quotas, Totals }
import ./refusals
import ./rows { EntryRow, NodeRow, Rows, Writes }

pub type Nodes {}

Nodes is tables.Shared {
  name = "node"
  fixed = ["name", "kind"]
}

pub Nodes is row_ids.Table {
  fn column() -> row_ids.Column { Nodes.whole().ids_in("name") }
}

type Entries {}
Entries is tables.Shared { name = "entry" }

// Its one row has the totals, and is the lock that every change takes.
type Whole {}
Whole is tables.Shared { name = "catalog" }

pub fn nodes() -> sql.Rows<Nodes> { Nodes.rows().read_only() }

// The part of the catalog that a request needs. All that's above it is loaded too, so the part is a
// catalog in its own right. A name that nothing has is ignored.
pub data Scope {
  names: List<Text> = [],
  subtree: Text? = none,  // This is loaded with all that's below it.
}

pub fn Scope.of_child(name: Text, parent: Text?) -> Scope {
  Scope { names: if parent is some(profile) { [name, profile] } else { [name] } }
}

pub fn limits() -> Quotas { settings.Given<Quotas>.get() }

pub fn totals(edit tx: Tx) -> Totals {
  row.required(tx.one<Totals>("select * from {Whole.rows()}"))
}

// ## Reading

// Loads part of the catalog, and returns what `f` makes of it.
pub fn look<T: Owned>(edit tx: Tx, scope: Scope, f: pure fn(Catalog) -> T fails Refusal) -> T {
  catalog = rows.assemble(load(edit tx, scope))
  f(catalog) catch refusal { fail refusals.to_error(refusal) }
}

fn load(edit tx: Tx, scope: Scope) -> Rows {
  found = tx.all<NodeRow>("""
    with recursive
      below (name) as (
        select {scope.subtree}::text
        union select node.name from {Nodes.rows()} join below on node.parent = below.name),
      needed (name) as (
        select unnest({scope.names}::text[]) union select name from below
        union select node.parent from {Nodes.rows()} join needed using (name))
    select name, kind, parent from {Nodes.rows()} join needed using (name)
    """)
  names = found.map(node => copy node.name)
  entries = tx.all<EntryRow>("select * from {Entries.rows()} where node = any({names})")
  Rows { nodes: found, entries }
}

// ## Changing

// Loads part of the catalog, calls `change` on it, and saves the difference. Changes take turns, so
// what one has loaded is still true when it commits.
pub fn update<T: Owned>(
  edit tx: Tx,
  _: Engineer,
  scope: Scope,
  change: pure fn(edit Catalog) -> T fails Refusal,
) -> T {
  whole = row.required(tx.one<Totals>("select * from {Whole.rows()} for update"))
  (outcome, totals_after, writes) = look(edit tx, scope, before => {
    var after = copy before
    outcome = change(edit after)
    (
      outcome,
      limits().totals_after(whole, before, after),
      rows.writes_for(before.nodes, after.nodes),
    )
  })

  save(edit tx, writes, totals_after)
  outcome
}

// Returns what `update` would, or fails as it would, but saves nothing.
pub fn preview<T: Owned>(
  edit tx: Tx,
  scope: Scope,
  change: pure fn(edit Catalog) -> T fails Refusal,
) -> T {
  whole = totals(edit tx)
  look(edit tx, scope, before => {
    var after = copy before
    outcome = change(edit after)
    _ = limits().totals_after(whole, before, after)
    outcome
  })
}

fn save(edit tx: Tx, writes: Writes, whole: Totals) {
  tx.execute("delete from {Nodes.rows()} where name = any({writes.deleted})")
  _ = tx.insert_all(Nodes.rows(), writes.inserted.nodes)
  _ = tx.insert_all(Entries.rows(), writes.inserted.entries)
  tx.execute("update {Whole.rows()} set nodes = {whole.nodes}, entries = {whole.entries}")
}
