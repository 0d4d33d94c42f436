// Keeps the catalog in the database. No other module can write to its tables.
import settings
import sql { Row }
import server/db { Tx }
import server/row
import server/row_ids
import server/tables
import ./access { Engineer }
import ./catalog { Catalog, Refusal }
import ./choices { Item, Overrides, Section }
import ./quotas { Quotas, Totals }
import ./refusals
import ./tree { Kind, Node }

pub type Nodes {}

Nodes is tables.Shared {
  name = "node"
  fixed = ["name", "kind"]
}

data NodeRow is Row { name: Text, kind: Kind, parent: Text? }

pub Nodes is row_ids.Table {
  fn column() -> row_ids.Column { Nodes.whole().ids_in("name") }
}

type Entries {}
Entries is tables.Shared { name = "entry" }
data EntryRow is Row { node: Text, section: Section, item: Text, value: Text? }

// Its one row has the totals, and is the lock that every change takes.
type Whole {}
Whole is tables.Shared { name = "catalog" }

pub fn nodes() -> sql.Rows<Nodes> { Nodes.rows().read_only() }

// The part of the catalog that a request needs. All that's above it is loaded too, so the part is a
// catalog in its own right. A name that nothing has is ignored.
pub data Scope {
  names: List<Text> = [],
  subtree: Text? = none,  // This is loaded with all that's below it.
}

pub fn Scope.of_child(name: Text, parent: Text?) -> Scope {
  Scope { names: if parent is some(profile) { [name, profile] } else { [name] } }
}

pub fn limits() -> Quotas { settings.Given<Quotas>.get() }

pub fn totals(edit tx: Tx) -> Totals {
  row.required(tx.one<Totals>("select * from {Whole.rows()}"))
}

// ## Reading

data Rows { nodes: List<NodeRow> = [], entries: List<EntryRow> = [] }

// Loads part of the catalog, and returns what `f` makes of it.
pub fn look<T: Owned>(edit tx: Tx, scope: Scope, f: pure fn(Catalog) -> T fails Refusal) -> T {
  catalog = assemble(load(edit tx, scope))
  f(catalog) catch refusal { fail refusals.to_error(refusal) }
}

fn load(edit tx: Tx, scope: Scope) -> Rows {
  found = tx.all<NodeRow>("""
    with recursive
      below (name) as (
        select {scope.subtree}::text
        union select node.name from {Nodes.rows()} join below on node.parent = below.name),
      needed (name) as (
        select unnest({scope.names}::text[]) union select name from below
        union select node.parent from {Nodes.rows()} join needed using (name))
    select name, kind, parent from {Nodes.rows()} join needed using (name)
    """)
  names = found.map(node => copy node.name)
  entries = tx.all<EntryRow>("select * from {Entries.rows()} where node = any({names})")
  Rows { nodes: found, entries }
}

// Rows that break the catalog's rules can only come from a bug or an edit by hand.
fn assemble(take rows: Rows) -> Catalog {
  var overrides = Map.of(rows.nodes, node => (copy node.name, Overrides()))
  for entry in take rows.entries {
    overrides[entry.node][Item { section: entry.section, name: entry.item }] = entry.value
  }

  var catalog = Catalog()
  for node in parents_first(rows.nodes) {
    own = overrides.swap_remove(node.name) else panic("each node is stored once")
    catalog.add(node.kind, node.name, node.parent, own) catch _ {
      panic("a stored parent is a model")
    }

    if catalog.nodes[node.name].overrides.size != own.size {
      panic("a stored entry changes nothing")
    }
  }

  catalog
}

fn parents_first(rows: [NodeRow]) -> List<NodeRow> {
  var children = rows.group_by(node => copy node.parent)
  var ordered = children.swap_remove(none) else [], at = 0
  while at < ordered.size {
    ordered.append(children.swap_remove(copy ordered[at].name) else [])
    at += 1
  }

  if not children.is_empty() { panic("a stored profile inherits from itself") }
  ordered
}

// ## Changing

// Loads part of the catalog, calls `change` on it, and saves the difference. Changes take turns, so
// what one has loaded is still true when it commits.
pub fn update<T: Owned>(
  edit tx: Tx,
  _: Engineer,
  scope: Scope,
  change: pure fn(edit Catalog) -> T fails Refusal,
) -> T {
  whole = row.required(tx.one<Totals>("select * from {Whole.rows()} for update"))
  (outcome, writes) = look(edit tx, scope, before => {
    var after = copy before
    outcome = change(edit after)
    (outcome, writes_for(before, after, limits().totals_after(whole, before, after)))
  })

  save(edit tx, writes)
  outcome
}

// Returns what `update` would, or fails as it would, but saves nothing.
pub fn preview<T: Owned>(
  edit tx: Tx,
  scope: Scope,
  change: pure fn(edit Catalog) -> T fails Refusal,
) -> T {
  whole = totals(edit tx)
  look(edit tx, scope, before => {
    var after = copy before
    outcome = change(edit after)
    _ = limits().totals_after(whole, before, after)
    outcome
  })
}

// A node that has changed is deleted, which takes its entries too, and is then inserted again.
data Writes { deleted: List<Text>, inserted: Rows, totals: Totals }

fn writes_for(before: Catalog, after: Catalog, whole: Totals) -> Writes {
  var inserted = Rows {}
  for name, node in after.nodes {
    if is_unchanged(before, after, name) { continue }
    inserted.nodes.push(NodeRow { name, kind: node.kind, parent: node.parent })
    for item, value in node.overrides {
      inserted.entries.push(EntryRow { node: name, section: item.section, item: item.name, value })
    }
  }

  deleted = before.nodes.keys().filter(name => not is_unchanged(before, after, name))
  Writes { deleted, inserted, totals: whole }
}

fn is_unchanged(before: Catalog, after: Catalog, name: Text) -> Bool {
  was = before.nodes.get(name) else return false
  now = after.nodes.get(name) else return false
  was.kind == now.kind and was.parent == now.parent and was.overrides == now.overrides
}

fn save(edit tx: Tx, writes: Writes) {
  tx.execute("delete from {Nodes.rows()} where name = any({writes.deleted})")
  _ = tx.insert_all(Nodes.rows(), writes.inserted.nodes)
  _ = tx.insert_all(Entries.rows(), writes.inserted.entries)
  tx.execute(
    "update {Whole.rows()} set nodes = {writes.totals.nodes}, entries = {writes.totals.entries}"
  )
}
