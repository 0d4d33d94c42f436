// Keeps the catalog in the database. No other module can write to its tables.
import sql { Row }
import server/db { Tx }
import server/row
import server/row_ids
import server/tables
import ./access { Engineer }
import ./catalog { Catalog, Refusal }
import ./choices { Item, Overrides, Section }
import ./refusals
import ./tree { Kind, Node }

pub type Nodes {}

Nodes is tables.Shared {
  name = "node"
  fixed = ["name", "kind"]
}

data NodeRow is Row { name: Text, kind: Kind, parent: Text? }

pub Nodes is row_ids.Table {
  fn column() -> row_ids.Column { Nodes.whole().ids_in("name") }
}

type Entries {}
Entries is tables.Shared { name = "entry" }
data EntryRow is Row { node: Text, section: Section, item: Text, value: Text? }

type Lock {}
Lock is tables.Shared { name = "catalog" }

pub fn nodes() -> sql.Rows<Nodes> { Nodes.rows().read_only() }

// The part of the catalog that a request needs. All that's above it is loaded too, so the part is a
// catalog in its own right. A name that nothing has is ignored.
pub data Scope {
  names: List<Text> = [],
  subtree: Text? = none,  // This is loaded with all that's below it.
}

pub fn Scope.of_child(name: Text, parent: Text?) -> Scope {
  Scope { names: if parent is some(profile) { [name, profile] } else { [name] } }
}

pub fn entry_count(edit tx: Tx) -> Int {
  row.required(tx.one<Int>("select count(*) from {Entries.rows()}"))
}

pub fn load(edit tx: Tx, scope: Scope) -> Catalog {
  rows = tx.all<NodeRow>("""
    with recursive
      below (name) as (
        select {scope.subtree}::text
        union select node.name from {Nodes.rows()} join below on node.parent = below.name),
      needed (name) as (
        select unnest({scope.names}::text[]) union select name from below
        union select node.parent from {Nodes.rows()} join needed using (name))
    select name, kind, parent from {Nodes.rows()} join needed using (name)
    """)
  names = rows.map(node => copy node.name)
  entries = tx.all<EntryRow>("select * from {Entries.rows()} where node = any({names})")
  assemble(rows, entries)
}

// Rows that break the catalog's rules can only come from a bug or an edit by hand.
fn assemble(rows: [NodeRow], take entries: List<EntryRow>) -> Catalog {
  var overrides = Map.of(rows, node => (copy node.name, Overrides()))
  for entry in take entries {
    overrides[entry.node][Item { section: entry.section, name: entry.item }] = entry.value
  }

  var catalog = Catalog()
  for node in parents_first(rows) {
    own = overrides.swap_remove(node.name) else panic("each node is stored once")
    catalog.add(node.kind, node.name, node.parent, own) catch _ {
      panic("a stored parent is a model")
    }

    if catalog.nodes[node.name].overrides.size != own.size {
      panic("a stored entry changes nothing")
    }
  }

  catalog
}

fn parents_first(rows: [NodeRow]) -> List<NodeRow> {
  var children = rows.group_by(node => copy node.parent)
  var ordered = children.swap_remove(none) else [], at = 0
  while at < ordered.size {
    ordered.append(children.swap_remove(copy ordered[at].name) else [])
    at += 1
  }

  if not children.is_empty() { panic("a stored profile inherits from itself") }
  ordered
}

// Loads part of the catalog, calls `change` on it, and saves the difference. Changes take turns, so
// what one has loaded is still true when it commits.
pub fn update<T: Owned>(
  edit tx: Tx,
  _: Engineer,
  scope: Scope,
  change: pure fn(edit Catalog) -> T fails Refusal,
) -> T {
  _ = row.required(
    tx.execute_one<Int>("update {Lock.rows()} set version = version + 1 returning version")
  )
  trial = try_change(edit tx, scope, change)
  save(edit tx, trial.before, trial.after)
  take trial.outcome
}

// Returns what `update` would, or fails as it would, but saves nothing.
pub fn preview<T: Owned>(
  edit tx: Tx,
  scope: Scope,
  change: pure fn(edit Catalog) -> T fails Refusal,
) -> T {
  trial = try_change(edit tx, scope, change)
  take trial.outcome
}

data Trial<T> { before: Catalog, after: Catalog, outcome: T }

fn try_change<T: Owned>(
  edit tx: Tx,
  scope: Scope,
  change: pure fn(edit Catalog) -> T fails Refusal,
) -> Trial<T> {
  before = load(edit tx, scope)
  var after = copy before
  outcome = change(edit after) catch refusal { fail refusals.to_error(refusal) }
  Trial { before, after, outcome }
}

// A node that has changed is deleted, which takes its entries too, and is then inserted again.
fn save(edit tx: Tx, before: Catalog, after: Catalog) {
  stale = before.nodes.keys().filter(name => not is_unchanged(before, after, name))
  tx.execute("delete from {Nodes.rows()} where name = any({stale})")

  var rows = List<NodeRow>(), entries = List<EntryRow>()
  for name, node in after.nodes {
    if is_unchanged(before, after, name) { continue }
    rows.push(NodeRow { name, kind: node.kind, parent: node.parent })
    for item, value in node.overrides {
      entries.push(EntryRow { node: name, section: item.section, item: item.name, value })
    }
  }

  _ = tx.insert_all(Nodes.rows(), rows)
  _ = tx.insert_all(Entries.rows(), entries)
}

fn is_unchanged(before: Catalog, after: Catalog, name: Text) -> Bool {
  was = before.nodes.get(name) else return false
  now = after.nodes.get(name) else return false
  was.kind == now.kind and was.parent == now.parent and was.overrides == now.overrides
}
