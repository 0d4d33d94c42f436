// The catalog as rows, and the writes that save a change to it. storage.stet has the SQL.
import sql { Row }
import ./catalog { Catalog }
import ./choices { Item, Overrides, Section }
import ./tree { Kind, Node, NodeMap, is_same }

pub data NodeRow { name: Text, kind: Kind, parent: Text? }
pub NodeRow is Row

pub data EntryRow { node: Text, section: Section, item: Text, value: Text? }
pub EntryRow is Row

pub data Rows { nodes: List<NodeRow> = [], entries: List<EntryRow> = [] }

pub spec fn NodeRow.is_in(self, nodes: NodeMap) -> Bool {
  nodes.get(@name) is some(node) and node.kind == @kind and node.parent == @parent
}

pub spec fn EntryRow.is_in(self, nodes: NodeMap) -> Bool {
  nodes.get(@node) is some(node) and @is_one_of(node.overrides)
}

pub spec fn EntryRow.is_one_of(self, overrides: Overrides) -> Bool {
  overrides.get(Item { section: @section, name: @item }) == some(@value)
}

// There's a row for each node and each override, and no other.
pub spec fn Rows.stand_for(self, nodes: NodeMap) -> Bool {
  (every row: NodeRow { @nodes.has(row) == row.is_in(nodes) })
    and every row: EntryRow { @entries.has(row) == row.is_in(nodes) }
}

// ## Reading

// Rows that break the catalog's rules can only come from a bug or an edit by hand.
pub fn assemble(take rows: Rows) -> Catalog {
  claim rows.stand_for(result.nodes)

  spec entries = rows.entries
  var overrides = overrides_by_node(rows.nodes, take rows.entries), catalog = Catalog()
  ordered = parents_first(rows.nodes)
  for at, node in ordered {
    invariant every row: NodeRow { ordered[..at].has(row) == row.is_in(catalog.nodes) }
    invariant every name: Text { not (overrides.has(name) and catalog.nodes.has(name)) }
    invariant every row: EntryRow {
      entries.has(row) == (row.is_in(catalog.nodes) or is_listed(overrides, row))
    }

    own = overrides.swap_remove(node.name) else panic("each node is stored once")
    catalog.add(node.kind, node.name, node.parent, own) catch _ {
      panic("a stored parent is a model")
    }

    if catalog.nodes[node.name].overrides != own { panic("a stored entry changes nothing") }
  }

  if not overrides.is_empty() { panic("every node has been added") }
  catalog
}

spec fn is_listed(overrides: Map<Text, Overrides>, row: EntryRow) -> Bool {
  overrides.get(row.node) is some(own) and row.is_one_of(own)
}

fn overrides_by_node(nodes: [NodeRow], take entries: List<EntryRow>) -> Map<Text, Overrides> {
  claim every row: EntryRow { entries.has(row) == is_listed(result, row) }

  var overrides = Map.of(nodes, node => (copy node.name, Overrides()))
  for at, entry in take entries {
    invariant every row: EntryRow { (old entries)[..at].has(row) == is_listed(overrides, row) }

    item = Item { section: entry.section, name: entry.item }
    if overrides[entry.node].put(item, entry.value) is not none {
      panic("each entry is stored once")
    }
  }

  overrides
}

fn parents_first(rows: [NodeRow]) -> List<NodeRow> {
  claim every row: NodeRow { result.has(row) == rows.has(row) }

  var children = rows.group_by(node => copy node.parent)
  var ordered = children.swap_remove(none) else [], at = 0
  while at < ordered.size {
    invariant every _, group in children {
      every row in group { rows.has(row) }
    }

    invariant every row in ordered { rows.has(row) }
    invariant every row in rows {
      ordered.has(row) or (children.get(row.parent) is some(group) and group.has(row))
    }

    ordered.append(children.swap_remove(copy ordered[at].name) else [])
    at += 1
  }

  if not children.is_empty() { panic("a stored profile inherits from itself") }
  ordered
}

// ## Writing

// A node that has changed is deleted, which takes its entries too, and is then inserted again.
pub data Writes { deleted: List<Text>, inserted: Rows }

// What the database does with them: they turn the rows `stored` into `saved`.
pub spec fn Writes.turn(self, stored: Rows, saved: Rows) -> Bool {
  (every row: NodeRow {
    saved.nodes.has(row)
      == (@inserted.nodes.has(row) or (stored.nodes.has(row) and not @deleted.has(row.name)))
  })
    and every row: EntryRow {
      saved.entries.has(row)
        == (@inserted.entries.has(row) or (stored.entries.has(row) and not @deleted.has(row.node)))
    }
}

// They replace just the nodes that differ.
pub spec fn Writes.are_difference(self, before: NodeMap, after: NodeMap) -> Bool {
  (every name: Text {
    @deleted.has(name) == (before.has(name) and differs(before, after, name))
  })
    and (every row: NodeRow {
      @inserted.nodes.has(row) == (row.is_in(after) and differs(before, after, row.name))
    })
    and every row: EntryRow {
      @inserted.entries.has(row) == (row.is_in(after) and differs(before, after, row.node))
    }
}

pub spec fn differs(before: NodeMap, after: NodeMap, name: Text) -> Bool {
  not is_same(before.get(name), after.get(name))
}

pub fn writes_for(before: NodeMap, after: NodeMap) -> Writes {
  claim result.are_difference(before, after)

  var inserted = Rows {}
  for name, node in after {
    invariant every row: NodeRow {
      inserted.nodes.has(row)
        == (row.is_in(after) and differs(before, after, row.name) and not _rest.has(row.name))
    }

    invariant every row: EntryRow {
      inserted.entries.has(row)
        == (row.is_in(after) and differs(before, after, row.node) and not _rest.has(row.node))
    }

    if is_unchanged(before, after, name) { continue }
    inserted.nodes.push(NodeRow { name, kind: node.kind, parent: node.parent })
    add_entries(edit inserted.entries, name, node.overrides)
  }

  Writes { deleted: before.keys().filter(name => not is_unchanged(before, after, name)), inserted }
}

fn add_entries(edit entries: List<EntryRow>, node: Text, overrides: Overrides) {
  claim every row: EntryRow {
    entries.has(row) == ((old entries).has(row) or (row.node == node and row.is_one_of(overrides)))
  }

  for item, value in overrides {
    entries.push(EntryRow { node, section: item.section, item: item.name, value })
  }
}

fn is_unchanged(before: NodeMap, after: NodeMap, name: Text) -> Bool {
  was = before.get(name) else return false
  now = after.get(name) else return false
  was.kind == now.kind and was.parent == now.parent and was.overrides == now.overrides
}

// Rows that stood for the catalog before a change stand for it afterward, once it's saved.
pub proof fn saving_is_faithful(
  before: NodeMap,
  after: NodeMap,
  writes: Writes,
  stored: Rows,
  saved: Rows,
) {
  require writes.are_difference(before, after), stored.stand_for(before), writes.turn(stored, saved)
  claim saved.stand_for(after)
}
