// How large the catalog may grow. These bound the time and memory that one request can take.
import sql
import ./catalog { Catalog, Refusal }
import ./tree { NodeMap, rank_of }

pub data Quotas {
  nodes: Size,
  entries: Size,
  entries_in_line: Size,  // For a profile or a model, together with all the profiles above it.
}

pub const standard = Quotas { nodes: 2000, entries: 300_000, entries_in_line: 5000 }

pub data Totals { nodes: Int, entries: Int }
pub Totals is sql.Row

pub spec fn Totals.are_of(self, nodes: NodeMap) -> Bool {
  @nodes == nodes.size and @entries == tree.entry_count(nodes)
}

pub fn Totals.of(catalog: Catalog) -> Totals {
  claim result.are_of(catalog.nodes)

  Totals { nodes: catalog.nodes.size, entries: catalog.entry_count() }
}

// The entries of `place`, and of all the profiles above it.
pub spec fn line_size(nodes: NodeMap, place: Text?) -> Int {
  decreases max(rank_of(nodes, place), 0)

  name = place else return 0
  node = nodes.get(name) else return 0
  if not (0 <= rank_of(nodes, node.parent) < node.rank) { return 0 }
  node.overrides.size + line_size(nodes, node.parent)
}

// Whether a whole catalog is within every quota.
pub spec fn Quotas.allow(self, nodes: NodeMap) -> Bool {
  nodes.size <= @nodes and tree.entry_count(nodes) <= @entries and @allow_lines(nodes)
}

pub spec fn Quotas.allow_lines(self, nodes: NodeMap) -> Bool {
  every name, _ in nodes { line_size(nodes, name) <= @entries_in_line }
}

// The same, as far as can be told from its totals, and a part that has changed.
pub spec fn Quotas.allow_change(self, whole: Totals, before: NodeMap, after: NodeMap) -> Bool {
  whole.nodes - before.size + after.size <= @nodes
    and whole.entries - tree.entry_count(before) + tree.entry_count(after) <= @entries
    and @allow_lines(after)
}

// The whole catalog's totals, once a part of it has changed from `before` to `after`. Fails if it
// would be too large.
pub fn Quotas.totals_after(self, whole: Totals, before: Catalog, after: Catalog) -> Totals {
  claim succeeds == @allow_change(whole, before.nodes, after.nodes)
  claim if succeeds {
    result.nodes - whole.nodes == after.nodes.size - before.nodes.size
      and result.entries - whole.entries
        == tree.entry_count(after.nodes) - tree.entry_count(before.nodes)
  }

  nodes = whole.nodes - before.nodes.size + after.nodes.size
  if nodes > @nodes { fail Refusal { reason: :too_many_names } }

  entries = whole.entries - before.entry_count() + after.entry_count()
  @check_entries(entries)
  for name, _ in after.nodes {
    if entries_in_line(after.nodes, name) > @entries_in_line {
      fail Refusal { reason: :too_many_inherited, name }
    }
  }

  Totals { nodes, entries }
}

pub fn Quotas.check_entries(self, count: Int) {
  if count > @entries { fail Refusal { reason: :too_many_entries } }
}

// Whether a change would be allowed, given the totals and the longest line that it would leave.
pub fn Quotas.have_room(self, totals: Totals, longest_line: Int) -> Bool {
  totals.nodes <= @nodes and totals.entries <= @entries and longest_line <= @entries_in_line
}

pub fn entries_in_line(nodes: NodeMap, name: Text) -> Int {
  proved require tree.is_ordered(nodes)
  claim result == line_size(nodes, name)

  var total = 0, at: Text? = name
  while at is some(current) {
    invariant total + line_size(nodes, at) == line_size(nodes, name)

    total += nodes[current].overrides.size
    at = nodes[current].parent
  }

  total
}
