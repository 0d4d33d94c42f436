// How large the catalog may grow. These bound the time and memory that one request can take.
import sql
import ./catalog { Catalog, Refusal }
import ./tree { Nodes }

pub data Quotas {
  nodes: Size,
  entries: Size,
  entries_in_line: Size,  // For a profile or a model, together with all the profiles above it.
}

pub const standard = Quotas { nodes: 2000, entries: 300_000, entries_in_line: 5000 }

pub data Totals { nodes: Int, entries: Int }
pub Totals is sql.Row

// The whole catalog's totals, once a part of it has changed from `before` to `after`. Fails if it
// would be too large.
pub fn Quotas.totals_after(self, whole: Totals, before: Catalog, after: Catalog) -> Totals {
  claim if succeeds {
    result.nodes - whole.nodes == after.nodes.size - before.nodes.size
      and result.entries - whole.entries
        == tree.entry_count(after.nodes) - tree.entry_count(before.nodes)
  }

  nodes = whole.nodes - before.nodes.size + after.nodes.size
  if nodes > @nodes { fail Refusal { reason: :too_many_names } }

  entries = whole.entries - before.entry_count() + after.entry_count()
  @check_entries(entries)
  for name, _ in after.nodes {
    if entries_in_line(after.nodes, name) > @entries_in_line {
      fail Refusal { reason: :too_many_inherited, name }
    }
  }

  Totals { nodes, entries }
}

pub fn Quotas.check_entries(self, count: Int) {
  if count > @entries { fail Refusal { reason: :too_many_entries } }
}

fn entries_in_line(nodes: Nodes, name: Text) -> Int {
  var total = 0, at: Text? = name
  while at is some(current) {
    total += nodes[current].overrides.size
    at = nodes[current].parent
  }

  total
}
