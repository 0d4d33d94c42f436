// The rules are about the whole catalog, but a request only loads a part of it. This file proves
// that the part is enough. The server never runs it.
import ./catalog { Catalog }
import ./choices { Item }
import ./quotas { Quotas, Totals, line_size }
import ./scopes { Scope }
import ./tree {
  Node, Nodes, choice, entry_count, is_kind, is_ordered, is_same, is_tidy, is_under, rank_of,
}

part proofs/whole

// Each node of `piece` is as it is in `whole`.
pub spec fn is_part(piece: Nodes, whole: Nodes) -> Bool {
  every name: Text {
    not piece.has(name) or is_same(whole.get(name), piece.get(name))
  }
}

// `piece` has all of `whole` that `scope` asks for.
pub spec fn is_loaded(piece: Nodes, whole: Nodes, scope: Scope) -> Bool {
  is_part(piece, whole) and every name, _ in whole {
    if scope.names.has(name) or scope.has_in_subtree(whole, name) { piece.has(name) }
  }
}

// `changed` is `whole` with `after` in place of `before`.
pub spec fn is_merged(changed: Nodes, whole: Nodes, before: Nodes, after: Nodes) -> Bool {
  every name: Text {
    is_same(
      if before.has(name) or after.has(name) { after.get(name) } else { whole.get(name) },
      changed.get(name),
    )
  }
}

pub spec fn adds_up(changed: Nodes, whole: Nodes, before: Nodes, after: Nodes) -> Bool {
  changed.size == whole.size - before.size + after.size
    and entry_count(changed) == entry_count(whole) - entry_count(before) + entry_count(after)
}

// A change that keeps the rules in the part that was loaded keeps them in the whole catalog.
pub fn merge(whole: Catalog, before: Catalog, after: Catalog, scope: Scope) -> Nodes {
  proved require is_loaded(before.nodes, whole.nodes, scope)
  proved require scope.contains_change(before.nodes, after.nodes)
  claim is_merged(result, whole.nodes, before.nodes, after.nodes)
  claim is_ordered(result) and is_tidy(result)
  claim adds_up(result, whole.nodes, before.nodes, after.nodes)

  // The parts' ranks are unrelated. Nothing in `after` is below the rest, so the rest are ranked
  // last.
  rise = highest_rank(after.nodes)
  changed = with_part(without_part(raised(whole.nodes, rise), before.nodes), after.nodes)
  proof rest_keeps_parents(whole.nodes, before.nodes, after.nodes, scope)
  prove is_merged(changed, whole.nodes, before.nodes, after.nodes)
  prove is_ordered(changed)
  proof merged_is_tidy(changed, whole.nodes, before.nodes, after.nodes, scope)
  changed
}

fn highest_rank(nodes: Nodes) -> Int {
  claim result >= 0 and every _, node in nodes { node.rank <= result }

  var highest = 0
  for _, node in nodes { highest = max(highest, node.rank) }
  highest
}

fn raised(nodes: Nodes, rise: Int) -> Nodes {
  claim result.size == nodes.size and entry_count(result) == entry_count(nodes)
  claim every name: Text { result.has(name) == nodes.has(name) }
  claim every name, was in nodes {
    is_same(was, result[name]) and result[name].rank == was.rank + rise
  }

  var higher = copy nodes
  for name, _ in nodes {
    invariant higher.size == nodes.size and entry_count(higher) == entry_count(nodes)
    invariant every other: Text { higher.has(other) == nodes.has(other) }
    invariant every other, was in nodes {
      is_same(was, higher[other])
        and higher[other].rank == was.rank + if _rest.has(other) { 0 } else { rise }
    }

    higher[name].rank += rise
  }

  higher
}

fn without_part(whole: Nodes, piece: Nodes) -> Nodes {
  proved require is_part(piece, whole)
  claim result.size == whole.size - piece.size
    and entry_count(result) == entry_count(whole) - entry_count(piece)
  claim every name: Text {
    identical(result.get(name), if piece.has(name) { none } else { whole.get(name) })
  }

  var rest = copy whole
  for at, name in piece.keys() {
    invariant rest.size == whole.size - at
    invariant entry_count(rest)
      == entry_count(whole) - piece.values()[..at].sum(node => node.overrides.size)
    invariant every other: Text {
      identical(
        rest.get(other),
        if piece.keys()[..at].has(other) { none } else { whole.get(other) },
      )
    }

    rest.swap_remove(name)
  }

  rest
}

fn with_part(rest: Nodes, piece: Nodes) -> Nodes {
  proved require every name, _ in piece { not rest.has(name) }
  claim result.size == rest.size + piece.size
    and entry_count(result) == entry_count(rest) + entry_count(piece)
  claim every name: Text {
    identical(result.get(name), if piece.has(name) { piece.get(name) } else { rest.get(name) })
  }

  var whole = copy rest
  for at, name in piece.keys() {
    invariant whole.size == rest.size + at
    invariant entry_count(whole)
      == entry_count(rest) + piece.values()[..at].sum(node => node.overrides.size)
    invariant every other: Text {
      identical(
        whole.get(other),
        if piece.keys()[..at].has(other) { piece.get(other) } else { rest.get(other) },
      )
    }

    whole[name] = piece[name]
  }

  whole
}
