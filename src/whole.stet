// The rules are about the whole catalog, but a request only loads a part of it. This file proves
// that the part is enough. The server never runs it.
import ./catalog { Catalog, Refusal }
import ./changes { Change, Outcome }
import ./choices { Item }
import ./plans { Extract }
import ./quotas { Quotas, Totals, line_size }
import ./rows { EntryRow, NodeRow, Rows, Writes }
import ./scopes { Scope }
import ./tree {
  Node, NodeMap, choice, entry_count, is_kind, is_ordered, is_same, is_tidy, is_at_or_below,
  rank_of,
}

part proofs/whole, proofs/whole_changes

// What `storage.load` has to return: some of the nodes, with all of their entries, and among them
// each that `scope` asks for.
pub spec fn is_load_of(loaded: Rows, whole: NodeMap, scope: Scope) -> Bool {
  (every row in loaded.nodes { row.is_in(whole) })
    and (every row: EntryRow {
      loaded.entries.has(row) == (row.is_in(whole) and has_node(loaded, whole, row.node))
    })
    and every name, _ in whole {
      if scope.names.has(name) or scope.has_in_subtree(whole, name) {
        has_node(loaded, whole, name)
      }
    }
}

spec fn has_node(loaded: Rows, whole: NodeMap, name: Text) -> Bool {
  whole.get(name) is some(node)
    and loaded.nodes.has(NodeRow { name, kind: node.kind, parent: node.parent })
}

// `nodes` is the whole catalog, once `writes` are saved.
pub data Updated { outcome: Outcome, writes: Writes, nodes: NodeMap }

// Makes the calls that `storage.update` makes between its statements, on any catalog `whole`.
pub fn update(
  whole: Catalog,
  loaded: Rows,
  totals: Totals,
  change: Change,
  limits: Quotas,
) -> Updated {
  proved require is_load_of(loaded, whole.nodes, change.scope()) and totals.are_of(whole.nodes)

  // The change is made just as it would be if the whole catalog had been loaded.
  claim if succeeds {
    change.is_valid(whole.nodes) and change.is_done(whole.nodes, result.nodes)
  }

  // Only a quota can stop a valid change.
  claim if fails and change.is_valid(whole.nodes) {
    fails Refusal { reason: :too_many_names | :too_many_entries | :too_many_inherited, .. }
  }

  // A reorganization changes nothing that any model ships with.
  claim if succeeds and change is :reorganize(_) { plans.ships_the_same(whole.nodes, result.nodes) }

  // A lift never adds to the total of entries.
  claim if succeeds and change is :reorganize(:lift(_)) {
    entry_count(result.nodes) <= entry_count(whole.nodes)
  }

  // No profile inherits from itself, and nothing keeps an override that changes nothing.
  claim if succeeds { is_ordered(result.nodes) and is_tidy(result.nodes) }

  // The totals that are saved and reported are the true ones.
  claim if succeeds {
    result.outcome.before.totals.are_of(whole.nodes)
      and result.outcome.after.totals.are_of(result.nodes)
  }

  // A catalog that's within its quotas stays within them.
  claim if succeeds and limits.allow(whole.nodes) { limits.allow(result.nodes) }

  // The database then holds that catalog, and nothing else.
  claim every stored: Rows {
    every saved: Rows {
      if succeeds and stored.stand_for(whole.nodes) and result.writes.turn(stored, saved) {
        saved.stand_for(result.nodes)
      }
    }
  }

  spec scope = change.scope()
  proof every_load_is_enough(loaded, whole.nodes, change)
  outcome = change.outcome(loaded, totals, limits)
  writes = outcome.writes()

  (before, after) = (outcome.before.catalog, outcome.after.catalog)
  nodes = merge(whole, before, after, change.scope())
  proof change_is_done(nodes, whole.nodes, before.nodes, after.nodes, change)
  prove if limits.allow(whole.nodes) { limits.allow(nodes) } by {
    quotas_agree(nodes, whole.nodes, before.nodes, after.nodes, scope, totals, limits)
  }

  proof writes_agree(nodes, whole.nodes, before.nodes, after.nodes, scope, writes)
  prove every stored: Rows {
    every saved: Rows {
      if stored.stand_for(whole.nodes) and writes.turn(stored, saved) { saved.stand_for(nodes) }
    }
  } by {
    rows.saving_is_faithful(whole.nodes, nodes, writes, stored, saved)
  }

  Updated { outcome, writes, nodes }
}

// Each node of `piece` is as it is in `whole`.
pub spec fn is_part(piece: NodeMap, whole: NodeMap) -> Bool {
  every name: Text {
    not piece.has(name) or is_same(whole.get(name), piece.get(name))
  }
}

// `piece` has all of `whole` that `scope` asks for.
pub spec fn is_loaded(piece: NodeMap, whole: NodeMap, scope: Scope) -> Bool {
  is_part(piece, whole) and every name, _ in whole {
    if scope.names.has(name) or scope.has_in_subtree(whole, name) { piece.has(name) }
  }
}

// `changed` is `whole` with `after` in place of `before`.
pub spec fn is_merged(changed: NodeMap, whole: NodeMap, before: NodeMap, after: NodeMap) -> Bool {
  every name: Text {
    is_same(
      if before.has(name) or after.has(name) { after.get(name) } else { whole.get(name) },
      changed.get(name),
    )
  }
}

pub spec fn adds_up(changed: NodeMap, whole: NodeMap, before: NodeMap, after: NodeMap) -> Bool {
  changed.size == whole.size - before.size + after.size
    and entry_count(changed) == entry_count(whole) - entry_count(before) + entry_count(after)
}

// A change that keeps the rules in the part that was loaded keeps them in the whole catalog.
pub fn merge(whole: Catalog, before: Catalog, after: Catalog, scope: Scope) -> NodeMap {
  proved require is_loaded(before.nodes, whole.nodes, scope)
  proved require scope.contains_change(before.nodes, after.nodes)
  claim is_merged(result, whole.nodes, before.nodes, after.nodes)
  claim is_ordered(result) and is_tidy(result)
  claim adds_up(result, whole.nodes, before.nodes, after.nodes)

  // The parts' ranks are unrelated. Nothing in `after` is below the rest, so the rest are ranked
  // last.
  rise = highest_rank(after.nodes)
  changed = with_part(without_part(raised(whole.nodes, rise), before.nodes), after.nodes)
  proof rest_keeps_parents(whole.nodes, before.nodes, after.nodes, scope)
  prove is_merged(changed, whole.nodes, before.nodes, after.nodes)
  prove is_ordered(changed)
  proof merged_is_tidy(changed, whole.nodes, before.nodes, after.nodes, scope)
  changed
}

fn highest_rank(nodes: NodeMap) -> Int {
  claim result >= 0 and every _, node in nodes { node.rank <= result }

  var highest = 0
  for _, node in nodes { highest = max(highest, node.rank) }
  highest
}

fn raised(nodes: NodeMap, rise: Int) -> NodeMap {
  claim result.size == nodes.size and entry_count(result) == entry_count(nodes)
  claim every name: Text { result.has(name) == nodes.has(name) }
  claim every name, was in nodes {
    is_same(was, result[name]) and result[name].rank == was.rank + rise
  }

  var higher = copy nodes
  for name, _ in nodes {
    invariant higher.size == nodes.size and entry_count(higher) == entry_count(nodes)
    invariant every other: Text { higher.has(other) == nodes.has(other) }
    invariant every other, was in nodes {
      is_same(was, higher[other])
        and higher[other].rank == was.rank + if _rest.has(other) { 0 } else { rise }
    }

    higher[name].rank += rise
  }

  higher
}

fn without_part(whole: NodeMap, piece: NodeMap) -> NodeMap {
  proved require is_part(piece, whole)
  claim result.size == whole.size - piece.size
    and entry_count(result) == entry_count(whole) - entry_count(piece)
  claim every name: Text {
    identical(result.get(name), if piece.has(name) { none } else { whole.get(name) })
  }

  var rest = copy whole
  for at, name in piece.keys() {
    invariant rest.size == whole.size - at
    invariant entry_count(rest)
      == entry_count(whole) - piece.values()[..at].sum(node => node.overrides.size)
    invariant every other: Text {
      identical(
        rest.get(other),
        if piece.keys()[..at].has(other) { none } else { whole.get(other) },
      )
    }

    rest.swap_remove(name)
  }

  rest
}

fn with_part(rest: NodeMap, piece: NodeMap) -> NodeMap {
  proved require every name, _ in piece { not rest.has(name) }
  claim result.size == rest.size + piece.size
    and entry_count(result) == entry_count(rest) + entry_count(piece)
  claim every name: Text {
    identical(result.get(name), if piece.has(name) { piece.get(name) } else { rest.get(name) })
  }

  var whole = copy rest
  for at, name in piece.keys() {
    invariant whole.size == rest.size + at
    invariant entry_count(whole)
      == entry_count(rest) + piece.values()[..at].sum(node => node.overrides.size)
    invariant every other: Text {
      identical(
        whole.get(other),
        if piece.keys()[..at].has(other) { piece.get(other) } else { rest.get(other) },
      )
    }

    whole[name] = piece[name]
  }

  whole
}
