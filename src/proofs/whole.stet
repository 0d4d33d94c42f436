part of whole

// ## A part has all that's above each of its nodes, so it agrees with the whole about them

proof fn place_agrees(piece: NodeMap, whole: NodeMap, name: Text, top: Text, item: Item) {
  require is_ordered(piece), is_ordered(whole), is_part(piece, whole), piece.has(name)
  claim choice(piece, name, item) == choice(whole, name, item)
  claim is_at_or_below(piece, name, top) == is_at_or_below(whole, name, top)
  claim tree.follows(piece, name, top, item) == tree.follows(whole, name, top, item)
  decreases rank_of(piece, name)

  if piece[name].parent is some(parent) { place_agrees(piece, whole, parent, top, item) }
}

proof fn line_agrees(piece: NodeMap, whole: NodeMap, name: Text) {
  require is_ordered(piece), is_ordered(whole), is_part(piece, whole), piece.has(name)
  claim line_size(piece, name) == line_size(whole, name)
  decreases rank_of(piece, name)

  if piece[name].parent is some(parent) { line_agrees(piece, whole, parent) }
}

proof fn choices_agree(piece: NodeMap, whole: NodeMap) {
  require is_ordered(piece), is_ordered(whole), is_part(piece, whole)
  claim every name: Text {
    every item: Item {
      if piece.has(name) { choice(piece, name, item) == choice(whole, name, item) }
    }
  } by {
    place_agrees(piece, whole, name, name, item)
  }
}

proof fn ancestors_agree(piece: NodeMap, whole: NodeMap) {
  require is_ordered(piece), is_ordered(whole), is_part(piece, whole)
  claim every name: Text {
    every top: Text {
      if piece.has(name) {
        is_at_or_below(piece, name, top) == is_at_or_below(whole, name, top)
      }
    }
  } by {
    place_agrees(piece, whole, name, top, Item { section: :program, name: "" })
  }
}

// ## What a change can't reach stays as it was

spec fn is_change(whole: NodeMap, before: NodeMap, after: NodeMap, scope: Scope) -> Bool {
  is_ordered(whole)
    and is_ordered(before)
    and is_ordered(after)
    and is_loaded(before, whole, scope)
    and scope.contains_change(before, after)
}

// It wasn't loaded, or it's a profile that the change may not touch.
spec fn is_out_of_reach(whole: NodeMap, before: NodeMap, scope: Scope, name: Text) -> Bool {
  whole.has(name)
    and not scope.has_in_subtree(whole, name)
    and (not before.has(name) or is_kind(whole, name, :profile))
}

proof fn rest_keeps_parents(whole: NodeMap, before: NodeMap, after: NodeMap, scope: Scope) {
  require is_change(whole, before, after, scope)
  claim every name, _ in whole {
    if not before.has(name) {
      not after.has(name) and is_out_of_reach(whole, before, scope, name)
    }
  }

  claim every name, node in whole {
    if is_out_of_reach(whole, before, scope, name) {
      (not before.has(name) or is_same(node, after.get(name)))
        and if node.parent is some(parent) {
          is_out_of_reach(whole, before, scope, parent)
        } else {
          true
        }
    }
  }

  ancestors_agree(before, whole)
}

proof fn place_is_kept(
  changed: NodeMap,
  whole: NodeMap,
  before: NodeMap,
  after: NodeMap,
  scope: Scope,
  name: Text,
  item: Item,
) {
  require is_change(whole, before, after, scope),
    is_merged(changed, whole, before, after),
    is_ordered(changed)
  require is_out_of_reach(whole, before, scope, name)
  claim choice(changed, name, item) == choice(whole, name, item)
  claim line_size(changed, name) == line_size(whole, name)
  decreases rank_of(whole, name)

  rest_keeps_parents(whole, before, after, scope)
  prove is_same(whole.get(name), changed.get(name))
  if whole[name].parent is some(parent) {
    place_is_kept(changed, whole, before, after, scope, parent, item)
  }
}

proof fn rest_is_kept(
  changed: NodeMap,
  whole: NodeMap,
  before: NodeMap,
  after: NodeMap,
  scope: Scope,
) {
  require is_change(whole, before, after, scope),
    is_merged(changed, whole, before, after),
    is_ordered(changed)
  claim every name: Text {
    every item: Item {
      if is_out_of_reach(whole, before, scope, name) {
        choice(changed, name, item) == choice(whole, name, item)
      }
    }
  } by {
    place_is_kept(changed, whole, before, after, scope, name, item)
  }
}

proof fn merged_is_tidy(
  changed: NodeMap,
  whole: NodeMap,
  before: NodeMap,
  after: NodeMap,
  scope: Scope,
) {
  require is_change(whole, before, after, scope),
    is_merged(changed, whole, before, after),
    is_ordered(changed)
  require is_tidy(whole), is_tidy(after)
  claim is_tidy(changed)

  rest_keeps_parents(whole, before, after, scope)
  rest_is_kept(changed, whole, before, after, scope)
  choices_agree(after, changed)
  prove every name, node in changed {
    every item, own in node.overrides { own != choice(changed, node.parent, item) }
  } by {
    if after.has(name) {
      prove after[name].overrides.get(item) == some(own)
      prove choice(changed, node.parent, item) == choice(after, node.parent, item)
    } else {
      prove whole[name].overrides.get(item) == some(own)
      prove choice(changed, node.parent, item) == choice(whole, node.parent, item)
    }
  }
}

// A change is judged to be within the quotas just when the whole catalog still is.
pub proof fn quotas_agree(
  changed: NodeMap,
  whole: NodeMap,
  before: NodeMap,
  after: NodeMap,
  scope: Scope,
  totals: Totals,
  limits: Quotas,
) {
  require is_change(whole, before, after, scope),
    is_merged(changed, whole, before, after),
    is_ordered(changed)
  require adds_up(changed, whole, before, after), totals.are_of(whole), limits.allow(whole)
  claim limits.allow_change(totals, before, after) == limits.allow(changed)

  rest_keeps_parents(whole, before, after, scope)
  prove every name, _ in after { line_size(changed, name) == line_size(after, name) } by {
    line_agrees(after, changed, name)
  }

  prove every name, _ in changed {
    if not after.has(name) { line_size(changed, name) == line_size(whole, name) }
  } by {
    place_is_kept(changed, whole, before, after, scope, name, Item { section: :program, name: "" })
  }
}
