part of plans

spec fn can_move(nodes: NodeMap, name: Text, parent: Text?) -> Bool {
  nodes.has(name) and nodes[name].parent != parent and not tree.is_at_or_below(nodes, parent, name)
}

// Moving what isn't above `place` doesn't change what's above it.
proof fn place_is_unmoved(before: NodeMap, after: NodeMap, names: [Text], place: Text?, top: Text) {
  require tree.is_ordered(before), tree.is_ordered(after), only_moves(before, after, names)
  require every name in names { not tree.is_at_or_below(before, place, name) }
  claim tree.is_at_or_below(after, place, top) == tree.is_at_or_below(before, place, top)
  decreases tree.rank_of(before, place)

  if place is some(name) and before.get(name) is some(node) {
    place_is_unmoved(before, after, names, node.parent, top)
  }
}
