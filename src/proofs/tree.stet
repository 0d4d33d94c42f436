part of tree

// Each node that's in both trees, given what its new parent used to end up with, would end up as
// it used to. Unlike `keeps_choices`, this can be seen one node at a time.
pub spec fn fits_old_choices(before: NodeMap, after: NodeMap) -> Bool {
  every name, node in after {
    if before.has(name) {
      can_be_parent(before, node.parent) and every item: Item {
        overridden(choice(before, node.parent, item), node.overrides, item)
          == choice(before, name, item)
      }
    }
  }
}

// `now` is `was` without the overrides that change nothing in `nodes`.
spec fn is_tidied(nodes: NodeMap, was: Node, now: Node) -> Bool {
  now.kind == was.kind and now.parent == was.parent and now.rank == was.rank and every item: Item {
    inherited = choice(nodes, was.parent, item)
    wanted = overridden(inherited, was.overrides, item)
    now.overrides.get(item) == if wanted == inherited { none } else { some(wanted) }
  }
}

proof fn choice_is_kept(before: NodeMap, after: NodeMap, name: Text, item: Item) {
  require is_ordered(after), fits_old_choices(before, after), before.has(name), after.has(name)
  claim choice(after, name, item) == choice(before, name, item)
  decreases rank_of(after, name)

  if after[name].parent is some(parent) { choice_is_kept(before, after, parent, item) }
}

pub proof fn choices_are_kept(before: NodeMap, after: NodeMap) {
  require is_ordered(after), fits_old_choices(before, after)
  claim keeps_choices(before, after)

  prove every name: Text {
    every item: Item {
      if before.has(name) and after.has(name) {
        choice(after, name, item) == choice(before, name, item)
      }
    }
  } by {
    choice_is_kept(before, after, name, item)
  }
}

// `after` is `before` with `changes` added to the overrides of `top`.
pub spec fn adds_overrides(before: NodeMap, after: NodeMap, top: Text, changes: Overrides) -> Bool {
  before.has(top)
    and after.has(top)
    and identical(after[top], Node { ..before[top], overrides: after[top].overrides })
    and (every name: Text { name == top or identical(after.get(name), before.get(name)) })
    and every item: Item {
      after[top].overrides.get(item)
        == if changes.has(item) { changes.get(item) } else { before[top].overrides.get(item) }
    }
}

proof fn item_is_followed(
  before: NodeMap,
  after: NodeMap,
  top: Text,
  changes: Overrides,
  name: Text,
  item: Item,
) {
  require is_ordered(before), adds_overrides(before, after, top, changes)
  claim choice(after, name, item)
    == if follows(before, name, top, item) {
      overridden(choice(before, name, item), changes, item)
    } else {
      choice(before, name, item)
    }

  decreases rank_of(before, name)

  if before.get(name) is some(node) and node.parent is some(parent) {
    item_is_followed(before, after, top, changes, parent, item)
  }
}

pub proof fn edit_is_followed(before: NodeMap, after: NodeMap, top: Text, changes: Overrides) {
  require is_ordered(before), adds_overrides(before, after, top, changes)
  claim is_ordered(after) and is_edited(before, after, top, changes)

  prove every name: Text {
    every item: Item {
      was = choice(before, name, item)
      choice(after, name, item)
        == if follows(before, name, top, item) { overridden(was, changes, item) } else { was }
    }
  } by {
    item_is_followed(before, after, top, changes, name, item)
  }
}

pub proof fn rest_is_unedited(before: NodeMap, after: NodeMap, top: Text, changes: Overrides) {
  require is_ordered(before), is_tidy(before), is_ordered(after), is_tidy(after)
  require is_edited(before, after, top, changes)
  claim every name: Text {
    is_at_or_below(before, name, top) or is_same(before.get(name), after.get(name))
  }

  prove every name, was in before {
    if not is_at_or_below(before, name, top) { after[name].overrides == was.overrides }
  } by {
    prove every item: Item { after[name].overrides.get(item) == was.overrides.get(item) }
  }
}

// With no idle overrides, there's only one way to have the same choices in the same places.
pub proof fn choices_settle_overrides(before: NodeMap, after: NodeMap) {
  require is_ordered(before), is_tidy(before), is_ordered(after), is_tidy(after)
  require keeps_places(before, after), keeps_choices(before, after)
  claim every name: Text { is_same(before.get(name), after.get(name)) }

  prove every name, was in before { after[name].overrides == was.overrides } by {
    prove every item: Item { after[name].overrides.get(item) == was.overrides.get(item) }
  }
}

// `now` is `was`, with just the override for `item` that turns `inherited` into `wanted`.
pub spec fn has_chosen(was: Node, now: Node, item: Item, wanted: Text?, inherited: Text?) -> Bool {
  now.kind == was.kind
    and now.parent == was.parent
    and now.rank == was.rank
    and now.overrides.get(item) == (if wanted == inherited { none } else { some(wanted) })
    and every other: Item {
      other == item or now.overrides.get(other) == was.overrides.get(other)
    }
}

// `profile` has chosen `value`, and each of its children has chosen what it had.
pub spec fn family_has_chosen(
  before: NodeMap,
  after: NodeMap,
  profile: Text,
  item: Item,
  value: Text?,
) -> Bool {
  (every name: Text { after.has(name) == before.has(name) }) and every name, was in before {
    if name == profile {
      has_chosen(was, after[name], item, value, choice(before, was.parent, item))
    } else if was.parent == profile {
      has_chosen(was, after[name], item, choice(before, name, item), value)
    } else {
      identical(after[name], was)
    }
  }
}

proof fn item_is_chosen(
  before: NodeMap,
  after: NodeMap,
  profile: Text,
  item: Item,
  value: Text?,
  name: Text,
  other: Item,
) {
  require is_ordered(before), is_ordered(after), before.has(profile)
  require family_has_chosen(before, after, profile, item, value)
  claim choice(after, name, other)
    == if name == profile and other == item { value } else { choice(before, name, other) }
  decreases rank_of(before, name)

  if before.get(name) is some(node) and node.parent is some(parent) {
    item_is_chosen(before, after, profile, item, value, parent, other)
  }
}

pub proof fn only_profile_changes(
  before: NodeMap,
  after: NodeMap,
  profile: Text,
  item: Item,
  value: Text?,
) {
  require is_ordered(before), is_tidy(before), before.has(profile)
  require family_has_chosen(before, after, profile, item, value)
  claim is_ordered(after) and is_tidy(after) and only_touches_family(before, after, profile)
  claim every name: Text {
    every other: Item {
      choice(after, name, other)
        == if name == profile and other == item { value } else { choice(before, name, other) }
    }
  }

  prove is_ordered(after)
  prove every name: Text {
    every other: Item {
      choice(after, name, other)
        == if name == profile and other == item { value } else { choice(before, name, other) }
    }
  } by {
    item_is_chosen(before, after, profile, item, value, name, other)
  }
}

spec fn is_not_too_high(nodes: NodeMap, names: [Text], place: Text?) -> Bool {
  can_be_parent(nodes, place) and every profile: Text {
    if is_kind(nodes, profile, :profile) and is_common(nodes, names, profile) {
      is_at_or_below(nodes, place, profile)
    }
  }
}

proof fn is_at_or_below_parent(nodes: NodeMap, name: Text, profile: Text, parent: Text) {
  require is_ordered(nodes), is_at_or_below(nodes, name, profile)
  require nodes.has(profile), nodes[profile].parent == parent
  claim is_at_or_below(nodes, name, parent)
  decreases rank_of(nodes, name)

  if name != profile and nodes[name].parent is some(above) {
    is_at_or_below_parent(nodes, above, profile, parent)
  }
}

proof fn line_is_closed(nodes: NodeMap, place: Text?) {
  require is_ordered(nodes)
  claim every name, node in nodes {
    if is_at_or_below(nodes, place, name) and node.parent is some(parent) {
      is_at_or_below(nodes, place, parent)
    }
  }
}

proof fn parent_is_common(nodes: NodeMap, names: [Text], profile: Text) {
  require is_ordered(nodes), nodes.has(profile), is_common(nodes, names, profile)
  claim if nodes[profile].parent is some(parent) { is_common(nodes, names, parent) }

  if nodes[profile].parent is some(parent) {
    prove every name in names { is_strictly_below(nodes, name, parent) } by {
      if nodes[name].parent is some(above) { is_at_or_below_parent(nodes, above, profile, parent) }
    }
  }
}

// The place that's reached by following `steps` parents. This doesn't look at ranks.
spec fn ancestor(nodes: NodeMap, place: Text?, steps: Int) -> Text? {
  if steps <= 0 { return place }
  name = ancestor(nodes, place, steps - 1) else return none
  node = nodes.get(name) else return none
  node.parent
}

proof fn ancestors_rank_lower(nodes: NodeMap, name: Text, steps: Int) {
  require is_ordered(nodes), steps >= 1
  claim if ancestor(nodes, name, steps) is some(above) {
    rank_of(nodes, above) < rank_of(nodes, name)
  }

  if steps > 1 { ancestors_rank_lower(nodes, name, steps - 1) }
}

// No profile inherits from itself, however many parents lie between.
pub proof fn has_no_loop(nodes: NodeMap, name: Text, steps: Int) {
  require is_ordered(nodes), steps >= 1
  claim ancestor(nodes, name, steps) != name

  ancestors_rank_lower(nodes, name, steps)
}
