part of lifts

// ## Counting children

pub spec fn are_reordered(one: [Text], other: [Text]) -> Bool {
  one.all_distinct(name => name)
    and other.all_distinct(name => name)
    and (every name in one { other.has(name) })
    and every name in other { one.has(name) }
}

// However a profile's children are listed, and in any tree where they end up the same, they have
// the same majorities.
proof fn votes_agree(one: NodeMap, other: NodeMap, names: [Text], same_names: [Text]) {
  require are_reordered(names, same_names)
  require every name in names {
    every item: Item { choice(one, name, item) == choice(other, name, item) }
  }

  claim names.size == same_names.size
  claim every item: Item {
    every value: Text? {
      majority.sharing(one, names, item, value) == majority.sharing(other, same_names, item, value)
    }
  }

  prove is_permutation(names, same_names)
}

// Whether a profile has followed its children only depends on its choices and theirs.
pub proof fn following_agrees(
  before: NodeMap,
  after: NodeMap,
  other_before: NodeMap,
  other_after: NodeMap,
  profile: Text,
  children: [Text],
  other_children: [Text],
) {
  require has_followed(before, after, profile, children)
  require are_reordered(children, other_children)
  require every item: Item {
    choice(before, profile, item) == choice(other_before, profile, item)
  }

  require every item: Item {
    choice(after, profile, item) == choice(other_after, profile, item)
  }

  require every name in children {
    every item: Item { choice(after, name, item) == choice(other_after, name, item) }
  }

  claim has_followed(other_before, other_after, profile, other_children)

  votes_agree(after, other_after, children, other_children)
}

// ## From steps to a lift

pub spec fn is_step(before: NodeMap, after: NodeMap, profile: Text) -> Bool {
  tree.only_touches_family(before, after, profile)
    and has_followed(before, after, profile, tree.child_list(before, profile))
    and every name: Text {
      every item: Item {
        name == profile or choice(after, name, item) == choice(before, name, item)
      }
    }
}

// More children lose an entry than gain one, which pays for the profile's own.
proof fn majority_outweighs(
  before: NodeMap,
  now: NodeMap,
  profile: Text,
  children: [Text],
  item: Item,
  value: Text?,
) {
  require is_majority(before, children, item, value)
  require every child in children { choice(now, child, item) == choice(before, child, item) }

  spec own = choice(now, profile, item)
  claim own == value
    or children.count(child => choice(now, child, item) == own)
      < children.count(child => choice(now, child, item) == value)
}

proof fn step_is_done(
  before: NodeMap,
  after: NodeMap,
  profile: Text,
  children: [Text],
  shared: choices.Overrides,
) {
  require tree.are_children(before, profile, children),
    children.size >= 2,
    not children.has(profile)
  require every item, value in shared { is_majority(before, children, item, value) }
  require every item: Item {
    every value: Text? {
      if is_majority(before, children, item, value) and value != choice(before, profile, item) {
        shared.get(item) == some(value)
      }
    }
  }

  require every name: Text {
    every item: Item {
      choice(after, name, item)
        == if name == profile and shared.has(item) {
          shared[item]
        } else {
          choice(before, name, item)
        }
    }
  }

  claim has_followed(before, after, profile, tree.child_list(before, profile))

  votes_agree(before, after, children, children)

  following_agrees(
    before,
    after,
    before,
    after,
    profile,
    children,
    tree.child_list(before, profile),
  )
}

spec fn is_lifted_so_far(before: NodeMap, after: NodeMap, top: Text, done: [Text]) -> Bool {
  keeps_places(before, after) and every name, was in before {
    if done.has(name) {
      has_followed(before, after, name, tree.child_list(before, name))
    } else {
      (every item: Item { choice(after, name, item) == choice(before, name, item) })
        and (is_at_or_below(before, name, top) or identical(after[name], was))
    }
  }
}

// A step doesn't disturb those before it, since its profile isn't a child of any of theirs.
proof fn step_is_next(
  before: NodeMap,
  was: NodeMap,
  now: NodeMap,
  top: Text,
  done: [Text],
  profile: Text,
) {
  require tree.is_ordered(before), before.has(profile), is_at_or_below(before, profile, top)
  require is_lifted_so_far(before, was, top, done), is_step(was, now, profile)
  require every name in done { name != profile and before[profile].parent != name }
  claim is_lifted_so_far(before, now, top, done + [profile])

  prove keeps_places(before, now)
  prove has_followed(before, now, profile, tree.child_list(before, profile)) by {
    following_agrees(
      was,
      now,
      before,
      now,
      profile,
      tree.child_list(was, profile),
      tree.child_list(before, profile),
    )
  }

  prove every name, _ in before {
    if done.has(name) {
      has_followed(before, now, name, tree.child_list(before, name))
    }
  } by {
    children = tree.child_list(before, name)
    following_agrees(before, was, before, now, name, children, children)
  }

  prove every name, node in before {
    if not is_at_or_below(before, name, top) and not done.has(name) { identical(now[name], node) }
  }
}

// ## A second lift

proof fn choice_stays(
  first: NodeMap,
  second: NodeMap,
  third: NodeMap,
  top: Text,
  highest: Int,
  name: Text,
) {
  require tree.is_ordered(first), every _, node in first { node.rank <= highest }
  require is_lifted(first, second, top), is_lifted(second, third, top), first.has(name)
  require every other: Text {
    is_at_or_below(second, other, top) == is_at_or_below(first, other, top)
  }

  claim every item: Item { choice(third, name, item) == choice(second, name, item) }
  decreases highest - tree.rank_of(first, name)

  children = tree.child_list(first, name)
  prove every child in children {
    every item: Item { choice(third, child, item) == choice(second, child, item) }
  } by {
    choice_stays(first, second, third, top, highest, child)
  }

  if first[name].kind is :profile and is_at_or_below(first, name, top) {
    following_agrees(second, third, second, third, name, tree.child_list(second, name), children)
    profile_stays(first, second, third, name, children)
  }
}

proof fn profile_stays(
  first: NodeMap,
  second: NodeMap,
  third: NodeMap,
  profile: Text,
  children: [Text],
) {
  require has_followed(first, second, profile, children),
    has_followed(second, third, profile, children)
  require children.all_distinct(name => name)
  require every name in children {
    every item: Item { choice(third, name, item) == choice(second, name, item) }
  }

  claim every item: Item {
    choice(third, profile, item) == choice(second, profile, item)
  }
}

proof fn branch_stays(before: NodeMap, after: NodeMap, top: Text, name: Text) {
  require tree.is_ordered(before), tree.is_ordered(after), keeps_places(before, after)
  claim is_at_or_below(after, name, top) == is_at_or_below(before, name, top)
  decreases tree.rank_of(before, name)

  if before.get(name) is some(node) and node.parent is some(parent) {
    branch_stays(before, after, top, parent)
  }
}

// The same lift again changes nothing.
pub proof fn lifting_again_changes_nothing(
  first: Catalog,
  second: Catalog,
  third: Catalog,
  top: Text,
) {
  require is_lifted(first.nodes, second.nodes, top), is_lifted(second.nodes, third.nodes, top)
  claim every name: Text { is_same(second.nodes.get(name), third.nodes.get(name)) }

  prove every name: Text {
    is_at_or_below(second.nodes, name, top) == is_at_or_below(first.nodes, name, top)
  } by {
    branch_stays(first.nodes, second.nodes, top, name)
  }

  highest = first.nodes.values().sum(node => node.rank)
  prove every _, node in first.nodes { node.rank <= highest }
  prove every name, _ in first.nodes {
    every item: Item {
      choice(third.nodes, name, item) == choice(second.nodes, name, item)
    }
  } by {
    choice_stays(first.nodes, second.nodes, third.nodes, top, highest, name)
  }

  tree.choices_settle_overrides(second.nodes, third.nodes)
}
