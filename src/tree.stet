// How choices are inherited down a tree of profiles and models.
import sql
import ./choices { Choices, Item, Overrides, overridden }

part proofs/tree

pub type Kind = profile | model
pub Kind is sql.Row

// A profile or a model. Its rank is greater than its parent's, which is what rules out a loop.
// Ranks aren't saved, and may have gaps.
pub data Node { kind: Kind, parent: Text?, overrides: Overrides, rank: Int }

// A place in the tree is the name of one of these, or none for the top, which has no choices.
pub type NodeMap = Map<Text, Node>

pub fn is_kind(nodes: NodeMap, name: Text, kind: Kind) -> Bool {
  nodes.get(name) is some(node) and node.kind == kind
}

pub fn can_be_parent(nodes: NodeMap, place: Text?) -> Bool {
  if place is some(name) { is_kind(nodes, name, :profile) } else { true }
}

pub fn rank_of(nodes: NodeMap, place: Text?) -> Int {
  if place is some(name) and nodes.get(name) is some(node) { node.rank } else { 0 }
}

// Each parent is a profile, and has a lower rank than its children.
pub spec fn is_ordered(nodes: NodeMap) -> Bool {
  every _, node in nodes {
    can_be_parent(nodes, node.parent) and 0 <= rank_of(nodes, node.parent) < node.rank
  }
}

// An entry is one override, of one profile or model.
pub spec fn entry_count(nodes: NodeMap) -> Int { nodes.values().sum(node => node.overrides.size) }

// ## Inherited choices

// What `item` ends up as at `place`. The nearest override wins.
pub spec fn choice(nodes: NodeMap, place: Text?, item: Item) -> Text? {
  decreases max(rank_of(nodes, place), 0)

  name = place else return none
  node = nodes.get(name) else return none
  if not (0 <= rank_of(nodes, node.parent) < node.rank) { return none }
  overridden(choice(nodes, node.parent, item), node.overrides, item)
}

pub fn choices_at(nodes: NodeMap, place: Text?) -> Choices {
  proved require is_ordered(nodes)
  claim every item: Item { result.get(item) == choice(nodes, place, item) }
  claim terminates
  decreases rank_of(nodes, place)

  name = place else return Choices()
  node = nodes[name]

  // allow(deep-input): there's one call for each profile above, and the stack holds far more.
  choices.apply(choices_at(nodes, node.parent), node.overrides)
}

// The choices at `place` for just the items in `wanted`. Where this is asked for each node, it
// saves going through all that's above each of them.
pub fn choices_among(nodes: NodeMap, place: Text?, wanted: Overrides) -> Choices {
  proved require is_ordered(nodes)
  claim every item: Item {
    result.get(item) == if wanted.has(item) { choice(nodes, place, item) } else { none }
  }

  claim terminates
  decreases rank_of(nodes, place)

  name = place else return Choices()
  node = nodes[name]

  // allow(deep-input): there's one call for each profile above, and the stack holds far more.
  choices.apply(choices_among(nodes, node.parent, wanted), choices.among(node.overrides, wanted))
}

// Every override differs from what its node would inherit without it.
pub spec fn is_tidy(nodes: NodeMap) -> Bool {
  every _, node in nodes {
    every item, own in node.overrides { own != choice(nodes, node.parent, item) }
  }
}

// Drops each override that changes nothing.
pub fn tidied(nodes: NodeMap) -> NodeMap {
  proved require is_ordered(nodes)
  claim is_ordered(result) and is_tidy(result) and keeps_choices(nodes, result)
  claim keeps_places(nodes, result)

  var tidy = copy nodes
  for name, node in nodes {
    invariant every other: Text { tidy.has(other) == nodes.has(other) }
    invariant every other, was in nodes {
      if _rest.has(other) {
        identical(tidy[other], was)
      } else {
        is_tidied(nodes, was, tidy[other])
      }
    }

    inherited = choices_among(nodes, node.parent, node.overrides)
    tidy[name].overrides = choices.effective(node.overrides, inherited)
  }

  proof choices_are_kept(nodes, tidy)
  tidy
}

// ## Children

// `names` has each of the profile's children once, and nothing else.
pub spec fn are_children(nodes: NodeMap, profile: Text, names: [Text]) -> Bool {
  names.all_distinct(name => name) and every name: Text {
    names.has(name) == (nodes.get(name) is some(node) and node.parent == profile)
  }
}

pub spec fn child_list(nodes: NodeMap, profile: Text) -> [Text] {
  claim are_children(nodes, profile, result)

  nodes.keys().filter(name => nodes.get(name) is some(node) and node.parent == profile)
}

pub fn children_of(nodes: NodeMap, profile: Text) -> Set<Text> {
  claim every name: Text {
    result.has(name) == (nodes.get(name) is some(node) and node.parent == profile)
  }

  var children = Set<Text>()
  for name, node in nodes {
    if node.parent == profile { children.add(name) }
  }

  children
}

// ## What's above and below

// Whether `place` is `top`, or inherits from it.
pub spec fn is_at_or_below(nodes: NodeMap, place: Text?, top: Text) -> Bool {
  claim if result and nodes.has(top) { rank_of(nodes, top) <= rank_of(nodes, place) }
  decreases max(rank_of(nodes, place), 0)

  name = place else return false
  if name == top { return true }
  node = nodes.get(name) else return false
  0 <= rank_of(nodes, node.parent) < node.rank and is_at_or_below(nodes, node.parent, top)
}

// Whether `name` inherits from `top`.
pub spec fn is_strictly_below(nodes: NodeMap, name: Text, top: Text) -> Bool {
  nodes.get(name) is some(node) and is_at_or_below(nodes, node.parent, top)
}

// `is_at_or_below`, for code that runs.
pub fn lies_at_or_below(nodes: NodeMap, place: Text?, top: Text) -> Bool {
  proved require is_ordered(nodes)
  claim result == is_at_or_below(nodes, place, top)

  var at = place
  while at is some(name) {
    if name == top { return true }
    at = nodes[name].parent
  }

  false
}

// `place` and the profiles above it.
pub fn line_of(nodes: NodeMap, place: Text?) -> Set<Text> {
  proved require is_ordered(nodes)
  claim every top: Text { result.has(top) == is_at_or_below(nodes, place, top) }

  var line = Set<Text>(), at = place
  while at is some(name) {
    invariant every top: Text {
      is_at_or_below(nodes, place, top) == (line.has(top) or is_at_or_below(nodes, at, top))
    }

    line.add(name)
    at = nodes[name].parent
  }

  line
}

// Raises ranks, so that `top` can be given `parent`. It raises all but that parent's line, which is
// quicker than finding what's under `top`, and also makes room for the rest of a plan's moves.
pub fn rank_above(edit nodes: NodeMap, top: Text, parent: Text?) {
  proved require is_ordered(nodes) and nodes.has(top) and not is_at_or_below(nodes, parent, top)
  claim is_ordered(nodes) and nodes[top].rank > rank_of(nodes, parent)
  claim every name: Text { nodes.has(name) == (old nodes).has(name) }
  claim every name, was in old nodes {
    identical(nodes[name], Node { ..was, rank: nodes[name].rank })
  }

  rise = rank_of(nodes, parent) + 1 - nodes[top].rank
  if rise <= 0 { return }

  line = line_of(nodes, parent)
  raised = Set.of(nodes.keys()).difference(line)
  for name in raised {
    invariant every other: Text { nodes.has(other) == (old nodes).has(other) }
    invariant every other, was in old nodes {
      is_raised = not line.has(other) and not _rest.has(other)
      identical(nodes[other], Node { ..was, rank: nodes[other].rank })
        and nodes[other].rank == was.rank + if is_raised { rise } else { 0 }
    }

    nodes[name].rank += rise
  }

  proof line_is_closed(old nodes, parent)
  prove every name, node in nodes { 0 <= rank_of(nodes, node.parent) < node.rank } by {
    prove (old nodes)[name].parent == node.parent
    if node.parent is some(above) {
      prove (old nodes).has(above) and 0 <= (old nodes)[above].rank < (old nodes)[name].rank
      prove line.has(above) or not line.has(name)
      prove nodes[above].rank == (old nodes)[above].rank + if line.has(above) { 0 } else { rise }
    }
  }
}

// ## A branch's profiles, from the bottom up

pub spec fn is_profile_at_or_below(nodes: NodeMap, name: Text, place: Text?) -> Bool {
  is_kind(nodes, name, :profile)
    and if place is some(top) { is_at_or_below(nodes, name, top) } else { true }
}

// No name comes twice, or before one that's below it.
pub spec fn is_upward(nodes: NodeMap, names: [Text]) -> Bool {
  every j in 0..names.size {
    every i in 0..j {
      names[i] != names[j] and rank_of(nodes, names[i]) >= rank_of(nodes, names[j])
    }
  }
}

// The profiles at or below `place`, each after those below it.
pub fn profiles_upward(nodes: NodeMap, place: Text?) -> List<Text> {
  proved require is_ordered(nodes)
  claim every name: Text {
    result.has(name) == is_profile_at_or_below(nodes, name, place)
  }

  claim is_upward(nodes, result)

  var profiles = Set<Text>()
  for name, node in nodes {
    invariant every other: Text {
      profiles.has(other) == (is_profile_at_or_below(nodes, other, place) and not _rest.has(other))
    }

    if place is some(top) and not lies_at_or_below(nodes, name, top) { continue }
    if node.kind is :profile { profiles.add(name) }
  }

  profiles.keys().sorted_by(name => -rank_of(nodes, name))
}

// ## The lowest profile in common

pub spec fn is_common(nodes: NodeMap, names: [Text], profile: Text) -> Bool {
  every name in names { is_strictly_below(nodes, name, profile) }
}

// All of `names` inherit from `place`, and from no profile in common but it and those above it.
pub spec fn is_lowest_common(nodes: NodeMap, names: [Text], place: Text?) -> Bool {
  can_be_parent(nodes, place)
    and (if place is some(lowest) { is_common(nodes, names, lowest) } else { true })
    and every profile: Text {
      if is_kind(nodes, profile, :profile) and is_common(nodes, names, profile) {
        is_at_or_below(nodes, place, profile)
      }
    }
}

// The lowest profile that all of `names` inherit from, or none if they have none in common.
pub fn common_profile(nodes: NodeMap, names: [Text]) -> Text? {
  proved require is_ordered(nodes) and names.size > 0
  proved require every name in names { nodes.has(name) }
  claim is_lowest_common(nodes, names, result)

  var common = copy nodes[names[0]].parent
  for at, name in names {
    // All the names so far inherit from `common`.
    invariant if common is some(profile) { is_common(nodes, names[..at], profile) }

    while common is some(profile) and not lies_at_or_below(nodes, nodes[name].parent, profile) {
      invariant is_not_too_high(nodes, names, common)
      invariant if common is some(lowest) { is_common(nodes, names[..at], lowest) }

      proof parent_is_common(nodes, names[..at], profile)
      common = nodes[profile].parent
    }
  }

  common
}

// ## Comparing a tree before and after a change
// These are only for claims.

// Both are missing, or they differ at most in their ranks.
pub spec fn is_same(one: Node?, other: Node?) -> Bool {
  was = one else return other is none
  now = other else return false
  now.kind == was.kind and now.parent == was.parent and now.overrides == was.overrides
}

// Whatever is in both trees ends up with the same choices in each.
pub spec fn keeps_choices(before: NodeMap, after: NodeMap) -> Bool {
  every name: Text {
    every item: Item {
      if before.has(name) and after.has(name) {
        choice(after, name, item) == choice(before, name, item)
      }
    }
  }
}

// Both trees have the same profiles and models, each with the same parent.
pub spec fn keeps_places(before: NodeMap, after: NodeMap) -> Bool {
  (every name: Text { after.has(name) == before.has(name) }) and every name, was in before {
    after[name].kind == was.kind and after[name].parent == was.parent
  }
}

// Whether `after` differs from `before` only in ranks, and in the parent and overrides of `moved`.
pub spec fn only_moves(before: NodeMap, after: NodeMap, moved: [Text]) -> Bool {
  (every name: Text { after.has(name) == before.has(name) }) and every name, was in before {
    now = after[name]
    now.kind == was.kind
      and (moved.has(name)
        or (now.parent == was.parent and identical(now.overrides, was.overrides)))
  }
}

// `after` differs from `before` only in the overrides of `profile` and of its children.
pub spec fn only_touches_family(before: NodeMap, after: NodeMap, profile: Text) -> Bool {
  keeps_places(before, after) and every name, was in before {
    name == profile or was.parent == profile or identical(after[name], was)
  }
}

// Whether `place` gets `item` from `top`. It's `top`, or is under it with no override in between.
pub spec fn follows(nodes: NodeMap, place: Text?, top: Text, item: Item) -> Bool {
  claim if result { is_at_or_below(nodes, place, top) }
  decreases max(rank_of(nodes, place), 0)

  name = place else return false
  if name == top { return true }
  node = nodes.get(name) else return false
  if node.overrides.has(item) { return false }
  0 <= rank_of(nodes, node.parent) < node.rank and follows(nodes, node.parent, top, item)
}

// `top` ends up with `changes`, and so does each node that got those items from it. Every other
// choice stays as it was, and nothing is added, removed or moved.
pub spec fn is_edited(before: NodeMap, after: NodeMap, top: Text, changes: Overrides) -> Bool {
  keeps_places(before, after) and every name: Text {
    every item: Item {
      was = choice(before, name, item)
      choice(after, name, item)
        == if follows(before, name, top, item) { overridden(was, changes, item) } else { was }
    }
  }
}
