// The ways to reorganize a catalog. None of them changes what any model ships with.
import json { Json }
import ./catalog { Catalog, Refusal }
import ./choices { Item }
import ./lifts
import ./majority { is_majority }
import ./quotas { Quotas }
import ./tree { Kind, Node, NodeMap, choice, is_kind, is_same, keeps_choices, only_moves }
import ./wire { Name }

part proofs/plans

// A field's type decides how text that couldn't be a name is refused. As a `Name`, it gets 400. The
// picks and `into` are `Text` so that it gets 404, like any other name that isn't in the catalog.
// Callers see that difference, so the types can't be made to match.
pub type Plan = extract(Extract) | dissolve(Dissolve) | move(Move) | lift(Lift)

pub Plan is Json {
  tag = :member("action")
  is_saved = true
}

// `profile` is the name for the new parent. A list that's missing stays so, in order that a report
// shows its plan as it was sent.
pub data Extract { profile: Name, models: Set<Text>? = none, profiles: Set<Text>? = none }
  where has_some(models) or has_some(profiles), "needs at least one model or profile",
    are_apart(models, profiles), "can't pick a name twice"

pub Extract is Json { null_is_none = false }

fn has_some(names: Set<Text>?) -> Bool { names is some(set) and not set.is_empty() }

fn are_apart(models: Set<Text>?, profiles: Set<Text>?) -> Bool {
  not (models is some(one) and profiles is some(other) and one.has_any(other))
}

pub fn Extract.names_of(self, kind: Kind) -> List<Text> {
  match kind {
    :model => @models?.keys() else []
    :profile => @profiles?.keys() else []
  }
}

pub fn Extract.picked(self) -> List<Text> {
  claim every name: Text {
    result.has(name) == (@models?.has(name) == true or @profiles?.has(name) == true)
  }

  @names_of(:model) + @names_of(:profile)
}

// The children go to `into`, or without that to the profile's parent.
pub data Dissolve { profile: Name, into: Text? = none }
pub Dissolve is Json { null_is_none = false }

// Without a parent, it moves to the top.
pub data Move { name: Name, parent: Name? = none }

pub data Lift { profile: Name }

// Both trees have the same models, and each ships with the same programs and settings in both.
pub spec fn ships_the_same(before: NodeMap, after: NodeMap) -> Bool {
  every name: Text {
    is_kind(after, name, :model) == is_kind(before, name, :model) and every item: Item {
      if is_kind(before, name, :model) { choice(after, name, item) == choice(before, name, item) }
    }
  }
}

pub spec fn Plan.is_valid(self, nodes: NodeMap) -> Bool {
  match self {
    :extract(asked) => can_extract(nodes, asked)
    :dissolve(asked) => can_dissolve(nodes, asked)
    :move(asked) => nodes.has(asked.name)
      and tree.can_be_parent(nodes, asked.parent)
      and not tree.is_at_or_below(nodes, asked.parent, asked.name)
    :lift(asked) => is_kind(nodes, asked.profile, :profile)
  }
}

pub spec fn can_extract(nodes: NodeMap, asked: Extract) -> Bool {
  not nodes.has(asked.profile) and can_pick(nodes, asked)
}

// Each is of the kind that it was picked as, and none is below another.
pub spec fn can_pick(nodes: NodeMap, asked: Extract) -> Bool {
  (every model in asked.names_of(:model) { is_kind(nodes, model, :model) })
    and every profile in asked.names_of(:profile) {
      is_kind(nodes, profile, :profile)
        and every name in asked.picked() { not tree.is_strictly_below(nodes, name, profile) }
    }
}

pub spec fn can_dissolve(nodes: NodeMap, asked: Dissolve) -> Bool {
  is_kind(nodes, asked.profile, :profile)
    and tree.can_be_parent(nodes, asked.into)
    and not tree.is_at_or_below(nodes, asked.into, asked.profile)
}

// All that a plan does. No node keeps an idle override, so this settles their overrides too.
pub spec fn Plan.is_done(self, before: NodeMap, after: NodeMap) -> Bool {
  // Only a lift changes what a profile ends up with.
  (self is :lift(_) or keeps_choices(before, after)) and match self {
    :extract(asked) => is_extracted(before, after, asked.profile, asked.picked())
      and has_majority_choices(before, after, asked.profile, asked.picked())
    :dissolve(asked) => is_dissolved(before, after, asked)
    :move(asked) => is_only_moved(before, after, asked)
    :lift(asked) => lifts.is_lifted(before, after, asked.profile)
      and tree.entry_count(after) <= tree.entry_count(before)
  }
}

pub spec fn is_only_moved(before: NodeMap, after: NodeMap, asked: Move) -> Bool {
  every name: Text {
    if name == asked.name {
      is_moved(before.get(name), after.get(name), asked.parent)
    } else {
      is_same(before.get(name), after.get(name))
    }
  }
}

pub spec fn is_moved(before: Node?, after: Node?, parent: Text?) -> Bool {
  before is some(was) and after is some(now) and now.kind == was.kind and now.parent == parent
}

// `profile` is the parent of `picked`, and is under the lowest profile that they had in common.
pub spec fn is_extracted(before: NodeMap, after: NodeMap, profile: Text, picked: [Text]) -> Bool {
  is_kind(after, profile, :profile)
    and tree.is_lowest_common(before, picked, after[profile].parent)
    and every name: Text {
      if picked.has(name) {
        is_moved(before.get(name), after.get(name), profile)
      } else {
        name == profile or is_same(before.get(name), after.get(name))
      }
    }
}

// `profile` has an entry only for a choice that more than half of `picked` shared, and it ends up
// with every such choice.
pub spec fn has_majority_choices(
  before: NodeMap,
  after: NodeMap,
  profile: Text,
  picked: [Text],
) -> Bool {
  after.has(profile)
    and (every item, value in after[profile].overrides { is_majority(before, picked, item, value) })
    and every item: Item {
      every value: Text? {
        if is_majority(before, picked, item, value) { choice(after, profile, item) == value }
      }
    }
}

// The profile is gone, and its children are under `into`, or without that under its parent.
pub spec fn is_dissolved(before: NodeMap, after: NodeMap, asked: Dissolve) -> Bool {
  before.has(asked.profile) and not after.has(asked.profile) and every name: Text {
    if before.get(name) is some(was) and was.parent == asked.profile {
      is_moved(before.get(name), after.get(name), asked.into else before[asked.profile].parent)
    } else {
      name == asked.profile or is_same(before.get(name), after.get(name))
    }
  }
}

// The nodes that have been given another parent have more entries than a whole catalog may.
pub spec fn is_overfull(before: NodeMap, after: NodeMap, limits: Quotas) -> Bool {
  any moved: List<Text> {
    are_moved(before, after, moved) and entries_of(after, moved) > limits.entries
  }
}

spec fn are_moved(before: NodeMap, after: NodeMap, names: [Text]) -> Bool {
  (every name in names {
    before.has(name) and after.has(name) and after[name].parent != before[name].parent
  })
    and every j in 0..names.size {
      every i in 0..j { names[i] != names[j] }
    }
}

spec fn entries_of(nodes: NodeMap, names: [Text]) -> Int {
  names.sum(name => if nodes.get(name) is some(node) { node.overrides.size } else { 0 })
}

pub fn carry_out(edit catalog: Catalog, plan: Plan, limits: Quotas) {
  claim ships_the_same((old catalog).nodes, catalog.nodes)
  claim if succeeds {
    plan.is_valid((old catalog).nodes) and plan.is_done((old catalog).nodes, catalog.nodes)
  }

  // A valid plan is only given up once it has run out of room.
  claim if fails and plan.is_valid((old catalog).nodes) {
    fails Refusal { reason: :too_many_entries, .. }
      and is_overfull((old catalog).nodes, catalog.nodes, limits)
  }

  match plan {
    :extract(asked) => extract(edit catalog, asked, limits)
    :dissolve(asked) => dissolve(edit catalog, asked, limits)
    :move(asked) => catalog.move(asked.name, asked.parent)
    :lift(asked) => lifts.lift(edit catalog, asked.profile)
  }
}

// Gives all that's picked a new parent, which has their majority choices. It goes under the lowest
// profile that they have in common, so they go on inheriting from that.
fn extract(edit catalog: Catalog, asked: Extract, limits: Quotas) {
  spec before = (old catalog).nodes
  claim ships_the_same(before, catalog.nodes) and keeps_choices(before, catalog.nodes)
  claim if succeeds {
    can_extract(before, asked)
      and is_extracted(before, catalog.nodes, asked.profile, asked.picked())
  }

  claim if succeeds {
    has_majority_choices(before, catalog.nodes, asked.profile, asked.picked())
  }

  claim if fails and can_extract(before, asked) {
    fails Refusal { reason: :too_many_entries, .. } and is_overfull(before, catalog.nodes, limits)
  }

  // The new profile's children are those that were picked, and nothing else.
  claim if succeeds {
    is_kind(catalog.nodes, asked.profile, :profile) and every name: Text {
      asked.picked().has(name)
        == (catalog.nodes.get(name) is some(node) and node.parent == asked.profile)
    }
  }

  check_picks(catalog, asked)
  picked = asked.picked()
  parent = tree.common_profile(catalog.nodes, picked)
  catalog.add(:profile, asked.profile, parent, majority.overrides_for(catalog, picked, parent))
  move_all(edit catalog, picked, asked.profile, limits)
}

fn check_picks(catalog: Catalog, asked: Extract) {
  claim succeeds == can_pick(catalog.nodes, asked)

  for model in asked.names_of(:model) { catalog.check_has(:model, model) }

  profiles = asked.profiles else return
  for profile in profiles { catalog.check_has(:profile, profile) }
  for name in asked.picked() {
    if tree.line_of(catalog.nodes, catalog.nodes[name].parent).has_any(profiles) {
      fail Refusal { reason: :nested_pick, name }
    }
  }
}

// Deletes a profile, and hands its children to `into`, or without that to its parent. Each child
// gets the overrides that it needs there, to end up as it did.
fn dissolve(edit catalog: Catalog, asked: Dissolve, limits: Quotas) {
  spec before = (old catalog).nodes
  claim ships_the_same(before, catalog.nodes) and keeps_choices(before, catalog.nodes)
  claim if succeeds {
    can_dissolve(before, asked) and is_dissolved(before, catalog.nodes, asked)
  }

  claim if fails and can_dissolve(before, asked) {
    fails Refusal { reason: :too_many_entries, .. } and is_overfull(before, catalog.nodes, limits)
  }

  profile = asked.profile
  catalog.check_has(:profile, profile)

  // This makes `into` its parent, so the rest is the same either way. It also refuses an `into`
  // that's no profile or would make a loop, even if there are no children to move.
  if asked.into is some(into) { catalog.move(profile, into) }

  children = tree.children_of(catalog.nodes, profile).keys()
  move_all(edit catalog, children, copy catalog.nodes[profile].parent, limits)
  catalog.remove(:profile, profile)
}

fn move_all(edit catalog: Catalog, names: [Text], parent: Text?, limits: Quotas) {
  proved require tree.can_be_parent(catalog.nodes, parent)
  proved require every j in 0..names.size {
    every i in 0..j { names[i] != names[j] }
  }

  proved require every name in names { can_move(catalog.nodes, name, parent) }
  spec before = (old catalog).nodes
  claim keeps_choices(before, catalog.nodes) and only_moves(before, catalog.nodes, names)
  claim if succeeds {
    every name in names {
      catalog.nodes.has(name) and catalog.nodes[name].parent == parent
    }
  }

  claim if fails {
    fails Refusal { reason: :too_many_entries, .. } and is_overfull(before, catalog.nodes, limits)
  }

  var entries = 0
  for at, name in names {
    // No move changes what anything ends up with, so nor do all of them together.
    invariant keeps_choices(before, catalog.nodes)
    invariant every done in names[..at] {
      catalog.nodes.has(done) and catalog.nodes[done].parent == parent
    }

    invariant entries == entries_of(catalog.nodes, names[..at])

    proof place_is_unmoved(before, catalog.nodes, names, parent, name)
    spec was = catalog.nodes
    catalog.move(name, parent)

    // Each may take over thousands of entries, so stop as soon as they can't fit.
    entries += catalog.nodes[name].overrides.size
    prove entries_of(catalog.nodes, names[..at]) == entries_of(was, names[..at])
    prove are_moved(before, catalog.nodes, names[..at + 1])
    limits.check_entries(entries)
  }
}
