// How choices are inherited down a tree of profiles and models.
import sql
import ./choices { Choices, Item, Overrides, overridden }

part proofs/tree

pub type Kind = profile | model
pub Kind is sql.Row

// A profile or a model. Its rank is greater than its parent's, which is what rules out a loop.
// Ranks aren't saved, and may have gaps.
pub data Node { kind: Kind, parent: Text?, overrides: Overrides, rank: Int }

// A place in the tree is the name of one of these, or none for the top, which has no choices.
pub type Nodes = Map<Text, Node>

pub fn is_kind(nodes: Nodes, name: Text, kind: Kind) -> Bool {
  nodes.get(name) is some(node) and node.kind == kind
}

pub fn can_be_parent(nodes: Nodes, place: Text?) -> Bool {
  if place is some(name) { is_kind(nodes, name, :profile) } else { true }
}

pub fn rank_of(nodes: Nodes, place: Text?) -> Int {
  if place is some(name) and nodes.get(name) is some(node) { node.rank } else { 0 }
}

// Each parent is a profile, and has a lower rank than its children.
pub spec fn is_ordered(nodes: Nodes) -> Bool {
  every _, node in nodes {
    can_be_parent(nodes, node.parent) and 0 <= rank_of(nodes, node.parent) < node.rank
  }
}

// What `item` ends up as at `place`. The nearest override wins.
pub spec fn choice(nodes: Nodes, place: Text?, item: Item) -> Text? {
  decreases max(rank_of(nodes, place), 0)

  name = place else return none
  node = nodes.get(name) else return none
  if not (0 <= rank_of(nodes, node.parent) < node.rank) { return none }
  overridden(choice(nodes, node.parent, item), node.overrides, item)
}

// Every override differs from what its node would inherit without it.
pub spec fn is_tidy(nodes: Nodes) -> Bool {
  every _, node in nodes {
    every item, own in node.overrides { own != choice(nodes, node.parent, item) }
  }
}

// Whatever is in both trees ends up with the same choices in each.
pub spec fn keeps_choices(before: Nodes, after: Nodes) -> Bool {
  every name: Text {
    every item: Item {
      if before.has(name) and after.has(name) {
        choice(after, name, item) == choice(before, name, item)
      }
    }
  }
}

pub fn choices_at(nodes: Nodes, place: Text?) -> Choices {
  proved require is_ordered(nodes)
  claim every item: Item { result.get(item) == choice(nodes, place, item) }

  name = place else return Choices()
  node = nodes[name]
  choices.apply(choices_at(nodes, node.parent), node.overrides)
}

// Drops each override that changes nothing.
pub fn tidied(nodes: Nodes) -> Nodes {
  proved require is_ordered(nodes)
  claim is_ordered(result) and is_tidy(result) and keeps_choices(nodes, result)
  claim every name: Text { result.has(name) == nodes.has(name) }

  var tidy = copy nodes
  for name, node in nodes {
    invariant every other: Text { tidy.has(other) == nodes.has(other) }
    invariant every other, was in nodes {
      if _rest.has(other) {
        identical(tidy[other], was)
      } else {
        is_tidied(nodes, was, tidy[other])
      }
    }

    tidy[name].overrides = choices.effective(node.overrides, choices_at(nodes, node.parent))
  }

  proof choices_are_kept(nodes, tidy)
  tidy
}
