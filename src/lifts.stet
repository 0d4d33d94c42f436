// Moves the choices that most of a profile's children share up into that profile.
import ./catalog { Catalog }
import ./choices { Item }
import ./majority { is_majority }
import ./tree { NodeMap, choice, entry_count, is_kind, is_same, is_at_or_below, keeps_places }

part proofs/lifts

// `top` and each profile below it has followed its children. Nothing is added, removed or moved,
// and nothing outside that branch changes.
pub spec fn is_lifted(before: NodeMap, after: NodeMap, top: Text) -> Bool {
  keeps_places(before, after) and every name, was in before {
    if was.kind is :profile and is_at_or_below(before, name, top) {
      has_followed(before, after, name, tree.child_list(before, name))
    } else {
      (every item: Item { choice(after, name, item) == choice(before, name, item) })
        and (is_at_or_below(before, name, top) or is_same(was, after.get(name)))
    }
  }
}

// If it has two or more children, `profile` ends up with each choice that more than half of them
// end up with. Its other choices stay as they were.
pub spec fn has_followed(before: NodeMap, after: NodeMap, profile: Text, children: [Text]) -> Bool {
  every item: Item {
    now = choice(after, profile, item)
    (every value: Text? {
      if children.size >= 2 and is_majority(after, children, item, value) { now == value }
    })
      and (now == choice(before, profile, item)
        or (children.size >= 2 and any value: Text? { is_majority(after, children, item, value) }))
  }
}

pub fn lift(edit catalog: Catalog, top: Text) {
  spec before = (old catalog).nodes
  claim succeeds == is_kind(before, top, :profile)
  claim if succeeds {
    is_lifted(before, catalog.nodes, top)
  } else {
    identical(catalog.nodes, before)
  }

  claim entry_count(catalog.nodes) <= entry_count(before)

  catalog.check_has(:profile, top)
  branch = tree.profiles_upward(catalog.nodes, top)
  for at, profile in branch {
    invariant is_lifted_so_far(before, catalog.nodes, top, branch[..at])

    spec was = catalog.nodes
    follow_children(edit catalog, profile)
    proof step_is_next(before, was, catalog.nodes, top, branch[..at], profile)
  }
}

// One step of a lift. It only changes the overrides of `profile` and of its children.
pub fn follow_children(edit catalog: Catalog, profile: Text) {
  proved require catalog.nodes.has(profile)
  claim is_step((old catalog).nodes, catalog.nodes, profile)
  claim entry_count(catalog.nodes) <= entry_count((old catalog).nodes)

  spec before = catalog.nodes
  children = tree.children_of(catalog.nodes, profile).keys()
  if children.size < 2 {
    proof votes_agree(before, before, children, tree.child_list(before, profile))
    return
  }

  shared = majority.overrides_for(catalog, children, profile)
  inherited = tree.choices_among(catalog.nodes, catalog.nodes[profile].parent, shared)
  for item, value in shared {
    invariant tree.only_touches_family(before, catalog.nodes, profile)
    invariant entry_count(catalog.nodes) <= entry_count(before)
    invariant every name: Text {
      every other: Item {
        is_taken = name == profile and shared.has(other) and not _rest.has(other)
        choice(catalog.nodes, name, other)
          == if is_taken { shared[other] } else { choice(before, name, other) }
      }
    }

    proof majority_outweighs(before, catalog.nodes, profile, children, item, value)
    catalog.change_alone(profile, children, item, value, copy inherited.get(item))
  }

  proof step_is_done(before, catalog.nodes, profile, children, shared)
}
