// The ways to reorganize a catalog. None of them changes what any model ships with.
import json { Json }
import ./catalog { Catalog }
import ./choices { Item }
import ./majority { is_majority }
import ./quotas { Quotas }
import ./tree { Nodes, choice, is_kind, keeps_choices, only_moves }
import ./wire { Name }

pub type Plan = extract(Extract) | dissolve(Dissolve) | move(Move)

pub Plan is Json {
  tag = :member("action")
  is_saved = true
}

// `profile` is the name for the new parent.
pub data Extract { profile: Name, models: Picked }
pub type Picked = Set<Text> where not it.is_empty(), "needs at least one model"

pub data Dissolve { profile: Name }

// Without a parent, it moves to the top.
pub data Move { name: Name, parent: Name? = none }

// Both trees have the same models, and each ships with the same programs and settings in both.
pub spec fn ships_the_same(before: Nodes, after: Nodes) -> Bool {
  every name: Text {
    is_kind(after, name, :model) == is_kind(before, name, :model) and every item: Item {
      if is_kind(before, name, :model) { choice(after, name, item) == choice(before, name, item) }
    }
  }
}

// Returns how many entries were saved, which is negative if the catalog has grown.
pub fn carry_out(edit catalog: Catalog, plan: Plan, limits: Quotas) -> Int {
  claim ships_the_same((old catalog).nodes, catalog.nodes)
  claim if succeeds {
    result == (old catalog).entry_count() - catalog.entry_count()
  }

  before = catalog.entry_count()
  match plan {
    :extract(asked) => extract(edit catalog, asked.profile, asked.models, limits)
    :dissolve(asked) => dissolve(edit catalog, asked.profile, limits)
    :move(asked) => catalog.move(asked.name, asked.parent)
  }

  before - catalog.entry_count()
}

// Gives `picked` a new parent, which has their majority choices. It goes under the lowest profile
// that they have in common, so they go on inheriting from that.
fn extract(edit catalog: Catalog, profile: Text, picked: Set<Text>, limits: Quotas) {
  claim ships_the_same((old catalog).nodes, catalog.nodes)
  claim keeps_choices((old catalog).nodes, catalog.nodes)

  // The new profile's children are the picked models, and nothing else.
  claim if succeeds {
    is_kind(catalog.nodes, profile, :profile) and every name: Text {
      picked.has(name) == (catalog.nodes.get(name) is some(node) and node.parent == profile)
    }
  }

  // It has an entry only for a choice that more than half of them shared.
  claim if succeeds {
    every item, value in catalog.nodes[profile].overrides {
      is_majority((old catalog).nodes, picked.keys(), item, value)
    }
  }

  // It ends up with every such choice.
  claim every item: Item {
    every value: Text? {
      if succeeds and is_majority((old catalog).nodes, picked.keys(), item, value) {
        choice(catalog.nodes, profile, item) == value
      }
    }
  }

  models = picked.keys()
  for model in models { catalog.check_has(:model, model) }

  parent = tree.common_profile(catalog.nodes, models)
  catalog.add(:profile, profile, parent, majority.overrides_for(catalog, models, parent))
  move_all(edit catalog, models, profile, limits)
}

// Deletes a profile. Its children take over its overrides, and inherit from its parent instead.
fn dissolve(edit catalog: Catalog, profile: Text, limits: Quotas) {
  claim ships_the_same((old catalog).nodes, catalog.nodes)
  claim keeps_choices((old catalog).nodes, catalog.nodes)
  claim if succeeds { not catalog.nodes.has(profile) }

  catalog.check_has(:profile, profile)
  move_all(
    edit catalog,
    tree.children_of(catalog.nodes, profile),
    copy catalog.nodes[profile].parent,
    limits,
  )
  catalog.remove(:profile, profile)
}

fn move_all(edit catalog: Catalog, names: [Text], parent: Text?, limits: Quotas) {
  claim keeps_choices((old catalog).nodes, catalog.nodes)
  claim only_moves((old catalog).nodes, catalog.nodes, names)
  claim if succeeds {
    every name in names {
      catalog.nodes.has(name) and catalog.nodes[name].parent == parent
    }
  }

  var entries = 0
  for at, name in names {
    // No move changes what anything ends up with, so nor do all of them together.
    invariant keeps_choices((old catalog).nodes, catalog.nodes)
    invariant only_moves((old catalog).nodes, catalog.nodes, names)
    invariant every done in names[..at] {
      catalog.nodes.has(done) and catalog.nodes[done].parent == parent
    }

    catalog.move(name, parent)

    // Each may take over thousands of entries, so stop as soon as they can't fit.
    entries += catalog.nodes[name].overrides.size
    limits.check_entries(entries)
  }
}
