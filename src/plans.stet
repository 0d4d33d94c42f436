// The ways to reorganize a catalog. None of them changes what any model ships with.
import json { Json }
import ./catalog { Catalog }
import ./choices { Item }
import ./tree { Nodes, choice, is_kind, keeps_choices, only_moves }
import ./wire { Name }

pub type Plan = dissolve(Dissolve) | move(Move)

pub Plan is Json {
  tag = :member("action")
  is_saved = true
}

pub data Dissolve { profile: Name }

// Without a parent, it moves to the top.
pub data Move { name: Name, parent: Name? = none }

// Both trees have the same models, and each ships with the same programs and settings in both.
pub spec fn ships_the_same(before: Nodes, after: Nodes) -> Bool {
  every name: Text {
    is_kind(after, name, :model) == is_kind(before, name, :model) and every item: Item {
      if is_kind(before, name, :model) { choice(after, name, item) == choice(before, name, item) }
    }
  }
}

// Returns how many entries were saved, which is negative if the catalog has grown.
pub fn carry_out(edit catalog: Catalog, plan: Plan) -> Int {
  claim ships_the_same((old catalog).nodes, catalog.nodes)
  claim if succeeds {
    result == (old catalog).entry_count() - catalog.entry_count()
  }

  before = catalog.entry_count()
  match plan {
    :dissolve(asked) => dissolve(edit catalog, asked.profile)
    :move(asked) => catalog.move(asked.name, asked.parent)
  }

  before - catalog.entry_count()
}

// Deletes a profile. Its children take over its overrides, and inherit from its parent instead.
fn dissolve(edit catalog: Catalog, profile: Text) {
  claim ships_the_same((old catalog).nodes, catalog.nodes)
  claim keeps_choices((old catalog).nodes, catalog.nodes)
  claim if succeeds { not catalog.nodes.has(profile) }

  catalog.check_has(:profile, profile)
  move_all(
    edit catalog,
    tree.children_of(catalog.nodes, profile),
    copy catalog.nodes[profile].parent,
  )
  catalog.remove(:profile, profile)
}

fn move_all(edit catalog: Catalog, names: [Text], parent: Text?) {
  claim keeps_choices((old catalog).nodes, catalog.nodes)
  claim only_moves((old catalog).nodes, catalog.nodes, names)
  claim if succeeds {
    every name in names {
      catalog.nodes.has(name) and catalog.nodes[name].parent == parent
    }
  }

  for at, name in names {
    invariant keeps_choices((old catalog).nodes, catalog.nodes)
    invariant only_moves((old catalog).nodes, catalog.nodes, names)
    invariant every done in names[..at] {
      catalog.nodes.has(done) and catalog.nodes[done].parent == parent
    }

    catalog.move(name, parent)
  }
}
