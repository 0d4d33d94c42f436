// The ways to reorganize a catalog. None of them changes what any model ships with.
import json { Json }
import ./catalog { Catalog }
import ./choices { Item }
import ./tree { Nodes, choice, is_kind }
import ./wire { Name }

pub type Plan = move(Move)

pub Plan is Json {
  tag = :member("action")
  is_saved = true
}

// Without a parent, it moves to the top.
pub data Move { name: Name, parent: Name? = none }

// Both trees have the same models, and each ships with the same programs and settings in both.
pub spec fn ships_the_same(before: Nodes, after: Nodes) -> Bool {
  every name: Text {
    is_kind(after, name, :model) == is_kind(before, name, :model) and every item: Item {
      if is_kind(before, name, :model) { choice(after, name, item) == choice(before, name, item) }
    }
  }
}

// Returns how many entries were saved, which is negative if the catalog has grown.
pub fn carry_out(edit catalog: Catalog, plan: Plan) -> Int {
  claim ships_the_same((old catalog).nodes, catalog.nodes)
  claim if succeeds {
    result == (old catalog).entry_count() - catalog.entry_count()
  }

  before = catalog.entry_count()
  match plan {
    :move(move) => catalog.move(move.name, move.parent)
  }

  before - catalog.entry_count()
}
