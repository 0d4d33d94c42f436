part of whole

import ../lifts
import ../majority

// ## Loading and saving

proof fn rows_are_loaded(loaded: Rows, piece: NodeMap, whole: NodeMap, scope: Scope) {
  require is_load_of(loaded, whole, scope), loaded.stand_for(piece)
  claim is_loaded(piece, whole, scope)

  prove every name, node in piece { is_same(whole.get(name), node) } by {
    prove loaded.nodes.has(NodeRow { name, kind: node.kind, parent: node.parent })
    prove every item, value in node.overrides {
      whole[name].overrides.get(item) == some(value)
    } by {
      prove loaded.entries.has(EntryRow {
        node: name,
        section: item.section,
        item: item.name,
        value,
      })
    }

    prove every item, value in whole[name].overrides {
      node.overrides.get(item) == some(value)
    } by {
      prove loaded.entries.has(EntryRow {
        node: name,
        section: item.section,
        item: item.name,
        value,
      })
    }
  }
}

proof fn writes_agree(
  changed: NodeMap,
  whole: NodeMap,
  before: NodeMap,
  after: NodeMap,
  scope: Scope,
  writes: Writes,
) {
  require is_change(whole, before, after, scope), is_merged(changed, whole, before, after)
  require writes.are_difference(before, after)
  claim writes.are_difference(whole, changed)

  rest_keeps_parents(whole, before, after, scope)
  prove every name: Text {
    rows.differs(whole, changed, name) == rows.differs(before, after, name)
  }
}

// ## Whether a change is valid

proof fn validity_agrees(piece: NodeMap, whole: NodeMap, change: Change) {
  require is_ordered(piece), is_ordered(whole), is_loaded(piece, whole, change.scope())
  claim change.is_valid(piece) == change.is_valid(whole)

  ancestors_agree(piece, whole)
}

proof fn every_load_is_enough(loaded: Rows, whole: NodeMap, change: Change) {
  require is_ordered(whole), is_load_of(loaded, whole, change.scope())
  claim every piece: Catalog {
    if loaded.stand_for(piece.nodes) {
      is_loaded(piece.nodes, whole, change.scope())
        and change.is_valid(piece.nodes) == change.is_valid(whole)
    }
  } by {
    rows_are_loaded(loaded, piece.nodes, whole, change.scope())
    validity_agrees(piece.nodes, whole, change)
  }
}

// ## What it does

spec fn is_saved(
  changed: NodeMap,
  whole: NodeMap,
  before: NodeMap,
  after: NodeMap,
  scope: Scope,
) -> Bool {
  is_change(whole, before, after, scope)
    and is_merged(changed, whole, before, after)
    and is_ordered(changed)
}

proof fn choices_are_carried(
  changed: NodeMap,
  whole: NodeMap,
  before: NodeMap,
  after: NodeMap,
  scope: Scope,
) {
  require is_saved(changed, whole, before, after, scope)
  claim every name: Text {
    every item: Item {
      if before.has(name) or after.has(name) {
        choice(whole, name, item) == choice(before, name, item)
          and choice(changed, name, item) == choice(after, name, item)
      } else {
        choice(changed, name, item) == choice(whole, name, item)
      }
    }
  }

  choices_agree(before, whole)
  choices_agree(after, changed)
  rest_is_kept(changed, whole, before, after, scope)
}

proof fn nodes_are_carried(
  changed: NodeMap,
  whole: NodeMap,
  before: NodeMap,
  after: NodeMap,
  scope: Scope,
) {
  require is_saved(changed, whole, before, after, scope)
  claim every name: Text {
    if before.has(name) or after.has(name) {
      is_same(whole.get(name), before.get(name)) and is_same(after.get(name), changed.get(name))
    } else {
      is_same(whole.get(name), changed.get(name))
    }
  }
}

proof fn edit_is_done(
  changed: NodeMap,
  whole: NodeMap,
  before: NodeMap,
  after: NodeMap,
  scope: Scope,
  top: Text,
  sent: choices.Overrides,
) {
  require is_saved(changed, whole, before, after, scope), scope.subtrees.has(top), before.has(top)
  require tree.is_edited(before, after, top, sent)
  claim tree.is_edited(whole, changed, top, sent)

  nodes_are_carried(changed, whole, before, after, scope)
  choices_are_carried(changed, whole, before, after, scope)
  prove every name: Text {
    every item: Item {
      tree.follows(whole, name, top, item) == tree.follows(before, name, top, item)
    }
  } by {
    if before.has(name) { place_agrees(before, whole, name, top, item) }
  }
}

proof fn lowest_common_agrees(piece: NodeMap, whole: NodeMap, names: [Text], place: Text?) {
  require is_ordered(piece), is_ordered(whole), is_part(piece, whole)
  require names.size > 0, every name in names { piece.has(name) }
  require tree.is_lowest_common(piece, names, place)
  claim tree.is_lowest_common(whole, names, place)

  ancestors_agree(piece, whole)
  prove every profile: Text {
    if is_kind(whole, profile, :profile) and tree.is_common(whole, names, profile) {
      is_at_or_below(whole, place, profile)
    }
  } by {
    if piece[names[0]].parent is some(parent) { ancestor_is_loaded(piece, parent, profile) }
  }
}

proof fn ancestor_is_loaded(nodes: NodeMap, name: Text, top: Text) {
  require is_ordered(nodes), nodes.has(name), is_at_or_below(nodes, name, top)
  claim nodes.has(top)
  decreases rank_of(nodes, name)

  if name != top and nodes[name].parent is some(parent) { ancestor_is_loaded(nodes, parent, top) }
}

proof fn majority_agrees(piece: NodeMap, whole: NodeMap, names: [Text]) {
  require is_ordered(piece), is_ordered(whole), is_part(piece, whole)
  require every name in names { piece.has(name) }
  claim every item: Item {
    every value: Text? {
      majority.sharing(whole, names, item, value) == majority.sharing(piece, names, item, value)
    }
  }

  choices_agree(piece, whole)
}

proof fn extract_is_done(
  changed: NodeMap,
  whole: NodeMap,
  before: NodeMap,
  after: NodeMap,
  scope: Scope,
  asked: Extract,
) {
  require is_saved(changed, whole, before, after, scope), plans.can_extract(before, asked)
  require plans.is_extracted(before, after, asked.profile, asked.picked())
  require plans.has_majority_choices(before, after, asked.profile, asked.picked())
  claim plans.is_extracted(whole, changed, asked.profile, asked.picked())
  claim plans.has_majority_choices(whole, changed, asked.profile, asked.picked())

  nodes_are_carried(changed, whole, before, after, scope)
  choices_agree(after, changed)
  lowest_common_agrees(before, whole, asked.picked(), after[asked.profile].parent)
  majority_agrees(before, whole, asked.picked())
}

proof fn dissolve_is_done(
  changed: NodeMap,
  whole: NodeMap,
  before: NodeMap,
  after: NodeMap,
  scope: Scope,
  asked: plans.Dissolve,
) {
  require is_saved(changed, whole, before, after, scope), scope.subtrees.has(asked.profile)
  require plans.is_dissolved(before, after, asked)
  claim plans.is_dissolved(whole, changed, asked)

  nodes_are_carried(changed, whole, before, after, scope)
  prove every name, node in whole {
    if node.parent == asked.profile { is_at_or_below(whole, name, asked.profile) }
  }
}

proof fn lift_is_done(
  changed: NodeMap,
  whole: NodeMap,
  before: NodeMap,
  after: NodeMap,
  scope: Scope,
  top: Text,
) {
  require is_saved(changed, whole, before, after, scope), scope.subtrees.has(top)
  require lifts.is_lifted(before, after, top)
  claim lifts.is_lifted(whole, changed, top)

  nodes_are_carried(changed, whole, before, after, scope)
  choices_are_carried(changed, whole, before, after, scope)
  ancestors_agree(before, whole)
  prove tree.keeps_places(whole, changed)
  prove every name, was in whole {
    if was.kind is :profile and is_at_or_below(whole, name, top) {
      lifts.has_followed(whole, changed, name, tree.child_list(whole, name))
    }
  } by {
    prove every child, node in whole {
      if node.parent == name { is_at_or_below(whole, child, top) }
    }

    lifts.following_agrees(
      before,
      after,
      whole,
      changed,
      name,
      tree.child_list(before, name),
      tree.child_list(whole, name),
    )
  }
}

proof fn move_is_done(
  changed: NodeMap,
  whole: NodeMap,
  before: NodeMap,
  after: NodeMap,
  scope: Scope,
  asked: plans.Move,
) {
  require is_saved(changed, whole, before, after, scope), plans.is_only_moved(before, after, asked)
  claim plans.is_only_moved(whole, changed, asked)

  nodes_are_carried(changed, whole, before, after, scope)
}

proof fn kept_choices_are_carried(
  changed: NodeMap,
  whole: NodeMap,
  before: NodeMap,
  after: NodeMap,
  scope: Scope,
) {
  require is_saved(changed, whole, before, after, scope), tree.keeps_choices(before, after)
  claim tree.keeps_choices(whole, changed)

  choices_are_carried(changed, whole, before, after, scope)
}

proof fn plan_is_done(
  changed: NodeMap,
  whole: NodeMap,
  before: NodeMap,
  after: NodeMap,
  scope: Scope,
  plan: plans.Plan,
) {
  require is_saved(changed, whole, before, after, scope), adds_up(changed, whole, before, after)
  require scope == Change.reorganize(plan).scope(),
    plan.is_valid(before),
    plan.is_done(before, after)
  claim plan.is_done(whole, changed)

  if plan is not :lift(_) {
    kept_choices_are_carried(changed, whole, before, after, scope)
  }

  match plan {
    :extract(asked) => extract_is_done(changed, whole, before, after, scope, asked)
    :dissolve(asked) => dissolve_is_done(changed, whole, before, after, scope, asked)
    :move(asked) => move_is_done(changed, whole, before, after, scope, asked)
    :lift(asked) => lift_is_done(changed, whole, before, after, scope, asked.profile)
  }
}

proof fn plan_ships_the_same(before: NodeMap, after: NodeMap, plan: plans.Plan) {
  require plan.is_valid(before), plan.is_done(before, after)
  claim plans.ships_the_same(before, after)
}

proof fn rest_is_carried(
  changed: NodeMap,
  whole: NodeMap,
  before: NodeMap,
  after: NodeMap,
  scope: Scope,
  name: Text,
) {
  require is_saved(changed, whole, before, after, scope),
    changes.keeps_the_rest(before, after, name)
  claim changes.keeps_the_rest(whole, changed, name)

  nodes_are_carried(changed, whole, before, after, scope)
  kept_choices_are_carried(changed, whole, before, after, scope)
}

proof fn change_is_done(
  changed: NodeMap,
  whole: NodeMap,
  before: NodeMap,
  after: NodeMap,
  change: Change,
) {
  require is_saved(changed, whole, before, after, change.scope())
  require change.is_valid(before),
    change.is_done(before, after),
    adds_up(changed, whole, before, after)
  claim change.is_done(whole, changed)
  claim if change is :reorganize(_) { plans.ships_the_same(whole, changed) }

  scope = change.scope()
  match change {
    :add(_, name, _, _) | :remove_model(name) => {
      choices_are_carried(changed, whole, before, after, scope)
      rest_is_carried(changed, whole, before, after, scope, name)
    }
    :change_choices(_, name, sent) => edit_is_done(changed, whole, before, after, scope, name, sent)
    :reorganize(plan) => {
      validity_agrees(before, whole, change)
      plan_is_done(changed, whole, before, after, scope, plan)
      plan_ships_the_same(whole, changed, plan)
    }
  }
}
