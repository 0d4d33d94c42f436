// Each change that a request can make to the catalog, and the part that has to be loaded for it.
import ./catalog { Catalog, Refusal }
import ./choices { Item, Overrides, overridden }
import ./plans { Plan }
import ./quotas { Quotas, Totals }
import ./rows { Rows, Writes }
import ./scopes { Scope }
import ./tree { Kind, NodeMap, choice, is_kind, is_same, keeps_choices }

pub type Change =
  | add(kind: Kind, name: Text, parent: Text?, overrides: Overrides)
  | change_choices(kind: Kind, name: Text, sent: Overrides)
  | remove_model(name: Text)
  | reorganize(Plan)

pub fn Change.scope(self) -> Scope {
  match self {
    :add(_, name, parent, _) => Scope.of_child(name, parent)
    :change_choices(_, name, _) => Scope { subtrees: [name] }
    :remove_model(name) => Scope { names: [name] }
    :reorganize(:lift(asked)) => Scope { subtrees: [asked.profile] }

    // These add to the entries above all that they take along, and those have a quota.
    :reorganize(:extract(asked)) => Scope {
      names: asked.names_of(:model) + [copy asked.profile],
      subtrees: asked.names_of(:profile),
    }
    :reorganize(:dissolve(asked)) => Scope {
      ..Scope.of_child(asked.profile, asked.into),
      subtrees: [asked.profile],
    }
    :reorganize(:move(asked)) => Scope {
      ..Scope.of_child(asked.name, asked.parent),
      subtrees: [asked.name],
    }
  }
}

pub spec fn Change.is_valid(self, nodes: NodeMap) -> Bool {
  match self {
    :add(_, name, parent, _) => not nodes.has(name) and tree.can_be_parent(nodes, parent)
    :change_choices(kind, name, _) => is_kind(nodes, name, kind)
    :remove_model(name) => is_kind(nodes, name, :model)
    :reorganize(plan) => plan.is_valid(nodes)
  }
}

pub spec fn Change.is_done(self, before: NodeMap, after: NodeMap) -> Bool {
  match self {
    :add(kind, name, parent, overrides) => keeps_the_rest(before, after, name)
      and is_kind(after, name, kind)
      and after[name].parent == parent
      and every item: Item {
        choice(after, name, item) == overridden(choice(before, parent, item), overrides, item)
      }
    :change_choices(_, name, sent) => tree.is_edited(before, after, name, sent)
    :remove_model(name) => keeps_the_rest(before, after, name) and not after.has(name)
    :reorganize(plan) => plan.is_done(before, after)
  }
}

pub spec fn keeps_the_rest(before: NodeMap, after: NodeMap, name: Text) -> Bool {
  keeps_choices(before, after) and every other: Text {
    other == name or is_same(before.get(other), after.get(other))
  }
}

pub fn Change.apply(self, edit catalog: Catalog, limits: Quotas) {
  spec before = (old catalog).nodes
  claim if succeeds { @is_valid(before) and @is_done(before, catalog.nodes) }
  claim if succeeds { @scope().contains_change(before, catalog.nodes) }
  claim if fails and @is_valid(before) {
    fails Refusal { reason: :too_many_entries, .. }
      and plans.is_overfull(before, catalog.nodes, limits)
  }

  match self {
    :add(kind, name, parent, overrides) => catalog.add(kind, name, parent, overrides)
    :change_choices(kind, name, sent) => catalog.change_choices(kind, name, sent)
    :remove_model(name) => catalog.remove(:model, name)
    :reorganize(plan) => plans.carry_out(edit catalog, plan, limits)
  }
}

// The loaded part of the catalog, with the totals of the whole of it.
pub data Part { catalog: Catalog, totals: Totals }

// What a change makes of the part that was loaded for it.
pub data Outcome { before: Part, after: Part }

// whole.stet proves what this and `writes` do to the whole catalog.
pub fn Change.outcome(self, take loaded: Rows, totals: Totals, limits: Quotas) -> Outcome {
  // It's only refused by these two, and they judge this change by the true quotas and totals.
  claim if fails { Change.apply failed _ or Quotas.totals_after failed _ }
  claim before Change.apply(_, _, given) { given == limits }
  claim before Quotas.totals_after(given, whole, was, now) {
    given == limits
      and whole == totals
      and loaded.stand_for(was.nodes)
      and @is_done(was.nodes, now.nodes)
  }

  before = rows.assemble(loaded)
  var after = copy before
  @apply(edit after, limits)
  totals_after = limits.totals_after(totals, before, after)
  Outcome {
    before: Part { catalog: before, totals },
    after: Part { catalog: after, totals: totals_after },
  }
}

pub fn Outcome.writes(self) -> Writes {
  rows.writes_for(@before.catalog.nodes, @after.catalog.nodes)
}
