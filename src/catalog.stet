// The catalog as a value, and every way to change it.
import maps
import ./choices { Choices, Item, Overrides, overridden }
import ./tree { Kind, Node, NodeMap, choice, keeps_choices }

pub type Catalog { pub readonly nodes: NodeMap = Map() }
  // No profile inherits from itself.
  claim tree.is_ordered(@nodes)

  // Nothing keeps an override that changes nothing.
  claim tree.is_tidy(@nodes)

// Why a change can't be made. `name` is the profile or model that's in the way, if there's one.
pub data Refusal { reason: Reason, name: Text? = none }

pub type Reason =
  | name_taken
  | unknown_name
  | unknown_profile
  | unknown_model
  | would_loop
  | nested_pick
  | too_many_names
  | too_many_entries
  | too_many_inherited

pub fn Catalog.new() -> Catalog { Catalog {} }

// Fails unless the catalog has a node of this name and kind.
pub fn Catalog.check_has(self, kind: Kind, name: Text) {
  claim succeeds == tree.is_kind(@nodes, name, kind)

  if tree.is_kind(@nodes, name, kind) { return }
  reason: Reason = match kind {
    :profile => :unknown_profile
    :model => :unknown_model
  }

  fail Refusal { reason, name }
}

// The programs and settings that a profile or a model ends up with.
pub fn Catalog.choices_at(self, place: Text?) -> Choices {
  claim every item: Item { result.get(item) == choice(@nodes, place, item) }

  tree.choices_at(@nodes, place)
}

pub fn Catalog.entry_count(self) -> Int {
  claim result == tree.entry_count(@nodes)

  Int(maps.sum(@nodes, node => node.overrides.size))
}

// Overrides that would change nothing are dropped.
pub fn Catalog.add(edit self, kind: Kind, name: Text, parent: Text?, overrides: Overrides) {
  claim succeeds == (not (old @nodes).has(name) and tree.can_be_parent(old @nodes, parent))
  claim keeps_choices(old @nodes, @nodes)
  claim if fails { identical(self, old self) }
  claim every other: Text {
    other == name or identical(@nodes.get(other), (old @nodes).get(other))
  }

  claim if succeeds {
    tree.is_kind(@nodes, name, kind) and @nodes[name].parent == parent and every item: Item {
      choice(@nodes, name, item) == overridden(choice(old @nodes, parent, item), overrides, item)
    }
  }

  if @nodes.has(name) { fail Refusal { reason: :name_taken, name } }
  if parent is some(profile) { @check_has(:profile, profile) }

  kept = choices.effective(overrides, tree.choices_among(@nodes, parent, overrides))
  rank = tree.rank_of(@nodes, parent) + 1
  @nodes[name] = Node { kind, parent, overrides: kept, rank }
  proof tree.choices_are_kept(old @nodes, @nodes)
}

// Changes what a profile or a model ends up with. All that inherits those items changes with it, so
// an override further down may no longer change anything, and is then dropped.
pub fn Catalog.change_choices(edit self, kind: Kind, name: Text, changes: Overrides) {
  claim succeeds == tree.is_kind(old @nodes, name, kind)
  claim if succeeds { tree.is_edited(old @nodes, @nodes, name, changes) }

  // Nothing ends up with a choice that nobody sent.
  claim every other: Text {
    every item: Item {
      now = choice(@nodes, other, item)
      now == choice(old @nodes, other, item) or changes.get(item) == some(now)
    }
  }

  // What isn't under it is left alone.
  claim every other: Text {
    tree.is_at_or_below(old @nodes, other, name)
      or tree.is_same((old @nodes).get(other), @nodes.get(other))
  }

  @check_has(kind, name)
  var changed = copy @nodes
  changed[name].overrides = choices.combine(@nodes[name].overrides, changes)
  proof tree.edit_is_followed(@nodes, changed, name, changes)
  @nodes = tree.tidied(changed)
  proof tree.rest_is_unedited(old @nodes, @nodes, name, changes)
}

// A profile's children have to be moved away first.
pub fn Catalog.remove(edit self, kind: Kind, name: Text) {
  proved require kind is :model or every _, node in @nodes { node.parent != name }
  claim succeeds == tree.is_kind(old @nodes, name, kind)
  claim keeps_choices(old @nodes, @nodes)
  claim if succeeds { not @nodes.has(name) }
  claim every other: Text {
    (succeeds and other == name) or identical(@nodes.get(other), (old @nodes).get(other))
  }

  @check_has(kind, name)
  @nodes.swap_remove(name)
  proof tree.choices_are_kept(old @nodes, @nodes)
}

// Gives a profile or a model another parent. What it used to inherit is pushed down into its own
// overrides, so it ends up with the same choices, and so does all that's below it.
pub fn Catalog.move(edit self, name: Text, parent: Text?) {
  claim keeps_choices(old @nodes, @nodes) and tree.only_moves(old @nodes, @nodes, [name])
  claim if succeeds { @nodes[name].parent == parent }
  claim succeeds
    == ((old @nodes).has(name)
      and tree.can_be_parent(old @nodes, parent)
      and not tree.is_at_or_below(old @nodes, parent, name))

  if not @nodes.has(name) { fail Refusal { reason: :unknown_name, name } }
  if parent is some(profile) { @check_has(:profile, profile) }
  if tree.lies_at_or_below(@nodes, parent, name) { fail Refusal { reason: :would_loop, name } }

  overrides = @overrides_under(parent, name)
  tree.rank_above(edit @nodes, name, parent)
  @nodes[name].parent = parent
  @nodes[name].overrides = overrides
  proof tree.choices_are_kept(old @nodes, @nodes)
}

// The overrides that `name` would need under `parent`, to end up as it does now.
fn Catalog.overrides_under(self, parent: Text?, name: Text) -> Overrides {
  claim every item: Item {
    wanted = choice(@nodes, name, item)
    result.get(item) == if wanted == choice(@nodes, parent, item) { none } else { some(wanted) }
  }

  // Across one profile, only its overrides and the node's own can matter, however much is
  // inherited. Each child of a dissolve or a suggested extract moves like this, so those stay well
  // within a request's time.
  if @lower_neighbor(@nodes[name].parent, parent) is some(crossed) {
    either = choices.combine(@nodes[crossed].overrides, @nodes[name].overrides)
    return choices.difference(
      tree.choices_among(@nodes, parent, either),
      tree.choices_among(@nodes, name, either),
    )
  }

  choices.difference(@choices_at(parent), @choices_at(name))
}

// If one of two places is a child of the other, this is that child.
fn Catalog.lower_neighbor(self, one: Text?, other: Text?) -> Text? {
  if one is some(profile) and @nodes[profile].parent == other { return profile }
  if other is some(profile) and @nodes[profile].parent == one { return profile }
  none
}

// Has `profile` end up with `value` for `item`. Its children gain and lose overrides, so all else
// ends up as it did. The caller finds `children` and `inherited`, since it has many items to
// change.
pub fn Catalog.change_alone(
  edit self,
  profile: Text,
  children: [Text],
  item: Item,
  value: Text?,
  inherited: Text?,
) {
  proved require @nodes.has(profile) and tree.are_children(@nodes, profile, children)
  proved require inherited == choice(@nodes, @nodes[profile].parent, item)
  spec before = old @nodes
  claim tree.only_touches_family(before, @nodes, profile)
  claim every name: Text {
    every other: Item {
      choice(@nodes, name, other)
        == if name == profile and other == item { value } else { choice(before, name, other) }
    }
  }

  // Each child that has `value` does without an entry, and each that had the old choice needs one.
  claim tree.entry_count(@nodes)
    == tree.entry_count(before)
      + Int(value != inherited)
      - Int(choice(before, profile, item) != inherited)
      + children.count(child => choice(before, child, item) == choice(before, profile, item))
      - children.count(child => choice(before, child, item) == value)

  was = copy @nodes[profile].overrides.get(item) else inherited
  choices.choose(edit @nodes[profile].overrides, item, value, inherited)
  for at, child in children {
    invariant every name: Text { @nodes.has(name) == before.has(name) }
    invariant every name, node in before {
      if name == profile {
        tree.has_chosen(node, @nodes[name], item, value, inherited)
      } else if children[..at].has(name) {
        tree.has_chosen(node, @nodes[name], item, choice(before, name, item), value)
      } else {
        identical(@nodes[name], node)
      }
    }

    invariant tree.entry_count(@nodes)
      == tree.entry_count(before)
        + Int(value != inherited)
        - Int(was != inherited)
        + children[..at].count(name => choice(before, name, item) == was)
        - children[..at].count(name => choice(before, name, item) == value)

    edit own = @nodes[child].overrides
    choices.choose(edit own, item, copy own.get(item) else was, value)
  }

  proof tree.only_profile_changes(before, @nodes, profile, item, value)
}
