// The part of the catalog that a request loads, and what it may then change.
import ./tree { NodeMap, is_kind, is_same, is_at_or_below }

// The part of the catalog that a request needs. All that's above it is loaded too, so the part is a
// catalog in its own right. A name that nothing has is ignored.
pub data Scope {
  names: List<Text> = [],
  subtrees: List<Text> = [],  // Each of these is loaded with all that's below it.
}

pub fn Scope.of_child(name: Text, parent: Text?) -> Scope {
  Scope { names: if parent is some(profile) { [name, profile] } else { [name] } }
}

pub spec fn Scope.has_in_subtree(self, nodes: NodeMap, name: Text) -> Bool {
  any top in @subtrees { is_at_or_below(nodes, name, top) }
}

// A change from `before` to `after` can't reach anything that wasn't loaded. It only adds a name
// that was looked for, and only touches a profile if all that's below it was loaded.
pub spec fn Scope.contains_change(self, before: NodeMap, after: NodeMap) -> Bool {
  every name: Text {
    (before.has(name) or not after.has(name) or @names.has(name))
      and (not is_kind(before, name, :profile)
        or @has_in_subtree(before, name)
        or is_same(before.get(name), after.get(name)))
  }
}
