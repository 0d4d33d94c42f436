// What a model ships with, and the overrides that turn one such list into another.
import sql

pub type Section = program | setting
pub Section is sql.Row

// A program or a setting. One of each may have the same name.
pub data Item { section: Section, name: Text }

// Each program's version, and each setting's value.
pub type Choices = Map<Item, Text>

// Changes to inherited choices. An item whose value is none is left out.
pub type Overrides = Map<Item, Text?>

// What `item` ends up as, if it inherits `inherited`.
pub spec fn overridden(inherited: Text?, overrides: Overrides, item: Item) -> Text? {
  if overrides.get(item) is some(choice) { choice } else { inherited }
}

pub fn apply(take choices: Choices, overrides: Overrides) -> Choices {
  claim every item: Item {
    result.get(item) == overridden(choices.get(item), overrides, item)
  }

  var changed = choices
  for item, choice in overrides {
    if choice is some(value) { changed[item] = value } else { changed.swap_remove(item) }
  }

  changed
}

// Where both have an item, `later` wins.
pub fn combine(take earlier: Overrides, later: Overrides) -> Overrides {
  claim every item: Item {
    result.get(item) == if later.has(item) { later.get(item) } else { earlier.get(item) }
  }

  var both = earlier
  for item, choice in later { both[item] = choice }
  both
}

// Returns those of `overrides` whose items `wanted` has too. It only goes through the smaller.
pub fn among(overrides: Overrides, wanted: Overrides) -> Overrides {
  claim every item: Item {
    result.get(item) == if wanted.has(item) { overrides.get(item) } else { none }
  }

  if overrides.size <= wanted.size { return overrides.filter((item, _) => wanted.has(item)) }

  var found = Overrides()
  for item, _ in wanted {
    if overrides.get(item) is some(choice) { found[item] = choice }
  }

  found
}

// Returns the fewest overrides that turn `inherited` into `wanted`.
pub fn difference(inherited: Choices, wanted: Choices) -> Overrides {
  claim every item: Item {
    overridden(inherited.get(item), result, item) == wanted.get(item)
  }

  claim every item: Item {
    result.has(item) == (inherited.get(item) != wanted.get(item))
  }

  var overrides = Overrides()
  for item, value in wanted {
    invariant every other: Item {
      is_listed =
        wanted.has(other) and not _rest.has(other) and inherited.get(other) != wanted.get(other)
      overrides.get(other) == if is_listed { some(wanted.get(other)) } else { none }
    }

    if inherited.get(item) != value { overrides[item] = some(value) }
  }

  for item, _ in inherited {
    invariant every other: Item {
      is_listed =
        (wanted.has(other) or not _rest.has(other)) and inherited.get(other) != wanted.get(other)
      overrides.get(other) == if is_listed { some(wanted.get(other)) } else { none }
    }

    if not wanted.has(item) { overrides[item] = none }
  }

  overrides
}

// Returns those of `overrides` that change something.
pub fn effective(overrides: Overrides, inherited: Choices) -> Overrides {
  claim every item: Item {
    overridden(inherited.get(item), result, item)
      == overridden(inherited.get(item), overrides, item)
  }

  claim every item, choice in result { choice != inherited.get(item) and overrides.has(item) }

  overrides.filter((item, choice) => choice != inherited.get(item))
}

// Has `item` end up as `wanted`, with an override only if it wouldn't inherit that.
pub fn choose(edit overrides: Overrides, item: Item, wanted: Text?, inherited: Text?) {
  claim overrides.get(item) == if wanted == inherited { none } else { some(wanted) }
  claim every other: Item {
    other == item or overrides.get(other) == (old overrides).get(other)
  }

  claim overrides.size
    == (old overrides).size - Int((old overrides).has(item)) + Int(wanted != inherited)

  if wanted == inherited { overrides.swap_remove(item) } else { overrides[item] = wanted }
}
