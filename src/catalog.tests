import ./examples { choices_of, overrides_of }

// base has office, which has the models desk and tower. solo is a model with no parent.
fn sample() -> Catalog {
  var catalog = Catalog {}
  catalog.add(:profile, "base", none, overrides_of("browser=1 game=1"))
  catalog.add(:profile, "office", "base", overrides_of("game=- mail=1"))
  catalog.add(:model, "desk", "office", overrides_of("browser=2"))
  catalog.add(:model, "tower", "office", overrides_of("game=1"))
  catalog.add(:model, "solo", none, overrides_of("browser=2"))
  catalog
}

fn Catalog.has_node(self, name: Str, parent: Text?, overrides: Str) -> Bool {
  @nodes[name].parent == parent and @nodes[name].overrides == overrides_of(overrides)
}

test "the nearest override wins" {
  catalog = sample()
  expect catalog.choices_at("desk") == choices_of("browser=2 mail=1")
  expect catalog.choices_at("tower") == choices_of("browser=1 game=1 mail=1")
  expect catalog.choices_at("solo") == choices_of("browser=2")
}

test "a new model keeps only the overrides that change something" {
  var catalog = sample()
  catalog.add(:model, "mini", "office", overrides_of("browser=1 game=- mail=2"))
  expect catalog.has_node("mini", "office", "mail=2")
}

test "a name is used once, and a parent is a profile that's already there" {
  var catalog = sample()
  expect catalog.add(:model, "base", none, Map()) fails Refusal { reason: :name_taken, .. }
  expect catalog.add(:profile, "new", each("desk", "new"), Map()) fails Refusal {
    reason: :unknown_profile,
    ..,
  }
}

test "a profile's change reaches all that's below it, unless it's overridden" {
  var catalog = sample()
  catalog.change_choices(:profile, "base", overrides_of("browser=3 clock=1"))
  expect catalog.choices_at("desk") == choices_of("browser=2 clock=1 mail=1")
  expect catalog.choices_at("tower") == choices_of("browser=3 clock=1 game=1 mail=1")
  expect catalog.choices_at("solo") == choices_of("browser=2")
}

test "an override is dropped once a profile above agrees with it" {
  var catalog = sample()
  catalog.change_choices(:profile, "base", overrides_of("browser=2 game=-"))
  expect catalog.has_node("base", none, "browser=2")
  expect catalog.has_node("office", "base", "mail=1")
  expect catalog.has_node("desk", "office", "")
  expect catalog.has_node("tower", "office", "game=1")
}

test "a moved profile takes over what it used to inherit, and its models are left alone" {
  var catalog = sample()
  catalog.add(:profile, "other", none, overrides_of("mail=1 clock=1"))
  catalog.move("office", "other")
  expect catalog.has_node("office", "other", "browser=1 clock=-")
  expect catalog.has_node("desk", "office", "browser=2")
  expect catalog.choices_at("tower") == sample().choices_at("tower")
}

test "a profile can move under one that used to be below it" {
  var catalog = sample()
  catalog.move("office", none)
  catalog.move("base", "office")
  catalog.move("solo", "base")
  expect catalog.has_node("base", "office", "game=1 mail=-")
  expect catalog.has_node("solo", "base", "browser=2 game=-")
}

test "a profile can't move under itself, or under anything that inherits from it" {
  var catalog = sample()
  catalog.add(:profile, "lowest", "office", Map())
  expect catalog.move("base", each("base", "office", "lowest")) fails Refusal {
    reason: :would_loop,
    ..,
  }
}

test "a move needs something to move, and a profile to move it to" {
  var catalog = sample()
  expect catalog.move("nothing", none) fails Refusal { reason: :unknown_name, .. }
  expect catalog.move("solo", each("desk", "nothing")) fails Refusal {
    reason: :unknown_profile,
    ..,
  }
}
