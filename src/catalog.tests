import ./examples { choices_of, has_node, overrides_of, sample }

test "the nearest override wins" {
  catalog = sample()
  expect catalog.choices_at("desk") == choices_of("browser=2 mail=1")
  expect catalog.choices_at("tower") == choices_of("browser=1 game=1 mail=1")
  expect catalog.choices_at("solo") == choices_of("browser=2")
}

test "a new model keeps only the overrides that change something" {
  var catalog = sample()
  catalog.add(:model, "mini", "office", overrides_of("browser=1 game=- mail=2"))
  expect has_node(catalog, "mini", "office", "mail=2")
}

test "a name is used once, and a parent is a profile that's already there" {
  var catalog = sample()
  expect catalog.add(:model, "base", none, Map()) fails Refusal { reason: :name_taken, .. }
  expect catalog.add(:profile, "new", each("desk", "new"), Map()) fails Refusal {
    reason: :unknown_profile,
    ..,
  }
}

test "a profile's change reaches all that's below it, unless it's overridden" {
  var catalog = sample()
  catalog.change_choices(:profile, "base", overrides_of("browser=3 clock=1"))
  expect catalog.choices_at("desk") == choices_of("browser=2 clock=1 mail=1")
  expect catalog.choices_at("tower") == choices_of("browser=3 clock=1 game=1 mail=1")
  expect catalog.choices_at("solo") == choices_of("browser=2")
}

test "an override is dropped once a profile above agrees with it" {
  var catalog = sample()
  catalog.change_choices(:profile, "base", overrides_of("browser=2 game=-"))
  expect has_node(catalog, "base", none, "browser=2")
  expect has_node(catalog, "office", "base", "mail=1")
  expect has_node(catalog, "desk", "office", "")
  expect has_node(catalog, "tower", "office", "game=1")
}

test "a moved profile takes over what it used to inherit, and its models are left alone" {
  var catalog = sample()
  catalog.add(:profile, "other", none, overrides_of("mail=1 clock=1"))
  catalog.move("office", "other")
  expect has_node(catalog, "office", "other", "browser=1 clock=-")
  expect has_node(catalog, "desk", "office", "browser=2")
  expect catalog.choices_at("tower") == sample().choices_at("tower")
}

test "a profile can move under one that used to be below it" {
  var catalog = sample()
  catalog.move("office", none)
  catalog.move("base", "office")
  catalog.move("solo", "base")
  expect has_node(catalog, "base", "office", "game=1 mail=-")
  expect has_node(catalog, "solo", "base", "browser=2 game=-")
}

test "a profile can't move under itself, or under anything that inherits from it" {
  var catalog = sample()
  catalog.add(:profile, "lowest", "office", Map())
  expect catalog.move("base", each("base", "office", "lowest")) fails Refusal {
    reason: :would_loop,
    ..,
  }
}

test "a move needs something to move, and a profile to move it to" {
  var catalog = sample()
  expect catalog.move("nothing", none) fails Refusal { reason: :unknown_name, .. }
  expect catalog.move("solo", each("desk", "nothing")) fails Refusal {
    reason: :unknown_profile,
    ..,
  }
}
