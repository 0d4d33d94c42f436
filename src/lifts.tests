import ./examples { has_node, overrides_of }

test "a lift takes what's inherited into account, and drops an override that it has made idle" {
  var catalog = Catalog()
  catalog.add(:profile, "base", none, overrides_of("mail=1 game=1"))
  catalog.add(:profile, "office", "base", overrides_of("mail=2 game=- clock=1"))
  for name in ["a", "b"] {
    catalog.add(:model, name, "office", overrides_of("mail=1 game=1 clock=-"))
  }

  catalog.add(:model, "c", "office", overrides_of("mail=3"))
  lift(edit catalog, "office")
  expect has_node(catalog, "base", none, "mail=1 game=1")
  expect has_node(catalog, "office", "base", "") and has_node(catalog, "a", "office", "")
  expect has_node(catalog, "c", "office", "mail=3 game=- clock=1")
}

test "a child profile has one vote however many models it has, and keeps what it was outvoted on" {
  var catalog = Catalog()
  catalog.add(:profile, "base", none, overrides_of("mail=1"))
  catalog.add(:profile, "office", "base", Map())
  for name in ["a", "b", "c"] { catalog.add(:model, name, "office", Map()) }
  for name in ["d", "e"] { catalog.add(:model, name, "base", overrides_of("mail=2")) }
  lift(edit catalog, "base")
  expect has_node(catalog, "base", none, "mail=2")
  expect has_node(catalog, "office", "base", "mail=1") and has_node(catalog, "a", "office", "")
}

test "a profile with one child stays as it is, but those below it are still lifted" {
  var catalog = Catalog()
  catalog.add(:profile, "base", none, overrides_of("mail=1"))
  catalog.add(:profile, "office", "base", Map())
  for name in ["a", "b"] { catalog.add(:model, name, "office", overrides_of("mail=2")) }
  lift(edit catalog, "base")
  expect has_node(catalog, "base", none, "mail=1") and has_node(catalog, "office", "base", "mail=2")
}
