import ./examples { overrides_of }

// What models with these overrides share, under a profile that has `inherited`.
fn shared_by(inherited: Str, models: [Str]) -> Overrides {
  var catalog = Catalog()
  catalog.add(:profile, "base", none, overrides_of(inherited))
  for at, own in models { catalog.add(:model, "{at}", "base", overrides_of(own)) }
  overrides_for(catalog, List.filled_by(models.size, at => "{at}"), "base")
}

test "more than half is enough" {
  expect shared_by("", ["a=1 b=1", "a=1 b=1", "a=2 b=1"]) == overrides_of("a=1 b=1")
}

test "exactly half isn't enough, and nor is being the commonest" {
  expect shared_by("", ["a=1 b=1", "a=1 b=1", "a=2", "a=2"]).is_empty()
  expect shared_by("", ["a=1", "a=1", "a=2", "a=3", "a=4"]).is_empty()
}

test "models that lack a program count against it" {
  expect shared_by("", ["a=1", "", ""]).is_empty()
}

test "leaving out an inherited program is a choice too" {
  expect shared_by("a=1 b=1", ["a=- b=-", "a=-", ""]) == overrides_of("a=-")
}
