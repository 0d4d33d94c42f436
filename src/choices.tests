import ./examples { choices_of, overrides_of }

test "an override adds, replaces or leaves out a choice" {
  expect apply(choices_of("a=1 b=1 c=1"), overrides_of("b=2 c=- d=1")) == choices_of("a=1 b=2 d=1")
}

test "a difference has only what differs" {
  (inherited, wanted) = (choices_of("a=1 b=1 c=1"), choices_of("a=1 b=2 d=1"))
  expect difference(inherited, wanted) == overrides_of("b=2 c=- d=1")
}

test "repeating what's inherited, or leaving out what isn't, has no effect" {
  kept = effective(overrides_of("a=1 b=2 c=- d=-"), choices_of("a=1 b=1 c=1"))
  expect kept == overrides_of("b=2 c=-")
}

test "an empty value is a choice, and isn't the same as none" {
  expect difference(choices_of(""), choices_of("a=")) == overrides_of("a=")
  expect difference(choices_of("a="), choices_of("")) == overrides_of("a=-")
}
