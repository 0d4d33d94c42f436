import ./catalog { Refusal }
import ./examples { has_node, overrides_of, sample }

fn saved_by(edit catalog: Catalog, plan: Plan, limits: Quotas = quotas.standard) -> Int {
  before = catalog.entry_count()
  carry_out(edit catalog, plan, limits)
  before - catalog.entry_count()
}

fn dissolving(profile: Name) -> Plan { :dissolve(Dissolve { profile }) }

test "a dissolved profile's children keep only what differs from their new parent" {
  var catalog = sample()
  expect saved_by(edit catalog, dissolving("office")) == 0
  expect not catalog.nodes.has("office")
  expect has_node(catalog, "desk", "base", "browser=2 game=- mail=1")
  expect has_node(catalog, "tower", "base", "mail=1")
}

test "dissolving a profile with no children saves all of its entries" {
  var catalog = sample()
  catalog.add(:profile, "unused", "base", overrides_of("game=- clock=1"))
  expect saved_by(edit catalog, dissolving("unused")) == 2
}

test "only a profile can be dissolved" {
  var catalog = sample()
  expect saved_by(edit catalog, dissolving(each("desk", "nothing"))) fails Refusal {
    reason: :unknown_profile,
    ..,
  }
}

fn extracting(profile: Name, models: [Text], profiles: [Text] = []) -> Plan {
  :extract(Extract { profile, models: Set.of(models), profiles: Set.of(profiles) })
}

test "a new parent takes the majority's choices, and the rest keep exceptions" {
  var catalog = Catalog()
  catalog.add(:model, "a", none, overrides_of("browser=1 mail=1 game=1"))
  catalog.add(:model, "b", none, overrides_of("browser=1 mail=1 game=1"))
  catalog.add(:model, "c", none, overrides_of("browser=1 mail=2 clock=1"))
  expect saved_by(edit catalog, extracting("common", ["a", "b", "c"])) == 3
  expect has_node(catalog, "common", none, "browser=1 mail=1 game=1")
  expect has_node(catalog, "a", "common", "") and has_node(catalog, "b", "common", "")
  expect has_node(catalog, "c", "common", "mail=2 game=- clock=1")
}

test "a new parent goes under the lowest profile that its models have in common" {
  var catalog = sample()
  catalog.add(:model, "mini", "base", overrides_of("browser=2"))
  _ = saved_by(edit catalog, extracting("small", ["desk", "mini"]))
  expect has_node(catalog, "small", "base", "browser=2")
  expect has_node(catalog, "desk", "small", "game=- mail=1")
}

test "models with no profile in common bring along what they inherited" {
  var catalog = sample()
  expect saved_by(edit catalog, extracting("mixed", ["tower", "solo"])) == -2
  expect has_node(catalog, "mixed", none, "")
  expect has_node(catalog, "tower", "mixed", "browser=1 game=1 mail=1")
}

test "a new parent needs a free name, and only models can be picked as models" {
  var catalog = sample()
  expect saved_by(edit catalog, extracting(each("base", "desk"), ["desk"])) fails Refusal {
    reason: :name_taken,
    ..,
  }

  expect saved_by(edit catalog, extracting("new", ["desk", each("office", "new")])) fails Refusal {
    reason: :unknown_model,
    ..,
  }
}

test "a profile that's picked alone gets a new parent under its old one" {
  var catalog = sample()
  expect saved_by(edit catalog, extracting("work", [], ["office"])) == 0
  expect has_node(catalog, "work", "base", "game=- mail=1")
  expect has_node(catalog, "office", "work", "")
    and has_node(catalog, "desk", "office", "browser=2")
}

test "nothing can be picked with a profile that's above it, however far" {
  var catalog = sample()
  expect saved_by(edit catalog, extracting("new", ["solo", "desk"], ["base"])) fails Refusal {
    reason: :nested_pick,
    name: "desk",
  }

  expect saved_by(edit catalog, extracting("new", [], ["base", "office"])) fails Refusal {
    reason: :nested_pick,
    name: "office",
  }
}

test "a plan stops early only if what it has moved can't fit" {
  // desk would have 3 entries under base, and tower 1.
  var roomy = sample(), cramped = sample()
  expect saved_by(edit roomy, dissolving("office"), Quotas { ..quotas.standard, entries: 4 }) == 0
  expect saved_by(edit cramped, dissolving("office"), Quotas {
    ..quotas.standard,
    entries: 3,
  }) fails Refusal { reason: :too_many_entries, .. }
}
