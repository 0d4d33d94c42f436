import ./catalog { Refusal }
import ./examples { has_node, overrides_of, sample }

fn dissolving(profile: Name) -> Plan { :dissolve(Dissolve { profile }) }

test "a dissolved profile's children keep only what differs from their new parent" {
  var catalog = sample()
  expect carry_out(edit catalog, dissolving("office")) == 0
  expect not catalog.nodes.has("office")
  expect has_node(catalog, "desk", "base", "browser=2 game=- mail=1")
  expect has_node(catalog, "tower", "base", "mail=1")
}

test "dissolving a profile with no children saves all of its entries" {
  var catalog = sample()
  catalog.add(:profile, "unused", "base", overrides_of("game=- clock=1"))
  expect carry_out(edit catalog, dissolving("unused")) == 2
}

test "only a profile can be dissolved" {
  var catalog = sample()
  expect carry_out(edit catalog, dissolving(each("desk", "nothing"))) fails Refusal {
    reason: :unknown_profile,
    ..,
  }
}
