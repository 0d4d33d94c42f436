import ./examples { overrides_of, sample }

// What's loaded of the sample for solo.
fn only_solo() -> Catalog {
  var catalog = Catalog()
  catalog.add(:model, "solo", none, overrides_of("browser=2"))
  catalog
}

test "a changed part takes its place in the whole catalog" {
  var after = only_solo()
  after.change_choices(:model, "solo", overrides_of("clock=1"))
  changed = merge(sample(), only_solo(), after, Scope { subtrees: ["solo"] })
  expect changed.size == 5 and changed["solo"].overrides == overrides_of("browser=2 clock=1")
  expect tree.choices_at(changed, "tower") == sample().choices_at("tower")
}

test "a dissolve that loads a part of the catalog reports the whole catalog's totals" {
  var piece = sample()
  piece.remove(:model, "solo")
  loaded = rows.writes_for(Map(), piece.nodes).inserted
  change: Change = :reorganize(:dissolve(plans.Dissolve { profile: "base" }))
  updated = update(sample(), loaded, Totals { nodes: 5, entries: 7 }, change, quotas.standard)
  expect updated.outcome.after.totals == Totals { nodes: 4, entries: 5 }
  expect updated.writes.deleted == ["base", "office"] and updated.nodes.has("solo")
}
