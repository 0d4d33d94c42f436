import ./choices { Item, Overrides }
import ./examples { sample }

// The sample, and a model that has `own` entries under the four of office and base.
fn with_model(own: Size) -> Catalog {
  var catalog = sample(), overrides = Overrides()
  for at in 0..own { overrides[Item { section: :setting, name: "{at}" }] = "on" }
  catalog.add(:model, "mini", "office", overrides)
  catalog
}

test "the catalog can be filled exactly to each quota" {
  expect standard.totals_after(Totals { nodes: 1999, entries: 299_999 }, sample(), with_model(1))
    == Totals { nodes: 2000, entries: 300_000 }
  expect standard.totals_after(Totals { nodes: 5, entries: 7 }, sample(), with_model(4996))
    == Totals { nodes: 6, entries: 5003 }
}

test "one more than a quota is refused" {
  expect standard.totals_after(
    Totals { nodes: 2000, entries: 7 },
    sample(),
    with_model(1),
  ) fails Refusal { reason: :too_many_names, .. }

  expect standard.totals_after(
    Totals { nodes: 5, entries: 300_000 },
    sample(),
    with_model(1),
  ) fails Refusal { reason: :too_many_entries, .. }

  expect standard.totals_after(
    Totals { nodes: 5, entries: 7 },
    sample(),
    with_model(4997),
  ) fails Refusal { reason: :too_many_inherited, .. }
}
