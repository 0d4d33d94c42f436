import ./examples { overrides_of, sample }

fn rows_of(catalog: Catalog) -> Rows { writes_for(Map(), catalog.nodes).inserted }

test "rows give back their catalog, whichever way round they come" {
  var stored = rows_of(sample())
  if each(false, true) { stored.nodes.reverse() }
  expect stored.nodes.size == 5 and stored.entries.size == 7
  expect assemble(stored).nodes == sample().nodes
}

test "only the nodes that have changed are written" {
  var after = sample()
  after.change_choices(:profile, "base", overrides_of("browser=2"))
  after.remove(:model, "solo")
  writes = writes_for(sample().nodes, after.nodes)
  expect writes.deleted == ["base", "desk", "solo"]
  expect writes.inserted.nodes.map(row => copy row.name) == ["base", "desk"]
  expect writes.inserted.entries.map(row => copy row.node) == ["base", "base"]
}
