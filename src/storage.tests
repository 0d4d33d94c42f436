// The proofs in whole.stet take for granted what the statements here load and save.
import fake_net
import server/db { Schema }
import server/test_db
import ./choices { Item, Overrides }
import ./database

with fake_net.Network = test_db.network(),
  Net = fake_net.FakeNet {},
  test_db.TestDb = test_db.new(database.Migrations.steps)

// The profiles are named 0 to 5, so 6 is a name that nothing has.
type Number = Size where it <= 6

// Each profile is under an earlier one or at the top, and has two entries of its own.
fn catalog_of(parents: [u8; 6]) -> Catalog {
  var catalog = Catalog()
  for at, n in parents {
    parent = Int(n) % (at + 1)
    var own = Overrides()
    own[Item { section: :program, name: "mail" }] = "{at}"
    own[Item { section: :setting, name: "{at}" }] = "on"
    catalog.add(:profile, "{at}", if parent < at { "{parent}" } else { none }, own)
  }

  catalog
}

fn part_of(catalog: Catalog) -> changes.Part {
  changes.Part { catalog, totals: Totals.of(catalog) }
}

// Saves each catalog over the one before it, and then loads `scope`. It opens its own connection,
// since a shared helper's `with` wouldn't reach the calls to `save` and `load`.
fn save_and_load(catalogs: [Catalog], scope: Scope) -> Rows {
  test_db.connect(
    db.all_read_committed(),
    connection => with db.Pool = db.new_pool(), db.Db = connection {
      db.transaction(tx => {
        var before = Catalog()
        for after in catalogs {
          save(edit tx, Outcome { before: part_of(before), after: part_of(after) })
          before = after
        }

        load(edit tx, scope)
      })
    },
  )
}

// The profile and those above it.
fn line_of(catalog: Catalog, name: Text) -> List<Text> {
  node = catalog.nodes.get(name) else return []
  parent = node.parent else return [copy name]
  [copy name] + line_of(catalog, parent)
}

test "what's loaded is what was last saved, of just the nodes that a scope needs" (
  first: [u8; 6],
  second: [u8; 6],
  names: [Number?; 2],
  subtrees: [Number?; 2],
) {
  scope = Scope {
    names: names.filter_map(n => n.map(it => "{it}")),
    subtrees: subtrees.filter_map(n => n.map(it => "{it}")),
  }

  whole = catalog_of(second)
  asked = whole.nodes.keys().filter(name => {
    scope.names.has(name) or scope.subtrees.any(top => line_of(whole, name).has(top))
  })

  loaded = rows.assemble(save_and_load([catalog_of(first), copy whole], scope))
  expect Set.of(loaded.nodes.keys()) == Set.of(asked.flat_map(name => line_of(whole, name)))
  for name, node in loaded.nodes { expect node == whole.nodes[name] }
}
