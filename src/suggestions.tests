// What's suggested is compared with the plans themselves, each tried as a request would try it.
import ./changes { Change }
import ./choices { Overrides }
import ./examples { overrides_of }
import ./plans { Plan }
import ./rows

// There are few values, so that siblings often agree.
type Pick = inherit | absent | one | two
data NewNode { is_model: Bool, parent: u8, picks: [Pick; 4] }

fn catalog_of(new_nodes: [NewNode]) -> Catalog {
  var catalog = Catalog(), parents: List<Text?> = [none]
  for at, new in new_nodes {
    var own = Overrides()
    for item, pick in new.picks {
      value = if pick is :absent { "-" } else { pick.name }
      if pick is not :inherit { own = choices.combine(own, overrides_of("{item}={value}")) }
    }

    parent = copy parents[Int(new.parent) % parents.size]
    catalog.add(if new.is_model { :model } else { :profile }, "{at}", parent, own)
    if not new.is_model { parents.push("{at}") }
  }

  catalog
}

// Every plan that's to be weighed, in the order for ties.
fn all_plans(nodes: NodeMap) -> List<Suggested> {
  names = nodes.keys().sorted()
  var found = Set<List<Text>>()
  for _, node in nodes {
    for item, value in node.overrides {
      members = names.filter(name => {
        nodes[name].parent == node.parent and nodes[name].overrides.get(item) == some(value)
      })

      if members.size >= 2 { found.add(members) }
    }
  }

  var all = List<Suggested>()
  for profile in names {
    if nodes[profile].kind is :profile { all.push(:lift(plans.Lift { profile })) }
  }

  for members in found.keys().sorted() {
    models = members.filter(name => nodes[name].kind is :model)
    all.push(:extract(Picks { models, profiles: members.filter(name => not models.has(name)) }))
  }

  all
}

// What the plan saves once it's been sent as JSON, with a name if it needs one. None if it's
// refused.
fn saved_by(suggested: Suggested, catalog: Catalog, limits: Quotas) -> Int? {
  sent = json.encode(suggested).replace(`"extract"`, `"extract","profile":"new"`)
  change: Change = :reorganize(json.decode<Plan>(sent))
  (scope, nodes) = (change.scope(), catalog.nodes)
  var needed = Set<Text>()
  for name, _ in nodes {
    line = tree.line_of(nodes, name)
    if scope.names.has(name) or scope.subtrees.any(top => line.has(top)) { needed.add_all(line) }
  }

  loaded = rows.writes_for(Map(), nodes.filter((name, _) => needed.has(name))).inserted
  totals = Totals.of(catalog)
  outcome = change.outcome(loaded, totals, limits) catch _ { return none }
  totals.entries - outcome.after.totals.entries
}

// How far a quota is above the catalog's size. An old catalog may already be over one.
type Room = Int where -3 <= it <= 4

test "a plan is suggested just if it would be accepted and save entries, and saves what's said" (
  new_nodes: [NewNode; 14],
  room: [Room; 3],
) {
  catalog = catalog_of(new_nodes)
  nodes = catalog.nodes
  longest = nodes.keys().map(name => quotas.entries_in_line(nodes, name)).max() else 0
  tight = Quotas {
    nodes: nodes.size + room[0],
    entries: max(catalog.entry_count() + room[1], 0),
    entries_in_line: max(longest + room[2], 0),
  }

  for limits in [
    quotas.standard,
    tight,
    Quotas { ..quotas.standard, entries: tight.entries },
    Quotas { ..quotas.standard, entries_in_line: tight.entries_in_line },
  ] {
    var expected = List<Suggestion>()
    for plan in all_plans(nodes) {
      if saved_by(plan, catalog, limits) is some(saved) and saved > 0 {
        expected.push(Suggestion { plan, entries_saved: saved })
      }
    }

    expect best(catalog, limits, 100) == expected.sorted_by(each => -each.entries_saved)
  }
}
