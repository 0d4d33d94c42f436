// Finds the choices that most of some profiles and models share.
import ./catalog { Catalog }
import ./choices { Item, Overrides }
import ./tree { NodeMap, choice }

// How many of `names` end up with `value` for `item`. A value of none counts those that lack it.
pub spec fn sharing(nodes: NodeMap, names: [Text], item: Item, value: Text?) -> Int {
  names.count(name => choice(nodes, name, item) == value)
}

pub spec fn is_majority(nodes: NodeMap, names: [Text], item: Item, value: Text?) -> Bool {
  2 * sharing(nodes, names, item, value) > names.size
}

proof fn has_one_majority(nodes: NodeMap, names: [Text], item: Item, one: Text?, other: Text?) {
  about is_majority(nodes, names, item, one), is_majority(nodes, names, item, other)
  claim one == other
    or sharing(nodes, names, item, one) + sharing(nodes, names, item, other) <= names.size
}

// The overrides that a profile under `parent` needs, to have each choice that more than half of
// `names` share.
pub fn overrides_for(catalog: Catalog, names: [Text], parent: Text?) -> Overrides {
  claim every item, value in result { is_majority(catalog.nodes, names, item, value) }
  claim every item: Item {
    every value: Text? {
      if is_majority(catalog.nodes, names, item, value)
          and value != choice(catalog.nodes, parent, item) {
        result.get(item) == some(value)
      }
    }
  }

  votes = count_votes(catalog, names, parent)
  var shared = Overrides()
  for (item, value), count in votes {
    invariant every other, own in shared { is_majority(catalog.nodes, names, other, own) }
    invariant every vote, total in votes {
      _rest.has(vote) or 2 * total <= names.size or shared.has(vote.0)
    }

    if 2 * count > names.size { shared[item] = value }
  }

  shared
}

// Each of them votes for the overrides that it would need under `parent`.
fn count_votes(catalog: Catalog, names: [Text], parent: Text?) -> Map<(Item, Text?), Int> {
  claim is_tally(result, catalog.nodes, names, parent)

  inherited = catalog.choices_at(parent)
  var votes = Map<(Item, Text?), Int>()
  for at, name in names {
    invariant is_tally(votes, catalog.nodes, names[..at], parent)

    // A child already has just those. This keeps a lift from going through all that each inherits.
    if catalog.nodes.get(name) is some(node) and node.parent == parent {
      add_votes(edit votes, node.overrides)
    } else {
      add_votes(edit votes, choices.difference(inherited, catalog.choices_at(name)))
    }
  }

  votes
}

spec fn is_tally(
  votes: Map<(Item, Text?), Int>,
  nodes: NodeMap,
  names: [Text],
  parent: Text?,
) -> Bool {
  every item: Item {
    every value: Text? {
      (votes.get((item, value)) else 0)
        == if value == choice(nodes, parent, item) { 0 } else { sharing(nodes, names, item, value) }
    }
  }
}

fn add_votes(edit votes: Map<(Item, Text?), Int>, ballot: Overrides) {
  claim every item: Item {
    every value: Text? {
      (votes.get((item, value)) else 0)
        == ((old votes).get((item, value)) else 0)
          + if ballot.get(item) == some(value) { 1 } else { 0 }
    }
  }

  for item, value in ballot {
    invariant every other: Item {
      every own: Text? {
        is_counted = ballot.get(other) == some(own) and not _rest.has(other)
        (votes.get((other, own)) else 0)
          == ((old votes).get((other, own)) else 0) + if is_counted { 1 } else { 0 }
      }
    }

    votes.get_or_insert((copy item, copy value), 0) += 1
  }
}
