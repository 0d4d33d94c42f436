// Finds the choices that most of some models share.
import ./catalog { Catalog }
import ./choices { Item, Overrides }
import ./tree { Nodes, choice }

// How many of `models` end up with `value` for `item`. A value of none counts those that lack it.
pub spec fn sharing(nodes: Nodes, models: [Text], item: Item, value: Text?) -> Int {
  models.count(model => choice(nodes, model, item) == value)
}

pub spec fn is_majority(nodes: Nodes, models: [Text], item: Item, value: Text?) -> Bool {
  2 * sharing(nodes, models, item, value) > models.size
}

proof fn has_one_majority(nodes: Nodes, models: [Text], item: Item, one: Text?, other: Text?) {
  about is_majority(nodes, models, item, one), is_majority(nodes, models, item, other)
  claim one == other
    or sharing(nodes, models, item, one) + sharing(nodes, models, item, other) <= models.size
}

// The overrides that a profile under `parent` needs, to have each choice that more than half of
// `models` share.
pub fn overrides_for(catalog: Catalog, models: [Text], parent: Text?) -> Overrides {
  claim every item, value in result { is_majority(catalog.nodes, models, item, value) }
  claim every item: Item {
    every value: Text? {
      if is_majority(catalog.nodes, models, item, value)
          and value != choice(catalog.nodes, parent, item) {
        result.get(item) == some(value)
      }
    }
  }

  votes = count_votes(catalog, models, parent)
  var shared = Overrides()
  for (item, value), count in votes {
    invariant every other, own in shared { is_majority(catalog.nodes, models, other, own) }
    invariant every vote, total in votes {
      _rest.has(vote) or 2 * total <= models.size or shared.has(vote.0)
    }

    if 2 * count > models.size { shared[item] = value }
  }

  shared
}

// Each model votes for the overrides that it would need under `parent`.
fn count_votes(catalog: Catalog, models: [Text], parent: Text?) -> Map<(Item, Text?), Int> {
  claim is_tally(result, catalog.nodes, models, parent)

  inherited = catalog.choices_at(parent)
  var votes = Map<(Item, Text?), Int>()
  for at, model in models {
    invariant is_tally(votes, catalog.nodes, models[..at], parent)

    add_votes(edit votes, choices.difference(inherited, catalog.choices_at(model)))
  }

  votes
}

spec fn is_tally(
  votes: Map<(Item, Text?), Int>,
  nodes: Nodes,
  models: [Text],
  parent: Text?,
) -> Bool {
  every item: Item {
    every value: Text? {
      (votes.get((item, value)) else 0)
        == if value == choice(nodes, parent, item) {
          0
        } else {
          sharing(nodes, models, item, value)
        }
    }
  }
}

fn add_votes(edit votes: Map<(Item, Text?), Int>, ballot: Overrides) {
  claim every item: Item {
    every value: Text? {
      (votes.get((item, value)) else 0)
        == ((old votes).get((item, value)) else 0)
          + if ballot.get(item) == some(value) { 1 } else { 0 }
    }
  }

  for item, value in ballot {
    invariant every other: Item {
      every own: Text? {
        is_counted = ballot.get(other) == some(own) and not _rest.has(other)
        (votes.get((other, own)) else 0)
          == ((old votes).get((other, own)) else 0) + if is_counted { 1 } else { 0 }
      }
    }

    votes.get_or_insert((copy item, copy value), 0) += 1
  }
}
