// Finds the groups of siblings that share an override, and what an extract would do to each.
import ./choices { Item, Overrides }

// `members` are positions among the siblings, in order. Once they're extracted, their new parent
// has `shared` entries, and each of them has as many as `kept` says.
pub data Group { members: List<Size>, shared: Size, kept: List<Int> }

// Calls `visit` once for each set of two or more siblings that are all those with some override.
pub fn each_group(siblings: [Overrides], visit: fn(Group)) {
  var election = Election(siblings)
  var holders = List.filled(election.votes.size, List<Size>())
  for sibling, ballot in election.ballots {
    for vote in ballot { holders[vote.choice].push(sibling) }
  }

  for members in Set.of(holders.filter(members => members.size >= 2)) {
    visit(election.hold(members))
  }
}

// An override, with a number for its item, and another for that item and its value together. A full
// catalog's groups can have over a billion votes among them, which is too many to look up by name.
data Vote { item: u32, choice: u32 }

// Between elections, no choice has any votes and no item has a winner.
type Election {
  ballots: List<List<Vote>>,  // For each sibling.
  votes: List<u32>,           // For each choice.
  winners: List<u32>,         // For each item.
}

// With an optional in its place, the inner loop has a branch that can't be predicted.
const no_winner = u32.max_value()

fn Election.new(siblings: [Overrides]) -> Election {
  var items = Map<Item, ()>(), numbers = Map<(u32, Text?), ()>()
  ballots = siblings.map(overrides => overrides.map((item, value) => {
    number = u32(items.position_or_insert(item, ()))
    Vote { item: number, choice: u32(numbers.position_or_insert((number, copy value), ())) }
  }))

  Election {
    ballots,
    votes: List.filled(numbers.size, u32(0)),
    winners: List.filled(items.size, no_winner),
  }
}

// The new parent goes under the members' old one, so it takes just the overrides that most have.
fn Election.hold(edit self, members: [Size]) -> Group {
  majority = members.size / 2 + 1
  var won = List<Vote>()
  for member in members {
    for vote in @ballots[member] {
      @votes[vote.choice] += 1
      if @votes[vote.choice] == majority { won.push(vote) }
    }
  }

  for vote in won { @winners[vote.item] = vote.choice }

  // A member needs an override for each item that was won, unless it voted for the winner. It also
  // keeps those that it has for other items.
  var kept = List<Int>()
  for member in members {
    var size = won.size
    for vote in @ballots[member] {
      @votes[vote.choice] = 0
      winner = @winners[vote.item]
      size += Int(winner == no_winner) - Int(winner == vote.choice)
    }

    kept.push(size)
  }

  for vote in won { @winners[vote.item] = no_winner }
  Group { members, shared: won.size, kept }
}
