// Finds the plans that would save the most entries. Trying each plan in turn would take far too
// long, so this works out what they would do, and its tests compare that with the real thing.
import json { Json }
import ./catalog { Catalog }
import ./groups
import ./lifts
import ./plans
import ./quotas { Quotas, Totals }
import ./tree { Nodes, is_kind }

pub data Suggestion is Json { plan: Suggested, entries_saved: Int }

pub type Suggested = lift(plans.Lift) | extract(Picks)
pub Suggested is Json { tag = :member("action") }

// An extract that the engineer has yet to name.
pub data Picks { models: List<Text>, profiles: List<Text> }

// Up to `count` of the plans that save something, and that no quota would refuse, best first.
pub fn best(take catalog: Catalog, limits: Quotas, count: Size) -> List<Suggestion> {
  totals = Totals { nodes: catalog.nodes.size, entries: catalog.entry_count() }

  // The sort is stable, so it leaves ties with the lifts first, and each kind in order of name.
  extracts = extracts_of(catalog.nodes, totals, limits)
  var found = lifts_of(catalog, totals, limits) + extracts
  found.sort_by(suggestion => -suggestion.entries_saved)
  found.truncate(count)
  found
}

// A profile's step is the same in every lift that includes it. So this takes each step once, and
// after a profile's own, its branch is just as a lift of that profile would leave it.
fn lifts_of(take catalog: Catalog, totals: Totals, limits: Quotas) -> List<Suggestion> {
  var lifted = catalog, saved_in = zeros_for(lifted.nodes), below = zeros_for(lifted.nodes)
  var found = List<(Text, Int)>()
  for profile in tree.profiles_upward(lifted.nodes, none) {
    children = tree.children_of(lifted.nodes, profile).keys()
    family = children + [copy profile]
    before = entries_of(lifted.nodes, family)
    lifts.follow_children(edit lifted, profile)

    saved = before - entries_of(lifted.nodes, family) + children.sum(child => saved_in[child])
    saved_in[profile] = saved
    below[profile] = longest_from(lifted.nodes, children, below)
    after = Totals { ..totals, entries: totals.entries - saved }
    longest = quotas.entries_in_line(lifted.nodes, profile) + below[profile]
    if saved > 0 and limits.have_room(after, longest) { found.push((copy profile, saved)) }
  }

  found.sorted().map(((profile, saved)) => {
    Suggestion { plan: :lift(plans.Lift { profile }), entries_saved: saved }
  })
}

fn extracts_of(nodes: Nodes, totals: Totals, limits: Quotas) -> List<Suggestion> {
  proved require tree.is_ordered(nodes)

  var below = zeros_for(nodes)
  for profile in tree.profiles_upward(nodes, none) {
    below[profile] = longest_from(nodes, tree.children_of(nodes, profile).keys(), below)
  }

  var found = List<(List<Text>, Int)>()
  for parent, siblings in nodes.keys().sorted().group_by(name => copy nodes[name].parent) {
    above = if parent is some(profile) { quotas.entries_in_line(nodes, profile) } else { 0 }
    groups.each_group(siblings.map(name => copy nodes[name].overrides), group => {
      members = group.members.map(at => copy siblings[at])
      saved = entries_of(nodes, members) - group.shared - group.kept.sum()
      after = Totals { nodes: totals.nodes + 1, entries: totals.entries - saved }
      var longest = 0
      for at, name in members { longest = max(longest, group.kept[at] + below[name]) }
      if saved > 0 and limits.have_room(after, above + group.shared + longest) {
        found.push((members, saved))
      }
    })
  }

  found.sort()
  found.map(((members, saved)) => {
    picks = Picks {
      models: members.filter(name => is_kind(nodes, name, :model)),
      profiles: members.filter(name => is_kind(nodes, name, :profile)),
    }

    Suggestion { plan: :extract(picks), entries_saved: saved }
  })
}

// A number for each profile and model.
type Amounts = Map<Text, Int>

fn zeros_for(nodes: Nodes) -> Amounts { Map.of(nodes.keys(), name => (copy name, 0)) }

fn entries_of(nodes: Nodes, names: [Text]) -> Int { names.sum(name => nodes[name].overrides.size) }

// The most entries on any line that begins at one of `names`, given the most that are below each.
fn longest_from(nodes: Nodes, names: [Text], below: Amounts) -> Int {
  names.map(name => nodes[name].overrides.size + below[name]).max() else 0
}
