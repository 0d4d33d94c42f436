// Finds the plans that would save the most entries. Trying each plan in turn would take far too
// long, so this works out what they would do, and its tests compare that with the real thing.
import json { Json }
import ./catalog { Catalog }
import ./lifts
import ./plans
import ./quotas { Quotas, Totals }
import ./tree { Nodes }

pub data Suggestion is Json { plan: Suggested, entries_saved: Int }

pub type Suggested = lift(plans.Lift)
pub Suggested is Json { tag = :member("action") }

// Up to `count` of the plans that save something, and that no quota would refuse, best first.
pub fn best(take catalog: Catalog, limits: Quotas, count: Size) -> List<Suggestion> {
  totals = Totals { nodes: catalog.nodes.size, entries: catalog.entry_count() }

  // The sort is stable, so it leaves ties in order of name.
  var found = lifts_of(catalog, totals, limits)
  found.sort_by(suggestion => -suggestion.entries_saved)
  found.truncate(count)
  found
}

// A profile's step is the same in every lift that includes it. So this takes each step once, and
// after a profile's own, its branch is just as a lift of that profile would leave it.
fn lifts_of(take catalog: Catalog, totals: Totals, limits: Quotas) -> List<Suggestion> {
  var lifted = catalog, saved_in = zeros_for(lifted.nodes), below = zeros_for(lifted.nodes)
  var found = List<(Text, Int)>()
  for profile in tree.profiles_upward(lifted.nodes) {
    children = tree.children_of(lifted.nodes, profile).keys()
    family = children + [copy profile]
    before = entries_of(lifted.nodes, family)
    lifts.follow_children(edit lifted, profile)

    saved = before - entries_of(lifted.nodes, family) + children.sum(child => saved_in[child])
    saved_in[profile] = saved
    below[profile] = longest_from(lifted.nodes, children, below)
    after = Totals { ..totals, entries: totals.entries - saved }
    longest = quotas.entries_in_line(lifted.nodes, profile) + below[profile]
    if saved > 0 and limits.have_room(after, longest) { found.push((copy profile, saved)) }
  }

  found.sorted().map(((profile, saved)) => {
    Suggestion { plan: :lift(plans.Lift { profile }), entries_saved: saved }
  })
}

// A number for each profile and model.
type Amounts = Map<Text, Int>

fn zeros_for(nodes: Nodes) -> Amounts { Map.of(nodes.keys(), name => (copy name, 0)) }

fn entries_of(nodes: Nodes, names: [Text]) -> Int { names.sum(name => nodes[name].overrides.size) }

// The most entries on any line that begins at one of `names`, given the most that are below each.
fn longest_from(nodes: Nodes, names: [Text], below: Amounts) -> Int {
  names.map(name => nodes[name].overrides.size + below[name]).max() else 0
}
