// Finds the plans that would save the most entries. Trying each plan in turn would take far too
// long, so this works out what they would do, and its tests compare that with the real thing.
import json { Json }
import ./catalog { Catalog }
import ./groups
import ./lifts
import ./plans
import ./quotas { Quotas, Totals }
import ./tree { NodeMap, is_kind }

pub data Suggestion is Json { plan: Suggested, entries_saved: Int }

pub type Suggested = lift(plans.Lift) | extract(Picks)
pub Suggested is Json { tag = :member("action") }

// An extract that the engineer has yet to name.
pub data Picks { models: List<Text>, profiles: List<Text> }

// Up to `count` of the plans that save something, and that no quota would refuse, best first.
pub fn best(take catalog: Catalog, limits: Quotas, count: Size) -> List<Suggestion> {
  totals = Totals.of(catalog)
  extracts = forecast_extracts(catalog.nodes)
  var forecasts = forecast_lifts(catalog)
  forecasts.append(extracts)

  forecasts.retain(forecast => forecast.entries_saved > 0 and forecast.fits(totals, limits))
  forecasts.sort_with((one, other) => one.comes_before(other))
  forecasts.first_items(count).map(forecast => forecast.suggestion())
}

// ## Judging a plan

// An extract's members are in order of name.
type Candidate = lift(profile: Text) | extract(members: List<Member>)
data Member { name: Text, is_model: Bool }
Member is Ordered

// What a plan would do to the catalog's size.
data Forecast {
  plan: Candidate,
  nodes_added: Int,
  entries_saved: Int,
  longest_line: Int,  // The most `quotas.entries_in_line` of anything that the plan reaches.
}

fn Forecast.fits(self, before: Totals, limits: Quotas) -> Bool {
  after = Totals { nodes: before.nodes + @nodes_added, entries: before.entries - @entries_saved }
  limits.have_room(after, @longest_line)
}

// The larger saving comes first. In a tie lifts come first, and each kind is in order of name.
fn Forecast.comes_before(self, other: Forecast) -> Bool {
  if @entries_saved != other.entries_saved { return @entries_saved > other.entries_saved }
  match @plan {
    :lift(profile) => if other.plan is :lift(rival) { profile < rival } else { true }
    :extract(members) => other.plan is :extract(rivals) and members < rivals
  }
}

fn Forecast.suggestion(self) -> Suggestion {
  plan: Suggested = match @plan {
    :lift(profile) => :lift(plans.Lift { profile })
    :extract(members) => :extract(Picks {
      models: members.filter(member => member.is_model).map(member => copy member.name),
      profiles: members.filter(member => not member.is_model).map(member => copy member.name),
    })
  }

  Suggestion { plan, entries_saved: @entries_saved }
}

// ## Lifts

// A profile's step is the same in every lift that includes it. So this takes each step once, and
// after a profile's own, its branch is just as a lift of that profile would leave it.
fn forecast_lifts(take catalog: Catalog) -> List<Forecast> {
  var lifted = catalog, forecasts = List<Forecast>()
  var saved_in_branch = zeros_for(lifted.nodes), longest_line_below = zeros_for(lifted.nodes)
  for profile in tree.profiles_upward(lifted.nodes, none) {
    children = tree.children_of(lifted.nodes, profile).keys()
    saved_by_step = take_lift_step(edit lifted, profile, children)
    saved_in_branch[profile] = saved_by_step + children.sum(child => saved_in_branch[child])
    longest_line_below[profile] = longest_line_from(lifted.nodes, children, longest_line_below)
    forecasts.push(Forecast {
      plan: :lift(copy profile),
      nodes_added: 0,
      entries_saved: saved_in_branch[profile],
      longest_line: quotas.entries_in_line(lifted.nodes, profile) + longest_line_below[profile],
    })
  }

  forecasts
}

// Returns the number of entries that the step has saved.
fn take_lift_step(edit catalog: Catalog, profile: Text, children: [Text]) -> Int {
  proved require catalog.nodes.has(profile)
  claim tree.keeps_places((old catalog).nodes, catalog.nodes)

  before = entries_in_family(catalog.nodes, profile, children)
  lifts.follow_children(edit catalog, profile)
  before - entries_in_family(catalog.nodes, profile, children)
}

// ## Extracts

fn forecast_extracts(nodes: NodeMap) -> List<Forecast> {
  proved require tree.is_ordered(nodes)

  longest_line_below = longest_lines_below(nodes)
  var forecasts = List<Forecast>()
  for parent, siblings in nodes.keys().sorted().group_by(name => copy nodes[name].parent) {
    entries_above = if parent is some(profile) { quotas.entries_in_line(nodes, profile) } else { 0 }
    groups.each_group(siblings.map(name => copy nodes[name].overrides), group => {
      forecasts.push(forecast_extract(nodes, siblings, group, entries_above, longest_line_below))
    })
  }

  forecasts
}

// `entries_above` are those of all the profiles above `siblings`.
fn forecast_extract(
  nodes: NodeMap,
  siblings: [Text],
  group: groups.Group,
  entries_above: Int,
  longest_line_below: EntryCounts,
) -> Forecast {
  var members = List<Member>(), entries_before = 0, longest_from_member = 0
  for at, position in group.members {
    name = siblings[position]
    node = nodes[name]
    members.push(Member { name, is_model: node.kind is :model })
    entries_before += node.overrides.size
    longest_from_member = max(longest_from_member, group.kept[at] + longest_line_below[name])
  }

  Forecast {
    plan: :extract(members),
    nodes_added: 1,
    entries_saved: entries_before - group.shared - group.kept.sum(),
    longest_line: entries_above + group.shared + longest_from_member,
  }
}

// ## Counting entries

// A number of entries for each profile and model, by its name.
type EntryCounts = Map<Text, Int>

fn zeros_for(nodes: NodeMap) -> EntryCounts { Map.of(nodes.keys(), name => (copy name, 0)) }

fn entries_in_family(nodes: NodeMap, profile: Text, children: [Text]) -> Int {
  nodes[profile].overrides.size + children.sum(child => nodes[child].overrides.size)
}

// For each node, the most entries on any line that goes down from it, not counting its own.
fn longest_lines_below(nodes: NodeMap) -> EntryCounts {
  proved require tree.is_ordered(nodes)

  var longest = zeros_for(nodes)
  for profile in tree.profiles_upward(nodes, none) {
    longest[profile] = longest_line_from(nodes, tree.children_of(nodes, profile).keys(), longest)
  }

  longest
}

// The most entries on any line that goes down from one of `names`, counting that one's own.
fn longest_line_from(nodes: NodeMap, names: [Text], longest_line_below: EntryCounts) -> Int {
  names.map(name => nodes[name].overrides.size + longest_line_below[name]).max() else 0
}
