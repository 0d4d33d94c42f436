// A slow, plain catalog, written from SPEC.md, to compare the server with. It calls none of the
// server's code, and keeps what each node ends up with, where the server keeps overrides.
import json

// There are few items and values, so that nodes often agree.
pub type Version = absent | one | two
pub type Versions = [Version; 3]
const items: [(Str, Str)] = [("programs", "a"), ("programs", "b"), ("settings", "a")]

pub data PlainNode { is_model: Bool, parent: Text?, final: Versions }
pub data PlainCatalog { nodes: Map<Text, PlainNode> = Map() }

fn PlainCatalog.final_at(self, place: Text?) -> Versions {
  if place is some(name) { @nodes[name].final } else { [:absent; 3] }
}

// Nearest first.
fn PlainCatalog.ancestors(self, name: Text) -> List<Text> {
  parent = @nodes[name].parent else return []
  [copy parent] + @ancestors(parent)
}

fn PlainCatalog.overrides(self, name: Text) -> List<Version?> {
  (own, inherited) = (@final_at(name), @final_at(@nodes[name].parent))
  List.filled_by(3, item => if own[item] != inherited[item] { some(own[item]) } else { none })
}

pub fn PlainCatalog.entries(self) -> Int {
  @nodes.keys().sum(name => @overrides(name).count(own => own is not none))
}

pub fn PlainCatalog.add(edit self, name: Text, is_model: Bool, parent: Text?, changes: [Version?]) {
  @nodes[name] = PlainNode { is_model, parent, final: @final_at(parent) }
  @change(name, changes)
}

pub fn PlainCatalog.change(edit self, name: Text, changes: [Version?]) {
  for item, change in changes {
    if change is some(version) { @choose(name, item, version) }
  }
}

// A child that agreed with its parent had no override, so it follows.
fn PlainCatalog.choose(edit self, name: Text, item: Int, version: Version) {
  was = @nodes[name].final[item]
  @nodes[name].final[item] = version
  for child in @nodes.keys() {
    if @nodes[child].parent == name and @nodes[child].final[item] == was {
      @choose(child, item, version)
    }
  }
}

// Returns false if that would make a loop.
pub fn PlainCatalog.move(edit self, name: Text, parent: Text?) -> Bool {
  if parent is some(above) and (above == name or @ancestors(above).has(name)) { return false }
  @nodes[name].parent = parent
  true
}

pub fn PlainCatalog.delete(edit self, name: Text) {
  gone = @nodes.swap_remove(name) else panic("it's there")
  for child in @nodes.keys() {
    if @nodes[child].parent == name { @nodes[child].parent = gone.parent }
  }
}

// Returns false if `into` wouldn't be there to take the children, or would come to be below itself.
pub fn PlainCatalog.dissolve_into(edit self, name: Text, into: Text) -> Bool {
  children = @children(name)
  if into == name or children.has(into) or @ancestors(into).any(above => children.has(above)) {
    return false
  }

  for child in children { @nodes[child].parent = into }
  @nodes.swap_remove(name)
  true
}

// Those of `picked` that are below another.
pub fn PlainCatalog.nested(self, picked: [Text]) -> List<Text> {
  picked.filter(name => @ancestors(name).any(above => picked.has(above)))
}

pub fn PlainCatalog.extract(edit self, name: Text, picked: [Text]) {
  common = @ancestors(picked[0]).filter(above => picked.all(one => @ancestors(one).has(above)))
  parent = copy common.first()
  @nodes[name] = PlainNode { is_model: false, parent, final: @final_at(parent) }
  for one in picked { @nodes[one].parent = name }
  @take_majority(name)
}

fn PlainCatalog.children(self, parent: Text?) -> List<Text> {
  @nodes.keys().filter(name => @nodes[name].parent == parent)
}

fn PlainCatalog.take_majority(edit self, name: Text) {
  children = @children(name)
  for item in 0..3 {
    for version in Version.all {
      sharing = children.count(child => @nodes[child].final[item] == version)
      if sharing > children.size - sharing { @nodes[name].final[item] = version }
    }
  }
}

pub fn PlainCatalog.lift(edit self, name: Text) {
  children = @children(name)
  for child in children { @lift(child) }
  if children.size >= 2 { @take_majority(name) }
}

// ## Quotas

// The entries of a node and of all that's above it.
pub fn PlainCatalog.entries_in_line(self, name: Text) -> Int {
  ([copy name] + @ancestors(name)).sum(each => @overrides(each).count(own => own is not none))
}

// The code and the name of each refusal that a catalog this large would deserve.
pub fn PlainCatalog.excesses(self, nodes: Int, entries: Int, in_line: Int) -> List<(Text, Text?)> {
  var found = List<(Text, Text?)>()
  if @nodes.size > nodes { found.push(("too_many_names", none)) }
  if @entries() > entries { found.push(("too_many_entries", none)) }
  for name in @nodes.keys() {
    if @entries_in_line(name) > in_line { found.push(("too_many_inherited", name)) }
  }

  found
}

// ## Suggestions

// Tries each lift and each group. Returns the plans as JSON, with what each saves, best first.
pub fn PlainCatalog.suggestions(self, fits: fn(PlainCatalog) -> Bool) -> List<(Text, Int)> {
  var tried = List<(Text, PlainCatalog)>()
  for name in @nodes.keys().sorted() {
    if @nodes[name].is_model { continue }
    var after = copy self
    after.lift(name)
    tried.push((json.object().text("action", "lift").text("profile", name).finish(), after))
  }

  for members in @groups().keys().sorted() {
    var after = copy self
    after.extract("a free name", members)
    plan = json.object()
      .text("action", "extract")
      .put("models", members.filter(name => @nodes[name].is_model))
      .put("profiles", members.filter(name => not @nodes[name].is_model))
    tried.push((plan.finish(), after))
  }

  tried
    .filter(((_, after)) => after.entries() < @entries() and fits(after))
    .map(((plan, after)) => (copy plan, @entries() - after.entries()))
    .sorted_by(((_, saved)) => -saved)
}

fn PlainCatalog.groups(self) -> Set<List<Text>> {
  var found = Set<List<Text>>()
  for _, node in @nodes {
    for item in 0..3 {
      for version in Version.all {
        members = @children(node.parent).filter(child => @overrides(child)[item] == version)
        if members.size >= 2 { found.add(members.sorted()) }
      }
    }
  }

  found
}

// ## As JSON

pub fn PlainCatalog.path(self, name: Text) -> Text {
  if @nodes[name].is_model { "/models/{name}" } else { "/profiles/{name}" }
}

pub fn PlainCatalog.view(self, name: Text) -> Text {
  node = @nodes[name]
  final = node.final.map(version => if version is :absent { none } else { some(version) })
  "\{\"name\":\"{name}\",\"parent\":{json.encode(node.parent)},"
    + "\"overrides\":\{{members_for(@overrides(name))}},\"final\":\{{members_for(final)}}}"
}

// The members "programs" and "settings", with each item that isn't none.
pub fn members_for(versions: [Version?]) -> Text {
  ["programs", "settings"]
    .map(section => {
      var members = List<Text>()
      for at, (its_section, item) in items {
        if its_section == section and versions[at] is some(version) {
          members.push(
            "\"{item}\":" + if version is :absent { "null" } else { json.quote(version.name) }
          )
        }
      }

      "\"{section}\":\{{members.join(",")}}"
    })
    .join(",")
}
