// The routes for profiles and models.
import json { Json }
import sql { Row }
import server/db { Page, Tx }
import server/http { Created }
import server/owned
import server/row_ids { Id }
import server/verbs { Verbs }
import ./access { Caller, Engineer, Reader }
import ./catalog { Catalog }
import ./choices { Item }
import ./scopes { Scope }
import ./storage
import ./tree { Kind }
import ./wire { Listing, Name, NewName, Values }

pub fn add_routes(edit router: http.Router<Caller>) {
  router.read("GET /profiles", list_profiles)
  router.query("GET /profiles/:name", show_profile)
  router.change("POST /profiles", add_profile)
  router.change("PATCH /profiles/:name", change_profile)

  router.read("GET /models", list_models)
  router.query("GET /models/:name", show_model)
  router.change("POST /models", add_model)
  router.change("PATCH /models/:name", change_model)
  router.change("DELETE /models/:name", remove_model)
}

// ## Listing

type Paging = owned.Wanted<500>

// An empty `parent` is refused, since it would otherwise list everything.
data Filter { parent: Name? = none }
Filter is http.Query { null_is_none = false }

data Listed is Row { name: Text, parent: Text? }
Listed is Json { writes_null = true }

fn list_profiles(_: Reader, filter: Filter, paging: Paging) -> Page<Listed> {
  list(:profile, filter, paging)
}

fn list_models(_: Reader, filter: Filter, paging: Paging) -> Page<Listed> {
  list(:model, filter, paging)
}

fn list(kind: Kind, filter: Filter, paging: Paging) -> Page<Listed> {
  var rows = storage.nodes().where("kind = {kind}")
  if filter.parent is some(parent) { rows = rows.where("parent = {parent}") }
  db.page<Listed>(rows, "name", paging.page())
}

// ## Showing

data View { name: Id<storage.Nodes>, parent: Text?, overrides: Listing, final: Listing }
View is Json { writes_null = true }

View is row_ids.Searchable {
  skip parent
  skip overrides
  skip final
}

fn show_profile(_: Reader, edit tx: Tx, name: Name) -> View { show(edit tx, :profile, name) }
fn show_model(_: Reader, edit tx: Tx, name: Name) -> View { show(edit tx, :model, name) }

fn show(edit tx: Tx, kind: Kind, name: Text) -> View {
  storage.look(edit tx, Scope { names: [name] }, catalog => {
    catalog.check_has(kind, name)
    view_of(catalog, name)
  })
}

fn view_of(catalog: Catalog, name: Text) -> View {
  claim result.parent == catalog.nodes[name].parent
  claim every item: Item {
    result.overrides.get(item) == catalog.nodes[name].overrides.get(item)
  }

  claim every item: Item {
    ships = tree.choice(catalog.nodes, name, item)
    result.final.get(item) == if ships is none { none } else { some(ships) }
  }

  node = catalog.nodes[name]
  final = Listing.of_choices(catalog.choices_at(name))
  View {
    name: Id<storage.Nodes>(name),
    parent: node.parent,
    overrides: Listing.of(node.overrides),
    final,
  }
}

// ## Adding

data NewNode is Json {
  name: NewName,
  parent: Name? = none,
  programs: Values = Map(),
  settings: Values = Map(),
}

fn add_profile(engineer: Engineer, edit tx: Tx, new: NewNode) -> Created<View> {
  add(engineer, edit tx, :profile, new)
}

fn add_model(engineer: Engineer, edit tx: Tx, new: NewNode) -> Created<View> {
  add(engineer, edit tx, :model, new)
}

fn add(engineer: Engineer, edit tx: Tx, kind: Kind, new: NewNode) -> Created<View> {
  overrides = Listing { programs: new.programs, settings: new.settings }.overrides()
  outcome = storage.update(edit tx, engineer, :add(kind, new.name, new.parent, overrides))
  Created(view_of(outcome.after.catalog, new.name))
}

// ## Changing
// A request says what some items should end up as, and not which overrides to keep. So it means the
// same if someone has reorganized the profiles since its sender last looked.

fn change_profile(engineer: Engineer, edit tx: Tx, name: Name, changes: Listing) -> View {
  change(engineer, edit tx, :profile, name, changes)
}

fn change_model(engineer: Engineer, edit tx: Tx, name: Name, changes: Listing) -> View {
  change(engineer, edit tx, :model, name, changes)
}

fn change(engineer: Engineer, edit tx: Tx, kind: Kind, name: Text, changes: Listing) -> View {
  outcome = storage.update(edit tx, engineer, :change_choices(kind, name, changes.overrides()))
  view_of(outcome.after.catalog, name)
}

fn remove_model(engineer: Engineer, edit tx: Tx, name: Name) {
  _ = storage.update(edit tx, engineer, :remove_model(name))
}
