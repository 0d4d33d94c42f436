// Sends generated requests to the server, and compares each answer with the plain catalog's.
import json
import keys { KeyChecks }
import server/scenarios { Reply }
import server/test_db
import ../main {
  admin, answer_with, counts_in, dissolve_of, extract_of, is_refused, lift_of, move_of, reorganize,
  server_keys, suggested, with_quotas,
}
import ../plain_catalog { PlainCatalog, Version, members_for }
import ../quotas { Quotas }

with scenarios
with Keys, KeyChecks = server_keys()

// A u8 picks one of the nodes that are there at the time.
type Changes = [Version?; 3]

type Action =
  | add_profile(u8, Changes)
  | add_model(u8, Changes)
  | change(u8, Changes)
  | delete_or_dissolve(u8)
  | dissolve_into(u8, u8)
  | move(u8, u8)
  | extract(u8, u8)
  | extract_any(u8, [u8?; 3])
  | lift(u8)

type Actions = List<Action> where it.size <= 10

fn pick(plain: PlainCatalog, n: u8) -> Text { plain.nodes.key_at(Int(n) % plain.nodes.size) }

fn pick_parent(plain: PlainCatalog, n: u8) -> Text? {
  profiles = plain.nodes.keys().filter(name => not plain.nodes[name].is_model)
  copy profiles.get(Int(n) % (profiles.size + 1))
}

// The plain catalog as a request would leave it, and the server's quotas.
data Expected { plain: PlainCatalog, limits: Quotas }

// If the catalog would be over a quota, the reply has to be a refusal that names one of those.
fn Expected.is_refused_by(self, reply: Reply) -> Bool {
  excesses = @plain.excesses(@limits.nodes, @limits.entries, @limits.entries_in_line)
  if excesses.is_empty() { return false }

  expect reply.status() == 409
  expect excesses.has((reply.text_at("code"), json.parse(reply.body).at("name").opt_text()))
  true
}

fn Expected.suggestions(self) -> List<(Text, Int)> {
  @plain.suggestions(
    after => after.excesses(@limits.nodes, @limits.entries, @limits.entries_in_line).is_empty()
  )
}

// This and the functions below return false if the request was rightly refused.
fn Expected.add(edit self, name: Text, is_model: Bool, parent: Text?, changes: Changes) -> Bool {
  body = "\{\"name\":\"{name}\",\"parent\":{json.encode(parent)},{members_for(changes)}}"
  @plain.add(name, is_model, parent, changes)
  @is_shown_by(admin().post(if is_model { "/models" } else { "/profiles" }, body), name)
}

fn Expected.is_shown_by(self, reply: Reply, name: Text) -> Bool {
  if @is_refused_by(reply) { return false }
  expect reply.body == @plain.view(name)
  true
}

// `plain` has already carried out the plan, and had `before` entries until then.
fn Expected.reorganize(self, before: Int, plan: Str) -> Bool {
  replies = [admin().post("/reorganizations/preview", plan), admin().post("/reorganizations", plan)]
  if replies.all(reply => @is_refused_by(reply)) { return false }

  counts = (before, @plain.entries(), before - @plain.entries())
  expect replies.all(reply => counts_in(reply) == counts)
  true
}

fn Expected.act(edit self, action: Action, new_name: Text) -> Bool {
  before = @plain.entries()
  match action {
    :add_profile(n, changes) => @add(new_name, false, pick_parent(@plain, n), changes)
    :add_model(n, changes) => @add(new_name, true, pick_parent(@plain, n), changes)
    :change(n, changes) => {
      name = pick(@plain, n)
      @plain.change(name, changes)
      @is_shown_by(admin().patch(@plain.path(name), "\{{members_for(changes)}}"), name)
    }
    :delete_or_dissolve(n) => {
      name = pick(@plain, n)
      is_model = @plain.nodes[name].is_model
      @plain.delete(name)
      if is_model {
        expect admin().delete("/models/{name}").status() == 204
        return true
      }

      @reorganize(before, dissolve_of(name))
    }
    :dissolve_into(n, to) => {
      profiles = @plain.nodes.keys().filter(name => not @plain.nodes[name].is_model)
      if profiles.is_empty() { return true }
      (name, into) = (profiles[Int(n) % profiles.size], profiles[Int(to) % profiles.size])
      if @plain.dissolve_into(name, into) { return @reorganize(before, dissolve_of(name, into)) }
      expect is_refused(reorganize(dissolve_of(name, into)), 409, "would_loop", name)
      false
    }
    :move(n, to) => {
      (name, parent) = (pick(@plain, n), pick_parent(@plain, to))
      plan = move_of(name, parent)
      if @plain.move(name, parent) { return @reorganize(before, plan) }
      expect is_refused(admin().post("/reorganizations", plan), 409, "would_loop", name)
      false
    }
    :extract(first, count) => {
      all = @plain.nodes.keys().filter(name => @plain.nodes[name].is_model)
      if all.is_empty() { return true }
      models = List.filled_by(
        all.size - Int(count) % all.size,
        at => copy all[(Int(first) + at) % all.size],
      )
      @plain.extract(new_name, models)
      @reorganize(before, extract_of(new_name, models))
    }
    :extract_any(first, others) => {
      picked = Set.of(([first] + others.filter_map(n => n)).map(n => pick(@plain, n))).keys()
      models = picked.filter(name => @plain.nodes[name].is_model)
      plan = extract_of(new_name, models, picked.filter(name => not models.has(name)))
      nested = @plain.nested(picked)
      if not nested.is_empty() {
        reply = admin().post("/reorganizations", plan)
        expect nested.any(name => is_refused(reply, 409, "nested_pick", name))
        return false
      }

      @plain.extract(new_name, picked)
      @reorganize(before, plan)
    }
    :lift(n) => {
      name = pick_parent(@plain, n) else return true
      @plain.lift(name)
      @reorganize(before, lift_of(name))
    }
  }
}

// n0 to n3 are profiles, in two branches under n0. The rest are models, spread among those.
const first_parents: List<Text?> = [
  none,
  "n0",
  "n1",
  "n0",
  none,
  "n0",
  "n1",
  "n2",
  "n2",
  "n2",
  "n3",
]

fn compare_with_plain(start_with: [Changes; 11], actions: Actions, limits: Quotas) {
  with_quotas(limits, () => {
    var expected = Expected { plain: PlainCatalog {}, limits }
    for at, changes in start_with {
      expect expected.add("n{at}", at >= 4, first_parents[at], changes)
    }

    for at, action in actions {
      var next = copy expected
      if next.act(action, "new{at}") { expected = next }

      plain = expected.plain
      for name in plain.nodes.keys() {
        expect admin().get(plain.path(name)).body == plain.view(name)
      }

      expect suggested("?limit=100") == answer_with(expected.suggestions())
      expect test_db.rows("select count(*) from entry") == [["{plain.entries()}"]]
      expect test_db.rows("select count(*) from node") == [["{plain.nodes.size}"]]
      expect test_db.rows("select nodes, entries from catalog")
        == [["{plain.nodes.size}", "{plain.entries()}"]]
    }
  })
}

test "the server agrees with a plain catalog" (start_with: [Changes; 11], actions: Actions) {
  set_time_limit(5m)
  compare_with_plain(start_with, actions, quotas.standard)
}

type Room = Size where it <= 3

test "the two agree when the catalog starts close to each quota" (
  start_with: [Changes; 11],
  actions: Actions,
  room: [Room; 3],
) {
  set_time_limit(5m)
  var plain = PlainCatalog {}
  for at, changes in start_with { plain.add("n{at}", at >= 4, first_parents[at], changes) }

  longest = plain.nodes.keys().map(name => plain.entries_in_line(name)).max() else 0
  compare_with_plain(start_with, actions, Quotas {
    nodes: plain.nodes.size + room[0],
    entries: plain.entries() + 2 * room[1],
    entries_in_line: longest + room[2] / 2,
  })
}
