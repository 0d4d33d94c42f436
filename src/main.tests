// These tests run the real server beside an empty database, on a simulated network and clock.
import json
import keys { FakeKeys }
import sql
import tasks
import server/db { Schema }
import server/scenarios { Call, Reply, TestClient, as_user, wait }
import server/test_db
import ./examples { overrides_of }
import ./plain_catalog { PlainCatalog, Version, members_for }

with scenarios

with Keys, KeyChecks = server_keys()

// ## Starting the server

const admin_token: Str = "the admin's token for tests"

// The test database accepts any client, so its password is empty.
pub fn server_keys() -> FakeKeys {
  FakeKeys.with_keys([("DATABASE_URL", "".bytes), ("ADMIN_TOKEN", admin_token.bytes)])
}

pub fn with_server(scene: fn()) { test_db.run(main, database.Migrations.steps, scene) }

pub fn with_quotas(limits: Quotas, scene: fn()) {
  test_db.run(() => {
    serve(limits)
    0
  }, database.Migrations.steps, scene)
}

// The tables as one build or another left them.
pub type Tables =
  | before_rules       // The database didn't yet refuse loops, or count its own rows.
  | before_sender_ids  // Reports had no `made_by_id`, and account 1 could have a token.
  | current

// Puts `rows` in those tables, and then starts the server, which runs the remaining migrations.
pub fn with_rows(tables: Tables, rows: [Sql], scene: fn()) {
  steps_run = match tables {
    :before_rules => 8        // The last is keep_totals_in_catalog.
    :before_sender_ids => 14  // The last is report_has_true_total.
    :current => database.Migrations.steps.size
  }

  test_db.run(main, database.Migrations.steps[..steps_run], inserts: rows, scene)
}

// ## Callers

pub fn with_token(name: Str, token: Str) -> TestClient {
  as_user(name).with_header("authorization", "Bearer {token}")
}

pub fn admin() -> TestClient { with_token("admin", admin_token) }

pub fn add_account(name: Str, role: Role) -> TestClient {
  body = json.object().text("name", name).text("role", role.name).finish()
  id = admin().post("/accounts", body).int_at("id")
  with_token(name, admin().post("/accounts/{id}/token", "").text_at("token"))
}

// ## Catalogs to start with

// base has office, which has the models desk and tower. solo is a model with no parent.
fn add_sample(engineer: TestClient) {
  for (path, body) in [
    ("/profiles", `{"name":"base","programs":{"browser":"1","game":"1"},"settings":{"lang":"en"}}`),
    ("/profiles", `{"name":"office","parent":"base","programs":{"game":null,"mail":"1"}}`),
    ("/models", `{"name":"desk","parent":"office","programs":{"browser":"2","mail":"1"}}`),
    ("/models", `{"name":"tower","parent":"office","settings":{"lang":"de","mail":"off"}}`),
    ("/models", `{"name":"solo","programs":{"browser":"2"}}`),
  ] {
    expect engineer.post(path, body).status() == 201
  }
}

// Gives the scene an engineer, and a catalog that holds the sample.
pub fn with_sample(scene: fn(TestClient)) {
  with_server(() => {
    ann = add_account("ann", :engineer)
    add_sample(ann)
    scene(ann)
  })
}

// Adds the node that a line such as "model a under base: mail=5 game=-" describes.
pub fn add_node(line: Str) {
  (head, own) = line.cut(':')
  words = head.words().list()
  programs =
    Map.of_pairs(overrides_of(own else "").map((item, value) => (copy item.name, copy value)))
  body = json.object().text("name", words[1]).put("parent", words.get(3)).put("programs", programs)
  expect admin().post("/{words[0]}s", body.finish()).status() == 201
}

pub fn with_catalog(lines: [Str], scene: fn()) {
  with_server(() => {
    for line in lines { add_node(line) }
    scene()
  })
}

pub const families: List<Str> = [
  "profile air: mail=4 game=1",
  "profile pro: mail=4 cad=2",
  "model solo: mail=3 game=1",
  "model a1 under air",
  "model p1 under pro",
]

pub const mostly_updated: List<Str> = [
  "profile base: mail=4 game=1",
  "model a under base: mail=5 game=-",
  "model b under base: mail=5 game=-",
  "model c under base: mail=5",
  "model d under base",
]

pub const two_levels: List<Str> = [
  "profile root: game=1 mail=4",
  "model r under root",
  "profile x under root",
  "model x1 under x: game=- mail=5",
  "model x2 under x: game=- mail=5",
  "profile y under root",
  "model y1 under y: game=- mail=5",
  "model y2 under y: game=- mail=5",
]

pub const only_child: List<Str> = ["profile p: mail=4", "model m under p: mail=5"]

pub const near_twins: List<Str> = [
  "profile old: mail=4 game=1",
  "profile new: mail=5 game=1",
  "model a under old: mail=5",
  "model b under old",
  "model c under new",
]

// What's stored once `near_twins` has had old dissolved into new.
pub const merged_twins: List<Text> = [
  "model a under new",
  "model b under new: mail=4",
  "model c under new",
  "profile new: game=1 mail=5",
]

// ## Plans

pub fn lift_of(profile: Str) -> Text {
  json.object().text("action", "lift").text("profile", profile).finish()
}

pub fn dissolve_of(profile: Str, into: Str) -> Text {
  json.object().text("action", "dissolve").text("profile", profile).text("into", into).finish()
}

pub fn reorganize(plan: Str) -> Reply { admin().post("/reorganizations", plan) }

// ## Reading replies

pub fn is_refused(reply: Reply, status: Int, code: Str, name: Str) -> Bool {
  reply.status() == status and reply.text_at("code") == code and reply.text_at("name") == name
}

pub fn is_bad_field(reply: Reply, field: Str) -> Bool {
  reply.status() == 400 and reply.text_at("field") == field
}

pub fn counts_in(report: Reply) -> (Int, Int, Int) {
  (report.int_at("entries_before"), report.int_at("entries_after"), report.int_at("entries_saved"))
}

// ## Reading the server's state

// The final choices of each of the sample's models.
pub fn what_ships(client: TestClient) -> List<Text> {
  ["desk", "solo", "tower"].map(model => client.get("/models/{model}").json_at("final"))
}

// The stored catalog as lines for `add_node`, with its nodes and their items in order of name.
pub fn stored_lines() -> List<Text> {
  test_db.rows("""
    select kind || ' ' || name || coalesce(' under ' || parent, '') || coalesce(': ' || (
      select string_agg(item || '=' || coalesce(value, '-'), ' ' order by item)
      from entry where entry.node = node.name), '')
    from node order by name
    """)
    .map(row => copy row[0] else panic("no part of it is null"))
}

pub fn history_size(client: TestClient) -> Int {
  client.get("/reorganizations").int_at("items.size")
}

pub fn suggested(query: Str = "") -> Text { admin().get("/suggestions{query}").body }

// What `suggested` returns if it lists just these plans, with these savings.
pub fn answer_with(plans: [(Text, Int)]) -> Text {
  items = plans.map(((plan, saved)) => "\{\"plan\":{plan},\"entries_saved\":{saved}}")
  "\{\"items\":[{items.join(",")}],\"complete\":true}"
}

// ## Locks and waits

// Holds the rows that `lock` reads, in a transaction of its own.
pub fn hold(lock: sql.Statement<Int>, time: Duration) {
  with db.Pool = db.new_pool(), db.Db = test_db.of_scene() {
    db.transaction_no_retry(tx => {
      _ = tx.one<Int>(lock)
      _ = tasks.sleep(time)
    })
  }
}

pub fn status_after(delay: Duration, call: Call) -> Int {
  _ = tasks.sleep(delay)
  call.send().status()
}

pub fn wait_until_idle_transactions_end() { wait(idle_transaction_timeout) }

// ## Suggestions

fn extract_of(models: [Text], profiles: [Text] = []) -> Text {
  json.object().text("action", "extract").put("models", models).put("profiles", profiles).finish()
}

test "the largest saving is suggested first, and nothing once the catalog is tidy" {
  with_catalog(two_levels, () => {
    all: List<(Text, Int)> = [
      (lift_of("root"), 7),
      (lift_of("x"), 2),
      (lift_of("y"), 2),
      (extract_of(["x1", "x2"]), 2),
      (extract_of(["y1", "y2"]), 2),
    ]
    expect suggested() == answer_with(all)
    expect suggested("?limit=2") == answer_with(all[..2])
    expect reorganize(lift_of("root")).status() == 201
    expect suggested() == answer_with([])
  })
}

test "a plan that saves nothing isn't suggested" {
  with_catalog(only_child, () => expect suggested() == `{"items":[],"complete":true}`)
}

test "an approver can ask for 1 to 100 suggestions, which changes nothing" {
  with_catalog(families, () => {
    (before, bo) = (stored_lines(), add_account("bo", :approver))
    for limit in ["1", "100"] { expect bo.get("/suggestions?limit={limit}").status() == 200 }
    for limit in ["0", "101", "-1", "1.5", "ten", ""] {
      expect bo.get("/suggestions?limit={limit}").status() == 400
    }

    expect stored_lines() == before
  })
}

test "a group may have both models and profiles" {
  with_catalog(families, () => {
    expect suggested()
      == answer_with([(extract_of([], ["air", "pro"]), 1), (extract_of(["solo"], ["air"]), 1)])
  })
}

test "the same members are suggested once, and no extract is once the names are used up" {
  with_catalog(
    [
      "model air: mail=4 game=1 chat=2",
      "model go: mail=4 game=1 chat=2",
      "model pro: mail=4 chat=2",
    ],
    () => {
      both = answer_with([(extract_of(["air", "go", "pro"]), 4), (extract_of(["air", "go"]), 3)])
      expect suggested() == both
      with db.Pool = db.new_pool(), db.Db = test_db.of_scene() {
        db.transaction(tx => {
          tx.execute("insert into node select 'm' || n, 'model' from generate_series(1, 1996) n")
        })
      }

      expect suggested() == both
      add_node("model last")
      expect suggested() == answer_with([])
    },
  )
}

test "there are 20 suggestions unless a limit is given, and names sort by their bytes" {
  names: List<Text> = ["Z", "a", "a10", "a2", "é"] + List.filled_by(16, at => "ü{at + 10}")
  with_server(() => {
    for at, name in reverse names {
      for line in ["model {name}: {at}=1", "model 𝄞{at}: {at}=1"] { add_node(line) }
    }

    all = List.filled_by(21, at => (extract_of([copy names[at], "𝄞{at}"]), 1))
    expect suggested() == answer_with(all[..20])
    expect suggested("?limit=100") == answer_with(all)
  })
}

test "suggestions don't wait for a change that has the lock" {
  with_catalog(two_levels, () => {
    _ = tasks.all(
      () => hold("select 1 from catalog for update", 2s),
      () => {
        began = Clock.monotonic()
        expect status_after(500ms, admin().new_request("GET", "/suggestions", "")) == 200
        expect Clock.monotonic() - began < 2s
      },
    )
  })
}

test "suggestions that are asked for during a lift are of the catalog before it, or after it" {
  with_catalog(two_levels, () => {
    before = suggested()
    _ = tasks.map_index(3, at => match at {
      0 => expect reorganize(lift_of("root")).status() == 201
      else => for _ in 0..10 { expect [copy before, answer_with([])].has(suggested()) }
    })
  })
}

// ## Against a plain catalog

// A u8 picks one of the nodes that are there at the time.
type Changes = [Version?; 3]

type Action =
  | add_profile(u8, Changes)
  | add_model(u8, Changes)
  | change(u8, Changes)
  | delete(u8)
  | dissolve_into(u8, u8)
  | move(u8, u8)
  | extract(u8, u8)
  | extract_any(u8, [u8?; 3])
  | lift(u8)

type Actions = List<Action> where it.size <= 10

fn pick(plain: PlainCatalog, n: u8) -> Text { plain.nodes.key_at(Int(n) % plain.nodes.size) }

fn pick_parent(plain: PlainCatalog, n: u8) -> Text? {
  profiles = plain.nodes.keys().filter(name => not plain.nodes[name].is_model)
  copy profiles.get(Int(n) % (profiles.size + 1))
}

// The plain catalog as a request would leave it, and the server's quotas.
data Expected { plain: PlainCatalog, limits: Quotas }

// If the catalog would be over a quota, the reply has to be a refusal that names one of those.
fn Expected.is_refused_by(self, reply: Reply) -> Bool {
  excesses = @plain.excesses(@limits.nodes, @limits.entries, @limits.entries_in_line)
  if excesses.is_empty() { return false }

  expect reply.status() == 409
  expect excesses.has((reply.text_at("code"), json.parse(reply.body).at("name").opt_text()))
  true
}

fn Expected.suggestions(self) -> List<(Text, Int)> {
  @plain.suggestions(
    after => after.excesses(@limits.nodes, @limits.entries, @limits.entries_in_line).is_empty()
  )
}

// This and the functions below return false if the request was rightly refused.
fn Expected.add(edit self, name: Text, is_model: Bool, parent: Text?, changes: Changes) -> Bool {
  body = "\{\"name\":\"{name}\",\"parent\":{json.encode(parent)},{members_for(changes)}}"
  @plain.add(name, is_model, parent, changes)
  @is_shown_by(admin().post(if is_model { "/models" } else { "/profiles" }, body), name)
}

fn Expected.is_shown_by(self, reply: Reply, name: Text) -> Bool {
  if @is_refused_by(reply) { return false }
  expect reply.body == @plain.view(name)
  true
}

// `plain` has already carried out the plan, and had `before` entries until then.
fn Expected.reorganize(self, before: Int, plan: Str) -> Bool {
  replies = [admin().post("/reorganizations/preview", plan), admin().post("/reorganizations", plan)]
  if replies.all(reply => @is_refused_by(reply)) { return false }

  counts = (before, @plain.entries(), before - @plain.entries())
  expect replies.all(reply => counts_in(reply) == counts)
  true
}

fn Expected.act(edit self, action: Action, new_name: Text) -> Bool {
  before = @plain.entries()
  match action {
    :add_profile(n, changes) => @add(new_name, false, pick_parent(@plain, n), changes)
    :add_model(n, changes) => @add(new_name, true, pick_parent(@plain, n), changes)
    :change(n, changes) => {
      name = pick(@plain, n)
      @plain.change(name, changes)
      @is_shown_by(admin().patch(@plain.path(name), "\{{members_for(changes)}}"), name)
    }
    :delete(n) => {
      name = pick(@plain, n)
      is_model = @plain.nodes[name].is_model
      @plain.delete(name)
      if is_model {
        expect admin().delete("/models/{name}").status() == 204
        return true
      }

      @reorganize(before, json.object().text("action", "dissolve").text("profile", name).finish())
    }
    :dissolve_into(n, to) => {
      profiles = @plain.nodes.keys().filter(name => not @plain.nodes[name].is_model)
      if profiles.is_empty() { return true }
      (name, into) = (profiles[Int(n) % profiles.size], profiles[Int(to) % profiles.size])
      if @plain.dissolve_into(name, into) { return @reorganize(before, dissolve_of(name, into)) }
      expect is_refused(reorganize(dissolve_of(name, into)), 409, "would_loop", name)
      false
    }
    :move(n, to) => {
      (name, parent) = (pick(@plain, n), pick_parent(@plain, to))
      plan = json.object().text("action", "move").text("name", name).put("parent", parent).finish()
      if @plain.move(name, parent) { return @reorganize(before, plan) }
      expect is_refused(admin().post("/reorganizations", plan), 409, "would_loop", name)
      false
    }
    :extract(first, count) => {
      all = @plain.nodes.keys().filter(name => @plain.nodes[name].is_model)
      if all.is_empty() { return true }
      models = List.filled_by(
        all.size - Int(count) % all.size,
        at => copy all[(Int(first) + at) % all.size],
      )
      @plain.extract(new_name, models)
      plan = json.object().text("action", "extract").text("profile", new_name).put("models", models)
      @reorganize(before, plan.finish())
    }
    :extract_any(first, others) => {
      picked = Set.of(([first] + others.filter_map(n => n)).map(n => pick(@plain, n))).keys()
      plan = json.object()
        .text("action", "extract")
        .text("profile", new_name)
        .put("models", picked.filter(name => @plain.nodes[name].is_model))
        .put("profiles", picked.filter(name => not @plain.nodes[name].is_model))
        .finish()
      nested = @plain.nested(picked)
      if not nested.is_empty() {
        reply = admin().post("/reorganizations", plan)
        expect nested.any(name => is_refused(reply, 409, "nested_pick", name))
        return false
      }

      @plain.extract(new_name, picked)
      @reorganize(before, plan)
    }
    :lift(n) => {
      name = pick_parent(@plain, n) else return true
      @plain.lift(name)
      @reorganize(before, lift_of(name))
    }
  }
}

// n0 to n3 are profiles, in two branches under n0. The rest are models, spread among those.
const first_parents: List<Text?> = [
  none,
  "n0",
  "n1",
  "n0",
  none,
  "n0",
  "n1",
  "n2",
  "n2",
  "n2",
  "n3",
]

fn compare_with_plain(start_with: [Changes; 11], actions: Actions, limits: Quotas) {
  with_quotas(limits, () => {
    var expected = Expected { plain: PlainCatalog {}, limits }
    for at, changes in start_with {
      expect expected.add("n{at}", at >= 4, first_parents[at], changes)
    }

    for at, action in actions {
      var next = copy expected
      if next.act(action, "new{at}") { expected = next }

      plain = expected.plain
      for name in plain.nodes.keys() {
        expect admin().get(plain.path(name)).body == plain.view(name)
      }

      expect suggested("?limit=100") == answer_with(expected.suggestions())
      expect test_db.rows("select count(*) from entry") == [["{plain.entries()}"]]
      expect test_db.rows("select count(*) from node") == [["{plain.nodes.size}"]]
      expect test_db.rows("select nodes, entries from catalog")
        == [["{plain.nodes.size}", "{plain.entries()}"]]
    }
  })
}

test "the server agrees with a plain catalog" (start_with: [Changes; 11], actions: Actions) {
  set_time_limit(5m)
  compare_with_plain(start_with, actions, quotas.standard)
}

type Room = Size where it <= 3

test "the two agree when the catalog starts close to each quota" (
  start_with: [Changes; 11],
  actions: Actions,
  room: [Room; 3],
) {
  set_time_limit(5m)
  var plain = PlainCatalog {}
  for at, changes in start_with { plain.add("n{at}", at >= 4, first_parents[at], changes) }

  longest = plain.nodes.keys().map(name => plain.entries_in_line(name)).max() else 0
  compare_with_plain(start_with, actions, Quotas {
    nodes: plain.nodes.size + room[0],
    entries: plain.entries() + 2 * room[1],
    entries_in_line: longest + room[2] / 2,
  })
}
