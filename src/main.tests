// These tests run the real server beside an empty database, on a simulated network and clock.
import json
import keys { FakeKeys }
import sql
import tasks
import server/db { Schema }
import server/scenarios { Call, Reply, TestClient, as_user, becomes_true, wait }
import server/test_db
import ./examples { overrides_of }
import ./plain_catalog { PlainCatalog, Version, members_for }

with scenarios

with Keys, KeyChecks = server_keys()

// ## Starting the server

const admin_token: Str = "the admin's token for tests"

// The test database accepts any client, so its password is empty.
pub fn server_keys() -> FakeKeys {
  FakeKeys.with_keys([("DATABASE_URL", "".bytes), ("ADMIN_TOKEN", admin_token.bytes)])
}

pub fn with_server(scene: fn()) { test_db.run(main, database.Migrations.steps, scene) }

pub fn with_quotas(limits: Quotas, scene: fn()) {
  test_db.run(() => {
    serve(limits)
    0
  }, database.Migrations.steps, scene)
}

// The tables as one build or another left them.
pub type Tables =
  | before_rules       // The database didn't yet refuse loops, or count its own rows.
  | before_sender_ids  // Reports had no `made_by_id`, and account 1 could have a token.
  | current

// Puts `rows` in those tables, and then starts the server, which runs the remaining migrations.
pub fn with_rows(tables: Tables, rows: [Sql], scene: fn()) {
  steps_run = match tables {
    :before_rules => 8        // The last is keep_totals_in_catalog.
    :before_sender_ids => 14  // The last is report_has_true_total.
    :current => database.Migrations.steps.size
  }

  test_db.run(main, database.Migrations.steps[..steps_run], inserts: rows, scene)
}

// ## Callers

pub fn with_token(name: Str, token: Str) -> TestClient {
  as_user(name).with_header("authorization", "Bearer {token}")
}

pub fn admin() -> TestClient { with_token("admin", admin_token) }

pub fn add_account(name: Str, role: Role) -> TestClient {
  body = json.object().text("name", name).text("role", role.name).finish()
  id = admin().post("/accounts", body).int_at("id")
  with_token(name, admin().post("/accounts/{id}/token", "").text_at("token"))
}

// ## Catalogs to start with

// base has office, which has the models desk and tower. solo is a model with no parent.
fn add_sample(engineer: TestClient) {
  for (path, body) in [
    ("/profiles", `{"name":"base","programs":{"browser":"1","game":"1"},"settings":{"lang":"en"}}`),
    ("/profiles", `{"name":"office","parent":"base","programs":{"game":null,"mail":"1"}}`),
    ("/models", `{"name":"desk","parent":"office","programs":{"browser":"2","mail":"1"}}`),
    ("/models", `{"name":"tower","parent":"office","settings":{"lang":"de","mail":"off"}}`),
    ("/models", `{"name":"solo","programs":{"browser":"2"}}`),
  ] {
    expect engineer.post(path, body).status() == 201
  }
}

// Gives the scene an engineer, and a catalog that holds the sample.
pub fn with_sample(scene: fn(TestClient)) {
  with_server(() => {
    ann = add_account("ann", :engineer)
    add_sample(ann)
    scene(ann)
  })
}

// Adds the node that a line such as "model a under base: mail=5 game=-" describes.
pub fn add_node(line: Str) {
  (head, own) = line.cut(':')
  words = head.words().list()
  programs =
    Map.of_pairs(overrides_of(own else "").map((item, value) => (copy item.name, copy value)))
  body = json.object().text("name", words[1]).put("parent", words.get(3)).put("programs", programs)
  expect admin().post("/{words[0]}s", body.finish()).status() == 201
}

// Distinct programs, for a line of `add_node`.
pub fn programs(count: Size) -> Text { List.filled_by(count, at => "{at}=1").join(" ") }

pub fn with_catalog(lines: [Str], scene: fn()) {
  with_server(() => {
    for line in lines { add_node(line) }
    scene()
  })
}

pub const families: List<Str> = [
  "profile air: mail=4 game=1",
  "profile pro: mail=4 cad=2",
  "model solo: mail=3 game=1",
  "model a1 under air",
  "model p1 under pro",
]

pub const mostly_updated: List<Str> = [
  "profile base: mail=4 game=1",
  "model a under base: mail=5 game=-",
  "model b under base: mail=5 game=-",
  "model c under base: mail=5",
  "model d under base",
]

pub const two_levels: List<Str> = [
  "profile root: game=1 mail=4",
  "model r under root",
  "profile x under root",
  "model x1 under x: game=- mail=5",
  "model x2 under x: game=- mail=5",
  "profile y under root",
  "model y1 under y: game=- mail=5",
  "model y2 under y: game=- mail=5",
]

pub const only_child: List<Str> = ["profile p: mail=4", "model m under p: mail=5"]

pub const near_twins: List<Str> = [
  "profile old: mail=4 game=1",
  "profile new: mail=5 game=1",
  "model a under old: mail=5",
  "model b under old",
  "model c under new",
]

// What's stored once `near_twins` has had old dissolved into new.
pub const merged_twins: List<Text> = [
  "model a under new",
  "model b under new: mail=4",
  "model c under new",
  "profile new: game=1 mail=5",
]

// Each model is exactly at the quota on its line, and a lift of p would take d past it.
pub fn with_nearly_full_profile(scene: fn()) {
  full = "profile p: {programs(4999)}"
  with_catalog(
    [
      full,
      "model a under p: mail=4",
      "model b under p: mail=4",
      "model c under p: mail=4",
      "model d under p: cad=2",
    ],
    scene,
  )
}

// ## Plans

pub fn lift_of(profile: Str) -> Text {
  json.object().text("action", "lift").text("profile", profile).finish()
}

pub fn dissolve_of(profile: Str, into: Str) -> Text {
  json.object().text("action", "dissolve").text("profile", profile).text("into", into).finish()
}

pub fn reorganize(plan: Str) -> Reply { admin().post("/reorganizations", plan) }

// ## Reading replies

pub fn is_refused(reply: Reply, status: Int, code: Str, name: Str) -> Bool {
  reply.status() == status and reply.text_at("code") == code and reply.text_at("name") == name
}

pub fn is_bad_field(reply: Reply, field: Str) -> Bool {
  reply.status() == 400 and reply.text_at("field") == field
}

pub fn counts_in(report: Reply) -> (Int, Int, Int) {
  (report.int_at("entries_before"), report.int_at("entries_after"), report.int_at("entries_saved"))
}

// ## Reading the server's state

// The final choices of each of the sample's models.
pub fn what_ships(client: TestClient) -> List<Text> {
  ["desk", "solo", "tower"].map(model => client.get("/models/{model}").json_at("final"))
}

// The stored catalog as lines for `add_node`, with its nodes and their items in order of name.
pub fn stored_lines() -> List<Text> {
  test_db.rows("""
    select kind || ' ' || name || coalesce(' under ' || parent, '') || coalesce(': ' || (
      select string_agg(item || '=' || coalesce(value, '-'), ' ' order by item)
      from entry where entry.node = node.name), '')
    from node order by name
    """)
    .map(row => copy row[0] else panic("no part of it is null"))
}

pub fn history_size(client: TestClient) -> Int {
  client.get("/reorganizations").int_at("items.size")
}

pub fn suggested(query: Str = "") -> Text { admin().get("/suggestions{query}").body }

// What `suggested` returns if it lists just these plans, with these savings.
pub fn answer_with(plans: [(Text, Int)]) -> Text {
  items = plans.map(((plan, saved)) => "\{\"plan\":{plan},\"entries_saved\":{saved}}")
  "\{\"items\":[{items.join(",")}],\"complete\":true}"
}

// ## Locks and waits

// Holds the rows that `lock` reads, in a transaction of its own.
pub fn hold(lock: sql.Statement<Int>, time: Duration) {
  with db.Pool = db.new_pool(), db.Db = test_db.of_scene() {
    db.transaction_no_retry(tx => {
      _ = tx.one<Int>(lock)
      _ = tasks.sleep(time)
    })
  }
}

pub fn status_after(delay: Duration, call: Call) -> Int {
  _ = tasks.sleep(delay)
  call.send().status()
}

pub fn wait_until_idle_transactions_end() { wait(idle_transaction_timeout) }

// ## Scenes

test "what already has a stray space in its name can be used in every way" {
  stray = each(" ", "\u{200b}")
  old_rows: List<Sql> = [
    `insert into node select 'eu' || stray, 'profile' from unnest(array[' ', U&'\200B']) stray`,
    "insert into node select replace(name, 'eu', 'air'), 'model', name from node",
  ]
  with_rows(:before_sender_ids, old_rows, () => {
    (eu, air) = ("eu{stray}", "air{stray}")
    for (path, name) in [("/profiles", eu), ("/models", air)] {
      address = "{path}/{name.percent_encode()}"
      expect admin().get(address).text_at("name") == name
      expect admin().patch(address, `{"programs":{"mail":"1"}}`).status() == 200
    }

    child = json.object().text("name", "go").text("parent", eu).finish()
    expect admin().post("/models", child).text_at("parent") == eu
    listed = admin().get("/models?parent={eu.percent_encode()}")
    expect listed.int_at("items.size") == 2 and listed.text_at("items.0.name") == air

    for plan in [
      `{"action":"extract","profile":"small","models":["air~"]}`,
      `{"action":"move","name":"air~","parent":"eu~"}`,
      `{"action":"dissolve","profile":"small","into":"eu~"}`,
      `{"action":"extract","profile":"all","profiles":["eu~"]}`,
      `{"action":"lift","profile":"eu~"}`,
      `{"action":"dissolve","profile":"eu~"}`,
    ] {
      expect admin().post("/reorganizations/preview", plan.replace("~", stray)).status() == 200
      expect reorganize(plan.replace("~", stray)).status() == 201
    }

    expect admin().get("/reorganizations").text_at("items.0.plan.profile") == eu
    expect admin().delete("/models/{air.percent_encode()}").status() == 204
  })
}

test "a database from before its rules were added keeps its catalog, and is counted again" {
  old_rows: List<Sql> = [
    "insert into node values ('base', 'profile', null), ('desk', 'model', 'base')",
    "insert into entry values ('base', 'program', 'mail', '1')",
  ]
  with_rows(:before_rules, old_rows, () => {
    report = admin().post("/reorganizations", `{"action":"dissolve","profile":"base"}`)
    expect counts_in(report) == (1, 1, 0)
    expect admin().get("/models/desk").json_at("final.programs") == `{"mail":"1"}`
  })
}

test "a profile whose name is no longer allowed can be dissolved, and is shown in the history" {
  old_rows: List<Sql> = [
    "insert into node values ('v1;.', 'profile', null)",
    `insert into reorganization (made_by, plan, entries_before, entries_after) values ('ann', '{"action":"extract","profile":"v1;.","models":["desk"]}', 0, 0)`,
  ]
  with_rows(:current, old_rows, () => {
    expect admin().post("/reorganizations", `{"action":"dissolve","profile":"v1;."}`).status()
      == 201
    expect admin().get("/reorganizations").json_at("items.1.plan")
      == `{"action":"extract","profile":"v1;.","models":["desk"]}`
  })
}

// ## Picking profiles

test "a profile can't be picked if a model below it would then be over its quota" {
  full = "model full under air: {programs(5000)}"
  with_catalog(["profile air", full, "model a: mail=4", "model b: mail=4"], () => {
    reply = reorganize(`{"action":"extract","profile":"all","profiles":["air"],"models":["a","b"]}`)
    expect is_refused(reply, 409, "too_many_inherited", "full")
  })
}

// ## Lifting

test "a lift that's sent again with its key gets its first report" {
  with_catalog(mostly_updated, () => {
    once = admin().with_header("idempotency-key", "k")
    for _ in 0..2 {
      expect counts_in(once.post("/reorganizations", lift_of("base"))) == (7, 5, 2)
    }

    expect history_size(admin()) == 1
  })
}

test "a lift is refused if a model would then be over its quota" {
  with_nearly_full_profile(() => {
    before = stored_lines()
    expect is_refused(reorganize(lift_of("p")), 409, "too_many_inherited", "d")
    expect stored_lines() == before
  })
}

test "the quotas judge only a lift's final result" {
  // Once x is lifted, full's line has 5,002 entries. Lifting root then takes it back to 5,000.
  full = "model full under x: {programs(4999)}"
  with_catalog(
    [
      "profile root: mail=4",
      "profile x under root",
      full,
      "model x1 under x: mail=-",
      "model x2 under x: mail=-",
      "model r under root: mail=-",
    ],
    () => {
      expect is_refused(reorganize(lift_of("x")), 409, "too_many_inherited", "full")
      expect counts_in(reorganize(lift_of("root"))) == (5003, 5000, 3)
    },
  )
}

test "lifts and an edit at once lose nothing, and readers never see a lift half done" {
  with_catalog(two_levels, () => {
    (x1, names) = (admin().get("/models/x1").json_at("final"), ["root", "x", "root"])
    _ = tasks.map_index(5, at => match at {
      0..=2 => expect reorganize(lift_of(names[at])).status() == 201
      3 => expect admin().patch("/models/r", `{"programs":{"cad":"2"}}`).status() == 200
      else => for _ in 0..20 { expect admin().get("/models/x1").json_at("final") == x1 }
    })

    expect stored_lines().filter(line => line.contains(":"))
      == ["model r under root: cad=2 game=1 mail=4", "profile root: mail=5"]
  })
}

// ## Dissolving into another profile

test "the quotas judge the children that are handed over, and not the dissolved profile" {
  big = "profile big: {programs(2501)}"
  with_catalog([big, "profile old", "model a under old"], () => {
    before = stored_lines()
    expect is_refused(reorganize(dissolve_of("old", "big")), 409, "too_many_inherited", "a")
    expect stored_lines() == before

    expect admin().delete("/models/a").status() == 204
    expect is_refused(reorganize(dissolve_of("old", "nobody")), 404, "unknown_profile", "nobody")
    report = reorganize(dissolve_of("old", "big"))
    expect report.status() == 201 and counts_in(report) == (2501, 2501, 0)
  })
}

test "a dissolve that's sent again with its key gets its first report" {
  with_catalog(near_twins, () => {
    once = admin().with_header("idempotency-key", "k")
    first = once.post("/reorganizations", dissolve_of("old", "new"))
    expect first.status() == 201
    expect once.post("/reorganizations", dissolve_of("old", "new")).body == first.body
    expect history_size(admin()) == 1
  })
}

test "of two profiles that are dissolved into each other at once, one is left" {
  with_catalog(near_twins, () => {
    b = admin().get("/models/b").json_at("final")
    plans = [dissolve_of("old", "new"), dissolve_of("new", "old")]
    replies = tasks.map_index(3, at => {
      if at < 2 { return reorganize(plans[at]).status() }
      for _ in 0..20 { expect admin().get("/models/b").json_at("final") == b }
      200
    })

    expect replies.sorted() == [200, 201, 404]
    merged_into_old: List<Text> = [
      "model a under old: mail=5",
      "model b under old",
      "model c under old: mail=5",
      "profile old: game=1 mail=4",
    ]
    expect stored_lines() == if replies[0] == 201 { merged_twins } else { merged_into_old }
    expect history_size(admin()) == 1
  })
}

test "a dissolve is refused if a model further down would then be over its quota" {
  full = "model full under edu: {programs(4999)}"
  with_catalog(["profile new: cad=2", "profile old", "profile edu under old", full], () => {
    expect is_refused(reorganize(dissolve_of("old", "new")), 409, "too_many_inherited", "full")
  })
}

// ## Suggestions

fn extract_of(models: [Text], profiles: [Text] = []) -> Text {
  json.object().text("action", "extract").put("models", models).put("profiles", profiles).finish()
}

test "the largest saving is suggested first, and nothing once the catalog is tidy" {
  with_catalog(two_levels, () => {
    all: List<(Text, Int)> = [
      (lift_of("root"), 7),
      (lift_of("x"), 2),
      (lift_of("y"), 2),
      (extract_of(["x1", "x2"]), 2),
      (extract_of(["y1", "y2"]), 2),
    ]
    expect suggested() == answer_with(all)
    expect suggested("?limit=2") == answer_with(all[..2])
    expect reorganize(lift_of("root")).status() == 201
    expect suggested() == answer_with([])
  })
}

test "a plan that saves nothing isn't suggested" {
  with_catalog(only_child, () => expect suggested() == `{"items":[],"complete":true}`)
}

test "an approver can ask for 1 to 100 suggestions, which changes nothing" {
  with_catalog(families, () => {
    (before, bo) = (stored_lines(), add_account("bo", :approver))
    for limit in ["1", "100"] { expect bo.get("/suggestions?limit={limit}").status() == 200 }
    for limit in ["0", "101", "-1", "1.5", "ten", ""] {
      expect bo.get("/suggestions?limit={limit}").status() == 400
    }

    expect stored_lines() == before
  })
}

test "a lift that a quota would refuse isn't suggested" {
  with_nearly_full_profile(
    () => expect suggested() == answer_with([(extract_of(["a", "b", "c"]), 2)])
  )
}

test "a group may have both models and profiles" {
  with_catalog(families, () => {
    expect suggested()
      == answer_with([(extract_of([], ["air", "pro"]), 1), (extract_of(["solo"], ["air"]), 1)])
  })
}

test "the same members are suggested once, and no extract is once the names are used up" {
  with_catalog(
    [
      "model air: mail=4 game=1 chat=2",
      "model go: mail=4 game=1 chat=2",
      "model pro: mail=4 chat=2",
    ],
    () => {
      both = answer_with([(extract_of(["air", "go", "pro"]), 4), (extract_of(["air", "go"]), 3)])
      expect suggested() == both
      with db.Pool = db.new_pool(), db.Db = test_db.of_scene() {
        db.transaction(tx => {
          tx.execute("insert into node select 'm' || n, 'model' from generate_series(1, 1996) n")
        })
      }

      expect suggested() == both
      add_node("model last")
      expect suggested() == answer_with([])
    },
  )
}

test "there are 20 suggestions unless a limit is given, and names sort by their bytes" {
  names: List<Text> = ["Z", "a", "a10", "a2", "é"] + List.filled_by(16, at => "ü{at + 10}")
  with_server(() => {
    for at, name in reverse names {
      for line in ["model {name}: {at}=1", "model 𝄞{at}: {at}=1"] { add_node(line) }
    }

    all = List.filled_by(21, at => (extract_of([copy names[at], "𝄞{at}"]), 1))
    expect suggested() == answer_with(all[..20])
    expect suggested("?limit=100") == answer_with(all)
  })
}

test "suggestions don't wait for a change that has the lock" {
  with_catalog(two_levels, () => {
    _ = tasks.all(
      () => hold("select 1 from catalog for update", 2s),
      () => {
        began = Clock.monotonic()
        expect status_after(500ms, admin().new_request("GET", "/suggestions", "")) == 200
        expect Clock.monotonic() - began < 2s
      },
    )
  })
}

test "suggestions that are asked for during a lift are of the catalog before it, or after it" {
  with_catalog(two_levels, () => {
    before = suggested()
    _ = tasks.map_index(3, at => match at {
      0 => expect reorganize(lift_of("root")).status() == 201
      else => for _ in 0..10 { expect [copy before, answer_with([])].has(suggested()) }
    })
  })
}

// ## Against a plain catalog

// A u8 picks one of the nodes that are there at the time.
type Changes = [Version?; 3]

type Action =
  | add_profile(u8, Changes)
  | add_model(u8, Changes)
  | change(u8, Changes)
  | delete(u8)
  | dissolve_into(u8, u8)
  | move(u8, u8)
  | extract(u8, u8)
  | extract_any(u8, [u8?; 3])
  | lift(u8)

type Actions = List<Action> where it.size <= 10

fn pick(plain: PlainCatalog, n: u8) -> Text { plain.nodes.key_at(Int(n) % plain.nodes.size) }

fn pick_parent(plain: PlainCatalog, n: u8) -> Text? {
  profiles = plain.nodes.keys().filter(name => not plain.nodes[name].is_model)
  copy profiles.get(Int(n) % (profiles.size + 1))
}

// The plain catalog as a request would leave it, and the server's quotas.
data Expected { plain: PlainCatalog, limits: Quotas }

// If the catalog would be over a quota, the reply has to be a refusal that names one of those.
fn Expected.is_refused_by(self, reply: Reply) -> Bool {
  excesses = @plain.excesses(@limits.nodes, @limits.entries, @limits.entries_in_line)
  if excesses.is_empty() { return false }

  expect reply.status() == 409
  expect excesses.has((reply.text_at("code"), json.parse(reply.body).at("name").opt_text()))
  true
}

fn Expected.suggestions(self) -> List<(Text, Int)> {
  @plain.suggestions(
    after => after.excesses(@limits.nodes, @limits.entries, @limits.entries_in_line).is_empty()
  )
}

// This and the functions below return false if the request was rightly refused.
fn Expected.add(edit self, name: Text, is_model: Bool, parent: Text?, changes: Changes) -> Bool {
  body = "\{\"name\":\"{name}\",\"parent\":{json.encode(parent)},{members_for(changes)}}"
  @plain.add(name, is_model, parent, changes)
  @is_shown_by(admin().post(if is_model { "/models" } else { "/profiles" }, body), name)
}

fn Expected.is_shown_by(self, reply: Reply, name: Text) -> Bool {
  if @is_refused_by(reply) { return false }
  expect reply.body == @plain.view(name)
  true
}

// `plain` has already carried out the plan, and had `before` entries until then.
fn Expected.reorganize(self, before: Int, plan: Str) -> Bool {
  replies = [admin().post("/reorganizations/preview", plan), admin().post("/reorganizations", plan)]
  if replies.all(reply => @is_refused_by(reply)) { return false }

  counts = (before, @plain.entries(), before - @plain.entries())
  expect replies.all(reply => counts_in(reply) == counts)
  true
}

fn Expected.act(edit self, action: Action, new_name: Text) -> Bool {
  before = @plain.entries()
  match action {
    :add_profile(n, changes) => @add(new_name, false, pick_parent(@plain, n), changes)
    :add_model(n, changes) => @add(new_name, true, pick_parent(@plain, n), changes)
    :change(n, changes) => {
      name = pick(@plain, n)
      @plain.change(name, changes)
      @is_shown_by(admin().patch(@plain.path(name), "\{{members_for(changes)}}"), name)
    }
    :delete(n) => {
      name = pick(@plain, n)
      is_model = @plain.nodes[name].is_model
      @plain.delete(name)
      if is_model {
        expect admin().delete("/models/{name}").status() == 204
        return true
      }

      @reorganize(before, json.object().text("action", "dissolve").text("profile", name).finish())
    }
    :dissolve_into(n, to) => {
      profiles = @plain.nodes.keys().filter(name => not @plain.nodes[name].is_model)
      if profiles.is_empty() { return true }
      (name, into) = (profiles[Int(n) % profiles.size], profiles[Int(to) % profiles.size])
      if @plain.dissolve_into(name, into) { return @reorganize(before, dissolve_of(name, into)) }
      expect is_refused(reorganize(dissolve_of(name, into)), 409, "would_loop", name)
      false
    }
    :move(n, to) => {
      (name, parent) = (pick(@plain, n), pick_parent(@plain, to))
      plan = json.object().text("action", "move").text("name", name).put("parent", parent).finish()
      if @plain.move(name, parent) { return @reorganize(before, plan) }
      expect is_refused(admin().post("/reorganizations", plan), 409, "would_loop", name)
      false
    }
    :extract(first, count) => {
      all = @plain.nodes.keys().filter(name => @plain.nodes[name].is_model)
      if all.is_empty() { return true }
      models = List.filled_by(
        all.size - Int(count) % all.size,
        at => copy all[(Int(first) + at) % all.size],
      )
      @plain.extract(new_name, models)
      plan = json.object().text("action", "extract").text("profile", new_name).put("models", models)
      @reorganize(before, plan.finish())
    }
    :extract_any(first, others) => {
      picked = Set.of(([first] + others.filter_map(n => n)).map(n => pick(@plain, n))).keys()
      plan = json.object()
        .text("action", "extract")
        .text("profile", new_name)
        .put("models", picked.filter(name => @plain.nodes[name].is_model))
        .put("profiles", picked.filter(name => not @plain.nodes[name].is_model))
        .finish()
      nested = @plain.nested(picked)
      if not nested.is_empty() {
        reply = admin().post("/reorganizations", plan)
        expect nested.any(name => is_refused(reply, 409, "nested_pick", name))
        return false
      }

      @plain.extract(new_name, picked)
      @reorganize(before, plan)
    }
    :lift(n) => {
      name = pick_parent(@plain, n) else return true
      @plain.lift(name)
      @reorganize(before, lift_of(name))
    }
  }
}

// n0 to n3 are profiles, in two branches under n0. The rest are models, spread among those.
const first_parents: List<Text?> = [
  none,
  "n0",
  "n1",
  "n0",
  none,
  "n0",
  "n1",
  "n2",
  "n2",
  "n2",
  "n3",
]

fn compare_with_plain(start_with: [Changes; 11], actions: Actions, limits: Quotas) {
  with_quotas(limits, () => {
    var expected = Expected { plain: PlainCatalog {}, limits }
    for at, changes in start_with {
      expect expected.add("n{at}", at >= 4, first_parents[at], changes)
    }

    for at, action in actions {
      var next = copy expected
      if next.act(action, "new{at}") { expected = next }

      plain = expected.plain
      for name in plain.nodes.keys() {
        expect admin().get(plain.path(name)).body == plain.view(name)
      }

      expect suggested("?limit=100") == answer_with(expected.suggestions())
      expect test_db.rows("select count(*) from entry") == [["{plain.entries()}"]]
      expect test_db.rows("select count(*) from node") == [["{plain.nodes.size}"]]
      expect test_db.rows("select nodes, entries from catalog")
        == [["{plain.nodes.size}", "{plain.entries()}"]]
    }
  })
}

test "the server agrees with a plain catalog" (start_with: [Changes; 11], actions: Actions) {
  set_time_limit(5m)
  compare_with_plain(start_with, actions, quotas.standard)
}

type Room = Size where it <= 3

test "the two agree when the catalog starts close to each quota" (
  start_with: [Changes; 11],
  actions: Actions,
  room: [Room; 3],
) {
  set_time_limit(5m)
  var plain = PlainCatalog {}
  for at, changes in start_with { plain.add("n{at}", at >= 4, first_parents[at], changes) }

  longest = plain.nodes.keys().map(name => plain.entries_in_line(name)).max() else 0
  compare_with_plain(start_with, actions, Quotas {
    nodes: plain.nodes.size + room[0],
    entries: plain.entries() + 2 * room[1],
    entries_in_line: longest + room[2] / 2,
  })
}

// ## Accounts

test "a token that an earlier build handed out for account 1 no longer works, and others do" {
  old_rows: List<Sql> = [
    "update account set token_hash = sha256('an old token for account 1')",
    "insert into account (name, role, token_hash) values ('sam', 'engineer', sha256('an old token for sam'))",
  ]
  with_rows(:before_sender_ids, old_rows, () => {
    expect with_token("sam", "an old token for sam").post("/models", `{"name":"m"}`).status() == 201

    eve = with_token("eve", "an old token for account 1")
    expect eve.get("/models").status() == 401
    expect eve.post("/accounts", `{"name":"eve","role":"admin"}`).status() == 401
  })
}

// ## Who sent a plan, and when

test "an earlier build's report reads as it did, with no id for its sender" {
  old_rows: List<Sql> = [
    `insert into reorganization (made_at, made_by, plan, entries_before, entries_after) values ('2027-01-02 03:04:05.678901Z', 'admin', '{"action":"lift","profile":"p"}', 0, 0)`,
  ]
  with_rows(:before_sender_ids, old_rows, () => {
    report = `{"id":1,"made_at":"2027-01-02T03:04:05.678901Z","made_by":"admin",`
      + `"plan":{"action":"lift","profile":"p"},"entries_before":0,"entries_after":0,"entries_saved":0}`
    expect admin().get("/reorganizations/1").body == report
    expect admin().get("/reorganizations").json_at("items") == "[{report}]"
  })
}

// ## Roles, races and failures

test "two profiles that are moved under each other at once don't make a loop" {
  with_sample(ann => {
    expect ann.post("/profiles", `{"name":"other"}`).status() == 201
    plans = [
      `{"action":"move","name":"base","parent":"other"}`,
      `{"action":"move","name":"other","parent":"office"}`,
    ]
    statuses = tasks.map_index(2, at => ann.post("/reorganizations", plans[at]).status())
    expect statuses.sorted() == [201, 409]
  })
}

test "reorganizations and edits at once lose nothing, and readers never see one half done" {
  with_sample(ann => {
    desk = ann.get("/models/desk").json_at("final")
    plans = [
      `{"action":"dissolve","profile":"office"}`,
      `{"action":"extract","profile":"all","models":["desk","solo","tower"]}`,
      `{"action":"dissolve","profile":"base"}`,
    ]
    _ = tasks.map_index(5, at => match at {
      0..=2 => expect ann.post("/reorganizations", plans[at]).status() == 201
      3 => expect ann.patch("/models/tower", `{"programs":{"mail":null}}`).status() == 200
      else => for _ in 0..20 { expect ann.get("/models/desk").json_at("final") == desk }
    })

    expect ann.get("/models/desk").json_at("final") == desk
    expect ann.get("/models/tower").json_at("final")
      == `{"programs":{"browser":"1"},"settings":{"lang":"de","mail":"off"}}`
    expect test_db.rows("select entries from catalog") == test_db.rows("select count(*) from entry")
  })
}

test "a reorganization is saved whole or not at all, and a retry doesn't repeat it" {
  set_time_limit(5m)
  with_sample(ann => {
    (shipped, once) = (what_ships(ann), ann.with_header("idempotency-key", "k"))
    plan = `{"action":"dissolve","profile":"base"}`
    _ = simulate(() => once.post("/reorganizations", plan))

    expect becomes_true(5m, () => ann.get("/profiles").end is :status(200))
    expect what_ships(ann) == shipped

    // If its connection went silent, the first try holds the key until the database ends that idle
    // transaction. Until then a retry is told to come back later.
    wait_until_idle_transactions_end()
    saved = test_db.rows("""
      select (select count(*) from node), (select count(*) from entry), entries,
        (select count(*) from reorganization)
      from catalog
      """)
    expect saved == [["5", "9", "9", "0"]] or saved == [["4", "7", "7", "1"]]
    expect counts_in(once.post("/reorganizations", plan)) == (9, 7, 2)
    expect what_ships(ann) == shipped
    expect history_size(ann) == 1
  })
}

test "a change that's over a quota is refused, and saves nothing" {
  with_sample(ann => {
    (shipped, many) =
      (what_ships(ann), Map.of(List.filled_by(4994, at => at), at => ("{at}", "on")))
    reply = ann.patch("/profiles/base", json.object().put("settings", many).finish())
    expect is_refused(reply, 409, "too_many_inherited", "tower")
    expect what_ships(ann) == shipped
  })
}

test "a profile can't be moved to where a model below it would be over its quota" {
  with_sample(ann => {
    // Under big, office would leave out each of its entries and have 3 more. With its own 2,
    // tower's line would then have 5,001.
    many = Map.of(List.filled_by(2498, at => at), at => ("{at}", "on"))
    big = json.object().text("name", "big").put("settings", many).finish()
    expect ann.post("/profiles", big).status() == 201

    plan = `{"action":"move","name":"office","parent":"big"}`
    for path in ["/reorganizations/preview", "/reorganizations"] {
      expect is_refused(ann.post(path, plan), 409, "too_many_inherited", "tower")
    }
  })
}
