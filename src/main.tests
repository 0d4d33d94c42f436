// The helpers that the tests in scenes/ share. A scene runs the real server beside a database of
// its own, on a simulated network and clock.
import json
import keys { FakeKeys }
import sql
import tasks
import server/db { Schema }
import server/scenarios { Call, Reply, TestClient, as_user, wait }
import server/test_db
import ./examples { overrides_of }

// ## Starting the server

const admin_token: Str = "the admin's token for tests"

// The test database accepts any client, so its password is empty.
pub fn server_keys() -> FakeKeys {
  FakeKeys.with_keys([("DATABASE_URL", "".bytes), ("ADMIN_TOKEN", admin_token.bytes)])
}

pub fn with_server(scene: fn()) { test_db.run(main, database.Migrations.steps, scene) }

pub fn with_quotas(limits: Quotas, scene: fn()) {
  test_db.run(() => {
    serve(limits)
    0
  }, database.Migrations.steps, scene)
}

// The tables as one build or another left them.
pub type Tables =
  | before_rules       // The database didn't yet refuse loops, or count its own rows.
  | before_sender_ids  // Reports had no `made_by_id`, and account 1 could have a token.
  | current

// Puts `rows` in those tables, and then starts the server, which runs the remaining migrations.
pub fn with_rows(tables: Tables, rows: [Sql], scene: fn()) {
  steps_run = match tables {
    :before_rules => 8        // The last is keep_totals_in_catalog.
    :before_sender_ids => 14  // The last is report_has_true_total.
    :current => database.Migrations.steps.size
  }

  test_db.run(main, database.Migrations.steps[..steps_run], inserts: rows, scene)
}

// ## Callers

pub fn with_token(name: Str, token: Str) -> TestClient {
  as_user(name).with_header("authorization", "Bearer {token}")
}

pub fn admin() -> TestClient { with_token("admin", admin_token) }

pub fn add_account(name: Str, role: Role) -> TestClient {
  body = json.object().text("name", name).text("role", role.name).finish()
  id = admin().post("/accounts", body).int_at("id")
  with_token(name, admin().post("/accounts/{id}/token", "").text_at("token"))
}

// ## Catalogs to start with

// base has office, which has the models desk and tower. solo is a model with no parent.
fn add_sample(engineer: TestClient) {
  for (path, body) in [
    ("/profiles", `{"name":"base","programs":{"browser":"1","game":"1"},"settings":{"lang":"en"}}`),
    ("/profiles", `{"name":"office","parent":"base","programs":{"game":null,"mail":"1"}}`),
    ("/models", `{"name":"desk","parent":"office","programs":{"browser":"2","mail":"1"}}`),
    ("/models", `{"name":"tower","parent":"office","settings":{"lang":"de","mail":"off"}}`),
    ("/models", `{"name":"solo","programs":{"browser":"2"}}`),
  ] {
    expect engineer.post(path, body).status() == 201
  }
}

// Gives the scene an engineer, and a catalog that holds the sample.
pub fn with_sample(scene: fn(TestClient)) {
  with_server(() => {
    ann = add_account("ann", :engineer)
    add_sample(ann)
    scene(ann)
  })
}

// Adds the node that a line such as "model a under base: mail=5 game=-" describes.
pub fn add_node(line: Str) {
  (head, own) = line.cut(':')
  words = head.words().list()
  programs =
    Map.of_pairs(overrides_of(own else "").map((item, value) => (copy item.name, copy value)))
  body = json.object().text("name", words[1]).put("parent", words.get(3)).put("programs", programs)
  expect admin().post("/{words[0]}s", body.finish()).status() == 201
}

pub fn with_catalog(lines: [Str], scene: fn()) {
  with_server(() => {
    for line in lines { add_node(line) }
    scene()
  })
}

pub const families: List<Str> = [
  "profile air: mail=4 game=1",
  "profile pro: mail=4 cad=2",
  "model solo: mail=3 game=1",
  "model a1 under air",
  "model p1 under pro",
]

pub const mostly_updated: List<Str> = [
  "profile base: mail=4 game=1",
  "model a under base: mail=5 game=-",
  "model b under base: mail=5 game=-",
  "model c under base: mail=5",
  "model d under base",
]

pub const two_levels: List<Str> = [
  "profile root: game=1 mail=4",
  "model r under root",
  "profile x under root",
  "model x1 under x: game=- mail=5",
  "model x2 under x: game=- mail=5",
  "profile y under root",
  "model y1 under y: game=- mail=5",
  "model y2 under y: game=- mail=5",
]

pub const only_child: List<Str> = ["profile p: mail=4", "model m under p: mail=5"]

pub const near_twins: List<Str> = [
  "profile old: mail=4 game=1",
  "profile new: mail=5 game=1",
  "model a under old: mail=5",
  "model b under old",
  "model c under new",
]

// What's stored once `near_twins` has had old dissolved into new.
pub const merged_twins: List<Text> = [
  "model a under new",
  "model b under new: mail=4",
  "model c under new",
  "profile new: game=1 mail=5",
]

// ## Plans

pub fn lift_of(profile: Str) -> Text {
  json.object().text("action", "lift").text("profile", profile).finish()
}

pub fn dissolve_of(profile: Str, into: Str? = none) -> Text {
  var plan = json.object().text("action", "dissolve").text("profile", profile)
  if into is some(name) { plan = plan.text("into", name) }
  plan.finish()
}

// What's none is left out. A suggested extract has no `profile`.
pub fn extract_of(profile: Str?, models: List<Text>? = none, profiles: List<Text>? = none) -> Text {
  var plan = json.object().text("action", "extract")
  if profile is some(name) { plan = plan.text("profile", name) }
  if models is some(names) { plan = plan.put("models", names) }
  if profiles is some(names) { plan = plan.put("profiles", names) }
  plan.finish()
}

pub fn move_of(name: Str, parent: Text?) -> Text {
  json.object().text("action", "move").text("name", name).put("parent", parent).finish()
}

pub fn reorganize(plan: Str) -> Reply { admin().post("/reorganizations", plan) }

// ## Reading replies

pub fn is_refused(reply: Reply, status: Int, code: Str, name: Str) -> Bool {
  reply.status() == status and reply.text_at("code") == code and reply.text_at("name") == name
}

pub fn is_bad_field(reply: Reply, field: Str) -> Bool {
  reply.status() == 400 and reply.text_at("field") == field
}

pub fn counts_in(report: Reply) -> (Int, Int, Int) {
  (report.int_at("entries_before"), report.int_at("entries_after"), report.int_at("entries_saved"))
}

// ## Reading the server's state

// The final choices of each of the sample's models.
pub fn what_ships(client: TestClient) -> List<Text> {
  ["desk", "solo", "tower"].map(model => client.get("/models/{model}").json_at("final"))
}

// The stored catalog as lines for `add_node`, with its nodes and their items in order of name.
pub fn stored_lines() -> List<Text> {
  test_db.rows("""
    select kind || ' ' || name || coalesce(' under ' || parent, '') || coalesce(': ' || (
      select string_agg(item || '=' || coalesce(value, '-'), ' ' order by item)
      from entry where entry.node = node.name), '')
    from node order by name
    """)
    .map(row => copy row[0] else panic("no part of it is null"))
}

pub fn history_size(client: TestClient) -> Int {
  client.get("/reorganizations").int_at("items.size")
}

pub fn suggested(query: Str = "") -> Text { admin().get("/suggestions{query}").body }

// What `suggested` returns if it lists just these plans, with these savings.
pub fn answer_with(plans: [(Text, Int)]) -> Text {
  items = plans.map(((plan, saved)) => "\{\"plan\":{plan},\"entries_saved\":{saved}}")
  "\{\"items\":[{items.join(",")}],\"complete\":true}"
}

// ## Locks and waits

// Holds the rows that `lock` reads, in a transaction of its own.
pub fn hold(lock: sql.Statement<Int>, time: Duration) {
  var connection = test_db.of_scene()
  connection.idle_transaction_timeout = time + 3s
  with db.Pool = db.new_pool(), db.Db = connection {
    db.transaction_no_retry(tx => {
      _ = tx.one<Int>(lock)
      _ = tasks.sleep(time)
    })
  }
}

pub fn status_after(delay: Duration, call: Call) -> Int {
  _ = tasks.sleep(delay)
  call.send().status()
}

pub fn wait_until_idle_transactions_end() { wait(idle_transaction_timeout) }
