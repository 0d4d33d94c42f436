// Starting on a database that an earlier build wrote.
import json
import keys { KeyChecks }
import sql
import server/scenarios
import ../main {
  admin, counts_in, dissolve_of, extract_of, lift_of, move_of, reorganize, server_keys, with_rows,
  with_token,
}

with scenarios
with Keys, KeyChecks = server_keys()

test "a database from before its rules were added keeps its catalog, and is counted again" {
  old_rows: List<Sql> = [
    "insert into node values ('base', 'profile', null), ('desk', 'model', 'base')",
    "insert into entry values ('base', 'program', 'mail', '1')",
  ]
  with_rows(:before_rules, old_rows, () => {
    report = admin().post("/reorganizations", `{"action":"dissolve","profile":"base"}`)
    expect counts_in(report) == (1, 1, 0)
    expect admin().get("/models/desk").json_at("final.programs") == `{"mail":"1"}`
  })
}

test "a profile whose name is no longer allowed can be dissolved, and is shown in the history" {
  old_rows: List<Sql> = [
    "insert into node values ('v1;.', 'profile', null)",
    `insert into reorganization (made_by, plan, entries_before, entries_after) values ('ann', '{"action":"extract","profile":"v1;.","models":["desk"]}', 0, 0)`,
  ]
  with_rows(:current, old_rows, () => {
    expect admin().post("/reorganizations", `{"action":"dissolve","profile":"v1;."}`).status()
      == 201
    expect admin().get("/reorganizations").json_at("items.1.plan")
      == `{"action":"extract","profile":"v1;.","models":["desk"]}`
  })
}

test "what already has a stray space in its name can be used in every way" {
  stray = each(" ", "\u{200b}")
  old_rows: List<Sql> = [
    `insert into node select 'eu' || stray, 'profile' from unnest(array[' ', U&'\200B']) stray`,
    "insert into node select replace(name, 'eu', 'air'), 'model', name from node",
  ]
  with_rows(:before_sender_ids, old_rows, () => {
    (eu, air) = ("eu{stray}", "air{stray}")
    for (path, name) in [("/profiles", eu), ("/models", air)] {
      address = "{path}/{name.percent_encode()}"
      expect admin().get(address).text_at("name") == name
      expect admin().patch(address, `{"programs":{"mail":"1"}}`).status() == 200
    }

    child = json.object().text("name", "go").text("parent", eu).finish()
    expect admin().post("/models", child).text_at("parent") == eu
    listed = admin().get("/models?parent={eu.percent_encode()}")
    expect listed.int_at("items.size") == 2 and listed.text_at("items.0.name") == air

    for plan in [
      extract_of("small", [air]),
      move_of(air, eu),
      dissolve_of("small", eu),
      extract_of("all", profiles: [eu]),
      lift_of(eu),
      dissolve_of(eu),
    ] {
      expect admin().post("/reorganizations/preview", plan).status() == 200
      expect reorganize(plan).status() == 201
    }

    expect admin().get("/reorganizations").text_at("items.0.plan.profile") == eu
    expect admin().delete("/models/{air.percent_encode()}").status() == 204
  })
}

test "a token that an earlier build handed out for account 1 no longer works, and others do" {
  old_rows: List<Sql> = [
    "update account set token_hash = sha256('an old token for account 1')",
    "insert into account (name, role, token_hash) values ('sam', 'engineer', sha256('an old token for sam'))",
  ]
  with_rows(:before_sender_ids, old_rows, () => {
    expect with_token("sam", "an old token for sam").post("/models", `{"name":"m"}`).status() == 201

    eve = with_token("eve", "an old token for account 1")
    expect eve.get("/models").status() == 401
    expect eve.post("/accounts", `{"name":"eve","role":"admin"}`).status() == 401
  })
}

test "an earlier build's report reads as it did, with no id for its sender" {
  old_rows: List<Sql> = [
    `insert into reorganization (made_at, made_by, plan, entries_before, entries_after) values ('2027-01-02 03:04:05.678901Z', 'admin', '{"action":"lift","profile":"p"}', 0, 0)`,
  ]
  with_rows(:before_sender_ids, old_rows, () => {
    report = `{"id":1,"made_at":"2027-01-02T03:04:05.678901Z","made_by":"admin",`
      + `"plan":{"action":"lift","profile":"p"},"entries_before":0,"entries_after":0,"entries_saved":0}`
    expect admin().get("/reorganizations/1").body == report
    expect admin().get("/reorganizations").json_at("items") == "[{report}]"
  })
}
