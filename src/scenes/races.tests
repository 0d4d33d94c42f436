// Changes to the catalog that are sent at the same time.
import keys { KeyChecks }
import tasks
import server/scenarios
import server/test_db
import ../main {
  admin, dissolve_of, history_size, hold, lift_of, merged_twins, near_twins, reorganize,
  server_keys, status_after, stored_lines, two_levels, with_catalog, with_sample,
}

with scenarios
with Keys, KeyChecks = server_keys()

test "reorganizations and edits at once lose nothing, and readers never see one half done" {
  with_sample(ann => {
    desk = ann.get("/models/desk").json_at("final")
    plans = [
      `{"action":"dissolve","profile":"office"}`,
      `{"action":"extract","profile":"all","models":["desk","solo","tower"]}`,
      `{"action":"dissolve","profile":"base"}`,
    ]
    _ = tasks.map_index(5, at => match at {
      0..=2 => expect ann.post("/reorganizations", plans[at]).status() == 201
      3 => expect ann.patch("/models/tower", `{"programs":{"mail":null}}`).status() == 200
      else => for _ in 0..20 { expect ann.get("/models/desk").json_at("final") == desk }
    })

    expect ann.get("/models/desk").json_at("final") == desk
    expect ann.get("/models/tower").json_at("final")
      == `{"programs":{"browser":"1"},"settings":{"lang":"de","mail":"off"}}`
    expect test_db.rows("select entries from catalog") == test_db.rows("select count(*) from entry")
  })
}

test "lifts and an edit at once lose nothing, and readers never see a lift half done" {
  with_catalog(two_levels, () => {
    (x1, names) = (admin().get("/models/x1").json_at("final"), ["root", "x", "root"])
    _ = tasks.map_index(5, at => match at {
      0..=2 => expect reorganize(lift_of(names[at])).status() == 201
      3 => expect admin().patch("/models/r", `{"programs":{"cad":"2"}}`).status() == 200
      else => for _ in 0..20 { expect admin().get("/models/x1").json_at("final") == x1 }
    })

    expect stored_lines().filter(line => line.contains(":"))
      == ["model r under root: cad=2 game=1 mail=4", "profile root: mail=5"]
  })
}

test "two profiles that are moved under each other at once don't make a loop" {
  with_sample(ann => {
    expect ann.post("/profiles", `{"name":"other"}`).status() == 201
    plans = [
      `{"action":"move","name":"base","parent":"other"}`,
      `{"action":"move","name":"other","parent":"office"}`,
    ]
    statuses = tasks.map_index(2, at => ann.post("/reorganizations", plans[at]).status())
    expect statuses.sorted() == [201, 409]
  })
}

test "of two profiles that are dissolved into each other at once, one is left" {
  with_catalog(near_twins, () => {
    b = admin().get("/models/b").json_at("final")
    plans = [dissolve_of("old", "new"), dissolve_of("new", "old")]
    replies = tasks.map_index(3, at => {
      if at < 2 { return reorganize(plans[at]).status() }
      for _ in 0..20 { expect admin().get("/models/b").json_at("final") == b }
      200
    })

    expect replies.sorted() == [200, 201, 404]
    merged_into_old: List<Text> = [
      "model a under old: mail=5",
      "model b under old",
      "model c under old: mail=5",
      "profile old: game=1 mail=4",
    ]
    expect stored_lines() == if replies[0] == 201 { merged_twins } else { merged_into_old }
    expect history_size(admin()) == 1
  })
}

test "a change that waits 30 seconds for its turn gets 503, and saves nothing" {
  with_catalog(["model m: mail=1"], () => {
    change = admin().new_request("PATCH", "/models/m", `{"programs":{"mail":"2"}}`)
    (_, status) = tasks.all(
      () => hold("select 1 from catalog for update", 32s),
      () => status_after(500ms, change),
    )
    expect status == 503
    expect stored_lines() == ["model m: mail=1"]
  })
}
