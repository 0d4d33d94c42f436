// Giving picked models and profiles a new parent.
import keys { KeyChecks }
import server/scenarios
import ../main {
  admin, counts_in, extract_of, families, history_size, is_refused, reorganize, server_keys,
  stored_lines, what_ships, with_catalog, with_sample,
}

with scenarios
with Keys, KeyChecks = server_keys()

test "picked models get a common parent, and ship as they did" {
  with_sample(ann => {
    shipped = what_ships(ann)
    plan = `{"action":"extract","profile":"all","models":["desk","solo","tower"]}`
    expect counts_in(ann.post("/reorganizations", plan)) == (9, 12, -3)
    expect what_ships(ann) == shipped
    expect ann.get("/profiles/all").json_at("overrides")
      == `{"programs":{"browser":"2","mail":"1"},"settings":{}}`
    expect ann.get("/models?parent=all").int_at("items.size") == 3
  })
}

test "a model can't be picked twice to make a majority, and at least one has to be picked" {
  with_sample(ann => {
    twice = `{"action":"extract","profile":"new","models":["desk","desk","tower"]}`
    expect ann.post("/reorganizations", twice).status() == 400
    expect ann.post("/reorganizations", `{"action":"extract","profile":"new","models":[]}`).status()
      == 400
  })
}

test "a picked profile counts as one child, and keeps its own children" {
  with_catalog(families, () => {
    plan = `{"action":"extract","profile":"all","models":["solo"],"profiles":["air","pro"]}`
    report = reorganize(plan)
    expect counts_in(report) == (6, 5, 1) and report.json_at("plan") == plan
    expect stored_lines() == [
      "model a1 under air",
      "profile air under all",
      "profile all: game=1 mail=4",
      "model p1 under pro",
      "profile pro under all: cad=2 game=-",
      "model solo under all: mail=3",
    ]
  })
}

test "a wrong pick is refused, and changes nothing" {
  with_catalog(families, () => {
    before = stored_lines()
    expect is_refused(reorganize(extract_of("all", ["a1"], ["air"])), 409, "nested_pick", "a1")
    for name in ["solo", "all"] {
      reply = reorganize(extract_of("all", profiles: [name]))
      expect is_refused(reply, 404, "unknown_profile", name)
    }

    malformed: List<Text> = [
      extract_of("all", profiles: ["air", "air"]),
      extract_of("all", ["air"], ["air"]),
      extract_of("all", [], []),
      extract_of("all", profiles: []),
      `{"action":"extract","profile":"all","profiles":["air"],"models":null}`,
      extract_of("all", profiles: ["\u{0}"]),
      extract_of("all"),
    ]
    for plan in malformed { expect (plan, reorganize(plan).status()) == (plan, 400) }

    expect stored_lines() == before
    expect history_size(admin()) == 0
  })
}

test "an unknown pick is refused ahead of a nested one, and that ahead of a name that's taken" {
  with_catalog(["profile p", "model m under p"], () => {
    for (plan, status, code, name) in [
      (extract_of("p", ["m", "gone"], ["p"]), 404, "unknown_model", "gone"),
      (extract_of("p", ["m"], ["p"]), 409, "nested_pick", "m"),
      (extract_of("p", ["m"]), 409, "name_taken", "p"),
    ] {
      for path in ["/reorganizations/preview", "/reorganizations"] {
        expect is_refused(admin().post(path, plan), status, code, name)
      }
    }
  })
}
