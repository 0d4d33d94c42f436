// Dissolving a profile, into its parent or into another profile.
import keys { KeyChecks }
import server/scenarios
import ../main {
  add_account, admin, counts_in, dissolve_of, history_size, is_refused, merged_twins, near_twins,
  reorganize, server_keys, stored_lines, what_ships, with_catalog, with_sample,
}

with scenarios
with Keys, KeyChecks = server_keys()

test "dissolving a profile pushes its entries down to its children" {
  with_sample(ann => {
    (shipped, plan) = (what_ships(ann), `{"action":"dissolve","profile":"base"}`)
    expect counts_in(ann.post("/reorganizations", plan)) == (9, 7, 2)
    expect what_ships(ann) == shipped
    expect ann.get("/profiles").json_at("items") == `[{"name":"office","parent":null}]`
    expect is_refused(ann.post("/reorganizations", plan), 404, "unknown_profile", "base")
  })
}

test "without `into`, the children go to the profile's parent, and the report has no `into`" {
  with_catalog(near_twins, () => {
    plan = `{"action":"dissolve","profile":"old"}`
    report = reorganize(plan)
    expect counts_in(report) == (5, 6, -1) and report.json_at("plan") == plan
    expect admin().get("/reorganizations").json_at("items.0.plan") == plan
    expect stored_lines() == [
      "model a: game=1 mail=5",
      "model b: game=1 mail=4",
      "model c under new",
      "profile new: game=1 mail=5",
    ]
  })
}

test "a dissolve hands the children to another profile, with one report" {
  with_catalog(near_twins, () => {
    report = reorganize(dissolve_of("old", "new"))
    expect report.status() == 201 and counts_in(report) == (5, 3, 2)
    expect stored_lines() == merged_twins
    expect is_refused(admin().get("/profiles/old"), 404, "unknown_profile", "old")

    history = admin().get("/reorganizations")
    expect history.int_at("items.size") == 1
    expect history.json_at("items.0.plan") == `{"action":"dissolve","profile":"old","into":"new"}`
  })
}

test "`into` has to name a profile, and an approver can only preview such a dissolve" {
  with_catalog(near_twins, () => {
    (before, bo) = (stored_lines(), add_account("bo", :approver))
    for path in ["/reorganizations/preview", "/reorganizations"] {
      for into in ["c", "a", "nobody", "", "a/b"] {
        expect is_refused(
          admin().post(path, dissolve_of("old", into)),
          404,
          "unknown_profile",
          into,
        )
      }

      for profile in ["gone", "a"] {
        reply = admin().post(path, dissolve_of(profile, "nobody"))
        expect is_refused(reply, 404, "unknown_profile", profile)
      }

      for into in ["null", "1", "true", `["new"]`, `{}`, `"\u0000"`] {
        plan = `{"action":"dissolve","profile":"old","into":` + into + `}`
        expect (into, admin().post(path, plan).status()) == (into, 400)
      }
    }

    expect counts_in(bo.post("/reorganizations/preview", dissolve_of("old", "new"))) == (5, 3, 2)
    expect bo.post("/reorganizations", dissolve_of("old", "new")).status() == 403
    expect stored_lines() == before
    expect history_size(admin()) == 0
  })
}

test "a child profile that's handed over keeps its children, and entries may be added" {
  with_catalog(
    [
      "profile old: mail=4",
      "profile new: mail=4 cad=2",
      "model a under old",
      "model b under old",
      "profile edu under old: chat=2",
      "model e under edu: chat=3",
    ],
    () => {
      expect counts_in(reorganize(dissolve_of("old", "new"))) == (5, 7, -2)
      expect stored_lines() == [
        "model a under new: cad=-",
        "model b under new: cad=-",
        "model e under edu: chat=3",
        "profile edu under new: cad=- chat=2",
        "profile new: cad=2 mail=4",
      ]
    },
  )
}

const three_levels: List<Str> = [
  "profile root: mail=4",
  "profile mid under root: mail=5",
  "profile old under mid: mail=4",
  "model a under old",
  "model b under old: game=1",
]

test "a profile can be dissolved into one that's further above it" {
  with_catalog(three_levels, () => {
    expect counts_in(reorganize(dissolve_of("old", "root"))) == (4, 3, 1)
    expect stored_lines() == [
      "model a under root",
      "model b under root: game=1",
      "profile mid under root: mail=5",
      "profile root: mail=4",
    ]
  })
}

test "dissolving a profile into its parent is the same as without `into`" {
  plan = each(dissolve_of("old", "mid"), `{"action":"dissolve","profile":"old"}`)
  with_catalog(three_levels, () => {
    report = reorganize(plan)
    expect counts_in(report) == (4, 5, -1) and report.json_at("plan") == plan
    expect stored_lines() == [
      "model a under mid: mail=4",
      "model b under mid: game=1 mail=4",
      "profile mid under root: mail=5",
      "profile root: mail=4",
    ]
  })
}

test "a profile can't be dissolved into itself, or into one below it" {
  with_catalog(three_levels + ["profile bare"], () => {
    before = stored_lines()
    for (profile, into) in [("root", "mid"), ("root", "old"), ("old", "old"), ("bare", "bare")] {
      for path in ["/reorganizations/preview", "/reorganizations"] {
        expect is_refused(
          admin().post(path, dissolve_of(profile, into)),
          409,
          "would_loop",
          profile,
        )
      }
    }

    expect stored_lines() == before
    expect history_size(admin()) == 0
  })
}
