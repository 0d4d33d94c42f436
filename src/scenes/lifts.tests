// Lifting the choices that most of a profile's children share.
import keys { KeyChecks }
import server/scenarios
import ../main {
  add_account, add_node, admin, counts_in, families, is_refused, lift_of, mostly_updated,
  only_child, reorganize, server_keys, stored_lines, two_levels, with_catalog,
}

with scenarios
with Keys, KeyChecks = server_keys()

test "a lift takes what more than half of the children share, and the same lift again saves nothing" {
  with_catalog(mostly_updated, () => {
    for counts in [(7, 5, 2), (5, 5, 0)] {
      report = reorganize(lift_of("base"))
      expect report.status() == 201 and counts_in(report) == counts
      expect stored_lines() == [
        "model a under base: game=-",
        "model b under base: game=-",
        "profile base: game=1 mail=5",
        "model c under base",
        "model d under base: mail=4",
      ]
    }

    history = admin().get("/reorganizations")
    expect history.int_at("items.size") == 2 and history.json_at("items.1.plan") == lift_of("base")
  })
}

test "a child profile votes as it stands after its own lift" {
  with_catalog(two_levels, () => {
    expect counts_in(reorganize(lift_of("root"))) == (10, 3, 7)
    expect stored_lines().filter(line => line.contains(":"))
      == ["model r under root: game=1 mail=4", "profile root: mail=5"]
  })
}

test "a lift changes nothing outside its branch" {
  with_catalog(two_levels, () => {
    expect counts_in(reorganize(lift_of("x"))) == (10, 8, 2)
    expect stored_lines() == [
      "model r under root",
      "profile root: game=1 mail=4",
      "profile x under root: game=- mail=5",
      "model x1 under x",
      "model x2 under x",
      "profile y under root",
      "model y1 under y: game=- mail=5",
      "model y2 under y: game=- mail=5",
    ]
  })
}

test "after a lift, a new model lacks a program that most of the children left out" {
  with_catalog(
    ["profile p: game=1", "model a under p: game=-", "model b under p: game=-", "model c under p"],
    () => {
      expect reorganize(lift_of("p")).status() == 201
      add_node("model new under p")
      expect admin().get("/models/c").json_at("final.programs") == `{"game":"1"}`
      expect admin().get("/models/new").json_at("final.programs") == `{}`
    },
  )
}

test "nothing is lifted from an only child" {
  with_catalog(only_child, () => {
    expect counts_in(reorganize(lift_of("p"))) == (2, 2, 0)
    expect stored_lines() == ["model m under p: mail=5", "profile p: mail=4"]
  })
}

test "only a profile can be lifted, and an approver can only preview that" {
  with_catalog(families, () => {
    (before, bo) = (stored_lines(), add_account("bo", :approver))
    for name in ["solo", "nothing"] {
      expect is_refused(reorganize(lift_of(name)), 404, "unknown_profile", name)
    }

    expect counts_in(bo.post("/reorganizations/preview", lift_of("air"))) == (6, 6, 0)
    expect bo.post("/reorganizations", lift_of("air")).status() == 403
    expect stored_lines() == before
  })
}
