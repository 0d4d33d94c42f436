// Requests that come up against the real quotas.
import json
import keys { KeyChecks }
import server/scenarios
import ../main {
  admin, answer_with, counts_in, dissolve_of, extract_of, is_refused, lift_of, reorganize,
  server_keys, stored_lines, suggested, what_ships, with_catalog, with_sample,
}

with scenarios
with Keys, KeyChecks = server_keys()

// Distinct programs, for a line of `add_node`.
fn programs(count: Size) -> Text { List.filled_by(count, at => "{at}=1").join(" ") }

test "a change that's over a quota is refused, and saves nothing" {
  with_sample(ann => {
    (shipped, many) =
      (what_ships(ann), Map.of(List.filled_by(4994, at => at), at => ("{at}", "on")))
    reply = ann.patch("/profiles/base", json.object().put("settings", many).finish())
    expect is_refused(reply, 409, "too_many_inherited", "tower")
    expect what_ships(ann) == shipped
  })
}

test "a profile can't be moved to where a model below it would be over its quota" {
  with_sample(ann => {
    // Under big, office would leave out each of its entries and have 3 more. With its own 2,
    // tower's line would then have 5,001.
    many = Map.of(List.filled_by(2498, at => at), at => ("{at}", "on"))
    big = json.object().text("name", "big").put("settings", many).finish()
    expect ann.post("/profiles", big).status() == 201

    plan = `{"action":"move","name":"office","parent":"big"}`
    for path in ["/reorganizations/preview", "/reorganizations"] {
      expect is_refused(ann.post(path, plan), 409, "too_many_inherited", "tower")
    }
  })
}

test "a profile can't be picked if a model below it would then be over its quota" {
  full = "model full under air: {programs(5000)}"
  with_catalog(["profile air", full, "model a: mail=4", "model b: mail=4"], () => {
    reply = reorganize(extract_of("all", ["a", "b"], ["air"]))
    expect is_refused(reply, 409, "too_many_inherited", "full")
  })
}

// Each model is exactly at the quota on its line, and a lift of p would take d past it.
fn with_nearly_full_profile(scene: fn()) {
  full = "profile p: {programs(4999)}"
  with_catalog(
    [
      full,
      "model a under p: mail=4",
      "model b under p: mail=4",
      "model c under p: mail=4",
      "model d under p: cad=2",
    ],
    scene,
  )
}

test "a lift is refused if a model would then be over its quota" {
  with_nearly_full_profile(() => {
    before = stored_lines()
    expect is_refused(reorganize(lift_of("p")), 409, "too_many_inherited", "d")
    expect stored_lines() == before
  })
}

test "a lift that a quota would refuse isn't suggested" {
  with_nearly_full_profile(
    () => expect suggested() == answer_with([(extract_of(none, ["a", "b", "c"], []), 2)])
  )
}

test "the quotas judge only a lift's final result" {
  // Once x is lifted, full's line has 5,002 entries. Lifting root then takes it back to 5,000.
  full = "model full under x: {programs(4999)}"
  with_catalog(
    [
      "profile root: mail=4",
      "profile x under root",
      full,
      "model x1 under x: mail=-",
      "model x2 under x: mail=-",
      "model r under root: mail=-",
    ],
    () => {
      expect is_refused(reorganize(lift_of("x")), 409, "too_many_inherited", "full")
      expect counts_in(reorganize(lift_of("root"))) == (5003, 5000, 3)
    },
  )
}

test "the quotas judge the children that are handed over, and not the dissolved profile" {
  big = "profile big: {programs(2501)}"
  with_catalog([big, "profile old", "model a under old"], () => {
    before = stored_lines()
    expect is_refused(reorganize(dissolve_of("old", "big")), 409, "too_many_inherited", "a")
    expect stored_lines() == before

    expect admin().delete("/models/a").status() == 204
    expect is_refused(reorganize(dissolve_of("old", "nobody")), 404, "unknown_profile", "nobody")
    report = reorganize(dissolve_of("old", "big"))
    expect report.status() == 201 and counts_in(report) == (2501, 2501, 0)
  })
}

test "a dissolve is refused if a model further down would then be over its quota" {
  full = "model full under edu: {programs(4999)}"
  with_catalog(["profile new: cad=2", "profile old", "profile edu under old", full], () => {
    expect is_refused(reorganize(dissolve_of("old", "new")), 409, "too_many_inherited", "full")
  })
}
