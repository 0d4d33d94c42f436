// Adding, showing, listing, changing and deleting profiles and models.
import json
import keys { KeyChecks }
import server/scenarios { Reply, kill, start }
import ../main { admin, is_refused, server_keys, with_catalog, with_sample, with_server }

with scenarios
with Keys, KeyChecks = server_keys()

test "a model shows its overrides and what it ships with, after a restart too" {
  with_sample(ann => {
    kill()
    start([])
    desk = ann.get("/models/desk")
    expect desk.text_at("parent") == "office"
    expect desk.json_at("overrides") == `{"programs":{"browser":"2"},"settings":{}}`
    expect desk.json_at("final")
      == `{"programs":{"browser":"2","mail":"1"},"settings":{"lang":"en"}}`
    expect ann.get("/profiles/office").json_at("overrides.programs") == `{"game":null,"mail":"1"}`
    expect ann.get("/models/tower").json_at("final")
      == `{"programs":{"browser":"1","mail":"1"},"settings":{"lang":"de","mail":"off"}}`
  })
}

test "lists are in order of name, and can be narrowed to one parent" {
  with_sample(ann => {
    expect ann.get("/profiles").json_at("items")
      == `[{"name":"base","parent":null},{"name":"office","parent":"base"}]`
    first = ann.get("/models?parent=office&limit=1")
    expect first.text_at("items.0.name") == "desk"
    expect ann.get("/models?parent=office&after={first.text_at("next")}").json_at("items")
      == `[{"name":"tower","parent":"office"}]`
  })
}

test "a list that's narrowed to an unknown parent is empty" {
  with_server(() => {
    listed = admin().get("/models?parent=nobody")
    expect listed.status() == 200 and listed.json_at("items") == "[]"
  })
}

test "a refusal says which name is at fault" {
  with_sample(ann => {
    expect is_refused(ann.post("/models", `{"name":"base"}`), 409, "name_taken", "base")
    under_model = ann.post("/models", `{"name":"mini","parent":"desk"}`)
    expect is_refused(under_model, 404, "unknown_profile", "desk")
    expect is_refused(ann.get("/models/base"), 404, "unknown_model", "base")
  })
}

test "a profile's change reaches its models, and drops the overrides that now agree with it" {
  with_sample(ann => {
    changed = ann.patch("/profiles/base", `{"programs":{"browser":"2"},"settings":{"lang":null}}`)
    expect changed.json_at("final") == `{"programs":{"browser":"2","game":"1"},"settings":{}}`
    expect ann.get("/models/desk").json_at("overrides") == `{"programs":{},"settings":{}}`
    expect ann.get("/models/tower").json_at("final")
      == `{"programs":{"browser":"2","mail":"1"},"settings":{"lang":"de","mail":"off"}}`
  })
}

test "a model inherits an item again once it's given the inherited value" {
  with_sample(ann => {
    changed = ann.patch("/models/tower", `{"settings":{"lang":"en"}}`)
    expect changed.json_at("overrides.settings") == `{"mail":"off"}`
    expect is_refused(ann.patch("/models/base", `{}`), 404, "unknown_model", "base")
  })
}

test "a model follows its profile once they've agreed, and the profile outlasts it" {
  with_catalog(["profile p: mail=1", "model m under p: mail=2"], () => {
    for body in [`{"programs":{"mail":"2"}}`, `{"programs":{"mail":"1"}}`] {
      expect admin().patch("/profiles/p", body).status() == 200
    }

    m = admin().get("/models/m")
    expect m.json_at("overrides") == `{"programs":{},"settings":{}}`
    expect m.json_at("final.programs") == `{"mail":"1"}`

    expect admin().delete("/models/m").status() == 204
    expect admin().get("/profiles/p").json_at("overrides.programs") == `{"mail":"1"}`
  })
}

test "a model can be deleted, and its name used again" {
  with_sample(ann => {
    expect ann.delete("/models/desk").status() == 204
    expect is_refused(ann.delete("/models/desk"), 404, "unknown_model", "desk")
    expect is_refused(ann.delete("/models/office"), 404, "unknown_model", "office")
    expect ann.post("/models", `{"name":"desk"}`).status() == 201
    expect ann.get("/models/desk").json_at("final") == `{"programs":{},"settings":{}}`
  })
}

test "choices that can't be stored are refused" {
  with_sample(ann => {
    for body in [
      `{"programs":{"":"1"}}`,
      `{"programs":{"a":1}}`,
      `{"programs":{"a":"1","a":"2"}}`,
      `{"programs":{"a":"\u0000"}}`,
      `{"program":{"a":"1"}}`,
    ] {
      expect ann.patch("/models/desk", body).status() == 400
    }
  })
}

fn patch_setting(name: Str, value: Str) -> Reply {
  body = json.object().object("settings", json.object().text(name, value))
  admin().patch("/models/m", body.finish())
}

test "the limits on a setting's name and value count bytes" {
  with_catalog(["model m"], () => {
    (name, value) = ("\u{e9}".repeat(100), "\u{e9}".repeat(250))
    expect patch_setting(name, value).status() == 200
    expect patch_setting("{name}a", value).status() == 400
    expect patch_setting("a", "{value}a").status() == 400
    expect admin().get("/models/m").json_at("final.settings")
      == json.object().text(name, value).finish()
  })
}

test "values that SQL could misread come back as they were sent" {
  with_sample(ann => {
    settings = `{"NULL":"NULL","a\\b":"\"{x,y}\"","empty":""}`
    expect ann.patch("/models/solo", `{"settings":` + settings + `}`).status() == 200
    expect ann.get("/models/solo").json_at("final.settings") == settings
  })
}
