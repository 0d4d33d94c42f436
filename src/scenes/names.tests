// Which names a new profile or model may have.
import json
import keys { KeyChecks }
import server/scenarios { TestClient }
import ../main {
  admin, extract_of, is_bad_field, server_keys, stored_lines, with_catalog, with_sample,
  with_server,
}

with scenarios
with Keys, KeyChecks = server_keys()

fn named(name: Str) -> Text { json.object().text("name", name).finish() }

test "a name is refused unless it can be used in a path" {
  with_server(() => {
    for name in ["", ".", "..", "a/b", "a\\b", "a\nb", "a".repeat(101)] {
      expect admin().post("/models", named(name)).status() == 400
    }

    for name in [
      "Pad X1 (Gen 9)",
      "50% off?",
      "a%2Fb",
      "...",
      ". .",
      "NULL",
      `{"a",b}`,
      "é".repeat(100),
    ] {
      expect admin().post("/models", named(name)).status() == 201
      expect admin().get("/models/{name.percent_encode()}").text_at("name") == name
    }
  })
}

test "nothing is given a name that a path would take for something else" {
  with_sample(ann => {
    for name in ["v1;.", "..;x", "\u{fffd}"] {
      expect ann.post("/models", named(name)).status() == 400
      expect ann.post("/reorganizations", extract_of(name, ["solo"])).status() == 400
    }
  })
}

test "a name that's pasted with a stray space is refused, and others are compared exactly" {
  with_catalog(["model air"], () => {
    for name in [" air", "air ", "air\u{a0}", "air\u{3000}", "air\u{200b}", "a\u{ad}ir", " "] {
      for path in ["/models", "/profiles"] {
        expect is_bad_field(admin().post(path, named(name)), "name")
      }
    }

    for path in ["/reorganizations/preview", "/reorganizations"] {
      plan = `{"action":"extract","profile":"eu ","models":["air"]}`
      expect is_bad_field(admin().post(path, plan), "profile")
    }

    for name in ["Air 13", "caf\u{e9}", "cafe\u{301}"] {
      expect admin().post("/models", named(name)).status() == 201
    }

    expect stored_lines() == ["model Air 13", "model air", "model cafe\u{301}", "model caf\u{e9}"]
  })
}

test "each way of naming something refuses a name in the same words" {
  with_catalog(["model m"], () => {
    for (name, words) in [
      ("a/b", "has to be 1 to 100 characters that can go in a path, with no slash"),
      ("v1;.", "would be taken for something else in a path"),
      (" v1;.", "would be taken for something else in a path"),
      ("eu ", "can't begin or end with a space, or have an invisible character"),
    ] {
      for (path, body, field) in [
        ("/models", named(name), "name"),
        ("/profiles", named(name), "name"),
        ("/reorganizations/preview", extract_of(name, ["m"]), "profile"),
        ("/reorganizations", extract_of(name, ["m"]), "profile"),
      ] {
        reply = admin().post(path, body)
        expect is_bad_field(reply, field) and reply.text_at("error") == "{field}: {words}"
      }
    }
  })
}

// The statuses for `name` as a new model, a new profile, an extract's preview and an extract. What
// they build on is missing, so nothing is added, and a 404 shows that the name was accepted.
fn statuses_for_new(client: TestClient, name: Str) -> List<Int> {
  body = json.object().text("name", name).text("parent", "missing").finish()
  plan = extract_of(name, ["missing"])
  [
    client.post("/models", body).status(),
    client.post("/profiles", body).status(),
    client.post("/reorganizations/preview", plan).status(),
    client.post("/reorganizations", plan).status(),
  ]
}

// These two lists are all that has White_Space in Unicode's PropList.txt.
const spaces: Str = " \u{a0}\u{1680}\u{2000}\u{2001}\u{2002}\u{2003}\u{2004}\u{2005}\u{2006}\u{2007}\u{2008}\u{2009}\u{200a}\u{202f}\u{205f}\u{3000}"
const breaks: Str = "\t\n\u{b}\u{c}\r\u{85}\u{2028}\u{2029}"
const invisible: Str = "\u{ad}\u{200b}\u{2060}\u{feff}"

// Some of these are as hard to see, but the rule is a simple one.
const allowed_anywhere: Str =
  "-\u{ac}\u{ae}\u{301}\u{180e}\u{200c}\u{200d}\u{2061}\u{2800}\u{3164}\u{fefe}𝄞"

test "each way of naming something refuses blank characters just where it should" {
  with_server(() => {
    for (chars, at_an_end, inside) in [
      (spaces, 400, 404),
      (breaks, 400, 400),
      (invisible, 400, 400),
      (allowed_anywhere, 404, 404),
    ] {
      for c in chars.chars {
        for (name, status) in [
          ("{c}", at_an_end),
          ("{c}é", at_an_end),
          ("é{c}", at_an_end),
          ("é{c}é", inside),
        ] {
          expect (name, statuses_for_new(admin(), name)) == (name, List.filled(4, status))
        }
      }
    }
  })
}

// The router is the judge here, so this also notices if the library's idea of a path changes.
test "each way of naming something accepts exactly the trimmed names that a path can carry" {
  set_time_limit(2m)
  pieces: List<Text> = [".", ";", "%", "%2e", "?", " ", "\u{fffd}"]
  pairs = pieces.flat_map(first => pieces.map(second => first + second))
  names = pieces + pairs + pairs.flat_map(pair => pieces.map(last => pair + last))
  with_sample(ann => {
    for name in names {
      found = json.parse(ann.get("/models/{name.percent_encode()}").body)
      is_carried = found.at("name").opt_text() == name
      is_allowed = is_carried and not name.starts_with(" ") and not name.ends_with(" ")
      expect (name, statuses_for_new(ann, name))
        == (name, List.filled(4, if is_allowed { 404 } else { 400 }))

      preview = ann.post("/reorganizations/preview", extract_of(name, ["solo"]))
      expect (name, preview.status()) == (name, if is_allowed { 200 } else { 400 })
    }
  })
}
