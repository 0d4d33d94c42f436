// Which query parameters each route takes.
import keys { KeyChecks }
import server/scenarios { anonymous, served_routes }
import server/test_db
import ../main {
  add_account, admin, history_size, is_bad_field, lift_of, reorganize, server_keys, stored_lines,
  with_catalog, with_sample, with_server,
}

with scenarios
with Keys, KeyChecks = server_keys()

test "a change whose query asks for a dry run is refused, and isn't carried out" {
  with_catalog(["profile p: mail=1", "model m under p"], () => {
    plan = `{"action":"dissolve","profile":"p"}`
    expect is_bad_field(admin().post("/reorganizations?preview=true", plan), "preview")
    expect is_bad_field(admin().delete("/models/m?dry"), "dry")
    expect admin().delete("/models/m?=dry").text_at("code") == "unknown_name"
    expect is_bad_field(
      admin().patch("/models/m?dry_run=1", `{"programs":{"mail":"9"}}`),
      "dry_run",
    )
    expect is_bad_field(admin().post("/models?parent=p", `{"name":"n"}`), "parent")
    expect stored_lines() == ["model m under p", "profile p: mail=1"]
    expect history_size(admin()) == 0

    report = reorganize(plan)
    expect report.status() == 201 and report.int_at("entries_saved") == 0
  })
}

test "a read whose query has a misspelled, empty or misplaced filter is refused" {
  with_catalog(["profile eu", "model e under eu", "model m"], () => {
    for (path, field) in [
      ("/models?parnet=eu", "parnet"),
      ("/models?Parent=eu", "Parent"),
      ("/models?parent=", "parent"),
      ("/models?parent", "parent"),
      ("/profiles?parent=", "parent"),
      ("/models/e?limit=1", "limit"),
      ("/suggestions?after=x", "after"),
      ("/reorganizations?parent=eu", "parent"),
    ] {
      expect (path, is_bad_field(admin().get(path), field)) == (path, true)
    }

    for query in ["parent=eu&limit=5&after=", "%70arent=eu", "&parent=eu&"] {
      expect admin().get("/models?{query}").body == `{"items":[{"name":"e","parent":"eu"}]}`
    }

    expect anonymous().get("/healthz?x=1").status() == 200
  })
}

test "a refusal names the first unknown parameter, or else a limit that's too large" {
  with_server(() => {
    for (path, field) in [
      ("/models?limit=1&zeta=1&alpha=2", "zeta"),
      ("/models?alpha=2&zeta=1", "alpha"),
      ("/models?limit=0&zeta", "zeta"),
      ("/models?limit=501", "limit"),
      ("/accounts?limit=501", "limit"),
      ("/reorganizations?limit=101", "limit"),
    ] {
      expect (path, is_bad_field(admin().get(path), field)) == (path, true)
    }
  })
}

test "a wrong path, a stranger or too low a role is refused ahead of a query" {
  with_sample(ann => {
    expect ann.get("/models/%FF?dry").status() == ann.get("/models/%FF").status()
    expect ann.get("/nothing?dry").status() == 404
    expect ann.delete("/models?dry").status() == 405
    expect anonymous().delete("/models/desk?dry").status() == 401
    expect add_account("bo", :approver).delete("/models/desk?dry").status() == 403
    expect ann.post("/accounts/2/token?dry", "").status() == 403
  })
}

test "HEAD takes the query that GET does" {
  with_server(() => {
    expect admin().call("HEAD", "/models?limit=1", "").status() == 200
    expect admin().call("HEAD", "/models?dry", "").status() == 400
  })
}

// A request that each route accepts on the sample, and the parameters that README.md gives it.
fn example_for(route: Str) -> (Str, Str, List<Text>) {
  plan = `{"action":"dissolve","profile":"base"}`
  match route {
    "GET /profiles" => ("/profiles", "", ["parent", "limit", "after"])
    "GET /profiles/:name" => ("/profiles/base", "", [])
    "POST /profiles" => ("/profiles", `{"name":"new"}`, [])
    "PATCH /profiles/:name" => ("/profiles/base", `{"programs":{"cad":"1"}}`, [])
    "GET /models" => ("/models", "", ["parent", "limit", "after"])
    "GET /models/:name" => ("/models/desk", "", [])
    "POST /models" => ("/models", `{"name":"new"}`, [])
    "PATCH /models/:name" => ("/models/desk", `{"programs":{"cad":"1"}}`, [])
    "DELETE /models/:name" => ("/models/desk", "", [])
    "POST /reorganizations" => ("/reorganizations", plan, [])
    "POST /reorganizations/preview" => ("/reorganizations/preview", plan, [])
    "GET /reorganizations" => ("/reorganizations", "", ["limit", "after"])
    "GET /reorganizations/:id" => ("/reorganizations/1", "", [])
    "GET /suggestions" => ("/suggestions", "", ["limit"])
    "GET /accounts" => ("/accounts", "", ["limit", "after"])
    "POST /accounts" => ("/accounts", `{"name":"cy","role":"admin"}`, [])
    "POST /accounts/:id/token" => ("/accounts/2/token", "", [])
    else => panic("a new route needs an example here")
  }
}

fn all_that_is_stored() -> List<List<Text?>> {
  test_db.rows("""
    select node::text from node union all select entry::text from entry
    union all select account::text from account
    union all select reorganization::text from reorganization order by 1
    """)
}

// It asks the server for its routes, so it covers those that are added later.
test "no route ignores a query parameter" (drawn: Text, value: Text?, route_at: u8) {
  set_time_limit(5m)
  with_sample(_ => {
    expect reorganize(lift_of("office")).status() == 201
    routes = served_routes().filter(((_, pattern)) => pattern != "/healthz")
    names: List<Text> = [drawn, "parent", "limit", "after", "Limit", "name", "id"]
    ending = if value is some(text) { "={text.percent_encode()}" } else { "" }
    stored = all_that_is_stored()
    for (method, pattern) in routes {
      (path, body, taken) = example_for("{method} {pattern}")
      first = if taken.is_empty() { "" } else { "limit=1&" }
      for name in names {
        if name.is_empty() and value is none { continue }  // That's no parameter at all.

        // One that the route takes has to be read, so it's sent a value that none may have.
        query = if taken.has(name) { "{name}=%2F" } else { first + name.percent_encode() + ending }
        reply = admin().call(method, "{path}?{query}", body)
        expect (method, path, query, reply.status()) == (method, path, query, 400)
        if taken.has(name) {
          expect reply.text_at("error").starts_with(name) and not reply.contains("unknown_name")
        } else {
          expect reply.text_at("code") == "unknown_name"
          expect name.is_empty() or reply.text_at("field") == name
        }
      }
    }

    expect all_that_is_stored() == stored

    // Without the query, the request is accepted.
    (method, pattern) = routes[Int(route_at) % routes.size]
    (path, body, _) = example_for("{method} {pattern}")
    expect admin().call(method, path, body).status() is 200..=204
  })
}
