// Accounts, their tokens, and what each role may do.
import json
import keys { KeyChecks }
import sql
import tasks
import server/access_test { Customer }
import server/scenarios { Call, TestClient, anonymous, start }
import server/test_db
import ../main {
  add_account, admin, dissolve_of, extract_of, hold, lift_of, move_of, server_keys, status_after,
  what_ships, with_rows, with_sample, with_server, with_token,
}

with scenarios
with Keys, KeyChecks = server_keys()

// ## Tokens

test "only admins hand out tokens, and a new token ends the last one" {
  with_server(() => {
    ann = add_account("ann", :engineer)
    expect ann.get("/profiles").int_at("items.size") == 0
    expect anonymous().get("/profiles").status() == 401
    expect ann.post("/accounts/2/token", "").status() == 403
    expect admin().post("/accounts/2/token", "").status() == 201
    expect ann.get("/profiles").status() == 401
  })
}

fn restart_with_admin_token(token: Str) -> TestClient {
  Keys.put("ADMIN_TOKEN", token.bytes)
  start([])
  with_token("new admin", token)
}

test "account 1 has no token but ADMIN_TOKEN, and another admin's lasts until it's replaced" {
  with_server(() => {
    (spare, sam) = (add_account("spare", :admin), add_account("sam", :engineer))
    expect admin().post("/accounts/1/token", "").status() == 409
    expect spare.post("/accounts/1/token", "").status() == 409
    expect sam.post("/accounts/1/token", "").status() == 403

    owner = restart_with_admin_token("another token for the admin")
    expect admin().get("/models").status() == 401
    expect spare.get("/models").status() == 200
    expect owner.post("/accounts/2/token", "").status() == 201
    expect spare.get("/models").status() == 401
  })
}

// Sends `first` and then `second`, while another transaction holds the rows that `lock` reads.
fn statuses_behind(lock: sql.Statement<Int>, first: Call, second: Call) -> (Int, Int) {
  (_, one, other) = tasks.all(
    () => hold(lock, 2s),
    () => status_after(500ms, first),
    () => status_after(1s, second),
  )
  (one, other)
}

test "a change that's waiting for its turn is refused if its token is replaced meanwhile" {
  with_sample(ann => {
    shipped = what_ships(ann)
    change = ann.new_request("PATCH", "/profiles/base", `{"programs":{"spy":"1"}}`)
    end_token = admin().new_request("POST", "/accounts/2/token", "")
    expect statuses_behind("select 1 from catalog for update", change, end_token) == (401, 201)
    expect what_ships(admin()) == shipped
  })
}

test "an admin can't outlast the end of their token by replacing it at the same time" {
  with_server(() => {
    renew = add_account("eve", :admin).new_request("POST", "/accounts/2/token", "")
    end_token = admin().new_request("POST", "/accounts/2/token", "")
    expect statuses_behind("select 1 from account where id = 2 for update", end_token, renew)
      == (201, 401)
  })
}

// ## Listing

test "only an admin can list the accounts, which shows nothing of their tokens" {
  with_server(() => {
    (spare, sam) = (add_account("spare", :admin), add_account("sam", :engineer))
    all: List<Text> = [
      `{"id":1,"name":"admin","role":"admin"}`,
      `{"id":2,"name":"spare","role":"admin"}`,
      `{"id":3,"name":"sam","role":"engineer"}`,
    ]
    for client in [admin(), spare] {
      expect client.get("/accounts").body == "\{\"items\":[{all.join(",")}]}"
    }

    first = admin().get("/accounts?limit=2")
    expect first.json_at("items") == "[{all[0]},{all[1]}]"
    expect admin().get("/accounts?after={first.text_at("next")}").body == "\{\"items\":[{all[2]}]}"

    expect sam.get("/accounts").status() == 403
    expect add_account("bo", :approver).get("/accounts").status() == 403
    expect anonymous().get("/accounts").status() == 401
  })
}

test "the pages of accounts have each of them, by rising id" {
  many: List<Sql> = [
    "insert into account (name, role) select -n, 'approver' from generate_series(2, 501) n",
  ]
  with_rows(:current, many, () => {
    first = admin().get("/accounts")
    expect json.parse(first.body).at("items").items().map(item => item.at("id").int())
      == List.filled_by(500, at => at + 1)
    expect admin().get("/accounts?after={first.text_at("next")}").body
      == `{"items":[{"id":501,"name":"-501","role":"approver"}]}`
  })
}

// ## Roles

test "approvers can't change the catalog, and strangers can't read it" {
  with_sample(ann => {
    (shipped, bo) = (what_ships(ann), add_account("bo", :approver))
    plan = `{"action":"dissolve","profile":"base"}`
    for (client, status) in [(copy bo, 403), (anonymous(), 401)] {
      expect client.post("/profiles", `{"name":"new"}`).status() == status
      expect client.post("/models", `{"name":"new"}`).status() == status
      expect client.patch("/profiles/base", `{"programs":{"new":"1"}}`).status() == status
      expect client.patch("/models/desk", `{"programs":{"new":"1"}}`).status() == status
      expect client.delete("/models/desk").status() == status
      expect client.post("/reorganizations", plan).status() == status
      expect client.post("/accounts", `{"name":"cy","role":"admin"}`).status() == status
    }

    expect what_ships(bo) == shipped
    expect anonymous().post("/reorganizations/preview", plan).status() == 401
    for path in [
      "/models", "/models/desk", "/profiles/base", "/reorganizations", "/reorganizations/1",
      "/suggestions",
    ] {
      expect anonymous().get(path).status() == 401
    }
  })
}

fn add_team(name: Str) -> Customer {
  (engineer, approver) =
    (add_account("{name} eng", :engineer), add_account("{name} app", :approver))
  for (path, body) in [
    ("/profiles", `{"name":"NAME-top"}`),
    ("/profiles", `{"name":"NAME-office","parent":"NAME-top"}`),
    ("/profiles", `{"name":"NAME-home"}`),
    ("/profiles", `{"name":"NAME-work"}`),
    ("/models", `{"name":"NAME-desk","parent":"NAME-office"}`),
    ("/models", `{"name":"NAME-solo"}`),
  ] {
    expect engineer.post(path, body.replace("NAME", name)).status() == 201
  }

  for plan in [
    move_of("{name}-solo", "{name}-top"),
    extract_of("{name}-all", ["{name}-desk", "{name}-solo"]),
    extract_of("{name}-both", profiles: ["{name}-home", "{name}-work"]),
    lift_of("{name}-top"),
    dissolve_of("{name}-office"),
    dissolve_of("{name}-both", "{name}-top"),
  ] {
    expect engineer.post("/reorganizations/preview", plan).status() == 200
    expect engineer.post("/reorganizations", plan).status() == 201
  }

  Customer {
    people: [copy engineer, copy approver],
    staff: [admin()],
    staff_only: ["/accounts/*"],
    refused: [(copy approver, "POST PUT PATCH DELETE /* except /reorganizations/preview")],
    never_changes: [
      ([copy approver], "select * from node"),
      ([copy approver], "select * from entry"),
      ([copy approver], "select * from reorganization"),
      ([copy engineer, copy approver], "select id, name, role, token_hash::text from account"),
    ],
  }
}

// Everyone shares the one catalog, so this is about roles. It covers routes that are added later.
test "each route refuses the roles that may not use it" {
  set_time_limit(5m)

  // A new token signs out its account, which may be one of this test's people. The tests of
  // tokens, above, cover that route.
  exceptions: List<access_test.Exception> = [:shared("/*"), :untested("POST /accounts/:id/token")]
  access_test.run(with_server, add_team, exceptions, test_db.rows)
}
