// Requests that are sent again with the same Idempotency-Key.
import keys { KeyChecks }
import server/scenarios { becomes_true }
import server/test_db
import ../main {
  admin, counts_in, dissolve_of, history_size, lift_of, mostly_updated, near_twins, server_keys,
  wait_until_idle_transactions_end, what_ships, with_catalog, with_sample, with_server, with_token,
}

with scenarios
with Keys, KeyChecks = server_keys()

test "a lift that's sent again with its key gets its first report" {
  with_catalog(mostly_updated, () => {
    once = admin().with_header("idempotency-key", "k")
    for _ in 0..2 {
      expect counts_in(once.post("/reorganizations", lift_of("base"))) == (7, 5, 2)
    }

    expect history_size(admin()) == 1
  })
}

test "a dissolve that's sent again with its key gets its first report" {
  with_catalog(near_twins, () => {
    once = admin().with_header("idempotency-key", "k")
    first = once.post("/reorganizations", dissolve_of("old", "new"))
    expect first.status() == 201
    expect once.post("/reorganizations", dissolve_of("old", "new")).body == first.body
    expect history_size(admin()) == 1
  })
}

test "a request for a token that's sent again with its key gets a new one, which ends the first" {
  with_server(() => {
    expect admin().post("/accounts", `{"name":"ann","role":"engineer"}`).int_at("id") == 2
    once = admin().with_header("idempotency-key", "k")
    (first, second) = (once.post("/accounts/2/token", ""), once.post("/accounts/2/token", ""))
    expect first.status() == 201 and second.status() == 201
    expect with_token("ann", first.text_at("token")).get("/models").status() == 401
    expect with_token("ann", second.text_at("token")).get("/models").status() == 200
  })
}

test "a reorganization is saved whole or not at all, and a retry doesn't repeat it" {
  set_time_limit(5m)
  with_sample(ann => {
    (shipped, once) = (what_ships(ann), ann.with_header("idempotency-key", "k"))
    plan = `{"action":"dissolve","profile":"base"}`
    _ = simulate(() => once.post("/reorganizations", plan))

    expect becomes_true(5m, () => ann.get("/profiles").end is :status(200))
    expect what_ships(ann) == shipped

    // If its connection went silent, the first try holds the key until the database ends that idle
    // transaction. Until then a retry is told to come back later.
    wait_until_idle_transactions_end()
    saved = test_db.rows("""
      select (select count(*) from node), (select count(*) from entry), entries,
        (select count(*) from reorganization)
      from catalog
      """)
    expect saved == [["5", "9", "9", "0"]] or saved == [["4", "7", "7", "1"]]
    expect counts_in(once.post("/reorganizations", plan)) == (9, 7, 2)
    expect what_ships(ann) == shipped
    expect history_size(ann) == 1
  })
}
