// Giving a profile or a model another parent.
import keys { KeyChecks }
import server/scenarios
import ../main {
  add_account, counts_in, history_size, is_refused, server_keys, what_ships, with_sample,
}

with scenarios
with Keys, KeyChecks = server_keys()

test "approvers are told what each move saved or cost, newest first" {
  with_sample(ann => {
    (shipped, bo) = (what_ships(ann), add_account("bo", :approver))
    to_top = ann.post("/reorganizations", `{"action":"move","name":"office"}`)
    expect to_top.status() == 201 and counts_in(to_top) == (9, 10, -1)
    expect ann.get("/profiles/office").json_at("overrides")
      == `{"programs":{"browser":"1","mail":"1"},"settings":{"lang":"en"}}`
    expect what_ships(ann) == shipped

    back = `{"action":"move","name":"office","parent":"base"}`
    expect counts_in(ann.post("/reorganizations", back)) == (10, 9, 1)
    expect what_ships(ann) == shipped

    history = bo.get("/reorganizations")
    expect history.int_at("items.size") == 2 and history.json_at("items.0.plan") == back
    expect history.text_at("items.0.made_by") == "ann"
    expect bo.get("/reorganizations/{to_top.int_at("id")}").body == to_top.body
  })
}

test "a move that would make a loop is refused, and isn't in the history" {
  with_sample(ann => {
    reply = ann.post("/reorganizations", `{"action":"move","name":"base","parent":"office"}`)
    expect is_refused(reply, 409, "would_loop", "base")
    expect history_size(ann) == 0
  })
}
