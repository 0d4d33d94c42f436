// What approvers are told about a plan, before and after it's carried out.
import json
import keys { KeyChecks }
import tasks
import server/scenarios { Reply, TestClient, move_clock }
import ../main {
  add_account, add_node, admin, counts_in, dissolve_of, extract_of, history_size, hold, is_refused,
  lift_of, move_of, reorganize, server_keys, with_catalog, with_sample,
}

with scenarios
with Keys, KeyChecks = server_keys()

test "an approver can preview a reorganization, which changes nothing" {
  with_sample(ann => {
    (bo, plan) = (add_account("bo", :approver), `{"action":"dissolve","profile":"base"}`)
    expect counts_in(bo.post("/reorganizations/preview", plan)) == (9, 7, 2)
    expect history_size(bo) == 0
    expect counts_in(ann.post("/reorganizations", plan)) == (9, 7, 2)
    expect is_refused(bo.post("/reorganizations/preview", plan), 404, "unknown_profile", "base")
  })
}

// ## Who sent it

test "a report tells apart two senders who have the same name" {
  with_catalog(["profile p"], () => {
    senders = [(add_account("admin", :engineer), 2), (admin(), 1)]
    for (sender, id) in senders {
      report = sender.post("/reorganizations", lift_of("p"))
      expect report.text_at("made_by") == "admin" and report.json_at("made_by_id") == "{id}"
      expect admin().get("/reorganizations").json_at("items.0") == report.body
      expect admin().get("/reorganizations/{report.int_at("id")}").body == report.body
    }
  })
}

type AccountId = Int where 1 <= it <= 3
type PlanKind = extract | dissolve | move | lift
data Sending { by: AccountId, kind: PlanKind, delay_ms: u8 }
type Sendings = List<Sending> where it.size <= 6

// Gives the scene accounts 1 to 3, which have one name, and a catalog for `send_plan`.
fn with_namesakes(scene: fn([TestClient])) {
  with_catalog(["profile p: mail=1", "model m"], () => {
    for at in 0..6 { add_node("profile spare{at}") }
    scene([admin(), add_account("admin", :engineer), add_account("admin", :admin)])
  })
}

// Each of these plans is accepted, whichever of the others come first.
fn send_plan(senders: [TestClient], sending: Sending, at: Int) -> Reply {
  plan = match sending.kind {
    :extract => extract_of("new{at}", ["m"])
    :dissolve => dissolve_of("spare{at}")
    :move => move_of("m", "p")
    :lift => lift_of("p")
  }

  report = senders[sending.by - 1].post("/reorganizations", plan)
  expect report.status() == 201
  report
}

test "every report has its sender's id, whoever else is sending" (sendings: Sendings) {
  set_time_limit(5m)
  with_namesakes(senders => {
    _ = tasks.map_index(sendings.size, at => {
      _ = tasks.sleep(1ms * sendings[at].delay_ms)
      report = send_plan(senders, sendings[at], at)
      expect report.int_at("made_by_id") == sendings[at].by
      expect admin().get("/reorganizations/{report.int_at("id")}").body == report.body
      expect admin().get("/reorganizations").body.contains(report.body)
    })
  })
}

// ## When it was carried out

fn made_at(report: Reply) -> Moment { json.decode<Moment>(report.json_at("made_at")) }

// Oldest first.
fn times_in_history() -> List<Moment> {
  var times = List<Moment>(), after = ""
  loop {
    page = json.parse(admin().get("/reorganizations?after={after}").body)
    times.extend(page.at("items").items().map(item => item.at("made_at").decode<Moment>()))
    after = page.at("next").opt_text() else return times.reversed()
  }
}

test "the times of 400 moves from eight callers follow the history's order" {
  set_time_limit(2m)
  with_catalog(["profile p: mail=1", "model m"], () => {
    moves = [`{"action":"move","name":"m","parent":"p"}`, `{"action":"move","name":"m"}`]
    _ = tasks.map_index(
      8,
      _ => for at in 0..50 { expect reorganize(moves[at % 2]).status() == 201 },
    )
    times = times_in_history()
    expect times.size == 400 and times.is_sorted()
  })
}

test "the time of a move that had to wait is when it was carried out" {
  with_catalog(["profile p: mail=1", "model m"], () => {
    _ = tasks.all(
      () => hold("select 1 from catalog for update", 2.5s),
      () => {
        _ = tasks.sleep(500ms)
        sent = Clock.now()
        report = reorganize(`{"action":"move","name":"m","parent":"p"}`)
        expect sent + 2s <= made_at(report) <= Clock.now()
      },
    )
  })
}

// A plan waits for the catalog's lock, and then for its sender's row.
test "no report is dated before a wait has ended, or before the last one" (
  sendings: Sendings,
  held: [u8; 2],
) {
  set_time_limit(5m)
  with_namesakes(senders => {
    began = Clock.now()
    (catalog_held, accounts_held) = (100ms + 2ms * held[0], 100ms + 3ms * held[1])
    _ = tasks.all(
      () => hold("select 1 from catalog for update", catalog_held),
      () => hold(
        "select count(*) from (select from account where id > 1 for update) held",
        accounts_held,
      ),
      () => tasks.map_index(sendings.size, at => {
        _ = tasks.sleep(50ms + 1ms * sendings[at].delay_ms)
        sent = Clock.now()
        made = made_at(send_plan(senders, sendings[at], at))
        expect sent <= made <= Clock.now()
        expect made >= began + catalog_held
        expect sendings[at].by == 1 or made >= began + accounts_held
      }),
    )

    expect times_in_history().is_sorted()
  })
}

type ClockSteps = List<(Sending, i8)> where it.size <= 6

test "no report is dated before the last one, even if the clock is set back" (steps: ClockSteps) {
  set_time_limit(5m)
  with_namesakes(senders => {
    var last = Moment.epoch()
    for at, (sending, minutes) in steps {
      move_clock(1m * minutes)
      sent = Clock.now()
      made = made_at(send_plan(senders, sending, at))
      expect max(sent, last) <= made <= max(Clock.now(), last)
      last = made
    }
  })
}
