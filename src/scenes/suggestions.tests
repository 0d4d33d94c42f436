// Which plans are suggested, and in what order.
import keys { KeyChecks }
import tasks
import server/db
import server/scenarios
import server/test_db
import ../main {
  add_account, add_node, admin, answer_with, counts_in, extract_of, families, hold, lift_of,
  only_child, reorganize, server_keys, status_after, stored_lines, suggested, two_levels,
  with_catalog, with_server,
}

with scenarios
with Keys, KeyChecks = server_keys()

test "the largest saving is suggested first, and nothing once the catalog is tidy" {
  with_catalog(two_levels, () => {
    all: List<(Text, Int)> = [
      (lift_of("root"), 7),
      (lift_of("x"), 2),
      (lift_of("y"), 2),
      (extract_of(none, ["x1", "x2"], []), 2),
      (extract_of(none, ["y1", "y2"], []), 2),
    ]
    expect suggested() == answer_with(all)
    expect suggested("?limit=2") == answer_with(all[..2])
    expect reorganize(lift_of("root")).status() == 201
    expect suggested() == answer_with([])
  })
}

test "a plan that saves nothing isn't suggested" {
  with_catalog(only_child, () => expect suggested() == `{"items":[],"complete":true}`)
}

test "an approver can ask for 1 to 100 suggestions, which changes nothing" {
  with_catalog(families, () => {
    (before, bo) = (stored_lines(), add_account("bo", :approver))
    for limit in ["1", "100"] { expect bo.get("/suggestions?limit={limit}").status() == 200 }
    for limit in ["0", "101", "-1", "1.5", "ten", ""] {
      expect bo.get("/suggestions?limit={limit}").status() == 400
    }

    expect stored_lines() == before
  })
}

test "a group may have both models and profiles" {
  with_catalog(families, () => {
    expect suggested() == answer_with([
      (extract_of(none, [], ["air", "pro"]), 1),
      (extract_of(none, ["solo"], ["air"]), 1),
    ])
  })
}

test "versions are compared as exact text, in a group and in its extract" {
  with_catalog(
    [
      "model a: mail=1.0 game=1",
      "model b: mail=1.0 game=1",
      "model c: mail=1.00 game=1",
      "model d: mail=1.00 game=1",
    ],
    () => {
      expect suggested() == answer_with([
        (extract_of(none, ["a", "b", "c", "d"], []), 3),
        (extract_of(none, ["a", "b"], []), 2),
        (extract_of(none, ["c", "d"], []), 2),
      ])
      expect counts_in(reorganize(extract_of("new", ["a", "b", "c", "d"]))) == (8, 5, 3)
      expect stored_lines() == [
        "model a under new: mail=1.0",
        "model b under new: mail=1.0",
        "model c under new: mail=1.00",
        "model d under new: mail=1.00",
        "profile new: game=1",
      ]
    },
  )
}

test "the same members are suggested once, and no extract is once the names are used up" {
  with_catalog(
    [
      "model air: mail=4 game=1 chat=2",
      "model go: mail=4 game=1 chat=2",
      "model pro: mail=4 chat=2",
    ],
    () => {
      both = answer_with([
        (extract_of(none, ["air", "go", "pro"], []), 4),
        (extract_of(none, ["air", "go"], []), 3),
      ])
      expect suggested() == both
      with db.Pool = db.new_pool(), db.Db = test_db.of_scene() {
        db.transaction(tx => {
          tx.execute("insert into node select 'm' || n, 'model' from generate_series(1, 1996) n")
        })
      }

      expect suggested() == both
      add_node("model last")
      expect suggested() == answer_with([])
    },
  )
}

test "there are 20 suggestions unless a limit is given, and names sort by their bytes" {
  names: List<Text> = ["Z", "a", "a10", "a2", "é"] + List.filled_by(16, at => "ü{at + 10}")
  with_server(() => {
    for at, name in reverse names {
      for line in ["model {name}: {at}=1", "model 𝄞{at}: {at}=1"] { add_node(line) }
    }

    all = List.filled_by(21, at => (extract_of(none, [copy names[at], "𝄞{at}"], []), 1))
    expect suggested() == answer_with(all[..20])
    expect suggested("?limit=100") == answer_with(all)
  })
}

test "suggestions don't wait for a change that has the lock" {
  with_catalog(two_levels, () => {
    _ = tasks.all(
      () => hold("select 1 from catalog for update", 2s),
      () => {
        began = Clock.monotonic()
        expect status_after(500ms, admin().new_request("GET", "/suggestions", "")) == 200
        expect Clock.monotonic() - began < 2s
      },
    )
  })
}

test "suggestions that are asked for during a lift are of the catalog before it, or after it" {
  with_catalog(two_levels, () => {
    before = suggested()
    _ = tasks.map_index(3, at => match at {
      0 => expect reorganize(lift_of("root")).status() == 201
      else => for _ in 0..10 { expect [copy before, answer_with([])].has(suggested()) }
    })
  })
}
