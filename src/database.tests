// What the database itself refuses, whoever sends it.
import fake_net
import sql
import tasks
import server/db { Schema }
import server/test_db

with fake_net.Network = test_db.network(),
  Net = fake_net.FakeNet {},
  test_db.TestDb = test_db.new(Migrations.steps)

const check_violation: Str = "23514"

// A rule can't check a truncate, so it refuses any, with this code.
const cannot_truncate: Str = "55000"

// `broken_rule` is the name of the rule that refused a transaction, or else Postgres's code.
data Answer { rows: List<Int> = [], broken_rule: Text? = none }

// Runs `writes` and then `query` in one transaction, on a connection of its own.
fn transact(writes: [sql.Statement], query: sql.Statement<Int>) -> Answer {
  test_db.connect(
    db.all_read_committed(),
    connection => with db.Pool = db.new_pool(), db.Db = connection {
      rows = db.transaction(tx => {
        for statement in writes { tx.execute(statement) }
        tx.all<Int>(query)
      }) catch e {
        return Answer {
          broken_rule: some(copy "{e}".strip_prefix("it broke the rule ") else e.code),
        }
      }

      Answer { rows }
    },
  )
}

// It's none if `statement` is accepted. The query sends it ahead of the commit, so that two of
// these calls can overlap.
fn rule_against(statement: sql.Statement) -> Text? { transact([statement], "select 1").broken_rule }

fn send(statement: sql.Statement) { expect rule_against(statement) is none }

// A chain of three profiles, with a model at the bottom.
fn add_chain() {
  send("""
    insert into node values
      ('a', 'profile', null), ('b', 'profile', 'a'), ('c', 'profile', 'b'), ('m', 'model', 'c')
    """)
}

test "a loop is refused, however long it is" {
  add_chain()
  expect rule_against("update node set parent = {each("b", "c")} where name = 'a'")
    == check_violation
  expect rule_against("insert into node values ('x', 'profile', 'y'), ('y', 'profile', 'x')")
    == check_violation
  send("update node set parent = 'a' where name = 'c'")
}

test "two transactions can't each add half of a loop" {
  send("insert into node values ('a', 'profile', null), ('b', 'profile', null)")
  send("insert into node values ('under a', 'profile', 'a'), ('under b', 'profile', 'b')")
  moves = [("a", "under b"), ("b", "under a")]
  codes = tasks.map_index(2, at => {
    rule_against("update node set parent = {moves[at].1} where name = {moves[at].0}") else "saved"
  })

  expect codes.sorted() == [check_violation, "saved"]
}

test "a model can't be a parent" {
  add_chain()
  expect rule_against("insert into node values ('x', 'model', 'm')") == "parent_is_profile"
  expect rule_against("update node set kind = 'model' where name = 'c'") == "parent_is_profile"
}

test "account 1 can't be given a token" {
  expect rule_against("update account set token_hash = 'x'") == check_violation
  send("insert into account (name, role, token_hash) values ('spare', 'admin', 'x')")
}

fn add_report() {
  send(
    "insert into reorganization (made_by, plan, entries_before, entries_after) values ('ann', '0', 2, 0)"
  )
}

test "a report can't be changed or deleted" {
  add_report()
  expect rule_against("update reorganization set entries_before = 9") == "report_is_never_changed"
  expect rule_against("delete from reorganization") == "report_is_never_deleted"
  expect rule_against("truncate reorganization") == cannot_truncate
}

test "a report has to give the true number of entries" {
  expect rule_against(
    "insert into reorganization (made_by, plan, entries_before, entries_after) values ('ann', '0', 2, 1)"
  ) == "report_has_true_total"
}

fn add_entries() {
  send(
    "insert into entry values ('a', 'program', 'mail', '1'), ('m', 'program', 'mail', '2'), ('m', 'setting', 'lang', 'en')"
  )
}

fn totals() -> List<Int> {
  transact([], "select unnest(array[nodes, entries]) from catalog").rows
}

test "the totals follow the rows, even those that go with their node" {
  add_chain()
  add_entries()
  expect totals() == [4, 3]
  send("delete from node where name = 'm'")
  expect totals() == [3, 1]
  send("delete from entry")
  expect totals() == [3, 0]
}

test "the totals can't be made wrong" {
  add_chain()
  add_entries()
  send("update catalog set nodes = 4, entries = 3")
  expect rule_against("update catalog set entries = 2") == check_violation
  expect rule_against("update catalog set nodes = 5") == check_violation
  expect rule_against("insert into catalog values (4, 3)") == check_violation
  expect rule_against("delete from catalog") == check_violation
  expect rule_against("truncate catalog") == check_violation
  expect rule_against("truncate entry") == check_violation
  expect rule_against("truncate node cascade") == cannot_truncate
  expect totals() == [4, 3]
}
