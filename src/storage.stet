// Keeps the catalog in the database. No other module can write to its tables.
import cores
import error
import semaphore { Semaphore }
import settings
import sql
import tasks
import server/db { Db, Tx }
import server/row
import server/row_ids
import server/tables
import ./access { Engineer }
import ./catalog { Catalog, Refusal }
import ./changes { Change, Outcome }
import ./quotas { Quotas, Totals }
import ./refusals
import ./rows { EntryRow, NodeRow, Rows }
import ./scopes { Scope }

// The table of profiles and models. Don't rename this type: a change that's sent again with its
// Idempotency-Key after the upgrade would then get 409, and not its first reply.
pub type Nodes {}

Nodes is tables.Shared {
  name = "node"
  fixed = ["name", "kind"]
}

pub Nodes is row_ids.Table {
  fn column() -> row_ids.Column { Nodes.whole().ids_in("name") }
}

type Entries {}
Entries is tables.Shared { name = "entry" }

// Its one row has the totals, and is the lock that every change takes.
type Whole {}
Whole is tables.Shared { name = "catalog" }

pub fn nodes() -> sql.Rows<Nodes> { Nodes.rows().read_only() }

// ## Reading

// Loads part of the catalog, and returns what `f` makes of it.
pub fn look<T: Owned>(edit tx: Tx, scope: Scope, f: pure fn(Catalog) -> T fails Refusal) -> T {
  catalog = rows.assemble(load(edit tx, scope))
  f(catalog) catch refusal { fail refusals.to_error(refusal) }
}

fn load(edit tx: Tx, scope: Scope) -> Rows {
  found = tx.all<NodeRow>("""
    with recursive
      below (name) as (
        select unnest({scope.subtrees}::text[])
        union select node.name from {Nodes.rows()} join below on node.parent = below.name),
      needed (name) as (
        select unnest({scope.names}::text[]) union select name from below
        union select node.parent from {Nodes.rows()} join needed using (name))
    select name, kind, parent from {Nodes.rows()} join needed using (name)
    """)
  names = found.map(node => copy node.name)
  entries = tx.all<EntryRow>("select * from {Entries.rows()} where node = any({names})")
  Rows { nodes: found, entries }
}

fn load_all(edit tx: Tx) -> Rows {
  Rows {
    nodes: tx.all<NodeRow>("select name, kind, parent from {Nodes.rows()}"),
    entries: tx.all<EntryRow>("select * from {Entries.rows()}"),
  }
}

fn load_totals(edit tx: Tx) -> Totals {
  row.required(tx.one<Totals>("select * from {Whole.rows()}"))
}

// ## Changing

// Loads the part of the catalog that `change` needs, and saves the difference that it makes.
// Changes take turns, so what one has loaded is still true when it commits.
pub fn update(edit tx: Tx, engineer: Engineer, change: Change) -> Outcome {
  // These tie it to `whole.update`, which takes the same steps with no database.
  claim before load(_, scope) { lock returned _ and scope == change.scope() }
  claim before Change.outcome(asked, loaded, totals, _) {
    identical(asked, change)
      and (last load returned found and identical(found, loaded))
      and (last lock returned locked and locked == totals)
  }

  claim before save(_, outcome) {
    last Change.outcome returned made and identical(made, outcome)
  }

  claim if succeeds { last save(_, saved) returned _ and identical(saved, result) }
  claim never uses Db.write except [lock, save]

  // Nothing is committed for someone whose token has been replaced.
  claim if succeeds { access.hold_token(_, engineer.caller) returned _ }

  totals = lock(edit tx)
  loaded = load(edit tx, change.scope())
  outcome = try_change(change, loaded, totals, settings.Given<Quotas>.get())
  save(edit tx, outcome)

  // This comes last, so that replacing a token never has to wait for a long change.
  access.hold_token(edit tx, engineer.caller)
  outcome
}

fn lock(edit tx: Tx) -> Totals {
  row.required(tx.one<Totals>("select * from {Whole.rows()} for update"))
}

fn try_change(change: Change, take loaded: Rows, totals: Totals, limits: Quotas) -> Outcome {
  change.outcome(loaded, totals, limits) catch refusal { fail refusals.to_error(refusal) }
}

fn save(edit tx: Tx, outcome: Outcome) {
  (writes, totals) = (outcome.writes(), outcome.after.totals)
  tx.execute("delete from {Nodes.rows()} where name = any({writes.deleted})")
  _ = tx.insert_all(Nodes.rows(), writes.inserted.nodes)
  _ = tx.insert_all(Entries.rows(), writes.inserted.entries)

  // The database has counted those rows itself, and refuses totals that differ from its own.
  tx.execute("update {Whole.rows()} set nodes = {totals.nodes}, entries = {totals.entries}")
}

// ## Long computations that save nothing

// These can take as much time and memory as a change, so they take turns too. There are two queues,
// so that no preview waits for suggestions.
pub locked port CatalogQueue = Semaphore
pub locked port OutcomeQueue = Semaphore

// Returns what `f` makes of the whole catalog.
pub fn compute_from_catalog<T: Copy + Owned>(f: pure fn(take Catalog) -> T) -> T {
  compute_in_turn(CatalogQueue, tx => load_all(edit tx), loaded => f(rows.assemble(loaded)))
}

// Returns what `f` makes of the outcome that `update` would have, or fails as that would.
pub fn compute_from_outcome<T: Copy + Owned>(change: Change, f: pure fn(Outcome) -> T) -> T {
  limits = settings.Given<Quotas>.get()
  compute_in_turn(
    OutcomeQueue,
    tx => (load_totals(edit tx), load(edit tx, change.scope())),
    ((totals, loaded)) => f(try_change(change, loaded, totals, limits)),
  )
}

// Waits for a turn in `queue`, and has `fetch` read the database at one moment, with no lock. Once
// that transaction has ended, `compute` runs on a helper thread, so other requests don't wait.
fn compute_in_turn<Loaded: Copy + Owned, T: Copy + Owned>(
  queue: port Semaphore,
  fetch: fn(edit Tx) -> Loaded fails error.Error,
  compute: pure fn(Loaded) -> T fails error.Error,
) -> T {
  computed = semaphore.with_permit(queue, () => {
    loaded = db.snapshot(tx => fetch(edit tx))
    cores.compute(() => compute(loaded))
  }) catch tasks.CancelReason(_) {
    none
  }

  computed else fail error.unavailable(code: "busy")
}
