// The routes that suggest and carry out reorganizations, and the history of what each saved.
import error
import json { Json }
import settings
import sql { Row }
import server/db { Page, Tx }
import server/http { Created }
import server/owned
import server/row
import server/row_ids { Id }
import server/tables
import server/verbs { Verbs }
import ./access { Caller, Engineer, Reader }
import ./changes { Outcome }
import ./plans { Plan }
import ./quotas { Quotas }
import ./storage
import ./suggestions { Suggestion }
import ./wire

pub fn add_routes(edit router: http.Router<Caller>) {
  router.change("POST /reorganizations", reorganize)
  router.read("POST /reorganizations/preview", preview)
  router.read("GET /reorganizations", list_reports)
  router.read("GET /reorganizations/:id", show_report)
  router.read("GET /suggestions", suggest)
}

type Reports {}
Reports is tables.Shared { name = "reorganization" }

Reports is row_ids.Table {
  Key = Int
  fn column() -> row_ids.Column { Reports.whole().ids_in("id") }
}

// The counts are of the whole catalog's entries.
data Report is Json, Row {
  id: Id<Reports>,
  made_at: Moment,
  made_by: Text,
  made_by_id: Int?,  // Earlier builds didn't store it.
  plan: json.AsText<Plan>,
  entries_before: Int,
  entries_after: Int,
  entries_saved: Int,
}

Report is row_ids.Searchable { skip plan }

fn reorganize(engineer: Engineer, edit tx: Tx, plan: Plan) -> Created<Report> {
  // The report is of the plan that was carried out, and has that change's counts.
  claim before add_report(_, _, reported, counts) {
    last storage.update(_, _, change) returned outcome
      and change is :reorganize(done)
      and identical(done, plan)
      and identical(reported, plan)
      and counts.entries_before == outcome.before.totals.entries
      and counts.entries_after == outcome.after.totals.entries
  }

  claim if succeeds { add_report returned _ }

  check_new_profile(plan)
  outcome = storage.update(edit tx, engineer, :reorganize(plan))
  Created(add_report(edit tx, engineer, plan, Counts.of(outcome)))
}

// The change still has the catalog's lock, so no other report can come between the last and this.
// `now()` would be from before it waited for that lock, and the clock may have been set back.
fn add_report(edit tx: Tx, engineer: Engineer, plan: Plan, counts: Counts) -> Report {
  sender = access.identity_of(edit tx, engineer)
  row.required(tx.execute_one<Report>("""
    insert into {Reports.rows()} (made_at, made_by, made_by_id, plan, entries_before, entries_after)
    values (
      greatest(clock_timestamp(), (select made_at from {Reports.rows()} order by id desc limit 1)),
      {sender.name}, {sender.id}, {json.AsText(copy plan)},
      {counts.entries_before}, {counts.entries_after})
    returning *
    """))
}

fn preview(_: Reader, plan: Plan) -> Counts {
  check_new_profile(plan)
  storage.compute_from_outcome(:reorganize(plan), Counts.of)
}

// Plan's own type can't ask for a `NewName`, since the history's plans are read as that type too.
fn check_new_profile(plan: Plan) {
  if plan is :extract(asked) { wire.check_new_name("profile", asked.profile) }
}

// `entries_saved` is negative if the catalog has grown.
data Counts is Json { entries_before: Int, entries_after: Int, entries_saved: Int }

fn Counts.of(outcome: Outcome) -> Counts {
  claim result.entries_before == outcome.before.totals.entries
  claim result.entries_after == outcome.after.totals.entries
  claim result.entries_saved == result.entries_before - result.entries_after

  (before, after) = (outcome.before.totals.entries, outcome.after.totals.entries)
  Counts { entries_before: before, entries_after: after, entries_saved: before - after }
}

type Paging = owned.Wanted<100>

fn list_reports(_: Reader, paging: Paging) -> Page<Report> {
  db.page<Report>(Reports.rows(), "id desc", paging.page())
}

fn show_report(_: Reader, id: Id<Reports>) -> Report {
  error.found(db.find<Report>(Reports.rows(), id))
}

type Limit = Int where 1 <= it <= 100
data Wanted is http.Query { limit: Limit = 20 }

// `complete` is always true, since every plan is weighed, however few the limit lets through.
data Suggestions is Json { items: List<Suggestion>, complete: Bool }

fn suggest(_: Reader, wanted: Wanted) -> Suggestions {
  limits = settings.Given<Quotas>.get()
  items = storage.compute_from_catalog(catalog => suggestions.best(catalog, limits, wanted.limit))
  Suggestions { items, complete: true }
}
