// The routes that reorganize the catalog, and the history that tells approvers what each saved.
import error
import json { Json }
import sql { Row }
import server/db { Page, Tx }
import server/http { Created }
import server/owned
import server/row
import server/row_ids { Id }
import server/tables
import server/verbs { Verbs }
import ./access { Engineer, Reader }
import ./plans { Plan }
import ./storage { Scope }

pub fn add_routes(edit router: http.Router<Text>) {
  router.change("POST /reorganizations", reorganize)
  router.query("POST /reorganizations/preview", preview)
  router.read("GET /reorganizations", list_reports)
  router.read("GET /reorganizations/:id", show_report)
}

type Reports {}
Reports is tables.Shared { name = "reorganization" }

Reports is row_ids.Table {
  Key = Int
  fn column() -> row_ids.Column { Reports.whole().ids_in("id") }
}

// The counts are of the whole catalog's entries.
data Report is Json, Row {
  id: Id<Reports>,
  made_at: Moment,
  made_by: Text,
  plan: json.AsText<Plan>,
  entries_before: Int,
  entries_after: Int,
  entries_saved: Int,
}

Report is row_ids.Searchable { skip plan }

fn scope_of(plan: Plan) -> Scope {
  match plan {
    :extract(asked) => Scope { names: asked.models.keys() + [copy asked.profile] }
    :dissolve(asked) => Scope { subtree: asked.profile }

    // A move adds to the entries above all that it takes along, and those have a quota.
    :move(asked) => Scope { ..Scope.of_child(asked.name, asked.parent), subtree: asked.name }
  }
}

fn reorganize(engineer: Engineer, edit tx: Tx, plan: Plan) -> Created<Report> {
  saved = storage.update(
    edit tx,
    engineer,
    scope_of(plan),
    catalog => plans.carry_out(edit catalog, plan, storage.limits()),
  )
  after = storage.totals(edit tx).entries
  made_by = access.name_of(edit tx, engineer)
  Created(row.required(tx.execute_one<Report>("""
    insert into {Reports.rows()} (made_by, plan, entries_before, entries_after)
    values ({made_by}, {json.AsText(copy plan)}, {after + saved}, {after})
    returning *
    """)))
}

data Preview is Json { entries_before: Int, entries_after: Int, entries_saved: Int }

fn preview(_: Reader, edit tx: Tx, plan: Plan) -> Preview {
  saved = storage.preview(
    edit tx,
    scope_of(plan),
    catalog => plans.carry_out(edit catalog, plan, storage.limits()),
  )
  before = storage.totals(edit tx).entries
  Preview { entries_before: before, entries_after: before - saved, entries_saved: saved }
}

type Paging = owned.Wanted<100>

fn list_reports(_: Reader, paging: Paging) -> Page<Report> {
  db.page<Report>(Reports.rows(), "id desc", paging.page())
}

fn show_report(_: Reader, id: Id<Reports>) -> Report {
  error.found(db.find<Report>(Reports.rows(), id))
}
