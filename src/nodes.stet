// The routes for profiles and models.
import json { Json }
import sql { Row }
import server/db { Page }
import server/http
import server/owned
import server/verbs { Verbs }
import ./access { Reader }
import ./storage

pub fn add_routes(edit router: http.Router<Text>) { router.read("GET /profiles", list_profiles) }

type Paging = owned.Wanted<500>

data Listed is Row { name: Text, parent: Text? }
Listed is Json { writes_null = true }

fn list_profiles(_: Reader, paging: Paging) -> Page<Listed> {
  db.page<Listed>(storage.nodes().where("kind = 'profile'"), "name", paging.page())
}
