// Storage sites. A new one can't match another's name, but an earlier build may have saved two that
// do. Their seed is then counted at one location (locations.stet).
import error
import json { Json }
import sql { Row }
import server/db { Page, Tx }
import server/http { Created, SignedIn }
import server/owned
import server/verbs { Verbs }
import ./access { Curator }
import ./replies { Added }
import ./words { Name }

pub fn add_routes(edit router: http.Router<Text>) {
  router.read("GET /sites", list_sites)
  router.change("POST /sites", add_site)
}

pub data Site is Json, Row { id: Int, name: Text }

fn list_sites(_: SignedIn<Text>, paging: owned.Wanted<100>) -> Page<Site> {
  rows: sql.Rows<Site> = "select id, name from site"
  db.page<Site>(rows, "id", paging.page())
}

data NewSite is Json { name: Name }

fn add_site(_: Curator, edit tx: Tx, new: NewSite) -> Created<Added> {
  key = words.unspaced_key(new.name)
  Created(
    tx.execute_one<Added>("""
      insert into site (name, name_key) select {new.name}, {key}
      where not exists (select 1 from site where name_key = {key}) returning id
      """)
      else fail error.conflict("Another site has that name.", code: "name_taken")
  )
}
