// Storage sites. A new one can't match another's name, but an earlier build may have saved two that
// do. Those count as one, so that two spellings can't pass for two backups.
import error
import json { Json }
import sql { Row }
import server/db { Page, Tx }
import server/http { Created, SignedIn }
import server/owned
import server/verbs { Verbs }
import ./access { Curator }
import ./replies { Added }
import ./words { Name }

pub fn add_routes(edit router: http.Router<Text>) {
  router.read("GET /sites", list_sites)
  router.change("POST /sites", add_site)
}

pub data Site is Json, Row { id: Int, name: Text }

data Twin is Row { id: Int, first_id: Int }

// Returns the site that each of these counts as, which is the first of them with a matching name.
pub fn counted_as(edit tx: Tx, ids: [Int]) -> Map<Int, Int> {
  twins = tx.all<Twin>(
    "select id, min(id) over (partition by name_key) as first_id from site where id = any({ids})"
  )
  Map.of(twins, site => (site.id, site.first_id))
}

fn list_sites(_: SignedIn<Text>, paging: owned.Wanted<100>) -> Page<Site> {
  rows: sql.Rows<Site> = "select id, name from site"
  db.page<Site>(rows, "id", paging.page())
}

data NewSite is Json { name: Name }

fn add_site(_: Curator, edit tx: Tx, new: NewSite) -> Created<Added> {
  key = words.unspaced_key(new.name)
  Created(
    tx.execute_one<Added>("""
      insert into site (name, name_key) select {new.name}, {key}
      where not exists (select 1 from site where name_key = {key}) returning id
      """)
      else fail error.conflict("Another site has that name.", code: "name_taken")
  )
}
