// Storage sites. Packets name a site by its id, so two spellings can't pass for two backups.
import error
import json { Json }
import sql { Row }
import server/db { Page, Tx }
import server/http { Created, SignedIn }
import server/owned
import server/verbs { Verbs }
import ./access { Curator }
import ./replies { Added }
import ./words { Name }

pub fn add_routes(edit router: http.Router<Text>) {
  router.read("GET /sites", list_sites)
  router.change("POST /sites", add_site)
}

pub data Site is Json, Row { id: Int, name: Text }

fn list_sites(_: SignedIn<Text>, paging: owned.Wanted<100>) -> Page<Site> {
  rows: sql.Rows<Site> = "select id, name from site"
  db.page<Site>(rows, "id", paging.page())
}

data NewSite is Json { name: Name }

fn add_site(_: Curator, edit tx: Tx, new: NewSite) -> Created<Added> {
  Created(
    tx.execute_one<Added>("""
      insert into site (name, name_key) values ({new.name}, {words.unspaced_key(new.name)})
      on conflict (name_key) do nothing returning id
      """)
      else fail error.conflict("Another site has that name.", code: "name_taken")
  )
}
