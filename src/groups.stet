// Groups of samples that a curator has confirmed as one variety.
import error
import json { Json }
import sql { Row }
import server/db { Page, Tx }
import server/http { Created, SignedIn }
import server/owned
import server/row
import server/verbs { Verbs }
import ./access { Curator }
import ./decisions
import ./health { Stock }
import ./replies { Added }
import ./samples { Sample }
import ./words { Paragraph }

pub fn add_routes(edit router: http.Router<Text>) {
  router.read("GET /groups", list_groups)
  router.change("POST /groups", confirm_group)
  router.change("DELETE /groups/:id", dissolve_group)
}

const max_samples = 50  // in each group

pub data Group { id: Int, primary_id: Int }
pub Group is Json
pub Group is Row

// Fails with 404 if there's no such group.
pub fn find(edit tx: Tx, id: Int) -> Group {
  error.found(tx.one<Group>("select * from sample_group where id = {id}"))
}

pub fn members(edit tx: Tx, group_id: Int) -> List<Sample> {
  tx.all<Sample>("select * from sample where group_id = {group_id} order by id")
}

pub fn member_ids(edit tx: Tx, group_id: Int) -> List<Int> {
  tx.all<Int>("select id from sample where group_id = {group_id} order by id")
}

// The members that aren't retired.
pub fn active_ids(edit tx: Tx, group_id: Int) -> List<Int> {
  tx.all<Int>(
    "select id from sample where group_id = {group_id} and retired_at is null order by id"
  )
}

pub fn stock_of(edit tx: Tx, sample_ids: [Int]) -> List<Stock> {
  tx.all<Stock>("""
    select sample_id, site_id, seeds, germination, tested_on
    from packet where sample_id = any({sample_ids}) order by id
    """)
}

// Call this after any change to a group's members or their packets. The database refuses a commit
// that leaves the primary out of date.
pub fn update_primary(edit tx: Tx, group_id: Int) {
  ids = active_ids(edit tx, group_id)
  chosen =
    health.choose_primary(ids, stock_of(edit tx, ids)) else panic("a primary is never retired")
  tx.execute(
    "update sample_group set primary_id = {chosen} where id = {group_id} and primary_id <> {chosen}"
  )
}

fn list_groups(_: SignedIn<Text>, paging: owned.Wanted<100>) -> Page<Group> {
  rows: sql.Rows<Group> = "select * from sample_group"
  db.page<Group>(rows, "id", paging.page())
}

type SampleIds = List<Int> where 2 <= it.size <= max_samples
data Confirmation is Json { sample_ids: SampleIds, reason: Paragraph? = none }

// A sample that's already in a group brings that whole group with it.
fn confirm_group(curator: Curator, edit tx: Tx, confirmation: Confirmation) -> Created<Added> {
  ids = confirmation.sample_ids
  error.check(Set.of(ids).size == ids.size, "A sample is listed twice.")
  named = ids.map(id => samples.find(edit tx, id))
  if named.any(sample => not sample.is_crop(named[0].crop)) { fail samples.different_crops() }

  existing = named.filter_map(sample => sample.group_id)
  group_id = existing.min() else row.required(
    tx.execute_one<Int>("insert into sample_group (primary_id) values ({ids[0]}) returning id")
  )

  absorbed = existing.filter(id => id != group_id)
  size = tx.execute_and_count("""
    update sample set group_id = {group_id} where id = any({ids}) or group_id = any({existing})
    """)
  if size > max_samples {
    fail error.conflict("A group has at most {max_samples} samples.", code: "too_many")
  }

  tx.execute("update decision set group_id = {group_id} where group_id = any({absorbed})")
  tx.execute("delete from sample_group where id = any({absorbed})")
  decisions.record(edit tx, curator.caller, group_id, confirmation.reason)
  update_primary(edit tx, group_id)
  Created(Added { id: group_id })
}

// This undoes a mistake. It's too late once a sample is retired, since the rest are its backup.
fn dissolve_group(_: Curator, edit tx: Tx, id: Int) {
  group = find(edit tx, id)
  if members(edit tx, group.id).any(sample => sample.retired_at is not none) {
    fail error.conflict("One of that group's samples is retired.", code: "retired")
  }

  // To group these samples again takes a new reason.
  tx.execute("update trait set decision_id = null where sample_id = any({member_ids(edit tx, id)})")
  tx.execute("update sample set group_id = null where group_id = {id}")
  tx.execute("delete from sample_group where id = {id}")
}
