// Groups of samples that a curator has confirmed as one variety.
import error
import json { Json }
import sql { Row }
import time { Date }
import server/db { Page, Tx }
import server/http { Created, SignedIn }
import server/owned
import server/row
import server/verbs { Verbs }
import ./access { Curator }
import ./calendar
import ./counts { Held }
import ./decisions
import ./distinctions
import ./health { Stock }
import ./locations
import ./replies { Added }
import ./retirement
import ./samples { Sample }
import ./words { Paragraph }

pub fn add_routes(edit router: http.Router<Text>) {
  router.query("GET /groups", list_groups)
  router.change("POST /groups", confirm_group)
  router.change("DELETE /groups/:id", dissolve_group)
  router.change("DELETE /groups/:id/samples/:sample_id", take_out)
}

const max_samples = 50  // in each group

pub data Group { id: Int, primary_id: Int }
pub Group is Json

// Fails with 404 if there's no such group.
pub fn check_exists(edit tx: Tx, id: Int) {
  _ = error.found(tx.one<Int>("select id from sample_group where id = {id}"))
}

pub fn members(edit tx: Tx, group_id: Int) -> List<Sample> {
  tx.all<Sample>("select * from sample where group_id = {group_id} order by id")
}

pub fn member_ids(edit tx: Tx, group_id: Int) -> List<Int> {
  tx.all<Int>("select id from sample where group_id = {group_id} order by id")
}

// The members that aren't retired.
pub fn active_ids(edit tx: Tx, group_id: Int) -> List<Int> {
  tx.all<Int>(
    "select id from sample where group_id = {group_id} and retired_at is null order by id"
  )
}

pub fn stock_of(edit tx: Tx, sample_ids: [Int]) -> List<Stock> {
  tx.all<Stock>("""
    select sample_id, seeds, germination, tested_on
    from packet where sample_id = any({sample_ids}) order by id
    """)
}

data HeldRow is Row { stock: Stock, site_id: Int, condition_keys: List<Text> }

// Like `stock_of`, with all that it takes to count backups and restrictions.
pub fn held_by(edit tx: Tx, sample_ids: [Int]) -> List<Held> {
  rows = tx.all<HeldRow>("""
    select sample_id, site_id, seeds, germination, tested_on, condition_keys
    from packet where sample_id = any({sample_ids}) order by id
    """)
  location_of = locations.of_sites(edit tx, rows.map(packet => packet.site_id))

  var packets = List<Held>()
  for packet in take rows {
    HeldRow { stock, site_id, condition_keys } = take packet
    packets.push(Held { stock, location: location_of[site_id], condition_keys })
  }

  packets
}

// Takes a group's members that aren't retired, and their seed. The primary isn't stored, since it
// can change just because a day has passed.
pub fn primary_among(active_ids: [Int], stock: [Stock], today: Date) -> Int {
  health.choose_primary(active_ids, stock, today) else panic("a primary is never retired")
}

data Member is Row { id: Int, group_id: Int }

// Returns each grouped sample's group, by the sample's id.
pub fn ids_by_sample(edit tx: Tx) -> Map<Int, Int> {
  grouped = tx.all<Member>("select id, group_id from sample where group_id is not null")
  Map.of(grouped, member => (member.id, member.group_id))
}

// Returns each group's primary, by the group's id.
pub fn primaries(edit tx: Tx, group_ids: [Int], today: Date) -> Map<Int, Int> {
  active = tx.all<Member>(
    "select id, group_id from sample where group_id = any({group_ids}) and retired_at is null"
  )

  // A few groups at a time, since a page of the largest has half a million packets.
  var found = Map<Int, Int>()
  for batch in active.group_by(member => member.group_id).values().chunks(20) {
    var stock = stock_of(edit tx, batch.flat_map(group => group.map(member => member.id)))
      .group_by(packet => packet.sample_id)
    for group in batch {
      ids = group.map(member => member.id)
      own = ids.flat_map(id => stock.swap_remove(id) else [])
      found[group[0].group_id] = primary_among(ids, own, today)
    }
  }

  found
}

data GroupRow is Row { id: Int }

fn list_groups(_: SignedIn<Text>, edit tx: Tx, paging: owned.Wanted<100>) -> Page<Group> {
  rows: sql.Rows<GroupRow> = "select id from sample_group"
  page = tx.page<GroupRow>(rows, "id", paging.page())
  ids = page.items.map(group => group.id)
  primary_ids = primaries(edit tx, ids, calendar.today())
  Page { items: ids.map(id => Group { id, primary_id: primary_ids[id] }), next: page.next }
}

type SampleIds = List<Int> where 2 <= it.size <= max_samples
data Confirmation is Json { sample_ids: SampleIds, reason: Paragraph? = none }

// A sample that's already in a group brings that whole group with it.
fn confirm_group(curator: Curator, edit tx: Tx, confirmation: Confirmation) -> Created<Added> {
  ids = confirmation.sample_ids
  error.check(Set.of(ids).size == ids.size, "A sample is listed twice.")
  named = ids.map(id => samples.find(edit tx, id))
  if named.any(sample => not sample.is_crop(named[0].crop)) { fail samples.different_crops() }

  existing = named.filter_map(sample => sample.group_id)
  group_id = existing.min()
    else row.required(tx.execute_one<Int>("insert into sample_group default values returning id"))

  absorbed = existing.filter(id => id != group_id)
  size = tx.execute_and_count("""
    update sample set group_id = {group_id} where id = any({ids}) or group_id = any({existing})
    """)
  if size > max_samples {
    fail error.conflict("A group has at most {max_samples} samples.", code: "too_many")
  }

  distinctions.check_none_among(edit tx, member_ids(edit tx, group_id))
  tx.execute("update decision set group_id = {group_id} where group_id = any({absorbed})")
  tx.execute("delete from sample_group where id = any({absorbed})")
  decisions.record(edit tx, curator.caller, group_id, confirmation.reason)
  Created(Added { id: group_id })
}

// This undoes a mistake. It's too late once a sample is retired, since the rest are its backup.
fn dissolve_group(_: Curator, edit tx: Tx, id: Int) {
  check_exists(edit tx, id)
  if members(edit tx, id).any(sample => sample.retired_at is not none) {
    fail error.conflict("One of that group's samples is retired.", code: "retired")
  }

  ungroup(edit tx, member_ids(edit tx, id))
  tx.execute("delete from sample_group where id = {id}")
}

// A retired sample needs its group, and a primary there to serve its requests.
fn take_out(curator: Curator, edit tx: Tx, id: Int, sample_id: Int) {
  ids = member_ids(edit tx, id)
  _ = error.found(ids.find(sample_id))
  _ = samples.find_active(edit tx, sample_id)
  if active_ids(edit tx, id).size == 1 {
    fail error.conflict("All of that group's other samples are retired.", code: "retired")
  }

  retirement.check_not_relied_on(edit tx, id, sample_id)
  if ids.size == 2 { dissolve_group(curator, edit tx, id) } else { ungroup(edit tx, [sample_id]) }
}

fn ungroup(edit tx: Tx, sample_ids: [Int]) {
  // To group these samples again takes a new reason.
  tx.execute("update trait set decision_id = null where sample_id = any({sample_ids})")
  tx.execute("update sample set group_id = null where id = any({sample_ids})")
}
