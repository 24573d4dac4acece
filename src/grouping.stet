// The routes that list, confirm and dissolve groups, and take a sample out of one.
import error
import json { Json }
import sql { Row }
import server/db { Page, Tx }
import server/http { Created, SignedIn }
import server/owned
import server/row
import server/verbs { Verbs }
import ./access { Curator }
import ./calendar
import ./decisions
import ./distinctions
import ./groups { Group, Members }
import ./replies { Added }
import ./samples
import ./taking_out
import ./words { Paragraph }

pub fn add_routes(edit router: http.Router<Text>) {
  router.query("GET /groups", list_groups)
  router.change("POST /groups", confirm_group)
  router.change("DELETE /groups/:id", dissolve_group)
  router.change("DELETE /groups/:id/samples/:sample_id", take_out)
}

const max_samples = 50  // in each group

data GroupRow is Row { id: Int }

fn list_groups(_: SignedIn<Text>, edit tx: Tx, paging: owned.Wanted<100>) -> Page<Group> {
  rows: sql.Rows<GroupRow> = "select id from sample_group"
  page = tx.page<GroupRow>(rows, "id", paging.page())
  ids = page.items.map(group => group.id)
  primary_ids = groups.primaries(edit tx, ids, calendar.today())
  Page { items: ids.map(id => Group { id, primary_id: primary_ids[id] }), next: page.next }
}

type SampleIds = List<Int> where 2 <= it.size <= max_samples
data Confirmation is Json { sample_ids: SampleIds, reason: Paragraph? = none }

// A sample that's already in a group brings that whole group with it.
fn confirm_group(curator: Curator, edit tx: Tx, confirmation: Confirmation) -> Created<Added> {
  ids = confirmation.sample_ids
  error.check(Set.of(ids).size == ids.size, "A sample is listed twice.")
  named = ids.map(id => samples.find(edit tx, id))
  if named.any(sample => not sample.is_crop(named[0].crop)) { fail samples.different_crops() }

  existing = named.filter_map(sample => sample.group_id)
  group_id = existing.min()
    else row.required(tx.execute_one<Int>("insert into sample_group default values returning id"))

  absorbed = existing.filter(id => id != group_id)
  size = tx.execute_and_count("""
    update sample set group_id = {group_id} where id = any({ids}) or group_id = any({existing})
    """)
  if size > max_samples {
    fail error.conflict("A group has at most {max_samples} samples.", code: "too_many")
  }

  distinctions.check_none_among(edit tx, groups.members(edit tx, group_id).all)
  tx.execute("update decision set group_id = {group_id} where group_id = any({absorbed})")
  tx.execute("delete from sample_group where id = any({absorbed})")
  decisions.record(edit tx, curator.caller, group_id, confirmation.reason)
  Created(Added { id: group_id })
}

// This undoes a mistake. It's too late once a sample is retired, since the rest are its backup.
fn dissolve_group(_: Curator, edit tx: Tx, id: Int) {
  groups.check_exists(edit tx, id)
  members = groups.members(edit tx, id)
  if not members.retired.is_empty() {
    fail error.conflict("One of that group's samples is retired.", code: "retired")
  }

  dissolve(edit tx, id, members)
}

// A retired sample needs its group, and a primary there to serve its requests.
fn take_out(_: Curator, edit tx: Tx, id: Int, sample_id: Int) {
  members = groups.members(edit tx, id)
  _ = error.found(members.all.find(sample_id))
  if members.retired.has(sample_id) { fail samples.retired() }
  if members.active.size == 1 {
    fail error.conflict("All of that group's other samples are retired.", code: "retired")
  }

  check_not_relied_on(edit tx, members, sample_id)
  if members.all.size == 2 { dissolve(edit tx, id, members) } else { ungroup(edit tx, [sample_id]) }
}

// Fails if a past retirement relies on this sample's seed, so that it has to stay in its group.
fn check_not_relied_on(edit tx: Tx, members: Members, sample_id: Int) {
  if members.retired.is_empty() { return }

  retired_keys = groups.condition_keys_of(edit tx, members.retired)
  packets = groups.held_by(edit tx, members.active)
  match taking_out.obstacle(packets, sample_id, retired_keys, calendar.today()) {
    some(:too_few_sites) => fail replies.too_few_sites()
    some(:loses_restriction) => fail replies.loses_restriction()
    none => {}
  }
}

fn dissolve(edit tx: Tx, id: Int, members: Members) {
  ungroup(edit tx, members.all)
  tx.execute("delete from sample_group where id = {id}")
}

fn ungroup(edit tx: Tx, sample_ids: [Int]) {
  // To group these samples again takes a new reason.
  tx.execute("update trait set decision_id = null where sample_id = any({sample_ids})")
  tx.execute("update sample set group_id = null where id = any({sample_ids})")
}
