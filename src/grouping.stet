// The routes that list, confirm and dissolve groups, and take a sample out of one.
import error
import json { Json }
import sql { Row }
import server/db { Page, Tx }
import server/http { Created, SignedIn }
import server/owned
import server/row
import server/verbs { Verbs }
import ./access { Curator }
import ./calendar
import ./decisions
import ./distinctions
import ./groups { Group }
import ./replies { Added }
import ./retirement
import ./samples
import ./words { Paragraph }

pub fn add_routes(edit router: http.Router<Text>) {
  router.query("GET /groups", list_groups)
  router.change("POST /groups", confirm_group)
  router.change("DELETE /groups/:id", dissolve_group)
  router.change("DELETE /groups/:id/samples/:sample_id", take_out)
}

const max_samples = 50  // in each group

data GroupRow is Row { id: Int }

fn list_groups(_: SignedIn<Text>, edit tx: Tx, paging: owned.Wanted<100>) -> Page<Group> {
  rows: sql.Rows<GroupRow> = "select id from sample_group"
  page = tx.page<GroupRow>(rows, "id", paging.page())
  ids = page.items.map(group => group.id)
  primary_ids = groups.primaries(edit tx, ids, calendar.today())
  Page { items: ids.map(id => Group { id, primary_id: primary_ids[id] }), next: page.next }
}

type SampleIds = List<Int> where 2 <= it.size <= max_samples
data Confirmation is Json { sample_ids: SampleIds, reason: Paragraph? = none }

// A sample that's already in a group brings that whole group with it.
fn confirm_group(curator: Curator, edit tx: Tx, confirmation: Confirmation) -> Created<Added> {
  ids = confirmation.sample_ids
  error.check(Set.of(ids).size == ids.size, "A sample is listed twice.")
  named = ids.map(id => samples.find(edit tx, id))
  if named.any(sample => not sample.is_crop(named[0].crop)) { fail samples.different_crops() }

  existing = named.filter_map(sample => sample.group_id)
  group_id = existing.min()
    else row.required(tx.execute_one<Int>("insert into sample_group default values returning id"))

  absorbed = existing.filter(id => id != group_id)
  size = tx.execute_and_count("""
    update sample set group_id = {group_id} where id = any({ids}) or group_id = any({existing})
    """)
  if size > max_samples {
    fail error.conflict("A group has at most {max_samples} samples.", code: "too_many")
  }

  distinctions.check_none_among(edit tx, groups.member_ids(edit tx, group_id))
  tx.execute("update decision set group_id = {group_id} where group_id = any({absorbed})")
  tx.execute("delete from sample_group where id = any({absorbed})")
  decisions.record(edit tx, curator.caller, group_id, confirmation.reason)
  Created(Added { id: group_id })
}

// This undoes a mistake. It's too late once a sample is retired, since the rest are its backup.
fn dissolve_group(_: Curator, edit tx: Tx, id: Int) {
  groups.check_exists(edit tx, id)
  if groups.members(edit tx, id).any(sample => sample.retired_at is not none) {
    fail error.conflict("One of that group's samples is retired.", code: "retired")
  }

  ungroup(edit tx, groups.member_ids(edit tx, id))
  tx.execute("delete from sample_group where id = {id}")
}

// A retired sample needs its group, and a primary there to serve its requests.
fn take_out(curator: Curator, edit tx: Tx, id: Int, sample_id: Int) {
  ids = groups.member_ids(edit tx, id)
  _ = error.found(ids.find(sample_id))
  _ = samples.find_active(edit tx, sample_id)
  if groups.active_ids(edit tx, id).size == 1 {
    fail error.conflict("All of that group's other samples are retired.", code: "retired")
  }

  retirement.check_not_relied_on(edit tx, id, sample_id)
  if ids.size == 2 { dissolve_group(curator, edit tx, id) } else { ungroup(edit tx, [sample_id]) }
}

fn ungroup(edit tx: Tx, sample_ids: [Int]) {
  // To group these samples again takes a new reason.
  tx.execute("update trait set decision_id = null where sample_id = any({sample_ids})")
  tx.execute("update sample set group_id = null where id = any({sample_ids})")
}
