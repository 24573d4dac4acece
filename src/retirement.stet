// Retiring a duplicate takes its seed out of the collection. All of its records stay.
import error
import time
import server/db { Tx }
import server/http
import server/verbs { Verbs }
import ./access { Curator, Technician }
import ./groups
import ./safeguards { Held, Holdings, Obstacle, Plan }
import ./samples

pub fn add_routes(edit router: http.Router<Text>) {
  router.query("GET /groups/:id/retirement-plan", show_plan)
  router.change("POST /samples/:id/retirement", retire)
}

fn holdings_of(edit tx: Tx, group_id: Int) -> Holdings {
  primary_id = groups.find(edit tx, group_id).primary_id
  ids = groups.active_ids(edit tx, group_id)
  packets = tx.all<Held>("""
    select sample_id, site_id, seeds, germination, tested_on, condition_keys
    from packet where sample_id = any({ids}) order by id
    """)
  Holdings { primary_id, packets }
}

fn show_plan(_: Technician, edit tx: Tx, id: Int) -> Plan {
  holdings = holdings_of(edit tx, id)
  holdings.plan(groups.active_ids(edit tx, id), time.date(Clock.now()))
}

fn refusal(obstacle: Obstacle) -> error.Error {
  match obstacle {
    :is_primary => error.conflict("That's its group's primary sample.", code: "is_primary")
    :too_few_sites => error.conflict(
      "Its group would have viable, recently tested seed at fewer than two sites.",
      code: "too_few_sites",
    )
    :loses_restriction => error.conflict(
      "It has a sharing condition that none of the group's other viable, recently tested packets has.",
      code: "loses_restriction",
    )
  }
}

// The primary stays as it is, since it's never the one that goes.
fn retire(_: Curator, edit tx: Tx, id: Int) {
  group_id = samples.find_active(edit tx, id).group_id else fail samples.not_grouped()
  now = Clock.now()
  if holdings_of(edit tx, group_id).obstacle([id], time.date(now)) is some(obstacle) {
    fail refusal(obstacle)
  }

  tx.execute("update sample set retired_at = {now} where id = {id}")
}
