// Retiring a duplicate takes its seed out of the collection. All of its records stay.
import error
import time { Date }
import server/db { Tx }
import server/http
import server/verbs { Verbs }
import ./access { Curator, Technician }
import ./calendar
import ./decisions
import ./groups
import ./replies
import ./safeguards { Holdings, Obstacle, Plan }
import ./samples
import ./taking_out

pub fn add_routes(edit router: http.Router<Text>) {
  router.query("GET /groups/:id/retirement-plan", show_plan)
  router.change("POST /samples/:id/retirement", retire)
}

fn holdings_of(edit tx: Tx, group_id: Int, today: Date) -> Holdings {
  unexplained_traits = decisions.unexplained_in(edit tx, group_id)
  ids = groups.active_ids(edit tx, group_id)
  packets = groups.held_by(edit tx, ids)
  primary_id = groups.primary_among(ids, packets.map(packet => packet.stock), today)
  Holdings { primary_id, packets, unexplained_traits }
}

fn show_plan(_: Technician, edit tx: Tx, id: Int) -> Plan {
  groups.check_exists(edit tx, id)
  today = calendar.today()
  holdings = holdings_of(edit tx, id, today)
  holdings.plan(groups.active_ids(edit tx, id), today)
}

fn refusal(obstacle: Obstacle, holdings: Holdings) -> error.Error {
  match obstacle {
    :is_primary => error.conflict("That's its group's primary sample.", code: "is_primary")
    :reason_needed => replies.reason_needed(holdings.unexplained_traits)
    :too_few_sites => replies.too_few_sites()
    :loses_restriction => replies.loses_restriction()
  }
}

fn retire(_: Curator, edit tx: Tx, id: Int) {
  group_id = samples.find_active(edit tx, id).group_id else fail samples.not_grouped()
  now = Clock.now()
  today = time.date(now)  // The database's rules go by the date of `retired_at`.
  holdings = holdings_of(edit tx, group_id, today)
  if holdings.obstacle([id], today) is some(obstacle) { fail refusal(obstacle, holdings) }

  tx.execute("update sample set retired_at = {now} where id = {id}")
}

// Fails if a past retirement relies on this sample's seed, so that it has to stay in its group.
pub fn check_not_relied_on(edit tx: Tx, group_id: Int, sample_id: Int) {
  retired = groups.members(edit tx, group_id).filter(sample => sample.retired_at is not none)
  if retired.is_empty() { return }

  keys = tx.all<Text>("""
    select distinct unnest(condition_keys) from packet
    where sample_id = any({retired.map(sample => sample.id)})
    """)
  packets = groups.held_by(edit tx, groups.active_ids(edit tx, group_id))
  match taking_out.obstacle(packets, sample_id, keys, calendar.today()) {
    some(:too_few_sites) => fail replies.too_few_sites()
    some(:loses_restriction) => fail replies.loses_restriction()
    none => {}
  }
}
