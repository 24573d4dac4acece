// Retiring a duplicate takes its seed out of the collection. All of its records stay.
import error
import time { Date }
import server/db { Tx }
import server/http
import server/verbs { Verbs }
import ./access { Curator, Technician }
import ./calendar
import ./decisions
import ./groups { Members }
import ./replies
import ./safeguards { Holdings, Obstacle, Plan }
import ./samples

pub fn add_routes(edit router: http.Router<Text>) {
  router.query("GET /groups/:id/retirement-plan", show_plan)
  router.change("POST /samples/:id/retirement", retire)
}

fn holdings_of(edit tx: Tx, members: Members, today: Date) -> Holdings {
  // A retired sample's traits count, but its seed doesn't.
  unexplained_traits = decisions.unexplained_names(edit tx, members.all)
  packets = groups.held_by(edit tx, members.active)
  primary_id = groups.primary_among(members.active, packets.map(packet => packet.stock), today)
  Holdings { primary_id, packets, unexplained_traits }
}

fn show_plan(_: Technician, edit tx: Tx, id: Int) -> Plan {
  groups.check_exists(edit tx, id)
  (members, today) = (groups.members(edit tx, id), calendar.today())
  holdings_of(edit tx, members, today).plan(members.active, today)
}

fn refusal(obstacle: Obstacle, holdings: Holdings) -> error.Error {
  match obstacle {
    :is_primary => error.conflict("That's its group's primary sample.", code: "is_primary")
    :reason_needed => replies.reason_needed(holdings.unexplained_traits)
    :too_few_sites => replies.too_few_sites()
    :loses_restriction => replies.loses_restriction()
  }
}

fn retire(_: Curator, edit tx: Tx, id: Int) {
  group_id = samples.find_active(edit tx, id).group_id else fail samples.not_grouped()
  now = Clock.now()
  today = time.date(now)  // The database's rules go by the date of `retired_at`.
  holdings = holdings_of(edit tx, groups.members(edit tx, group_id), today)
  if holdings.obstacle([id], today) is some(obstacle) { fail refusal(obstacle, holdings) }

  tx.execute("update sample set retired_at = {now} where id = {id}")
}
