// Whether a sample may be taken out of a group after a retirement, when the rest of the group are
// the retired sample's backup. This module reads and saves nothing.
import time { Date }
import ./counts {
  Held, has_seed_at, has_seed_at_two_sites, has_seed_with, is_left, keeps_two_sites, least_seeds,
  seeds_left_at, seeds_left_with, stays,
}
import ./locations { Location }

pub type Obstacle = too_few_sites | loses_restriction

spec fn backup_falls_short(packets: [Held], leaving: Int, today: Date) -> Bool {
  not keeps_two_sites(packets, [leaving], today) and any location: Location {
    seeds_left_at(location, packets, [], today) >= 300
      and seeds_left_at(location, packets, [leaving], today) < 300
  }
}

spec fn restriction_falls_short(keys: [Text], packets: [Held], leaving: Int, today: Date) -> Bool {
  any key in keys {
    seeds_left_with(key, packets, [], today) >= 300
      and seeds_left_with(key, packets, [leaving], today) < 300
  }
}

spec fn site_runs_out(packets: [Held], leaving: Int) -> Bool {
  not has_seed_at_two_sites(packets, [leaving]) and any packet in packets {
    is_left(packet, []) and not has_seed_at(packet.location, packets, [leaving])
  }
}

spec fn restriction_runs_out(keys: [Text], packets: [Held], leaving: Int) -> Bool {
  any key in keys {
    has_seed_with(key, packets, []) and not has_seed_with(key, packets, [leaving])
  }
}

// Returns why a group with a retired sample can't do without `leaving`, or none if it can.
// `packets` are those of the samples that aren't retired, and `retired_keys` are the others'
// conditions. The group may be short already, as after a recount, so only what would leave with the
// sample counts against it.
pub fn obstacle(packets: [Held], leaving: Int, retired_keys: [Text], today: Date) -> Obstacle? {
  spec is_needed_at_a_site =
    backup_falls_short(packets, leaving, today) or site_runs_out(packets, leaving)
  spec is_needed_for_a_condition = restriction_falls_short(retired_keys, packets, leaving, today)
    or restriction_runs_out(retired_keys, packets, leaving)

  claim result
    == if is_needed_at_a_site {
      some(Obstacle.too_few_sites)
    } else if is_needed_for_a_condition {
      some(Obstacle.loses_restriction)
    } else {
      none
    }

  // A group that's backed up at two sites stays so.
  claim if result is none and keeps_two_sites(packets, [], today) {
    keeps_two_sites(packets, [leaving], today)
  }

  // A group that has any seed keeps some, and one that has it at two sites still does.
  claim if result is none and any packet in packets { is_left(packet, []) } {
    any packet in packets { is_left(packet, [leaving]) }
  }

  claim if result is none and has_seed_at_two_sites(packets, []) {
    has_seed_at_two_sites(packets, [leaving])
  }

  // A retired sample's condition that's on any seed stays on some.
  claim every key in retired_keys {
    if result is none and has_seed_with(key, packets, []) { has_seed_with(key, packets, [leaving]) }
  }

  // A sample with no seed is never held back.
  claim if result is not none {
    any packet in packets { packet.stock.sample_id == leaving and packet.stock.seeds > 0 }
  }

  proof same_counts_if_none_is_fresh(packets, leaving, today)
  sites = counts.backups_without(packets, [leaving], today)
  if sites.size < 2 and not sites.has_all(counts.backups_without(packets, [], today)) {
    return :too_few_sites
  }

  stocked = counts.stocked_sites_without(packets, [leaving])
  if stocked.size < 2 and not stocked.has_all(counts.stocked_sites_without(packets, [])) {
    return :too_few_sites
  }

  (before, after) = (
    counts.conditions_without(packets, [], today),
    counts.conditions_without(packets, [leaving], today),
  )
  if retired_keys.any(key => (after.get(key) else 0) < least_seeds <= (before.get(key) else 0)) {
    return :loses_restriction
  }

  (had, left) = (
    counts.stocked_conditions_without(packets, []),
    counts.stocked_conditions_without(packets, [leaving]),
  )
  if retired_keys.any(key => had.has(key) and not left.has(key)) { return :loses_restriction }

  none
}

// A sample that has no fresh seed takes nothing from a site's or a condition's count of it.
proof fn same_counts_if_none_is_fresh(packets: [Held], leaving: Int, today: Date) {
  spec has_none = every packet in packets {
    packet.stock.sample_id != leaving or not stays(packet, [], today)
  }

  claim if has_none {
    every location: Location {
      seeds_left_at(location, packets, [leaving], today)
        == seeds_left_at(location, packets, [], today)
    }
  }

  claim if has_none {
    every key: Text {
      seeds_left_with(key, packets, [leaving], today) == seeds_left_with(key, packets, [], today)
    }
  }
}
