// Which of a group's duplicates can be retired. This module reads and saves nothing.
import json { Json }
import time { Date }
import ./counts {
  Held, keeps_two_sites, least_seeds, less_seed_is_left, seed_is_in_a_packet, seeds_left_at,
  seeds_left_with,
}
import ./health
import ./locations { Location }

// What a group has left. `packets` are those of the samples that aren't retired.
// `unexplained_traits` are its conflicts that have no written reason,
// which only an upgrade can leave.
pub data Holdings { primary_id: Int, packets: List<Held>, unexplained_traits: List<Text> }

pub type Obstacle = is_primary | reason_needed | too_few_sites | loses_restriction
pub Obstacle is Json

spec fn keeps_restrictions(packets: [Held], going: [Int], today: Date) -> Bool {
  every packet in packets {
    if going.has(packet.stock.sample_id) {
      every key in packet.condition_keys { seeds_left_with(key, packets, going, today) >= 300 }
    }
  }
}

spec fn can_go(holdings: Holdings, going: [Int], today: Date) -> Bool {
  not going.has(holdings.primary_id)
    and holdings.unexplained_traits.is_empty()
    and keeps_two_sites(holdings.packets, going, today)
    and keeps_restrictions(holdings.packets, going, today)
}

spec fn stands_in_the_way(
  obstacle: Obstacle,
  holdings: Holdings,
  going: [Int],
  today: Date,
) -> Bool {
  match obstacle {
    :is_primary => going.has(holdings.primary_id)
    :reason_needed => not holdings.unexplained_traits.is_empty()
    :too_few_sites => not keeps_two_sites(holdings.packets, going, today)
    :loses_restriction => not keeps_restrictions(holdings.packets, going, today)
  }
}

// Returns why the samples in `going` can't all be retired, or none if they can.
pub fn Holdings.obstacle(self, going: [Int], today: Date) -> Obstacle? {
  claim if result is none { not going.has(@primary_id) }
  claim if result is none { @unexplained_traits.is_empty() }
  claim if result is none { keeps_two_sites(@packets, going, today) }
  claim if result is none { keeps_restrictions(@packets, going, today) }

  // A refusal is always for a true reason.
  claim if result is some(:is_primary) { going.has(@primary_id) }
  claim if result is some(:reason_needed) { not @unexplained_traits.is_empty() }
  claim if result is some(:too_few_sites) { not keeps_two_sites(@packets, going, today) }
  claim if result is some(:loses_restriction) { not keeps_restrictions(@packets, going, today) }

  // Only being the primary comes before a missing reason.
  claim if not @unexplained_traits.is_empty() {
    result
      == some(if going.has(@primary_id) { Obstacle.is_primary } else { Obstacle.reason_needed })
  }

  if going.has(@primary_id) { return :is_primary }
  if not @unexplained_traits.is_empty() { return :reason_needed }

  if counts.backups_without(@packets, going, today).size < 2 { return :too_few_sites }

  kept = counts.conditions_without(@packets, going, today)
  for packet in @packets {
    if going.has(packet.stock.sample_id)
        and packet.condition_keys.any(key => (kept.get(key) else 0) < least_seeds) {
      return :loses_restriction
    }
  }

  none
}

pub data Kept { sample_id: Int, because: Obstacle }
pub data Plan { retire: List<Int> = [], keep: List<Kept> = [] }
pub Plan is Json

// Picks samples that can all be retired together, weakest first. Two duplicates may each be spare
// only while the other stays, so each is judged as if the earlier picks had gone.
pub fn Holdings.plan(self, sample_ids: [Int], today: Date) -> Plan {
  claim not result.retire.has(@primary_id)
  claim result.retire.is_empty() or @unexplained_traits.is_empty()
  claim result.retire.is_empty() or keeps_two_sites(@packets, result.retire, today)
  claim keeps_restrictions(@packets, result.retire, today)

  // Each sample is listed as often as it was given, either to retire or to keep, and no other is.
  claim every id: Int {
    result.retire.count_of(id) + result.keep.count(kept => kept.sample_id == id)
      == sample_ids.count_of(id)
  }

  // The reason for keeping a sample is true of retiring it along with the plan's.
  claim every kept in result.keep {
    stands_in_the_way(kept.because, self, result.retire + [kept.sample_id], today)
  }

  // No spare sample is left out.
  claim every id in sample_ids {
    result.retire.has(id) or not can_go(self, result.retire + [id], today)
  }

  var plan = Plan {}
  stock = @packets.map(packet => packet.stock)
  weakest_first =
    sample_ids.map(id => (health.score(stock, id, today), id)).sorted().map(((_, id)) => id)
  prove is_permutation(weakest_first, sample_ids)
  for at, id in weakest_first {
    invariant every other: Int {
      plan.retire.count_of(other) + plan.keep.count(kept => kept.sample_id == other)
        == weakest_first[..at].count_of(other)
    }

    invariant every other in weakest_first[..at] {
      plan.retire.has(other) or any kept in plan.keep { kept.sample_id == other }
    }

    invariant every kept in plan.keep {
      stands_in_the_way(kept.because, self, plan.retire + [kept.sample_id], today)
    }

    going = plan.retire + [id]
    if @obstacle(going, today) is some(because) {
      plan.keep.push(Kept { sample_id: id, because })
    } else {
      prove every kept in plan.keep {
        stands_in_the_way(kept.because, self, going + [kept.sample_id], today)
      } by {
        obstacle_remains(
          kept.because,
          self,
          plan.retire + [kept.sample_id],
          going + [kept.sample_id],
          today,
        )
      }

      plan.retire = going
    }
  }

  plan
}

// Retiring more samples never clears an obstacle, so the plan needn't go back to one that it kept.
proof fn obstacle_remains(
  obstacle: Obstacle,
  holdings: Holdings,
  fewer: [Int],
  more: [Int],
  today: Date,
) {
  require every id in fewer { more.has(id) }
  require stands_in_the_way(obstacle, holdings, fewer, today)

  claim stands_in_the_way(obstacle, holdings, more, today)

  less_seed_is_left(holdings.packets, fewer, more, today)
}

// ## One retirement after another
// A curator retires one sample at a time, and each is judged by what the earlier ones left.

spec fn is_what_remains(later: Holdings, earlier: Holdings, gone: [Int]) -> Bool {
  later.primary_id == earlier.primary_id
    and later.unexplained_traits == earlier.unexplained_traits
    and is_permutation(
      later.packets,
      earlier.packets.filter(packet => not gone.has(packet.stock.sample_id)),
    )
}

proof fn same_seed_is_left(
  earlier: Holdings,
  later: Holdings,
  gone: [Int],
  next: Int,
  today: Date,
) {
  require is_what_remains(later, earlier, gone)

  claim every location: Location {
    seeds_left_at(location, later.packets, [next], today)
      == seeds_left_at(location, earlier.packets, gone + [next], today)
  }

  claim every key: Text {
    seeds_left_with(key, later.packets, [next], today)
      == seeds_left_with(key, earlier.packets, gone + [next], today)
  }
}

// A curator who follows a plan, in any order, is never refused partway.
pub proof fn plan_can_be_followed(
  earlier: Holdings,
  later: Holdings,
  sample_ids: [Int],
  planned: [Int],
  gone: [Int],
  next: Int,
  today: Date,
) {
  require is_what_remains(later, earlier, gone)
  require planned.has(next) and every id in gone { planned.has(id) }

  claim if earlier.plan(sample_ids, today).retire == planned {
    later.obstacle([next], today) is none
  }

  if can_go(earlier, planned, today) {
    same_seed_is_left(earlier, later, gone, next, today)
    less_seed_is_left(earlier.packets, gone + [next], planned, today)
    seed_is_in_a_packet(later.packets, [next], today)
    prove keeps_restrictions(later.packets, [next], today)
  }
}

// A retirement is only judged by its own sample's restrictions. Still, it never loses one that an
// earlier retirement left in that sample's care.
pub proof fn earlier_restrictions_stay(
  earlier: Holdings,
  later: Holdings,
  gone: [Int],
  next: Int,
  today: Date,
) {
  require is_what_remains(later, earlier, gone)
  require keeps_restrictions(earlier.packets, gone, today)

  claim if later.obstacle([next], today) is none {
    keeps_restrictions(earlier.packets, gone + [next], today)
  }

  if later.obstacle([next], today) is none {
    same_seed_is_left(earlier, later, gone, next, today)
    prove every packet in earlier.packets {
      if packet.stock.sample_id == next and not gone.has(next) {
        every key in packet.condition_keys {
          seeds_left_with(key, earlier.packets, gone + [next], today) >= 300
        }
      }
    }

    prove every key: Text {
      seeds_left_with(key, earlier.packets, gone + [next], today)
          == seeds_left_with(key, earlier.packets, gone, today)
        or any packet in earlier.packets {
          packet.stock.sample_id == next and not gone.has(next) and packet.condition_keys.has(key)
        }
    }
  }
}
