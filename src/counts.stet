// How much seed a group has at each site and with each sharing condition, once the samples in
// `going` have gone. This module reads and saves nothing.
import time { Date }
import ./health { Seeds, Stock }
import ./locations { Location }

// A packet's seed, where it's counted, and the keys of its sharing conditions.
pub data Held { stock: Stock, location: Location, condition_keys: List<Text> }

// The same, for a count that needs no conditions.
pub data Located { stock: Stock, location: Location }

// It takes this many fresh seeds to regrow a variety.
pub const least_seeds = 300

// ## Fresh seed

// The claims' own wording of "a fresh packet that stays", apart from the code's.
pub spec fn stays(packet: Held, going: [Int], today: Date) -> Bool {
  not going.has(packet.stock.sample_id)
    and packet.stock.seeds > 0
    and packet.stock.germination is some(percent)
    and percent >= 85
    and packet.stock.tested_on is some(day)
    and today.day_number() - day.day_number() <= 3653
}

pub spec fn seeds_left_at(location: Location, packets: [Held], going: [Int], today: Date) -> Int {
  packets.sum(packet => {
    if stays(packet, going, today) and packet.location == location { packet.stock.seeds } else { 0 }
  })
}

pub spec fn seeds_left_with(key: Text, packets: [Held], going: [Int], today: Date) -> Int {
  packets.sum(packet => {
    if stays(packet, going, today) and packet.condition_keys.has(key) {
      packet.stock.seeds
    } else {
      0
    }
  })
}

pub spec fn keeps_two_sites(packets: [Held], going: [Int], today: Date) -> Bool {
  any a in packets {
    any b in packets {
      a.location != b.location
        and seeds_left_at(a.location, packets, going, today) >= 300
        and seeds_left_at(b.location, packets, going, today) >= 300
    }
  }
}

// Returns the sites that would still be backups.
pub fn backups_without(packets: [Held], going: [Int], today: Date) -> Set<Location> {
  claim every location: Location {
    result.has(location) == (seeds_left_at(location, packets, going, today) >= 300)
  }

  claim (result.size >= 2) == keeps_two_sites(packets, going, today)

  staying = packets.filter(packet => not going.has(packet.stock.sample_id))
  sites = backup_sites(
    staying.map(packet => Located { stock: packet.stock, location: packet.location }),
    today,
  )

  // This names the two locations that `keeps_two_sites` needs.
  prove if sites.size >= 2 {
    sites.key_at(0) != sites.key_at(1) and sites.has(sites.key_at(0)) and sites.has(sites.key_at(1))
  }

  // Each of them has seed, so it's some packet's location.
  proof seed_is_in_a_packet(packets, going, today)
  sites
}

// Returns how many fresh seeds would still have each condition.
pub fn conditions_without(packets: [Held], going: [Int], today: Date) -> Map<Text, Int> {
  claim every key: Text {
    (result.get(key) else 0) == seeds_left_with(key, packets, going, today)
  }

  fresh_seeds_by_condition(packets.filter(packet => not going.has(packet.stock.sample_id)), today)
}

spec fn fresh_seeds_at(location: Location, packets: [Located], today: Date) -> Int {
  packets.sum(packet => if packet.location == location and packet.stock.is_fresh(today) {
    packet.stock.seeds
  } else {
    0
  })
}

// Returns the sites where the fresh packets add up to a backup.
pub fn backup_sites(packets: [Located], today: Date) -> Set<Location> {
  claim every location: Location {
    result.has(location) == (fresh_seeds_at(location, packets, today) >= 300)
  }

  var totals = Map<Location, Int>(), sites = Set<Location>()
  for at, packet in packets {
    invariant every location: Location {
      (totals.get(location) else 0) == fresh_seeds_at(location, packets[..at], today)
    }

    if not packet.stock.is_fresh(today) { continue }
    edit total = totals.get_or_insert(packet.location, 0)
    total += packet.stock.seeds
    if total >= least_seeds { sites.add(packet.location) }
  }

  sites
}

fn fresh_seeds_by_condition(packets: [Held], today: Date) -> Map<Text, Int> {
  claim every key: Text {
    (result.get(key) else 0) == seeds_left_with(key, packets, [], today)
  }

  var totals = Map<Text, Int>()
  for done, packet in packets {
    invariant every key: Text {
      (totals.get(key) else 0) == seeds_left_with(key, packets[..done], [], today)
    }

    if packet.stock.is_fresh(today) {
      add_to_each(edit totals, packet.condition_keys, packet.stock.seeds)
    }
  }

  totals
}

// A packet may list one condition twice, and its seeds still count once.
fn add_to_each(edit totals: Map<Text, Int>, keys: [Text], seeds: Seeds) {
  claim every key: Text {
    (totals.get(key) else 0)
      == ((old totals).get(key) else 0) + if keys.has(key) { seeds } else { 0 }
  }

  for at, key in keys {
    invariant every other: Text {
      (totals.get(other) else 0)
        == ((old totals).get(other) else 0) + if keys[..at].has(other) { seeds } else { 0 }
    }

    if not keys[..at].has(key) { totals.get_or_insert(key, 0) += seeds }
  }
}

pub proof fn less_seed_is_left(packets: [Held], fewer: [Int], more: [Int], today: Date) {
  require every id in fewer { more.has(id) }

  claim every location: Location {
    seeds_left_at(location, packets, more, today) <= seeds_left_at(location, packets, fewer, today)
  }

  claim every key: Text {
    seeds_left_with(key, packets, more, today) <= seeds_left_with(key, packets, fewer, today)
  }
}

pub proof fn seed_is_in_a_packet(packets: [Held], going: [Int], today: Date) {
  claim every location: Location {
    if seeds_left_at(location, packets, going, today) > 0 {
      any packet in packets { packet.location == location }
    }
  }
}

// ## Any seed

// A packet that stays and isn't empty, whatever its test.
pub spec fn is_left(packet: Held, going: [Int]) -> Bool {
  not going.has(packet.stock.sample_id) and packet.stock.seeds > 0
}

pub spec fn has_seed_at(location: Location, packets: [Held], going: [Int]) -> Bool {
  any packet in packets { is_left(packet, going) and packet.location == location }
}

pub spec fn has_seed_at_two_sites(packets: [Held], going: [Int]) -> Bool {
  any a in packets {
    any b in packets {
      is_left(a, going) and is_left(b, going) and a.location != b.location
    }
  }
}

pub spec fn has_seed_with(key: Text, packets: [Held], going: [Int]) -> Bool {
  any packet in packets { is_left(packet, going) and packet.condition_keys.has(key) }
}

// Returns the sites that would still have any seed.
pub fn stocked_sites_without(packets: [Held], going: [Int]) -> Set<Location> {
  claim every location: Location {
    result.has(location) == has_seed_at(location, packets, going)
  }

  claim (result.size >= 2) == has_seed_at_two_sites(packets, going)

  var sites = Set<Location>()
  for packet in packets {
    if not going.has(packet.stock.sample_id) and packet.stock.seeds > 0 {
      sites.add(packet.location)
    }
  }

  sites
}

// Returns the conditions that would still be on any seed.
pub fn stocked_conditions_without(packets: [Held], going: [Int]) -> Set<Text> {
  claim every key: Text { result.has(key) == has_seed_with(key, packets, going) }

  var keys = Set<Text>()
  for packet in packets {
    if not going.has(packet.stock.sample_id) and packet.stock.seeds > 0 {
      keys.extend(packet.condition_keys)
    }
  }

  keys
}
