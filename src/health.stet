// What counts as viable or fresh seed, which sample is healthiest, and which may fill a request.
// This module reads and saves nothing.
import sql { Row }
import time { Date }

pub type Seeds = Int where 0 <= it <= 1_000_000_000
pub type Percent = Int where 0 <= it <= 100

// A packet's seed. `germination` and `tested_on` are from its latest test.
pub data Stock { sample_id: Int, seeds: Seeds, germination: Percent?, tested_on: Date? }

pub Stock is Row

const least_germination = 85
const max_test_age = 3653  // in days, which is ten years

pub fn Stock.is_viable(self) -> Bool {
  claim result == (@seeds > 0 and @germination is some(percent) and percent >= 85)

  percent = @germination else return false
  @seeds > 0 and percent >= least_germination
}

// Seed dies in storage, so an old test doesn't show that a packet would still grow.
pub fn Stock.is_fresh(self, today: Date) -> Bool {
  claim result
    == (@is_viable() and @tested_on is some(day) and today.day_number() - day.day_number() <= 3653)

  tested_on = @tested_on else return false
  @is_viable() and time.days_between(tested_on, today) <= max_test_age
}

// In hundredths of a seed, so that nothing is rounded.
fn Stock.expected_sprouts(self) -> Int { @seeds * (@germination else 0) }

// The claims' own wording of health, apart from the code's: the sprouts to expect from those of a
// sample's packets whose test gave at least `least_percent`.
spec fn sprouts(stock: [Stock], sample_id: Int, least_percent: Int) -> Int {
  stock.sum(packet => match packet.germination {
    some(percent) if packet.sample_id == sample_id and percent >= least_percent =>
      packet.seeds * percent
    else => 0
  })
}

spec fn fresh_sprouts(stock: [Stock], sample_id: Int, today: Date) -> Int {
  stock.sum(packet => match packet.germination {
    some(percent) if packet.sample_id == sample_id and packet.is_fresh(today) =>
      packet.seeds * percent
    else => 0
  })
}

// Fresh seed decides. A tie goes by viable seed, then all tested seed, then to the earlier sample.
spec fn is_healthier(stock: [Stock], a: Int, b: Int, today: Date) -> Bool {
  if fresh_sprouts(stock, a, today) != fresh_sprouts(stock, b, today) {
    fresh_sprouts(stock, a, today) > fresh_sprouts(stock, b, today)
  } else if sprouts(stock, a, 85) != sprouts(stock, b, 85) {
    sprouts(stock, a, 85) > sprouts(stock, b, 85)
  } else if sprouts(stock, a, 0) != sprouts(stock, b, 0) {
    sprouts(stock, a, 0) > sprouts(stock, b, 0)
  } else {
    a < b
  }
}

spec fn is_alive(packet: Stock) -> Bool {
  packet.seeds > 0 and packet.germination is some(percent) and percent > 0
}

// The sprouts to expect from a sample's fresh packets, from its viable ones, and from them all.
pub fn score(stock: [Stock], sample_id: Int, today: Date) -> (Int, Int, Int) {
  claim result.0 == fresh_sprouts(stock, sample_id, today)
  claim result.1 == sprouts(stock, sample_id, 85)
  claim result.2 == sprouts(stock, sample_id, 0)

  own = stock.filter(packet => packet.sample_id == sample_id)
  (
    own.sum(packet => if packet.is_fresh(today) { packet.expected_sprouts() } else { 0 }),
    own.sum(packet => if packet.is_viable() { packet.expected_sprouts() } else { 0 }),
    own.sum(packet => packet.expected_sprouts()),
  )
}

// Returns the healthiest of the samples. Of those that are tied, it's the one recorded first.
pub fn choose_primary(sample_ids: [Int], stock: [Stock], today: Date) -> Int? {
  claim (result is none) == sample_ids.is_empty()
  claim if result is some(chosen) { sample_ids.has(chosen) }
  claim if result is some(chosen) {
    every id in sample_ids { id == chosen or is_healthier(stock, chosen, id, today) }
  }

  // Breeders are never sent to a sample with no fresh seed while another has some.
  claim if result is some(chosen)
      and any packet in stock { packet.is_fresh(today) and sample_ids.has(packet.sample_id) } {
    any packet in stock { packet.is_fresh(today) and packet.sample_id == chosen }
  }

  // Nor to one with no viable seed while another has some.
  claim if result is some(chosen)
      and any packet in stock { packet.is_viable() and sample_ids.has(packet.sample_id) } {
    any packet in stock { packet.is_viable() and packet.sample_id == chosen }
  }

  // Nor, when none is viable, to one where nothing will sprout while another has living seed.
  claim if result is some(chosen)
      and any packet in stock { is_alive(packet) and sample_ids.has(packet.sample_id) } {
    any packet in stock { is_alive(packet) and packet.sample_id == chosen }
  }

  var best = try sample_ids.first()
  for id in sample_ids {
    (its, to_beat) = (score(stock, id, today), score(stock, best, today))
    if its > to_beat or (its == to_beat and id < best) { best = id }
  }

  best
}

// This is why a plan can go by one primary throughout.
pub proof fn primary_outlasts_a_retirement(
  sample_ids: [Int],
  stock: [Stock],
  retired: Int,
  today: Date,
) {
  claim if choose_primary(sample_ids, stock, today) is some(chosen) and chosen != retired {
    choose_primary(
      sample_ids.filter(id => id != retired),
      stock.filter(packet => packet.sample_id != retired),
      today,
    ) == some(chosen)
  }

  spec left = stock.filter(packet => packet.sample_id != retired)
  prove every id in sample_ids {
    if id != retired {
      fresh_sprouts(left, id, today) == fresh_sprouts(stock, id, today)
        and sprouts(left, id, 85) == sprouts(stock, id, 85)
        and sprouts(left, id, 0) == sprouts(stock, id, 0)
    }
  }
}

spec fn could_send(packet: Stock, sample_ids: [Int], seeds: Int) -> Bool {
  sample_ids.has(packet.sample_id) and packet.is_viable() and packet.seeds >= seeds
}

// Returns those of the samples that a request for this many seeds may be filled from.
pub fn suppliers(
  sample_ids: [Int],
  primary_id: Int,
  stock: [Stock],
  seeds: Seeds,
  today: Date,
) -> List<Int> {
  require sample_ids.has(primary_id)

  claim every id in result { sample_ids.has(id) }
  claim if any packet in stock {
    could_send(packet, [primary_id], seeds) and packet.is_fresh(today)
  } {
    result == [primary_id]
  } else {
    result == sample_ids
  }

  // A redirect never strands a request that one of the samples could fill.
  claim if any packet in stock { could_send(packet, sample_ids, seeds) } {
    any packet in stock { could_send(packet, result, seeds) }
  }

  has_enough = stock.any(packet => {
    packet.sample_id == primary_id and packet.is_fresh(today) and packet.seeds >= seeds
  })

  if has_enough { [primary_id] } else { copy sample_ids }
}
