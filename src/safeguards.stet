// Which of a group's duplicates can be retired. This module reads and saves nothing.
import json { Json }
import time { Date }
import ./health { Stock }

// What a group has left. `stock` has the packets of the samples that aren't retired.
pub data Holdings { primary_id: Int, stock: List<Stock> }

pub type Obstacle = is_primary | too_few_sites | loses_restriction
pub Obstacle is Json

const max_test_age = 3653  // in days, which is ten years

// Seed dies in storage, so an old test doesn't show that a packet could restore its group.
fn is_backup(packet: Stock, today: Date) -> Bool {
  tested_on = packet.tested_on else return false
  packet.is_viable() and time.days_between(tested_on, today) <= max_test_age
}

// The claims' own wording of "a backup that stays", apart from the code's.
spec fn stays(packet: Stock, going: [Int], today: Date) -> Bool {
  not going.has(packet.sample_id)
    and packet.seeds > 0
    and packet.germination is some(percent)
    and percent >= 85
    and packet.tested_on is some(day)
    and today.day_number() - day.day_number() <= 3653
}

spec fn keeps_two_sites(stock: [Stock], going: [Int], today: Date) -> Bool {
  any a in stock {
    any b in stock {
      stays(a, going, today) and stays(b, going, today) and a.site_id != b.site_id
    }
  }
}

spec fn keeps_restrictions(stock: [Stock], going: [Int], today: Date) -> Bool {
  every packet in stock {
    if going.has(packet.sample_id) {
      every key in packet.condition_keys {
        any other in stock { stays(other, going, today) and other.condition_keys.has(key) }
      }
    }
  }
}

// Returns why the samples in `going` can't all be retired, or none if they can.
pub fn Holdings.obstacle(self, going: [Int], today: Date) -> Obstacle? {
  claim if result is none { not going.has(@primary_id) }
  claim if result is none { keeps_two_sites(@stock, going, today) }
  claim if result is none { keeps_restrictions(@stock, going, today) }

  // A refusal is always for a true reason.
  claim if result is some(:is_primary) { going.has(@primary_id) }
  claim if result is some(:too_few_sites) { not keeps_two_sites(@stock, going, today) }
  claim if result is some(:loses_restriction) { not keeps_restrictions(@stock, going, today) }

  if going.has(@primary_id) { return :is_primary }

  backups = @stock.filter(packet => not going.has(packet.sample_id) and is_backup(packet, today))
  first = backups.first() else return :too_few_sites
  if backups.all(packet => packet.site_id == first.site_id) { return :too_few_sites }

  kept = conditions_on(backups)
  for packet in @stock {
    if going.has(packet.sample_id) and not packet.condition_keys.all(key => kept.has(key)) {
      return :loses_restriction
    }
  }

  none
}

fn conditions_on(stock: [Stock]) -> Set<Text> {
  claim every key: Text {
    result.has(key) == any packet in stock { packet.condition_keys.has(key) }
  }

  var keys = Set<Text>()
  for packet in stock { keys.extend(packet.condition_keys) }
  keys
}

pub data Kept { sample_id: Int, because: Obstacle }
pub data Plan { retire: List<Int> = [], keep: List<Kept> = [] }
pub Plan is Json

// Picks samples that can all be retired together, weakest first. Two duplicates may each be spare
// only while the other stays, so each is judged as if the earlier picks had gone.
pub fn Holdings.plan(self, sample_ids: [Int], today: Date) -> Plan {
  claim not result.retire.has(@primary_id)
  claim result.retire.is_empty() or keeps_two_sites(@stock, result.retire, today)
  claim keeps_restrictions(@stock, result.retire, today)

  var plan = Plan {}
  for (_, id) in sample_ids.map(id => (health.score(@stock, id), id)).sorted() {
    going = plan.retire + [id]
    if @obstacle(going, today) is some(because) {
      plan.keep.push(Kept { sample_id: id, because })
    } else {
      plan.retire = going
    }
  }

  plan
}
