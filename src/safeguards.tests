import ./health { Percent, Seeds, Stock }

const today = Date { year: 2027, month: 3, day: 1 }

fn packet(
  sample_id: Int,
  site_id: Int,
  condition_keys: List<Text> = [],
  seeds: Seeds = 300,
  germination: Percent? = 90,
  tested_on: Date? = today,
) -> Held {
  Held { stock: Stock { sample_id, site_id, seeds, germination, tested_on }, condition_keys }
}

// Sample 1 is the primary.
fn group(packets: [Held]) -> Holdings {
  Holdings { primary_id: 1, packets: copy packets, unexplained_traits: [] }
}

fn to_retire_2(packets: [Held]) -> Obstacle? { group(packets).obstacle([2], today) }

test "a duplicate can go if viable seed stays at two sites" {
  expect to_retire_2([packet(1, 1), packet(1, 2), packet(2, 3)]) is none
  expect to_retire_2([packet(1, 1), packet(3, 2), packet(2, 2)]) is none
  expect to_retire_2([packet(1, 1), packet(3, 1), packet(2, 2)]) == :too_few_sites
  expect to_retire_2([]) == :too_few_sites
  expect group([packet(1, 1), packet(2, 2), packet(2, 3)]).obstacle([1], today) == :is_primary
}

test "an empty, weak, untested or long untested packet is no backup" {
  second = each(
    packet(1, 2, seeds: 0),
    packet(1, 2, germination: 84),
    packet(1, 2, germination: none, tested_on: none),
    packet(1, 2, tested_on: Date.of(2017, 2, 27)),
  )
  expect to_retire_2([packet(1, 1), second, packet(2, 2)]) == :too_few_sites
}

test "a test counts for ten years" {
  expect to_retire_2([packet(1, 1), packet(1, 2, tested_on: Date.of(2017, 2, 28))]) is none
}

test "each restriction has to stay on a backup" {
  restricted = packet(2, 1, ["smta", "research"])
  expect to_retire_2([packet(1, 1, ["smta"]), packet(1, 2), restricted]) == :loses_restriction
  expect to_retire_2([packet(1, 1, ["smta"]), packet(3, 2, ["research"]), restricted]) is none
  expect to_retire_2([
    packet(1, 1, ["smta"]),
    packet(1, 2),
    packet(3, 2, ["research"], 0),
    restricted,
  ]) == :loses_restriction
}

test "of two duplicates that back each other up, the plan retires the weaker" {
  plan =
    group([packet(1, 1, seeds: 900), packet(2, 2), packet(3, 2, seeds: 10)]).plan([1, 2, 3], today)
  expect plan.retire == [3]
  expect plan.keep
    == [Kept { sample_id: 2, because: :too_few_sites }, Kept { sample_id: 1, because: :is_primary }]
}

// A retired sample has the condition "smta".
fn to_take_out_2(packets: [Held]) -> Obstacle? {
  group(packets).obstacle_to_leaving(2, ["smta"], today)
}

test "after a retirement, a sample stays if it's needed for one of two sites" {
  expect to_take_out_2([packet(1, 1), packet(1, 2), packet(2, 3)]) is none
  expect to_take_out_2([packet(1, 1), packet(2, 2)]) == :too_few_sites
  expect to_take_out_2([packet(1, 1), packet(1, 2, seeds: 299), packet(2, 2, seeds: 1)])
    == :too_few_sites
  expect group([packet(1, 1), packet(2, 2), packet(2, 3)]).obstacle_to_leaving(1, [], today) is none
}

test "a group that's already short keeps a sample that would take a backup with it" {
  expect to_take_out_2([]) is none
  expect to_take_out_2([packet(1, 1), packet(2, 1), packet(2, 2, ["smta"], 0)]) is none
  expect to_take_out_2([packet(1, 1, seeds: 299), packet(2, 1)]) == :too_few_sites
}

test "it also keeps one with a site's last seed, unless seed would stay at two others" {
  last = each(
    packet(2, 2, ["smta"], 299),
    packet(2, 2, ["smta"], tested_on: Date.of(2017, 2, 27)),
    packet(2, 2, ["smta"], 1, germination: 0),
    packet(2, 2, ["smta"], germination: none, tested_on: none),
  )
  expect to_take_out_2([last]) == :too_few_sites
  expect to_take_out_2([packet(1, 1), packet(2, 1), last]) == :too_few_sites
  expect to_take_out_2([packet(1, 1), packet(1, 2, ["smta"], 0), last]) == :too_few_sites

  site = each(2, 3)
  expect to_take_out_2([packet(1, 1), packet(3, site, [], 1, germination: 0), last])
    == :loses_restriction
  expect to_take_out_2([packet(1, 1), packet(3, site, ["smta"], 1, germination: 0), last]) is none
}

test "a sample stays if it's needed for a retired sample's restriction, but not for its own" {
  backups: List<Held> = [packet(1, 1), packet(1, 2)]
  expect to_take_out_2(backups + [packet(2, 1, ["research"])]) is none
  expect to_take_out_2(backups + [packet(2, 1, ["smta"])]) == :loses_restriction
  expect to_take_out_2(backups + [packet(2, 1, ["smta"]), packet(3, 1, ["smta"])]) is none
  expect to_take_out_2(backups + [packet(2, 1, ["smta"], 1), packet(3, 1, ["smta"], 299)])
    == :loses_restriction
}
