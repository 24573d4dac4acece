import ./packet_helpers { packet, today }

// Sample 1 is the primary.
fn group(packets: [Held]) -> Holdings {
  Holdings { primary_id: 1, packets: copy packets, unexplained_traits: [] }
}

fn to_retire_2(packets: [Held]) -> Obstacle? { group(packets).obstacle([2], today) }

test "a duplicate can go if viable seed stays at two sites" {
  expect to_retire_2([packet(1, 1), packet(1, 2), packet(2, 3)]) is none
  expect to_retire_2([packet(1, 1), packet(3, 2), packet(2, 2)]) is none
  expect to_retire_2([packet(1, 1), packet(3, 1), packet(2, 2)]) == :too_few_sites
  expect to_retire_2([]) == :too_few_sites
  expect group([packet(1, 1), packet(2, 2), packet(2, 3)]).obstacle([1], today) == :is_primary
}

test "an empty, weak, untested or long untested packet is no backup" {
  second = each(
    packet(1, 2, seeds: 0),
    packet(1, 2, germination: 84),
    packet(1, 2, germination: none, tested_on: none),
    packet(1, 2, tested_on: Date.of(2017, 2, 27)),
  )
  expect to_retire_2([packet(1, 1), second, packet(2, 2)]) == :too_few_sites
}

test "a test counts for ten years" {
  expect to_retire_2([packet(1, 1), packet(1, 2, tested_on: Date.of(2017, 2, 28))]) is none
}

test "each restriction has to stay on a backup" {
  restricted = packet(2, 1, ["smta", "research"])
  expect to_retire_2([packet(1, 1, ["smta"]), packet(1, 2), restricted]) == :loses_restriction
  expect to_retire_2([packet(1, 1, ["smta"]), packet(3, 2, ["research"]), restricted]) is none
  expect to_retire_2([
    packet(1, 1, ["smta"]),
    packet(1, 2),
    packet(3, 2, ["research"], 0),
    restricted,
  ]) == :loses_restriction
}

test "of two duplicates that back each other up, the plan retires the weaker" {
  plan =
    group([packet(1, 1, seeds: 900), packet(2, 2), packet(3, 2, seeds: 10)]).plan([1, 2, 3], today)
  expect plan.retire == [3]
  expect plan.keep
    == [Kept { sample_id: 2, because: :too_few_sites }, Kept { sample_id: 1, because: :is_primary }]
}
