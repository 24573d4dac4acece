import ./packet_helpers { packet, today }

// A retired sample has the condition "smta".
fn to_take_out_2(packets: [Held]) -> Obstacle? { obstacle(packets, 2, ["smta"], today) }

test "after a retirement, a sample stays if it's needed for one of two sites" {
  expect to_take_out_2([packet(1, 1), packet(1, 2), packet(2, 3)]) is none
  expect to_take_out_2([packet(1, 1), packet(2, 2)]) == :too_few_sites
  expect to_take_out_2([packet(1, 1), packet(1, 2, seeds: 299), packet(2, 2, seeds: 1)])
    == :too_few_sites
  expect obstacle([packet(1, 1), packet(2, 2), packet(2, 3)], 1, [], today) is none
}

test "a group that's already short keeps a sample that would take a backup with it" {
  expect to_take_out_2([]) is none
  expect to_take_out_2([packet(1, 1), packet(2, 1), packet(2, 2, ["smta"], 0)]) is none
  expect to_take_out_2([packet(1, 1, seeds: 299), packet(2, 1)]) == :too_few_sites
}

test "it also keeps one with a site's last seed, unless seed would stay at two others" {
  last = each(
    packet(2, 2, ["smta"], 299),
    packet(2, 2, ["smta"], tested_on: Date.of(2017, 2, 27)),
    packet(2, 2, ["smta"], 1, germination: 0),
    packet(2, 2, ["smta"], germination: none, tested_on: none),
  )
  expect to_take_out_2([last]) == :too_few_sites
  expect to_take_out_2([packet(1, 1), packet(2, 1), last]) == :too_few_sites
  expect to_take_out_2([packet(1, 1), packet(1, 2, ["smta"], 0), last]) == :too_few_sites

  site = each(2, 3)
  expect to_take_out_2([packet(1, 1), packet(3, site, [], 1, germination: 0), last])
    == :loses_restriction
  expect to_take_out_2([packet(1, 1), packet(3, site, ["smta"], 1, germination: 0), last]) is none
}

test "a sample stays if it's needed for a retired sample's restriction, but not for its own" {
  backups: List<Held> = [packet(1, 1), packet(1, 2)]
  expect to_take_out_2(backups + [packet(2, 1, ["research"])]) is none
  expect to_take_out_2(backups + [packet(2, 1, ["smta"])]) == :loses_restriction
  expect to_take_out_2(backups + [packet(2, 1, ["smta"]), packet(3, 1, ["smta"])]) is none
  expect to_take_out_2(backups + [packet(2, 1, ["smta"], 1), packet(3, 1, ["smta"], 299)])
    == :loses_restriction
}
