fn packet(sample_id: Int, seeds: Seeds, germination: Percent?) -> Stock {
  Stock { sample_id, site_id: 1, seeds, germination, tested_on: none }
}

test "the primary has the most seeds that will germinate" {
  expect choose_primary([1, 2], [packet(1, 100, 90), packet(2, 100, 91)]) == 2
  expect choose_primary([1, 2], [packet(1, 5, 100), packet(2, 100, 90)]) == 2
  expect choose_primary([1, 2], [packet(1, 150, 90), packet(2, 80, 90), packet(2, 80, 90)]) == 2
}

test "a little viable seed beats a lot that's weak or untested" {
  expect choose_primary([1, 2], [packet(1, 9000, 84), packet(1, 9000, none), packet(2, 1, 85)]) == 2
}

test "if none is viable, the weak seed decides" {
  expect choose_primary([1, 2], [packet(1, 100, 10), packet(2, 100, 60)]) == 2
}

test "a tie goes to the sample that was recorded first" {
  expect choose_primary([3, 1, 2], []) == 1
  expect choose_primary([], []) is none
}
