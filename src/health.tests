const today = Date { year: 2027, month: 3, day: 1 }

fn packet(sample_id: Int, seeds: Seeds, germination: Percent?, age: Int = 30) -> Stock {
  tested_on = germination.map(_ => Date.from_day_number(today.day_number() - age))
  Stock { sample_id, seeds, germination, tested_on }
}

test "the primary has the most seeds that will germinate" {
  expect choose_primary([1, 2], [packet(1, 100, 90), packet(2, 100, 91)], today) == 2
  expect choose_primary([1, 2], [packet(1, 5, 100), packet(2, 100, 90)], today) == 2
  expect choose_primary([1, 2], [packet(1, 150, 90), packet(2, 80, 90), packet(2, 80, 90)], today)
    == 2
}

test "a little fresh seed beats a lot whose test is over 3,653 days old" {
  expect choose_primary([1, 2], [packet(1, 9000, 99, age: 3654), packet(2, 1, 85)], today) == 2
  expect choose_primary([1, 2], [packet(1, 9000, 99, age: 3653), packet(2, 1, 85)], today) == 1
}

test "a test from a time zone where it's already tomorrow is fresh" {
  expect choose_primary([1, 2], [packet(1, 1, 90), packet(2, 2, 90, age: -1)], today) == 2
}

test "if fresh seed is tied, old viable seed beats weak seed" {
  stock = [packet(1, 50, 90), packet(1, 9000, 84), packet(2, 50, 90), packet(2, 1, 85, age: 9000)]
  expect choose_primary([1, 2], stock, today) == 2
}

test "a little viable seed beats a lot that's weak or untested" {
  expect choose_primary(
    [1, 2],
    [packet(1, 9000, 84), packet(1, 9000, none), packet(2, 1, 85)],
    today,
  ) == 2
}

test "if none is viable, the weak seed decides" {
  expect choose_primary([1, 2], [packet(1, 100, 10), packet(2, 100, 60)], today) == 2
}

test "a tie goes to the sample that was recorded first" {
  expect choose_primary([3, 1, 2], [], today) == 1
  expect choose_primary([], [], today) is none
}
