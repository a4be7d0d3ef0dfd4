fn percent(amount: Amount) -> Limit { Limit { fall: amount, rise: amount } }

fn first_range(count: Guests, limit: Limit) -> (Int, Int) {
  standing = Standing { count }.narrowed(limit)
  (standing.floor, standing.top())
}

test "a limit is a percentage or a number of guests, and may differ each way" {
  expect first_range(200, Limit { fall: 10, rise: 5 }) == (180, 210)
  expect first_range(200, Limit { fall: 10, rise: 5, unit: :guests }) == (190, 205)
  expect first_range(200, percent(0)) == (200, 200)
}

test "a percentage is rounded down to whole guests" {
  expect first_range(99, percent(10)) == (90, 108)
  expect first_range(9, percent(10)) == (9, 9)
}

test "a range stays within the counts that can be saved" {
  expect first_range(3, Limit { fall: 5, rise: 5, unit: :guests }) == (0, 8)
  expect first_range(max_guests, percent(150)) == (0, max_guests)
}

test "a drop below the range lowers the meals but not the number billed" {
  standing = Standing { count: 100 }.narrowed(percent(20))
  expect standing.with_count(81).billed() == 81
  expect standing.with_count(each(80, 79, 0)).billed() == 80
  expect standing.with_count(50).count == 50
}

test "an earlier checkpoint still counts after a later one" {
  risen = Standing { count: 100 }.narrowed(percent(20)).with_count(120)
  expect risen.narrowed(percent(10)) == Standing { count: 120, floor: 108, ceiling: 120 }
}

test "a checkpoint that measures from a dropped count doesn't lower the bill" {
  dropped = Standing { count: 100 }.narrowed(percent(20)).with_count(50)
  expect dropped.narrowed(percent(10)) == Standing { count: 50, floor: 80, ceiling: 55 }
}

test "a checkpoint takes effect at its moment, in whatever order it's listed" {
  day = time.Date.of(2027, 3, 1) else never
  first = Checkpoint { day, at: day.start_of_day() + 24h, limit: percent(20) }
  second = Checkpoint { ..first, at: first.at + 24h, limit: percent(10) }
  (booked, checkpoints) = (Standing { count: 100 }, each([first, second], [second, first]))
  expect booked.as_of(checkpoints, first.at - 1ms) == booked
  expect booked.as_of(checkpoints, first.at).floor == 80
  expect booked.as_of(checkpoints, second.at).floor == 90
  expect booked.as_of([], second.at) == booked
}
