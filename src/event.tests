// Most tests use one wedding for 100 guests, at 18:00 UTC on March 20. Its checkpoints allow 20%
// after March 5, 10% after March 10, and no change after March 17.
import time
import ../share/range { Amount, Limit }
import ./schedule

pub fn on_march(day: time.Day) -> time.Date { time.Date.of(2027, 3, day) else never }
pub fn march(day: time.Day, hour: Int = 0) -> Moment { on_march(day).start_of_day() + 1h * hour }

pub fn planned(day: time.Day, percent: Amount) -> Planned {
  Planned { id: day, day: on_march(day), limit: Limit { fall: percent, rise: percent } }
}

pub fn wedding_terms() -> Terms {
  details = Details {
    title: "Wedding",
    venue: "The Old Mill",
    day: on_march(20),
    start_time: time.TimeOfDay.of(18, 0, 0) else never,
    zone: "UTC",
    price: 42.50,
    currency: :usd,
  }

  Terms { details, checkpoints: [planned(5, 20), planned(10, 10), planned(17, 0)] }
}

pub fn wedding() -> Event {
  terms = wedding_terms()
  schedule.Schedule { starts, upcoming } = schedule.plan(terms, [], march(1)) catch _ { never }
  Event { details: terms.details, starts, upcoming, standing: Standing { count: 100 } }
}

test "a checkpoint passes at the midnight that ends its day" {
  expect wedding().as_of(march(6) - 1ms) == wedding()
  event = wedding().as_of(march(6))
  expect event.standing == Standing { count: 100, floor: 80, ceiling: 120 }
  expect event.passed.size == 1 and event.upcoming.size == 2
}

test "checkpoints that pass unseen are each recorded once, with their own ranges" {
  event = wedding().as_of(march(each(1, 6, 12, 18))).as_of(march(18))
  expect event.passed.map(stage => stage.standing.floor) == [80, 90, 100]
  expect event.upcoming.is_empty()
}

test "a clock that's set back doesn't undo a checkpoint that's been recorded" {
  event = wedding().as_of(march(6))
  expect event.as_of(march(5)) == event
}
