import ../share/bill
import ./helpers/rules { take_off_menu }
import ./helpers/wedding { child, choosing, fish, march, vegan, wedding, wedding_with_menu }

test "a checkpoint passes at the midnight that ends its day" {
  expect wedding().as_of(march(6) - 1ms) == wedding()
  event = wedding().as_of(march(6))
  expect event.standing == Standing { count: 100, floor: 80, ceiling: 120 }
  expect event.passed.size == 1 and event.upcoming.size == 2
}

test "checkpoints that pass unseen are each recorded once, with their own ranges" {
  event = wedding().as_of(march(each(1, 6, 12, 18))).as_of(march(18))
  expect event.passed.map(stage => stage.standing.floor) == [80, 90, 100]
  expect event.passed.map(stage => stage.standing.top()) == [120, 110, 100]
  expect event.passed.map(stage => stage.checkpoint) == wedding().upcoming
  expect event.upcoming.is_empty()
}

test "a request waits until the event begins, however many checkpoints pass at once" {
  request = Request { guests: 140, note: "The cousins", at: march(7) }
  event = Event { ..wedding().as_of(march(7)), request }
  expect event.as_of(each(march(7), march(11), march(18), march(20, 18) - 1ms)).request == request
  expect event.as_of(march(20, 18)).request is none
}

test "a clock that's set back doesn't undo a checkpoint that's been recorded" {
  event = wedding().as_of(march(6))
  expect event.as_of(march(5)) == event
}

test "a checkpoint's guarantee counts a removed meal at its last price, and not the main one's" {
  var event = wedding_with_menu()
  _ = event.submit(Meals { count: 100, choices: choosing(20, 10) }, "", march(2))
  event = event.as_of(march(18))
  event.details.other_meals.push(vegan)
  for meal in [fish, child] { take_off_menu(edit event, meal) }
  expect bill.least_amount(event.order()) == 4115
}

// ## A plain model
// It keeps every saved count, and works the range out from scratch each time.

type Hours = Int where 0 <= it <= 72
type Sent = Int where 40 <= it <= 160
data Move { hours_later: Hours, guests: Sent, is_accepted: Bool }
data SavedCount { at: Moment, guests: Int, was_accepted: Bool }

fn model_checkpoints() -> List<(Moment, Int)> { [(march(6), 20), (march(11), 10), (march(18), 0)] }

fn model_top(counts: [SavedCount], now: Moment) -> Int {
  var high = 100_000
  for (at, percent) in model_checkpoints() {
    if at > now { continue }
    base = (counts.last_where(it => it.at < at) else never).guests
    accepted = counts.filter(it => it.was_accepted and it.at >= at).map(it => it.guests).max()
    high = min(high, max(base * (100 + percent) / 100, accepted else 0))
  }

  high
}

fn model_bottom(counts: [SavedCount], now: Moment) -> Int {
  var low = 0
  for i, saved in counts {
    // Each guest that's granted above the top adds one, until the bottom reaches the count.
    if saved.was_accepted {
      for _ in model_top(counts[..i], saved.at)..saved.guests {
        if low < saved.guests { low += 1 }
      }
    }

    until = counts.get(i + 1)?.at else now
    for (at, percent) in model_checkpoints() {
      if saved.at < at <= until {
        low = max(low, (saved.guests * (100 - percent)).ceil_div(100))
      }
    }
  }

  low
}

test "the meals, the bill and the range match the model's" (moves: List<Move>) {
  var event = wedding(), now = march(1)
  var counts: List<SavedCount> = [SavedCount { at: now, guests: 100, was_accepted: false }]
  for move in moves {
    now += 1h * move.hours_later
    event = event.as_of(now)
    if event.submit(Meals { count: move.guests }, "", now) is :asked(_) and move.is_accepted {
      event.grant(Meals { count: move.guests })
    }

    is_beyond = move.guests > model_top(counts, now)
    if move.is_accepted or not is_beyond {
      counts.push(SavedCount { at: now, guests: move.guests, was_accepted: is_beyond })
    }

    (low, high) = (model_bottom(counts, now), model_top(counts, now))
    meals = counts[counts.size - 1].guests
    expect (event.standing.floor, event.standing.top()) == (low, high)
    expect event.standing.count == meals and event.standing.billed() == max(meals, low)
    expect event.order().cap(0) == if now < march(6) { none } else { some(high) }
  }
}
