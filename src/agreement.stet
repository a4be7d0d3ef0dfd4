// What the caterer may still change, now that the host is relying on the booking.
import calls
import ../share/details { Details, Meal, main_id }
import ../share/range { Checkpoint, Guests }
import ./english { money }
import ./event { Event }
import ./event_rules { EventEdit }
import ./menus { have_one_name }
import ./schedule { Schedule }

const notice = 48h

// Gives the event new terms. The checkpoints that are due have to be passed already.
pub fn revise(edit event: Event, details: Details, schedule: Schedule, now: Moment) {
  spec was = old event
  spec is_free = was.passed.is_empty()
    and schedule.upcoming.all(it => it.at - now >= 48h)
    and schedule.starts - now >= 48h
  spec keeps_date = details.day >= was.details.day or schedule.starts - now >= 48h

  require event.prices.covers(event.details)

  // A fair edit is never refused, and only one that's made in time agrees a new price.
  claim succeeds
    == (is_expected(was.upcoming, schedule.upcoming, now)
      and keeps_date
      and (is_free or is_as_agreed(was, details)))
  claim if succeeds and is_free { event.prices.agreed_meals() == details.menu() }

  // A meal that's added at any time is agreed at its price, and nothing else changes.
  spec agreed = was.prices.agreed_meals()
  spec added = details.menu().filter(meal => agreed.all(it => it.id != meal.id))
  claim if succeeds and not is_free { event.prices.agreed_meals() == agreed + added }
  claim if succeeds {
    event == Event {
      ..was,
      details,
      starts: schedule.starts,
      upcoming: schedule.upcoming,
      prices: event.prices,
    }
  }

  // So the next edit meets the `require` above.
  claim if succeeds and event.prices.covers(details) returns is_covered { is_covered }

  // The proofs of `State.rules` rest on these. The last says that a removed meal keeps its price.
  claim if succeeds {
    made = EventEdit { was, saved: event, by_host: false, now }
    made.keeps_agreed_prices() returns _ and made.keeps_agreed_prices()
  }

  claim if succeeds {
    made = EventEdit { was, saved: event, by_host: false, now }
    made.keeps_agreed_meals() returns _ and made.keeps_agreed_meals()
  }

  claim if succeeds {
    made = EventEdit { was, saved: event, by_host: false, now }
    made.keeps_removed_meals() returns _ and made.keeps_removed_meals()
  }

  starts_soon = schedule.starts - now < notice
  if starts_soon and details.day < event.details.day {
    fail calls.invalid("That date is too soon. The host needs 48 hours' notice of an earlier one.")
  }

  check_notice(event.upcoming, schedule.upcoming, now)
  is_bound =
    starts_soon or not event.passed.is_empty() or schedule.upcoming.any(it => is_near(it, now))
  if is_bound { check_as_agreed(event, details) } else { event.prices = event.prices.lapsed() }

  event.prices = event.prices.following(event.details, details)
  event.details = details
  event.starts = schedule.starts
  event.upcoming = schedule.upcoming
}

spec fn is_as_agreed(event: Event, wanted: Details) -> Bool {
  wanted.currency == event.details.currency and every meal in wanted.menu() {
    every agreed in event.prices.agreed_meals() {
      (meal.id != agreed.id or (meal.name == agreed.name and meal.price <= agreed.price))
        and (meal.price <= agreed.price or not have_one_name(meal, agreed))
    }
  }
}

fn check_as_agreed(event: Event, wanted: Details) {
  claim succeeds == is_as_agreed(event, wanted)

  (agreed, menu) = (event.prices.agreed_meals(), wanted.menu())
  for had in agreed {
    if menu.any(it => it.id == had.id and it.name != had.name) {
      fail calls.invalid("It's too late to rename {had.name}.")
    }
  }

  if menus.exceeded_price(agreed, menu) is some(had) { fail too_dear(had, event.details) }
  if wanted.currency != event.details.currency {
    fail too_dear(event.undiscounted().details.main(), event.details)
  }
}

fn too_dear(agreed: Meal, details: Details) -> calls.CallError {
  which = if agreed.id == main_id and details.has_one_meal() { "" } else { " of {agreed.name}" }
  calls.invalid(
    "The agreed price{which} is {money(agreed.price, details.currency)} per guest. It's too late to charge more, or to change the currency."
  )
}

fn is_near(checkpoint: Checkpoint, now: Moment) -> Bool { checkpoint.at - now < notice }

fn is_as_strict(had: Checkpoint, wanted: Checkpoint) -> Bool {
  // A host who was ready for `had` loses no time by `wanted`, and no room at any count.
  claim if result {
    had.at <= wanted.at and every count: Guests {
      wanted.limit.lowest(count) <= had.limit.lowest(count)
        and wanted.limit.highest(count) >= had.limit.highest(count)
    }
  }

  (limit, other) = (had.limit, wanted.limit)
  allows_nothing = limit.fall == 0 and limit.rise == 0
  allows_no_more =
    limit.unit == other.unit and limit.fall <= other.fall and limit.rise <= other.rise
  had.at <= wanted.at and (allows_nothing or allows_no_more)
}

// `had` and `wanted` are the coming checkpoints before and after an edit.
spec fn is_expected(had: [Checkpoint], wanted: [Checkpoint], now: Moment) -> Bool {
  every checkpoint in wanted {
    checkpoint.at - now >= 48h or any earlier in had { is_as_strict(earlier, checkpoint) }
  }
}

fn check_notice(had: [Checkpoint], wanted: [Checkpoint], now: Moment) {
  claim succeeds == is_expected(had, wanted, now)

  // Keeping a checkpoint, or removing one, never needs notice.
  claim if every checkpoint in wanted { had.has(checkpoint) } { succeeds }

  for checkpoint in wanted {
    if is_near(checkpoint, now) and not had.any(it => is_as_strict(it, checkpoint)) {
      fail calls.invalid(
        "The checkpoint on {checkpoint.day_name()} is too soon. The host needs 48 hours' notice of one that's new, earlier or stricter."
      )
    }
  }
}
