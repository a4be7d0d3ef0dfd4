// What the caterer may still change, now that the host is relying on the booking.
import calls
import ../share/details { Currency, Details, Money, Price }
import ../share/range { Checkpoint, Guests }
import ./english { money }
import ./event { Event }
import ./event_rules { EventEdit }
import ./menus { have_one_name }
import ./schedule { Schedule }

const notice = 48h

// Gives the event new terms. The checkpoints that are due have to be passed already.
pub fn revise(edit event: Event, details: Details, schedule: Schedule, now: Moment) {
  spec was = old event
  spec is_free = was.passed.is_empty()
    and schedule.upcoming.all(it => it.at - now >= 48h)
    and schedule.starts - now >= 48h
  spec keeps_date = details.day >= was.details.day or schedule.starts - now >= 48h
  spec is_as_agreed = details.currency == was.details.currency
    and details.price <= was.agreed_price()
    and keeps_meals(was, details)

  // A fair edit is never refused, and only one that's made in time agrees a new price.
  claim succeeds
    == (is_expected(was.upcoming, schedule.upcoming, now)
      and keeps_date
      and (is_free or is_as_agreed))
  claim if succeeds {
    event.details == details
      and event.agreed_price() == if is_free { details.price } else { was.agreed_price() }
  }

  // A meal that's added at any time is agreed at its price, and nothing else changes.
  spec new_meals = details.other_meals.filter(meal => was.agreed_meals.all(it => it.id != meal.id))
  claim if succeeds and is_free { event.agreed_meals == details.other_meals }
  claim if succeeds and not is_free { event.agreed_meals == was.agreed_meals + new_meals }
  claim if succeeds {
    event == Event {
      ..was,
      details,
      starts: schedule.starts,
      upcoming: schedule.upcoming,
      discount: event.discount,
      agreed_meals: event.agreed_meals,
      removed_meals: (was.details.other_meals + was.removed_meals).filter(
        it => not details.has_other_meal(it.id)
      ),
    }
  }

  // The proofs of `State.rules` rest on this.
  claim if succeeds {
    made = EventEdit { was, saved: event, by_host: false, now }
    made.keeps_agreed_meals() returns _ and made.keeps_agreed_meals()
  }

  starts_soon = schedule.starts - now < notice
  if starts_soon and details.day < event.details.day {
    fail calls.invalid("That date is too soon. The host needs 48 hours' notice of an earlier one.")
  }

  check_notice(event.upcoming, schedule.upcoming, now)
  is_bound =
    starts_soon or not event.passed.is_empty() or schedule.upcoming.any(it => is_near(it, now))
  if is_bound {
    check_meals_kept(event, details)
    event.discount = discount_for(event, details)
    added = details.other_meals.filter(meal => event.agreed_meals.all(it => it.id != meal.id))
    event.agreed_meals += added
  } else {
    event.discount = 0
    event.agreed_meals = details.other_meals
  }

  known_meals = event.details.other_meals + event.removed_meals
  event.removed_meals = known_meals.filter(it => not details.has_other_meal(it.id))
  event.details = details
  event.starts = schedule.starts
  event.upcoming = schedule.upcoming
}

fn discount_for(event: Event, wanted: Details) -> Price {
  (agreed, currency) = (event.agreed_price(), event.details.currency)
  if wanted.price > agreed or wanted.currency != currency {
    name: Str? = if event.details.has_one_meal() { none } else { event.details.main_meal }
    fail calls.invalid(too_dear(name, agreed, currency))
  }

  agreed - wanted.price
}

fn too_dear(meal_name: Str?, agreed: Money, currency: Currency) -> Text {
  which = if meal_name is some(name) { " of {name}" } else { "" }
  "The agreed price{which} is {money(agreed, currency)} per guest. It's too late to charge more, or to change the currency."
}

spec fn keeps_meals(event: Event, wanted: Details) -> Bool {
  wanted.main_meal == event.details.main_meal and every meal in wanted.other_meals {
    every agreed in event.agreed_meals {
      (meal.id != agreed.id or (meal.name == agreed.name and meal.price <= agreed.price))
        and (meal.price <= agreed.price or not have_one_name(meal, agreed))
    }
  }
}

fn check_meals_kept(event: Event, wanted: Details) {
  claim succeeds == keeps_meals(event, wanted)

  if wanted.main_meal != event.details.main_meal {
    fail calls.invalid("It's too late to rename {event.details.main_meal}.")
  }

  for agreed in event.agreed_meals {
    if wanted.other_meals.any(it => it.id == agreed.id and it.name != agreed.name) {
      fail calls.invalid("It's too late to rename {agreed.name}.")
    }
  }

  if menus.exceeded_price(event.agreed_meals, wanted.other_meals) is some(agreed) {
    fail calls.invalid(too_dear(agreed.name, agreed.price, event.details.currency))
  }
}

fn is_near(checkpoint: Checkpoint, now: Moment) -> Bool { checkpoint.at - now < notice }

fn is_as_strict(had: Checkpoint, wanted: Checkpoint) -> Bool {
  // A host who was ready for `had` loses no time by `wanted`, and no room at any count.
  claim if result {
    had.at <= wanted.at and every count: Guests {
      wanted.limit.lowest(count) <= had.limit.lowest(count)
        and wanted.limit.highest(count) >= had.limit.highest(count)
    }
  }

  (limit, other) = (had.limit, wanted.limit)
  allows_nothing = limit.fall == 0 and limit.rise == 0
  allows_no_more =
    limit.unit == other.unit and limit.fall <= other.fall and limit.rise <= other.rise
  had.at <= wanted.at and (allows_nothing or allows_no_more)
}

// `had` and `wanted` are the coming checkpoints before and after an edit.
spec fn is_expected(had: [Checkpoint], wanted: [Checkpoint], now: Moment) -> Bool {
  every checkpoint in wanted {
    checkpoint.at - now >= 48h or any earlier in had { is_as_strict(earlier, checkpoint) }
  }
}

fn check_notice(had: [Checkpoint], wanted: [Checkpoint], now: Moment) {
  claim succeeds == is_expected(had, wanted, now)

  // Keeping a checkpoint, or removing one, never needs notice.
  claim if every checkpoint in wanted { had.has(checkpoint) } { succeeds }

  for checkpoint in wanted {
    if is_near(checkpoint, now) and not had.any(it => is_as_strict(it, checkpoint)) {
      fail calls.invalid(
        "The checkpoint on {checkpoint.day_name()} is too soon. The host needs 48 hours' notice of one that's new, earlier or stricter."
      )
    }
  }
}
