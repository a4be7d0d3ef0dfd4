// Puts changes to `State.rules` that no mutation would make.
import server/private_rows { Private }
import server/saved_state
import ../../share/details { Meal }
import ../../share/history { Change }
import ../../share/meals { Meals }
import ../../share/summary { Request }
import ../event { Event }
import ../roles { Role }
import ../state { Entry, State }
import ./wedding { march, wedding_with_menu }

// Ann's wedding has passed one checkpoint, and she has asked for 140. By March 12 a second one is
// due, which narrows her range from 80–120 to 90–110.
pub fn saved_wedding() -> Event {
  Event {
    ..wedding_with_menu().as_of(march(7)),
    request: Request { guests: 140, note: "", at: march(7) },
  }
}

pub fn entry_by(user_id: Str, change: Change, event: Event, at: Moment = march(12)) -> Entry {
  Entry { at, user_id, change, note: "", standing: event.standing }
}

pub fn add_line(edit current: State, id: Str, entry: Entry) {
  current.history.put((id, current.history.count_under(id)), Private("ann", entry))
}

pub fn put(edit current: State, id: Str, event: Event, host_id: Str = "ann") {
  current.events.put(id, Private(host_id, event))
  add_line(edit current, id, entry_by("cook", :booked, event))
}

// Returns the rule that the edit breaks, or "". Only `staff_id` is on the staff.
pub fn broken_rule(
  user_id: Str,
  saved: Event = saved_wedding(),
  now: Moment = march(12),
  staff_id: Str = "cook",
  make_edit: fn(edit State),
) -> Text {
  var before = State {}
  put(edit before, "1", saved)
  role = if user_id == staff_id { Role.staff } else { Role.host }
  var after = copy before, tx = saved_state.fake_tx(user_id, now, role.rank())
  make_edit(edit after)
  saved_state.run_rules(before, after, edit tx)
  if tx.broken_rule is some(rule) { "{rule.text()}" } else { "" }
}

// `saying` is the edit's line of history. That's judged last, so an unfair edit needn't give one.
pub fn broken_by_edit(
  user_id: Str,
  now: Moment = march(12),
  saying: Change = :booked,
  make_edit: fn(edit Event),
) -> Text {
  var event = saved_wedding().as_of(now)
  make_edit(edit event)
  broken_rule(user_id, now: now, current => {
    current.events.put("1", Private("ann", event))
    add_line(edit current, "1", entry_by(user_id, saying, event, now))
  })
}

pub fn broken_by_revising(now: Moment = march(12), make_edit: fn(edit Event)) -> Text {
  was = saved_wedding().as_of(now)
  var revised = copy was
  make_edit(edit revised)
  broken_by_edit("cook", now, saying: :revised(was.terms(), revised.terms()), event => {
    event = copy revised
  })
}

pub fn set_count(edit event: Event, count: Int) {
  if count > event.standing.top() {
    event.grant(Meals { count })
  } else {
    event.standing.count = count
  }

  event.request = none
}

// Takes a meal off the menu, and lists the price that it had.
pub fn take_off_menu(edit event: Event, meal: Meal) {
  event.details.other_meals.retain(it => it.id != meal.id)
  for edit listing in event.prices.listings {
    if listing.id == meal.id { listing.last_price = meal.price }
  }
}
