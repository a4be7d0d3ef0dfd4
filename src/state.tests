// These tests break each rule in `State.rules` on purpose. The mutations never do, so nothing else
// would notice if a rule were weakened or removed.
import ../share/details { Details, Meal }
import ../share/meals { Meals }
import ../share/summary { Request }
import ./helpers/rules {
  add_line, broken_by_edit, broken_by_revising, broken_rule, entry_by, put, saved_wedding,
  set_count, take_off_menu,
}
import ./helpers/wedding {
  child, choosing, fish, march, on_march, vegan, wedding, wedding_with_menu,
}
import ./prices { Listing, PriceList }

fn broken_by_accepting(floor: Int) -> Text {
  broken_by_edit("cook", saying: :accepted, event => {
    set_count(edit event, 140)
    event.standing.floor = floor
  })
}

// A meal that was removed before prices were last agreed.
fn lapsed(meal: Meal) -> Listing {
  Listing { id: meal.id, name: meal.name, agreed_price: none, last_price: meal.price }
}

fn delete(edit current: State) {
  current.events.remove("1")
  current.history.remove(("1", 0))
}

test "only staff can set someone else's name" {
  expect broken_rule(each("ann", "cook"), current => current.names.put("ann", "Ann")) == ""
  expect broken_rule("bo", current => current.names.put("ann", "Ann")).contains("name")
}

test "only the caterer books an event, and it starts with no limits or request" {
  fresh = Event { ..wedding(), upcoming: [] }
  expect broken_rule("cook", current => put(edit current, "2", fresh)) == ""
  expect broken_rule("ann", current => put(edit current, "2", fresh)).contains("books")
  unfair = each(
    wedding(),  // Two of its checkpoints are already due.
    Event { ..fresh, standing: Standing { count: 100, floor: 100 } },
    Event { ..fresh, standing: Standing { count: 100, ceiling: 100 } },
    Event { ..fresh, passed: saved_wedding().passed },
    Event { ..fresh, request: Request { guests: 500, note: "", at: march(12) } },
    Event { ..fresh, starts: march(12) },
    Event { ..fresh, is_canceled: true },
    Event { ..fresh, prices: PriceList(Details { ..fresh.details, price: 442.50 }) },
    Event { ..fresh, standing: Standing { count: 100, choices: choosing(1, 0) } },
    Event { ..fresh, prices: PriceList { listings: [] } },
    Event { ..fresh, prices: PriceList { listings: fresh.prices.listings + [Listing(fish)] } },
    Event { ..fresh, prices: PriceList { listings: fresh.prices.listings + [lapsed(fish)] } },
  )
  expect broken_rule("cook", current => put(edit current, "2", unfair)).contains("books")
}

test "only the caterer deletes an event, once it's canceled" {
  canceled = Event { ..wedding(), is_canceled: true }
  expect broken_rule("cook", canceled, delete) == ""
  expect broken_rule("ann", canceled, delete).contains("deletes")
  expect broken_rule("bo", canceled, delete).contains("deletes")
  expect broken_rule("cook", delete).contains("deletes")
  expect broken_rule("cook", canceled, current => current.events.remove("1"))
    .contains("goes with it")
}

test "an event keeps its host, and no other host changes it" {
  expect broken_by_edit("bo", event => set_count(edit event, 95)).contains("other host")
  moved = saved_wedding().as_of(march(12))
  expect broken_rule("cook", current => put(edit current, "1", moved, "bo")).contains("its host")
}

test "the least billed only rises, at a checkpoint or by a request" {
  expect broken_by_edit("ann", saying: :counted(100), event => set_count(edit event, 10)) == ""
  floor = each(80, 95)
  expect broken_by_edit(each("ann", "cook"), event => { event.standing.floor = floor })
    .contains("billed")
  expect broken_by_accepting(floor: each(89, 141)).contains("billed")
}

test "a request that's granted commits its host" {
  expect broken_by_accepting(floor: 120) == ""
  expect broken_by_accepting(floor: each(90, 119, 121, 140)).contains("commits")
}

test "a rise beyond the range has to be accepted" {
  expect broken_by_edit("ann", saying: :counted(100), event => set_count(edit event, 110)) == ""
  expect broken_by_edit("cook", saying: :accepted, event => set_count(edit event, 140)) == ""
  (user_id, count) = each(("ann", 111), ("ann", 140), ("cook", 141))
  expect broken_by_edit(user_id, event => set_count(edit event, count)).contains("billed")
  expect broken_by_edit(user_id, event => {
    set_count(edit event, count)
    event.standing.floor = 90
  }).contains("accepted")
}

test "only the host chooses the count" {
  expect broken_by_edit("cook", event => set_count(edit event, 105)).contains("chooses")
  made_up = Request { guests: 500, note: "", at: march(12) }
  expect broken_by_edit("cook", event => { event.request = made_up }).contains("chooses")
}

test "only the host chooses the meals" {
  expect broken_by_edit("cook", event => { event.standing.choices = choosing(1, 0) })
    .contains("chooses")

  // This is the count that she asked for, with other meals, so it's no acceptance.
  expect broken_by_edit("cook", saying: :accepted, event => {
    set_count(edit event, 140)
    event.standing.choices = choosing(1, 0)
  }).contains("by a request")
}

test "a meal only goes over its cap by a request" {
  over_cap = "a meal only goes over its cap by a request"
  for (fishes, rule) in [(10, ""), (11, over_cap)] {
    expect broken_by_edit("ann", saying: :counted(100), event => {
      event.standing.choices = choosing(fishes, 0)
      event.request = none
    }) == rule
  }

  expect broken_by_edit(each("ann", "cook"), event => event.grant(Meals { count: 100 })) == over_cap
}

test "each chosen meal is on the menu, once" {
  (choices, rule) =
    each((choosing(1, 1), ""), (choosing(1, 1, 1), "each chosen meal is on the menu, once"))
  expect broken_by_edit("ann", saying: :counted(100), event => {
    event.standing.choices = choices
    event.request = none
  }) == rule

  expect broken_by_revising(event => event.details.other_meals.push(fish)).contains("once")
}

test "a host who joins the staff is still just the host of their events" {
  canceled = Event { ..wedding(), is_canceled: true }
  expect broken_rule("ann", canceled, staff_id: "ann", delete).contains("deletes")

  (answer, count, rule) =
    each((Change.accepted, 140, "accepted"), (Change.declined(140), 100, "author"))
  var answered = saved_wedding().as_of(march(12))
  set_count(edit answered, count)
  answered.standing.floor = 90
  broken = broken_rule("ann", staff_id: "ann", current => {
    current.events.put("1", Private("ann", answered))
    add_line(edit current, "1", entry_by("ann", answer, answered))
  })

  expect broken.contains(rule)
}

test "only the caterer changes the terms" {
  expect broken_by_revising(event => event.upcoming.clear()) == ""
  expect broken_by_edit("ann", event => event.upcoming.clear()).contains("terms")
  expect broken_by_edit("ann", event => { event.details.price = 0 }).contains("terms")
}

test "nothing is backdated, and no checkpoint is undone" {
  expect broken_by_edit("cook", event => event.passed.clear()).contains("undone")
  expect broken_by_edit("cook", event => { event.upcoming[0].at = march(12) }).contains("backdated")
  starts = each(march(11), march(12))
  expect broken_by_edit("cook", event => {
    event.upcoming = []
    event.starts = starts
  }).contains("backdated")
}

test "an earlier or stricter checkpoint needs notice" {
  expect broken_by_revising(event => { event.upcoming[0].at = march(14) }) == ""
  expect broken_by_revising(event => { event.upcoming[0].at = march(14) - 1ms }).contains("notice")

  // On March 10, that night's checkpoint allows 10%, and the next allows no change.
  now = march(10)
  expect broken_by_revising(now, event => { event.upcoming[0].limit.fall = 11 }) == ""
  surprise = each(0..4)
  expect broken_by_revising(now, event => {
    match surprise {
      0 => event.upcoming[0].limit.fall = 9
      1 => event.upcoming[0].limit.rise = 9
      2 => event.upcoming[0].limit.unit = :guests
      else => event.upcoming[0].at -= 1ms
    }
  }).contains("notice")
}

test "an earlier date needs notice" {
  (starts, rule) = each((march(14), ""), (march(14) - 1ms, "an earlier date needs notice"))
  expect broken_by_revising(event => {
    event.details.day = on_march(13)
    event.starts = starts
    event.upcoming = []
  }) == rule
}

test "the price is agreed before the count is bound" {
  expect broken_by_revising(event => { event.details.price = 40 }) == ""

  slip = each(0..4)
  expect broken_by_revising(event => {
    match slip {
      0 => event.details.price = 42.51
      1 => event.details.other_meals[0].price = 48.01
      2 => {
        remove_fish(edit event)
        add_meal(edit event, Meal { id: 9, name: "fish", price: 48.01 })
      }
      else => event.details.currency = :gbp
    }
  }) == "the price is agreed before the count is bound"
}

fn remove_fish(edit event: Event) { take_off_menu(edit event, fish) }

fn add_meal(edit event: Event, meal: Meal) {
  event.details.other_meals.push(meal)
  event.prices.listings.push(Listing(meal))
}

test "only the caterer removes a meal, and never one that's chosen or asked for" {
  expect broken_by_revising(remove_fish) == ""
  expect broken_by_edit("ann", remove_fish) == "only the caterer changes the terms"

  var was = saved_wedding().as_of(march(12))
  if each(true, false) {
    was.standing.choices = choosing(1, 0)
  } else {
    was.request = Request { guests: 140, note: "", at: march(7), choices: choosing(1, 0) }
  }

  var saved = copy was
  remove_fish(edit saved)
  expect broken_rule("cook", was, current => {
    current.events.put("1", Private("ann", saved))
    add_line(edit current, "1", entry_by("cook", :revised(was.terms(), saved.terms()), saved))
  }) == "each chosen meal is on the menu, once"
}

test "the menu is agreed along with the price" {
  expect broken_by_revising(event => {
    event.details.other_meals[0].price = 40
    add_meal(edit event, vegan)
  }) == ""

  slip = each(0..7)
  expect broken_by_revising(event => {
    match slip {
      0 => event.details.other_meals[0].name = "Cod"
      1 => event.details.main_meal = "Pork"
      2 => {  // It could then come back at any price.
        remove_fish(edit event)
        event.prices.listings[1].agreed_price = none
      }
      3 => event.details.other_meals.push(vegan)  // It would have no agreed price.
      4 => {                                      // The discount couldn't be taken back.
        event.details.price = 40
        event.prices.listings[0].agreed_price = 40
      }
      5 => event.prices.listings[0].agreed_price = 442.50  // A later edit could charge that.
      else => event.prices.listings[1].agreed_price = 60
    }
  }).contains("menu is agreed")
}

test "a removed meal keeps its last price" {
  was = wedding_with_menu()
  details = Details { ..was.details, other_meals: [child] }
  line = entry_by("cook", :revised(was.terms(), Event { ..was, details }.terms()), was, march(2))
  for removed in [[fish], [Meal { ..fish, price: 47 }], [Meal { ..fish, id: 9 }], List<Meal>()] {
    prices = PriceList { listings: removed.map(lapsed) + PriceList(details).listings }
    expect broken_rule("cook", was, march(2), current => {
      current.events.put("1", Private("ann", Event { ..was, details, prices }))
      add_line(edit current, "1", line)
    }) == if removed == [fish] { "" } else { "a removed meal keeps its last price" }
  }

  expect broken_by_revising(event => event.prices.listings.push(lapsed(vegan)))
    .contains("last price")
}

test "leaving one meal doesn't lower the least amount" {
  (fishes, rule) = each((20, ""), (21, "leaving one meal doesn't lower the least amount"))
  var was = Event { ..saved_wedding(), upcoming: [] }
  was.passed[0].standing.choices = choosing(fishes, 0)
  var saved = copy was
  for meal in [fish, child] { take_off_menu(edit saved, meal) }
  expect broken_rule("cook", was, current => {
    current.events.put("1", Private("ann", saved))
    add_line(edit current, "1", entry_by("cook", :revised(was.terms(), saved.terms()), saved))
  }) == rule
}

test "removing a meal doesn't raise the amount, now or once a discount is taken back" {
  (count, rule) = each((80, ""), (79, "removing a meal doesn't raise the amount"))
  var was = Event { ..saved_wedding(), upcoming: [] }
  was.passed[0].standing.choices = choosing(0, 10)
  was.standing.count = count
  var saved = copy was
  take_off_menu(edit saved, child)
  if each(false, true) { saved.details.price = 18 }
  expect broken_rule("cook", was, current => {
    current.events.put("1", Private("ann", saved))
    add_line(edit current, "1", entry_by("cook", :revised(was.terms(), saved.terms()), saved))
  }) == rule
}

test "a new price is agreed at least 48 hours before the first checkpoint, and the start" {
  was = each(wedding(), Event { ..wedding(), starts: march(6), upcoming: [] })
  var dearer = copy was
  dearer.details.price = 45
  dearer.prices = PriceList(dearer.details)
  (now, rule) =
    each((march(4), ""), (march(4) + 1ms, "the price is agreed before the count is bound"))
  line = entry_by("cook", :revised(was.terms(), dearer.terms()), dearer, now)
  expect broken_rule("cook", was, now, current => {
    current.events.put("1", Private("ann", dearer))
    add_line(edit current, "1", line)
  }) == rule
}

test "an event is final once it has begun or been canceled" {
  expect broken_by_edit("ann", march(20, 18), event => set_count(edit event, 95)).contains("final")
  reopened = saved_wedding().as_of(march(12))
  canceled = Event { ..reopened, is_canceled: true }
  expect broken_rule("cook", canceled, current => put(edit current, "1", reopened))
    .contains("final")
}

test "no checkpoint or request outlasts its event" {
  starts = wedding().starts
  expect broken_by_revising(event => { event.upcoming[0].at = starts }) == ""
  expect broken_by_edit("cook", event => { event.upcoming[0].at = starts + 1ms })
    .contains("outlasts")
  expect broken_by_edit("cook", event => { event.starts = march(15) }).contains("outlasts")
  early = Event { ..wedding(), starts: march(15) }
  expect broken_rule("cook", now: march(1), current => put(edit current, "2", early))
    .contains("outlasts")

  waiting = saved_wedding().as_of(march(12))
  canceled = Event { ..waiting, is_canceled: true, upcoming: [], request: none }
  expect broken_by_edit("cook", saying: :canceled, event => { event = canceled }) == ""
  restless = each(
    Event { ..canceled, upcoming: waiting.upcoming },
    Event { ..canceled, request: waiting.request },
  )
  expect broken_by_edit("cook", event => { event = restless }).contains("outlasts")
}

test "no stored event goes on changing after it closes, whoever saved it" {
  stored = Event { ..wedding(), starts: march(15) }
  confirmed = stored.as_of(march(12))
  broken = broken_rule("ann", stored, current => {
    current.events.put("1", Private("ann", confirmed))
    add_line(edit current, "1", entry_by("ann", :counted(100), confirmed))
  })

  expect broken == "no stored event goes on changing after it closes"
}

test "every change is in the event's history, which is never rewritten" {
  changed = Private("ann", saved_wedding().as_of(march(12)))
  expect broken_rule("ann", current => current.events.put("1", changed)).contains("every change")
  expect broken_rule("cook", current => current.history.remove(("1", 0))).contains("rewritten")
  forged = Private("ann", entry_by("ann", :booked, saved_wedding()))
  expect broken_rule("cook", current => current.history.put(("1", 0), forged)).contains("rewritten")
}
