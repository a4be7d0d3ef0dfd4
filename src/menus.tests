import calls { Edit, Seen }
import tasks
import server/scenarios { kill, start }
import ../share/details { MealName }
import ./bookings
import ./counts
import ./events
import ./helpers/accounts { joined }
import ./helpers/readings { numbers, position }
import ./helpers/starts { ann_has_chosen, anns_menu, anns_wedding }
import ./helpers/steps { change_terms, edit_menu, send_count, wait_until }
import ./helpers/wedding { child, choosing, fish, march, vegan, wedding_for, with_menu }
import ./main { play }
import ./revisions

with scenarios

fn extra_meals(count: Int) -> List<Meal> {
  List.filled_by(count, i => Meal { id: 10 + i, name: "Meal {i}", price: 20 })
}

test "an event has just Standard, at its price, unless it's given a menu" {
  play(() => {
    (_, ann, id) = anns_wedding()
    expect ann.send(Server.events.one(id)).details.menu()
      == [Meal { id: 0, name: "Standard", price: 42.50 }]
  })
}

test "a name has up to 40 characters, and isn't blank" {
  expect MealName.of("é".repeat(40)) is not none
  expect MealName.of(each("", " ", "\u{a0}", "e".repeat(41))) is none
}

test "a booking or an edit has up to eight meals, each with its own name and id" {
  play(() => {
    (caterer, _, id) = anns_menu()
    refusals: List<(List<Meal>, Text)> = [
      ([Meal { ..vegan, name: " fish" }], "has “fish” twice"),
      ([Meal { ..vegan, name: "BEEF " }], "has “BEEF” twice"),
      ([Meal { ..vegan, name: "Pâté" }, Meal { id: 4, name: "PÂTÉ", price: 9 }], "twice"),
      ([Meal { ..vegan, id: fish.id }], "its own id"),
      ([Meal { ..vegan, id: 0 }], "its own id"),
      (extra_meals(6), "up to 8 meals"),
    ]
    for (added, reason) in refusals {
      expect edit_menu(caterer, id, it => it.other_meals.extend(added)).contains(reason)
      var booking = wedding_for("ann")
      booking.terms.details = with_menu(booking.terms.details)
      booking.terms.details.other_meals.extend(added)
      expect caterer.send(Server.bookings.book(booking)) fails e and e.message.contains(reason)
    }

    expect edit_menu(caterer, id, it => it.other_meals.extend(extra_meals(5))) == ""
  })
}

test "in time, a meal can be renamed, removed or agreed at a new price" {
  play(() => {
    (caterer, _, id) = anns_menu()
    expect edit_menu(caterer, id, it => {
      it.main_meal = "Lamb"
      it.other_meals = [Meal { ..fish, name: "Cod", price: 55 }]
    }) == ""

    wait_until(march(7))
    expect edit_menu(caterer, id, it => { it.other_meals[0].price = 56 })
      .contains("of Cod is $55.00")
  })
}

test "once prices are bound, a meal can be discounted, added or removed, and nothing else" {
  play(() => {
    (caterer, _, id) = anns_menu()
    now = each(march(4, 12), march(18), march(19))
    if now == march(19) {
      change_terms(caterer, id, terms => terms.checkpoints.clear())
    }

    wait_until(now)
    expect edit_menu(caterer, id, it => { it.other_meals[0].price = 48.01 })
      .starts_with("The agreed price of Fish is $48.00 per guest.")
    expect edit_menu(caterer, id, it => { it.price = 43 }).contains("of Beef is $42.50")
    expect edit_menu(caterer, id, it => { it.other_meals[0].name = "Cod" })
      == "It's too late to rename Fish."
    expect edit_menu(caterer, id, it => { it.main_meal = "beef" }).contains("rename Beef")
    expect edit_menu(caterer, id, it => { it.other_meals = [fish] }) == ""

    // Nor can it be put back as a new meal, at a new price.
    expect edit_menu(caterer, id, it => { it.other_meals[0] = Meal { ..fish, id: 9, price: 60 } })
      .contains("of Fish is $48.00")

    for meal in [Meal { ..fish, price: 40 }, fish] {
      expect edit_menu(caterer, id, it => { it.other_meals = [vegan, child, meal] }) == ""
    }

    expect edit_menu(caterer, id, it => { it.other_meals[0].price = 30 }) == ""
    kill()
    start([])
    expect edit_menu(caterer, id, it => { it.other_meals[0].price = 50.01 })
      .contains("of Vegan is $50.00")
    expect edit_menu(caterer, id, it => { it.other_meals[0].price = 50 }) == ""
  })
}

// ## Choosing

test "whoever has no other meal has the main one, and choices can't exceed the count" {
  play(() => {
    (_, ann, id) = anns_menu()
    expect numbers(ann, id) == [100, 0, 0]
    send_count(ann, id, 100, choices: choosing(20, 10))
    expect send_count(ann, id, 29, choices: choosing(20, 10)) fails e
      and e.message == "You've chosen more meals than you have guests."
    expect send_count(ann, id, 100, choices: choosing(20, 10, 1)) fails e
      and e.message == "That meal isn't on the menu."
    expect numbers(ann, id) == [70, 20, 10]
    send_count(ann, id, 30, choices: choosing(20, 10))
    expect numbers(ann, id) == [0, 20, 10]
  })
}

test "only the host chooses the meals" {
  play(() => {
    (caterer, ann, id) = ann_has_chosen()
    saving = Server.counts.submit(Seen.of(position(ann, id)), 100, "", choosing(100, 0))
    expect caterer.send(saving) fails e and e.kind is :forbidden
    expect joined("bo").send(saving) fails e and e.kind is :not_found
    expect numbers(ann, id) == [70, 20, 10]
  })
}

test "a meal can't be removed until no guest has it" {
  play(() => {
    (caterer, ann, id) = ann_has_chosen()
    wait_until(march(3, 9))
    expect edit_menu(caterer, id, it => { it.other_meals = [fish] })
      .starts_with("Some guests have Child.")
    send_count(ann, id, 100, choices: choosing(20, 0))
    expect edit_menu(caterer, id, it => { it.other_meals = [fish] }) == ""
    expect numbers(ann, id) == [80, 20]
  })
}

test "if a meal is chosen and removed at once, just one of those happens" {
  play(() => {
    (caterer, ann, id) = anns_menu()
    wait_until(each(march(2), march(7), march(18)))
    (seen, was) = (Seen.of(position(ann, id)), caterer.send(Server.revisions.current_terms(id)))
    var wanted = copy was
    wanted.details.other_meals = [fish]
    replies = simulate(only: [], () => tasks.map_index(2, i => match i {
      0 => ann.post_call(Server.counts.submit(seen, 100, "", choosing(0, 10)))
      else => caterer.post_call(Server.revisions.revise(id, Edit.of(was, wanted)))
    }))

    expect replies.count(it => it.status() == 200) == 1
    with_child: List<Int> = if Clock.now() < march(18) { [90, 0, 10] } else { [100, 0, 0] }
    expected: List<Int> = if replies[0].status() == 200 { with_child } else { [100, 0] }
    expect numbers(ann, id) == expected
    expect (position(ann, id).request is not none) == (expected == [100, 0, 0])
  })
}
