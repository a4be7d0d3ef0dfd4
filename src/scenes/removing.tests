// The caterer takes meals off Ann's menu once its prices are bound. The figures here were worked
// out by hand.
import calls { Seen }
import test_tabs { css }
import server/scenarios { TestClient, checkpoint, kill, start, wait }
import ../../share/details { Details, Meal, Price }
import ../../share/meals { Choice }
import ../counts
import ../events
import ../helpers/mailbox { last_mail }
import ../helpers/readings { amounts, caps, numbers, position }
import ../helpers/screens { items }
import ../helpers/starts { ann_has_chosen, anns_menu }
import ../helpers/steps {
  accept, add, change_terms, decline, edit_menu, grant, remove, send_count, wait_until,
}
import ../helpers/wedding { child, choosing, duck, fish, march, vegan }
import ../main { play }

with scenarios, test_tabs

test "a meal that's added late can be removed, and the host is told of both" {
  play(() => {
    (caterer, ann, id) = ann_has_chosen()
    wait_until(march(7, 9))
    for is_adding in [true, false] {
      since = checkpoint()
      refusal = if is_adding { add(caterer, id, vegan) } else { remove(caterer, id, [vegan]) }
      expect refusal == ""
        and last_mail("ann", since).contains("your caterer has changed the booking")
    }

    tab = ann.open_tab("/events/{id}")
    expect tab.texts(css(".history p"))[..2]
      == ["Admin changed the menu to remove Vegan", "Admin changed the menu to add Vegan at $50.00"]
    expect items(tab) == [
      "Beef | 70 | 90 | $42.50 | $2,975.00",
      "Fish | 20 | 40 | $48.00 | $960.00",
      "Child | 10 | 30 | $18.00 | $180.00",
      "Total | 100 | $4,115.00",
    ]
  })
}

test "an hour before the start, a meal leaves the host's form, the bill and the kitchen sheet" {
  play(() => {
    (caterer, ann, id) = ann_has_chosen(also: [duck])
    wait_until(march(20, 17))
    office = caterer.open_tab("/events/{id}/edit")
    office.click("Remove meal 4")
    office.click("Save changes")
    expect office.is_visible("Admin changed the menu to remove Duck")

    home = ann.open_tab("/events/{id}")
    expect home.count(css(".choice")) == 3 and home.is_visible("$4,115.00 in all")
    expect not home.has_text(css(".entry"), "Duck") and not home.has_text(css(".bill"), "Duck")
    office.visit("/kitchen?from=2027-03-20")
    expect office.texts(css(".totals li")) == ["100 meals in all", "70 Beef", "20 Fish", "10 Child"]
    expect not office.screen().contains("Duck")
  })
}

test "an edit that also removes a meal that guests have is refused whole, and so is a renaming" {
  play(() => {
    (caterer, ann, id) = ann_has_chosen(also: [duck])
    wait_until(march(7, 9))
    since = checkpoint()
    expect remove(caterer, id, [duck, fish]).starts_with("Some guests have Fish.")
    expect remove(caterer, id, [fish, child]).starts_with("Some guests have Fish and Child.")
    expect edit_menu(caterer, id, it => { it.other_meals[2].name = "Goose" })
      == "It's too late to rename Duck."
    expect numbers(ann, id) == [70, 20, 10, 0] and last_mail("ann", since) == ""
  })
}

test "a meal stays while a request asks for it, and the request's lines go on naming it" {
  play(() => {
    (caterer, ann, id) = ann_has_chosen()
    wait_until(march(18, 9))
    expect add(caterer, id, vegan) == ""
    send_count(ann, id, 100, choices: choosing(20, 10, 1))
    expect remove(caterer, id, [vegan]).starts_with("A waiting request asks for Vegan.")
    decline(caterer, id)
    expect remove(caterer, id, [vegan]) == ""
    expect ann.open_tab("/events/{id}").texts(css(".history .meals"))[..2]
      == ["69 Beef, 20 Fish, 10 Child, 1 Vegan", "69 Beef, 20 Fish, 10 Child, 1 Vegan"]
  })
}

test "a meal can go once the host has given it up, and can't then be chosen" {
  play(() => {
    (caterer, ann, id) = ann_has_chosen()
    wait_until(march(7, 9))
    expect add(caterer, id, vegan) == ""
    send_count(ann, id, 100, choices: choosing(20, 10, 5))
    expect amounts(ann, id) == "4152.50, least 3155.00"
    expect remove(caterer, id, [vegan]).starts_with("Some guests have Vegan.")
    send_count(ann, id, 100, choices: choosing(20, 10))
    seen = Seen.of(position(ann, id))
    expect remove(caterer, id, [vegan]) == ""

    was = ann.send(Server.events.one(id))
    expect ann.send(Server.counts.submit(seen, 100, "", choosing(20, 10, 2))) fails e
      and e.code == "changed_elsewhere"
    expect send_count(ann, id, 100, choices: choosing(20, 10, 2)) fails e
      and e.message == "That meal isn't on the menu."
    expect ann.send(Server.events.one(id)) == was
  })
}

test "a save is stopped if its meal has gone since it was typed, whether or not the page has heard" {
  play(() => {
    (caterer, ann, id) = ann_has_chosen(also: [vegan])
    wait_until(march(7, 9))
    tab = ann.open_tab("/events/{id}")
    tab.type("Guests having Vegan", "2")
    has_heard = each(true, false)
    if not has_heard { tab.set_network(:offline) }
    expect remove(caterer, id, [vegan]) == ""
    was = ann.send(Server.events.one(id))
    if has_heard { wait(1m) }
    expect tab.is_visible("Guests having Vegan") != has_heard

    tab.click("Save count")
    tab.set_network(:ok)
    wait(1m)
    expect ann.send(Server.events.one(id)) == was
    expect tab.has_text(css(".form-error"), "has changed since you")
    expect not tab.is_visible("Guests having Vegan")
    tab.click("Save count")
    expect position(ann, id).revision == was.position.revision + 1
    expect numbers(ann, id) == [70, 20, 10]
  })
}

test "a removed meal's place is free for another, even in the same edit" {
  play(() => {
    (caterer, ann, id) = ann_has_chosen()
    wait_until(march(7, 9))
    for i in 0..5 {
      expect add(caterer, id, Meal { id: 10 + i, name: "Dish {i}", price: 60 }) == ""
    }

    tart = Meal { id: 20, name: "Tart", price: 30 }
    expect add(caterer, id, tart) == "An event can have up to 8 meals."
    expect edit_menu(caterer, id, it => { it.other_meals[6] = tart }) == ""
    expect items(ann.open_tab("/events/{id}"))[7] == "Tart | 0 | 20 | $30.00 | $0.00"
  })
}

// ## What a removal leaves as it was

test "removing a meal that a checkpoint counted moves neither the least amount nor a cap" {
  play(() => {
    (caterer, ann, id) = ann_has_chosen()
    wait_until(march(11, 9))
    (meal, guests, choices, caps_left) =
      each((fish, 80, choosing(0, 10), [80, 20]), (child, 90, choosing(10, 0), [80, 30]))
    send_count(ann, id, guests, choices: choices)
    expect amounts(ann, id).ends_with("least 3635.00") and remove(caterer, id, [meal]) == ""
    kill()
    start([])
    expect amounts(ann, id).ends_with("least 3635.00") and caps(ann, id) == caps_left
    expect ann.open_tab("/events/{id}").texts(css(".history .meals"))[1]
      == "70 Beef, 20 Fish, 10 Child"
  })
}

test "an accepted request's guarantee keeps the discount that a removed meal had" {
  play(() => {
    (caterer, ann, id) = ann_has_chosen(also: [duck])
    wait_until(march(18, 9))
    send_count(ann, id, 100, choices: choosing(20, 10) + [Choice { meal: duck.id, guests: 10 }])
    accept(caterer, id)
    send_count(ann, id, 100, choices: choosing(20, 10))
    expect edit_menu(caterer, id, it => { it.other_meals[2].price = 50 }) == ""
    expect amounts(ann, id) == "4190.00, least 4190.00"
    expect remove(caterer, id, [duck]) == ""
    expect items(ann.open_tab("/events/{id}"))[3..]
      == ["To reach the least amount | $75.00", "Total | 100 | $4,190.00"]
  })
}

test "guests who are billed beyond the count go by the lowest price that's left on the menu" {
  play(() => {
    (caterer, ann, id) = ann_has_chosen()
    wait_until(march(7, 9))
    send_count(ann, id, 80, choices: choosing(40, 0))
    expect remove(caterer, id, [child]) == ""
    send_count(ann, id, 75, choices: choosing(40, 0))
    expect amounts(ann, id) == "3620.00, least 3155.00"
  })
}

test "a removed meal can come back, but not above its agreed price" {
  play(() => {
    (caterer, _, id) = ann_has_chosen(also: [duck])
    wait_until(march(7, 9))
    expect remove(caterer, id, [duck]) == ""
    expect add(caterer, id, Meal { ..duck, name: "Goose" }) == "It's too late to rename Duck."
    again = each(duck, Meal { ..duck, id: 9 }, Meal { ..duck, id: 9, name: " DUCK" })
    expect add(caterer, id, Meal { ..again, price: 55.01 })
      .starts_with("The agreed price of Duck is $55.00 per guest.")
    expect add(caterer, id, again) == ""
  })
}

test "a name that's been removed twice is held to the price that it was last agreed at" {
  play(() => {
    (caterer, ann, id) = ann_has_chosen()
    wait_until(march(11, 9))
    send_count(ann, id, 80, choices: choosing(0, 10))
    expect amounts(ann, id) == "3635.00, least 3635.00" and caps(ann, id) == [80, 30, 20]
    cheaper = Meal { ..fish, id: 9, price: 45 }
    expect remove(caterer, id, [fish]) == "" and add(caterer, id, cheaper) == ""
    expect amounts(ann, id) == "3635.00, least 3635.00" and caps(ann, id) == [80, 20, 10]
    expect remove(caterer, id, [cheaper]) == ""
    expect add(caterer, id, Meal { ..fish, id: 10, price: each(Price(46), 49) })
      .starts_with("The agreed price of Fish is $45.00 per guest.")
    expect add(caterer, id, Meal { ..cheaper, id: 10 }) == ""
  })
}

test "a removed meal's agreed price ends when prices are agreed anew" {
  play(() => {
    (caterer, _, id) = ann_has_chosen(also: [duck])
    wait_until(march(4, 9))
    dearer = Meal { ..duck, id: each(duck.id, 9), price: 60 }
    expect remove(caterer, id, [duck]) == ""
    expect add(caterer, id, dearer).starts_with("The agreed price of Duck is $55.00 per guest.")
    change_terms(caterer, id, terms => { _ = terms.checkpoints.remove(0) })
    if each(false, true) { wait_until(march(11, 9)) }
    expect add(caterer, id, dearer) == ""
    wait_until(march(11, 10))
    expect edit_menu(caterer, id, it => { it.other_meals[2].price = 61 })
      .starts_with("The agreed price of Duck is $60.00 per guest.")
  })
}

// ## Several reasons at once

test "an edit is refused for a price, then for a guest's meal, and then for a request's" {
  play(() => {
    (caterer, ann, id) = ann_has_chosen()
    wait_until(march(7, 9))
    send_count(ann, id, 70, choices: choosing(20, 0))
    send_count(ann, id, 130, choices: choosing(20, 5))
    expect edit_menu(caterer, id, it => { (it.price, it.other_meals) = (43, []) })
      .starts_with("The agreed price of Beef is $42.50 per guest.")
    expect remove(caterer, id, [fish, child]).starts_with("Some guests have Fish.")
    expect remove(caterer, id, [child]).starts_with("A waiting request asks for Child.")
  })
}

test "a refusal gives the first meal that's renamed, or else the last that's too dear" {
  play(() => {
    (caterer, _, id) = ann_has_chosen(also: [duck])
    wait_until(march(7, 9))
    expect remove(caterer, id, [duck]) == "" and add(caterer, id, vegan) == ""
    (cod, tofu) = (Meal { ..fish, name: "Cod" }, Meal { ..vegan, name: "Tofu" })
    (dear_fish, dear_duck, dear_vegan) =
      (Meal { ..fish, price: 99 }, Meal { ..duck, id: 9, price: 99 }, Meal { ..vegan, price: 99 })
    refusals: List<(Text, List<Meal>, Text)> = [
      ("Pork", [tofu, cod], "rename Beef"),
      ("Beef", [tofu, cod, dear_duck], "rename Fish"),
      ("Beef", [dear_vegan, dear_duck, dear_fish], "price of Vegan"),
      ("Beef", [dear_duck, dear_fish], "price of Duck"),
      ("Beef", [dear_fish], "price of Fish"),
    ]
    for (main_meal, other_meals, reason) in refusals {
      expect edit_menu(caterer, id, it => {
        it = Details { ..it, price: 99, currency: :gbp, main_meal, other_meals }
      }).contains(reason)
    }
  })
}

// ## Removals that would raise the bill

// Ann had 20 Beef and 80 Child at every checkpoint, and has dropped the children with an hour to
// go.
fn ann_has_dropped_the_children() -> (TestClient, TestClient, Text) {
  (caterer, ann, id) = ann_has_chosen()
  send_count(ann, id, 100, choices: choosing(0, 80))
  wait_until(march(20, 17))
  send_count(ann, id, 20)
  (caterer, ann, id)
}

const child_stays = "Child can't be removed, since the bill would rise from $2,290.00 to $4,250.00"

test "the cheapest meal stays while missing guests are billed at it, unless one as cheap is added" {
  play(() => {
    (caterer, ann, id) = ann_has_dropped_the_children()
    expect remove(caterer, id, [child]) == "{child_stays}."
    expect remove(caterer, id, [fish, child]) == "{child_stays}."
    expect remove(caterer, id, [fish]) == ""
    pasta = Meal { id: 5, name: "Pasta", price: 18 }
    expect edit_menu(caterer, id, it => { it.other_meals = [Meal { ..pasta, price: 19 }] })
      == "Child can't be removed, since the bill would rise from $2,290.00 to $2,370.00."
    expect amounts(ann, id) == "2290.00, least 2290.00"
    expect edit_menu(caterer, id, it => { it.other_meals = [pasta] }) == ""
    expect amounts(ann, id) == "2290.00, least 2290.00"
  })
}

test "a discount that could be taken back doesn't let the cheapest meal go" {
  play(() => {
    (caterer, ann, id) = ann_has_dropped_the_children()
    refusal: Text = "{child_stays} with every discount taken back."
    expect edit_menu(caterer, id, it => { (it.price, it.other_meals) = (18, [fish]) }) == refusal
    expect edit_menu(caterer, id, it => { it.price = 18 }) == ""
    expect amounts(ann, id) == "1800.00, least 1800.00"
    expect remove(caterer, id, [child]) == refusal
    expect edit_menu(caterer, id, it => { it.price = 42.50 }) == ""
    expect amounts(ann, id) == "2290.00, least 2290.00"
  })
}

test "a meal that's only the cheapest by a discount stays too" {
  play(() => {
    (caterer, ann, id) = ann_has_chosen()
    wait_until(march(7, 9))
    send_count(ann, id, 75, choices: choosing(0, 0))
    expect edit_menu(caterer, id, it => { it.other_meals[0].price = 10 }) == ""
    expect remove(caterer, id, [fish])
      == "Fish can't be removed, since the bill would rise from $3,237.50 to $3,277.50."
  })
}

test "the cheapest meal can go once no guest is billed at its price" {
  play(() => {
    (caterer, ann, id) = ann_has_chosen()
    wait_until(march(7, 9))
    send_count(ann, id, 70, choices: choosing(20, 0))
    office = caterer.open_tab("/events/{id}/edit")
    office.click("Remove meal 3")
    office.click("Save changes")
    expect office.texts(css(".form-error"))
      == ["Child can't be removed, since the bill would rise from $3,265.00 to $3,510.00."]
    expect amounts(ann, id) == "3265.00, least 3155.00"

    send_count(ann, id, 80, choices: choosing(20, 0))
    expect amounts(ann, id) == "3510.00, least 3155.00"
    office.click("Save changes")
    expect numbers(ann, id) == [60, 20] and amounts(ann, id) == "3510.00, least 3155.00"
  })
}

test "the cheapest meal can go if the host has guaranteed the whole amount anyway" {
  play(() => {
    (caterer, ann, id) = anns_menu()
    wait_until(march(18, 9))
    send_count(ann, id, 70)
    expect amounts(ann, id) == "4250.00, least 4250.00"
    expect remove(caterer, id, [fish, child]) == ""
    expect amounts(ann, id) == "4250.00, least 4250.00"
  })
}

// ## Leaving one meal

test "the last other meal stays while the host has guaranteed more than the main one would cover" {
  play(() => {
    (caterer, ann, id) = ann_has_chosen()
    send_count(ann, id, 100, choices: choosing(20, 0))
    wait_until(march(18, 9))
    send_count(ann, id, 80)
    expect amounts(ann, id) == "4360.00, least 4360.00"
    expect remove(caterer, id, [fish, child])
      == "Keep Fish or Child on the menu, or add another meal. The host has guaranteed $4,360.00, and Beef alone could come to less."

    if each(true, false) {
      expect remove(caterer, id, [fish]) == ""
      expect remove(caterer, id, [child]).starts_with("Keep Child on the menu")
      expect edit_menu(caterer, id, it => { it.other_meals = [vegan] }) == ""
      expect amounts(ann, id) == "4360.00, least 4360.00"
    } else {
      expect edit_menu(caterer, id, it => { it.other_meals[0].price = 42.50 }) == ""
      expect remove(caterer, id, [fish, child]) == ""
      expect amounts(ann, id) == "4250.00, least 4250.00"
    }
  })
}

test "a meal that's left alone is billed by the guest, with or without a discount" {
  play(() => {
    (caterer, ann, id) = ann_has_chosen()
    wait_until(march(18, 9))
    send_count(ann, id, 100)
    accept(caterer, id)
    expect remove(caterer, id, [fish, child]) == ""
    send_count(ann, id, 70)
    expect amounts(ann, id) == "4250.00, least 4250.00"
    expect edit_menu(caterer, id, it => { it.price = 30 }) == ""
    expect ann.open_tab("/events/{id}").is_visible("$3,000.00 at $30.00 each")
    expect edit_menu(caterer, id, it => { it.price = 42.50 }) == ""
    expect amounts(ann, id) == "4250.00, least 4250.00"
  })
}

test "a meal that's added beside a discounted one brings back the whole least amount, and stays" {
  play(() => {
    (caterer, ann, id) = ann_has_chosen()
    wait_until(march(18, 9))
    grant(caterer, ann, id, 100)
    expect amounts(ann, id) == "4250.00, least 4250.00"
    expect remove(caterer, id, [fish, child]) == ""
    expect edit_menu(caterer, id, it => { it.price = 30 }) == ""
    expect amounts(ann, id) == "3000.00, least 3000.00"
    expect add(caterer, id, duck) == "" and amounts(ann, id) == "3240.00, least 3240.00"
    expect remove(caterer, id, [duck]).starts_with("Keep Duck on the menu")
  })
}

test "a meal that's left alone keeps its cap, and both sides are told why more is a request" {
  play(() => {
    (caterer, ann, id) = ann_has_chosen()
    wait_until(march(7, 9))
    send_count(ann, id, 90)
    expect remove(caterer, id, [fish, child]) == ""
    (home, since) = (ann.open_tab("/events/{id}"), checkpoint())
    expect home.texts(css(".choice small")) == ["$42.50 · up to 90"]
    home.type("Guests", "95")
    expect home.has_text(css(".effect"), "Beef is over its cap of 90. That needs your caterer's")
    home.click("Send request")
    expect last_mail("admin", since).contains("95 Beef. Beef is over its cap of 90.")

    office = caterer.open_tab("/")
    expect office.is_visible("Asks for 95")
    for tab in [home, office] {
      expect tab.has_text(
        css(".request"),
        "Beef is over its cap of 90. The amount would be $4,037.50",
      )
    }

    office.click("Accept 95 for Wedding")
    expect numbers(ann, id) == [95] and caps(ann, id) == [95]
  })
}
