import test_tabs { css }
import server/scenarios { TestClient, checkpoint, kill, start, stored_rows }
import ../share/details { Currency, Price }
import ../share/range { Limit }
import ./bookings
import ./events
import ./helpers/accounts { signed_in }
import ./helpers/mailbox { last_mail }
import ./helpers/starts { anns_wedding }
import ./helpers/steps { change_terms, edit_menu, wait_until }
import ./helpers/wedding { march, on_march, planned, wedding_for }
import ./main { play }
import ./revisions

// ## Notice of a checkpoint

fn on_the_tenth(limit: Limit) -> Checkpoint {
  Checkpoint { day: on_march(10), at: march(11), limit }
}

fn may_replace(had: Limit, wanted: Limit) -> Bool {
  check_notice([on_the_tenth(had)], [on_the_tenth(wanted)], march(10)) catch _ { return false }
  true
}

test "48 hours is notice enough, and a moment less isn't" {
  wanted = [on_the_tenth(Limit { fall: 0, rise: 0 })]
  check_notice([], wanted, march(9))
  expect check_notice([], wanted, march(9) + 1ms) fails _
}

test "limits are compared each way and in one unit, unless the old one allowed no change" {
  ten = Limit { fall: 10, rise: 10 }
  expect may_replace(ten, each(ten, Limit { fall: 10, rise: 11 }, Limit { fall: 11, rise: 10 }))
  expect not may_replace(ten, Limit { fall: 9, rise: 50 })
  expect not may_replace(ten, Limit { fall: 50, rise: 9 })
  in_guests = Limit { fall: 500, rise: 500, unit: :guests }
  expect not may_replace(ten, in_guests) and not may_replace(Limit { fall: 0, rise: 1 }, in_guests)
  expect may_replace(Limit { fall: 0, rise: 0 }, in_guests)
}

test "an edit that springs a checkpoint on the host names its day, and saves nothing"
    with scenarios {
  play(() => {
    (caterer, ann, id) = anns_wedding()
    wait_until(march(9, 12))
    (was, alarms, since) = (ann.send(Server.events.one(id)), stored_rows("alarms"), checkpoint())
    surprise = each(0..3)
    day = if surprise == 0 { "March 9" } else { "March 10" }
    expect change_terms(caterer, id, terms => {
      terms.details.venue = "The Barn"
      match surprise {
        0 => terms.checkpoints.push(planned(9, 50))
        1 => terms.checkpoints[0] = planned(10, 5)
        else => terms.details.zone = "Asia/Kolkata"
      }
    }) fails e
      and e.message.contains(day)
      and e.message.contains("needs 48 hours' notice")

    expect ann.send(Server.events.one(id)) == was and stored_rows("alarms") == alarms
    expect last_mail("ann", since) == ""
  })
}

test "a checkpoint that's near can be kept, eased, removed or followed by another" with scenarios {
  play(() => {
    (caterer, _, id) = anns_wedding()
    wait_until(march(9, 12))
    var wanted = caterer.send(Server.revisions.current_terms(id))
    match each(0..4) {
      0 => wanted.details.venue = "The Barn"
      1 => wanted.checkpoints[0] = planned(10, 15)
      2 => _ = wanted.checkpoints.remove(0)
      else => wanted.checkpoints.insert(1, planned(11, 0))
    }

    change_terms(caterer, id, terms => { terms = copy wanted })
    saved = caterer.send(Server.events.one(id))
    expect saved.details == wanted.details
    expect saved.upcoming.map(it => (it.day, it.limit))
      == wanted.checkpoints.map(it => (it.day, it.limit))
  })
}

test "a booking may have a checkpoint tonight, which is no notice of another once it has passed"
    with scenarios {
  play(() => {
    caterer = signed_in("admin")
    var booking = wedding_for("cy")
    booking.terms.checkpoints = [planned(1, 0)]
    id = caterer.send(Server.bookings.book(booking))
    wait_until(march(2, 9))
    expect change_terms(caterer, id, terms => terms.checkpoints.push(planned(2, 10))) fails e
      and e.message.contains("48 hours' notice")
  })
}

test "the form says why a checkpoint is refused, and keeps what was typed"
    with scenarios, test_tabs {
  play(() => {
    (caterer, _, id) = anns_wedding()
    wait_until(march(9, 12))
    tab = caterer.open_tab("/events/{id}/edit")
    tab.type("Venue", "The Barn")
    tab.type("Checkpoint 1 may fall", "5")
    tab.click("Save changes")
    expect tab.has_text(css("form"), "The checkpoint on March 10 is too soon.")
    expect tab.value("Venue") == "The Barn" and tab.value("Checkpoint 1 may fall") == "5"
    tab.type("Checkpoint 1 may fall", "15")
    tab.click("Save changes")
    expect caterer.send(Server.events.one(id)).details.venue == "The Barn"
  })
}

// ## The agreed price

// Returns the refusal, or "" if the new price is saved.
fn charge(caterer: TestClient, id: Str, price: Price, currency: Currency = :usd) -> Text {
  edit_menu(caterer, id, it => { (it.price, it.currency) = (price, currency) })
}

test "a price that's agreed in time can be discounted and restored, but not raised" with scenarios {
  play(() => {
    (caterer, _, id) = anns_wedding()
    wait_until(march(3, 23))
    expect charge(caterer, id, 45) == ""
    for now in [march(4, 12), march(18, 12)] {
      wait_until(now)
      expect charge(caterer, id, 45.01).starts_with("The agreed price is $45.00 per guest.")
      expect charge(caterer, id, 40, :gbp).contains("$45.00")
      expect charge(caterer, id, 40) == ""
      kill()
      start([])
      expect charge(caterer, id, 45.01).contains("$45.00")
      expect charge(caterer, id, 45) == ""
    }
  })
}

test "a lower price or another currency that's set in time is the agreed one" with scenarios {
  play(() => {
    (caterer, _, id) = anns_wedding()
    expect charge(caterer, id, 30, :gbp) == ""
    wait_until(march(7))
    expect charge(caterer, id, 42.50, :gbp).contains("£30.00")
    expect charge(caterer, id, 30, :usd).contains("£30.00")
  })
}

test "it's the checkpoints that an edit leaves that say whether it may raise the price"
    with scenarios {
  play(() => {
    (caterer, _, id) = anns_wedding()
    wait_until(march(4, 12))
    expect charge(caterer, id, 40) == ""
    change_terms(caterer, id, terms => {
      terms.details.price = 50
      terms.checkpoints[0].day = on_march(6)
    })

    wait_until(march(7, 12))
    expect change_terms(caterer, id, terms => {
      terms.details.price = 50.01
      terms.checkpoints = []
    }) fails e and e.message.contains("$50.00")
  })
}

test "the form gives the agreed price, and keeps what was typed" with scenarios, test_tabs {
  play(() => {
    (caterer, _, id) = anns_wedding()
    wait_until(march(20, 17))
    tab = caterer.open_tab("/events/{id}/edit")
    tab.type("Venue", "The Barn")
    tab.type("Price per guest", "425")
    tab.click("Save changes")
    expect tab.has_text(css("form"), "The agreed price is $42.50 per guest.")
    expect tab.value("Venue") == "The Barn" and tab.value("Price per guest") == "425"
    expect caterer.send(Server.events.one(id)).details.venue == "The Old Mill"
  })
}

// ## A start that's near

test "within 48 hours of the start, neither the price rises nor the date comes forward"
    with scenarios {
  play(() => {
    (caterer, ann, id) = anns_wedding()
    change_terms(caterer, id, terms => terms.checkpoints.clear())
    wait_until(march(18, 12))
    expect charge(caterer, id, 45) == ""
    expect change_terms(caterer, id, terms => { terms.details.day = on_march(19) }) fails e
      and e.message.contains("The host needs 48 hours' notice")

    wait_until(march(19, 12))
    expect charge(caterer, id, 45.01).contains("$45.00")
    change_terms(caterer, id, terms => {
      terms.details.start_time = terms.details.start_time.plus(-1h)
    })

    expect ann.send(Server.events.one(id)).starts == march(20, 17)
  })
}

test "it's the start that an edit leaves that counts" with scenarios {
  play(() => {
    (caterer, ann, id) = anns_wedding()
    change_terms(caterer, id, terms => terms.checkpoints.clear())
    wait_until(march(19, 12))
    for (day, price) in [(27, Price(50)), (21, Price(55))] {
      change_terms(caterer, id, terms => {
        terms.details.day = on_march(day)
        terms.details.price = price
      })

      saved = ann.send(Server.events.one(id))
      expect saved.starts == march(day, 18) and saved.details.price == price
    }
  })
}
