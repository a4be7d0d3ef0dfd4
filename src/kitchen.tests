import test_tabs { css, open_blank_tab }
import server/scenarios { TestClient, anonymous }
import ../share/details { Details }
import ./bookings
import ./helpers/accounts { sign_in_by_form, signed_in }
import ./helpers/starts { ann_has_chosen }
import ./helpers/steps { cancel, send_count, wait_until }
import ./helpers/wedding { child, choosing, fish, march, on_march, wedding_for }
import ./main { play }

with scenarios, test_tabs

// Books an event with no checkpoints, which is on March 20 unless `adjust` moves it.
fn book(caterer: TestClient, title: Str, hour: Int, guests: Int, adjust: fn(edit Details)) -> Text {
  var booking = wedding_for("bo")
  booking.guests = guests
  booking.terms.checkpoints = []
  booking.terms.details.title = title
  booking.terms.details.start_time = time.TimeOfDay.of(hour, 0, 0) else never
  adjust(edit booking.terms.details)
  caterer.send(Server.bookings.book(booking))
}

// It's March 7, and Ann has asked for 41 Fish. Returns the caterer and her.
fn busy_march_20() -> (TestClient, TestClient) {
  (caterer, ann, id) = ann_has_chosen()
  _ = book(caterer, "Dinner", 20, 10, it => { it.zone = "America/Los_Angeles" })
  _ = book(caterer, "Lunch", 12, 40, it => {
    it.main_meal = "fish "
    it.venue = "The Barn"
  })

  picnic = book(caterer, "Picnic", 13, 500, _ => {})
  cancel(caterer, picnic)
  wait_until(march(7, 9))
  send_count(ann, id, 100, choices: choosing(41, 10))
  (caterer, ann)
}

test "a day lists its events in order, and totals their saved meals by name" {
  play(() => {
    tab = busy_march_20().0.open_tab("/")
    tab.click("Kitchen")
    tab.type("First day", "2027-03-14")
    expect tab.address() == "/kitchen?from=2027-03-14"
    days = tab.texts(css(".day h2"))
    expect days.size == 7 and days[6] == "Saturday, March 20, 2027"
    expect tab.texts(css(".day:last-of-type tbody tr > :not(:last-child)")) == [
      "Lunch", "12:00 PM UTC", "The Barn",
      "Wedding Request waiting", "6:00 PM UTC", "The Old Mill",
      "Dinner", "8:00 PM America/Los Angeles", "The Old Mill",
    ]
    expect tab.texts(css(".dishes li"))
      == ["40 fish", "70 Beef (cap 90)", "20 Fish (cap 40)", "10 Child (cap 30)", "10 Standard"]
    expect tab.texts(css(".totals li"))
      == ["150 meals in all", "70 Beef", "60 Fish", "10 Child", "10 Standard"]

    // The dinner is on March 21 in UTC.
    tab.type("First day", each("2027-03-13", "2027-03-21"))
    expect tab.count(css(".day p", text: "No events")) == 7
  })
}

test "the sheet starts from the reader's today, and keeps an event that has begun" {
  play(() => {
    _ = busy_march_20()
    wait_until(march(21, 2))
    tab = open_blank_tab()
    tab.set_time_zone("America/Chicago")
    tab.visit("/kitchen?from=2027-03-01")
    sign_in_by_form(tab, "admin", "a-password")
    tab.click("Today")
    expect tab.texts(css(".day h2"))[0] == "Saturday, March 20, 2027"
    expect tab.is_visible("150 meals in all") and not tab.is_visible("Request waiting")
  })
}

test "events are ordered by when they really start, and their meals aren't the number billed" {
  play(() => {
    (caterer, ann, id) = ann_has_chosen()
    _ = book(caterer, "Banquet", 20, 5, it => { it.zone = "Asia/Tokyo" })
    wait_until(march(18))
    send_count(ann, id, 60, choices: choosing(20, 0))
    day = copy caterer.send(Server.kitchen.sheet(on_march(20)))[0]
    expect day.services.map(it => it.title) == ["Banquet", "Wedding"]
    expect day.totals.map(it => "{it.guests} {it.name}")
      == ["40 Beef", "20 Fish", "5 Standard", "0 Child"]
  })
}

test "a sheet ends with the calendar" {
  play(() => {
    last_days = Server.kitchen.sheet(time.Date.of(9999, 12, 30) else never)
    expect signed_in("admin").send(last_days).size == 2
  })
}

test "only staff get the sheet" {
  play(() => {
    (_, ann) = busy_march_20()
    expect ann.send(Server.kitchen.sheet(on_march(14))) fails e and e.kind is :forbidden
    expect anonymous().send(Server.kitchen.sheet(on_march(14))) fails e and e.kind is :signed_out
    tab = ann.open_tab("/kitchen?from=2027-03-14")
    expect tab.is_visible("The kitchen sheet is only for your caterer.")
    expect not tab.is_visible("Kitchen") and tab.count(css(".day")) == 0
  })
}

test "the sheet fits a phone, and prints every event without the navigation" {
  set_time_limit(2m)
  play(() => {
    (caterer, _) = busy_march_20()
    for n in 0..57 {
      _ = book(caterer, "Tea {n}", 16, 1, it => { it.main_meal = "W".repeat(40) })
    }

    tab = caterer.open_tab("/kitchen?from=2027-03-20")
    tab.resize(320, 700)
    expect tab.bounding_boxes(css(".totals li, .dishes li")).all(it => it.x + it.width <= 320.0)
    expect tab.is_visible("People") and tab.is_visible("Today")

    tab.resize(800, 700)
    tab.set_printing(true)
    expect tab.count(css(".dishes")) == 60 and tab.is_visible("207 meals in all")
    expect ["People", "Sign out", "Today"].all(it => not tab.is_visible(it))
  })
}
