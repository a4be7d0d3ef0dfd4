// The first screen, for a host and for the caterer.
import test_tabs { BrowserTab, css }
import time
import server/scenarios { TestClient }
import ../bookings
import ../helpers/accounts { id_of, signed_in }
import ../helpers/screens { tally }
import ../helpers/starts { ann_has_asked }
import ../helpers/steps { cancel, send_count, wait_until }
import ../helpers/wedding { child, march, on_march, wedding_for }
import ../main { play }
import ../people

with scenarios, test_tabs

fn book(caterer: TestClient, host: Str, title: Str, day: time.Day, guests: Int) -> Text {
  var booking = wedding_for(host)
  booking.guests = guests
  booking.terms.details.title = title
  booking.terms.details.day = on_march(day)
  booking.terms.checkpoints = []
  caterer.send(Server.bookings.book(booking))
}

fn titles(tab: BrowserTab) -> List<Text> { tab.texts(css(".row-link")) }

test "a host sees just their own events, with those that are over last" {
  play(() => {
    (caterer, ann, id) = ann_has_asked()
    _ = (book(caterer, "ann", "Shower", 8, 20), book(caterer, "bo", "Gala", 12, 300))
    wait_until(march(9))
    tab = ann.open_tab("/")
    expect tab.texts(css("h2")) == ["Wedding", "Shower"] and tab.is_visible("You've asked for 140")
    expect tally(tab) == ["100 guests", "100", "80–120", "Mar 10", "20 guests", "20"]
    expect not tab.is_visible("Book an event")
    tab.click("Update the count")
    expect tab.address() == "/events/{id}"
  })
}

test "the caterer's week counts meals and not bills, and leaves out what's past, far or canceled" {
  play(() => {
    (caterer, ann, id) = ann_has_asked()
    send_count(ann, id, 70)
    for (title, day) in [("Gala", 30), ("Lunch", 16), ("Shower", 8), ("Wake", 9)] {
      _ = book(caterer, "bo", title, day, 25)
    }

    picnic = book(caterer, "bo", "Picnic", 17, 500)
    cancel(caterer, picnic)
    wait_until(march(15))
    tab = caterer.open_tab("/")
    expect tab.texts(css(".stats dd")) == ["2", "95", "0"]
    expect titles(tab) == ["Lunch", "Wedding", "Gala"]
    expect tab.texts(css("tbody tr:nth-child(2) > *"))
      == ["Wedding", "ann", "Mar 20, 2027", "Mar 17, 2027", "Up to 77", "70", "80", "$3,400.00"]
    tab.click("Past")
    expect titles(tab) == ["Wake", "Shower"]
    tab.click("Canceled")
    expect titles(tab) == ["Picnic"]
  })
}

test "the caterer answers a request from the first screen" {
  play(() => {
    tab = ann_has_asked().0.open_tab("/")
    expect tab.texts(css(".stats dd")) == ["0", "0", "1"]
      and tab.is_visible("The cousins are coming")
    tab.click("Accept 140 for Wedding")
    expect tab.count(css(".request")) == 0 and tab.is_visible("$5,950.00")
  })
}

test "the requests to answer are those that the reader can answer" {
  play(() => {
    (caterer, _, _) = ann_has_asked()
    caterer.send(Server.people.set_role(id_of(caterer, "ann"), :staff))
    (name, answerable) = each(("admin", 1), ("ann", 0))
    tab = signed_in(name).open_tab("/")
    expect tab.count(css(".request .primary")) == answerable
    expect tab.texts(css(".stats dd"))[2] == "{answerable}"
  })
}
