// The caterer books, edits and cancels an event through the page.
import test_tabs { BrowserTab, css, open_blank_tab }
import server/scenarios
import ../events
import ../helpers/accounts { joined, sign_in_by_form, signed_in }
import ../helpers/screens { tally }
import ../helpers/starts { anns_wedding }
import ../helpers/steps { wait_until }
import ../helpers/wedding { child, fish, march }
import ../main { play }

with scenarios, test_tabs

fn fill_in_gala() -> BrowserTab {
  tab = open_blank_tab()
  tab.set_time_zone("America/Chicago")
  tab.visit("/")
  sign_in_by_form(tab, "admin", "a-password")
  tab.click("Book an event")
  tab.type("Host's name", "Bo")
  tab.type("Host's email", "bo@example.com")
  tab.type("Guests expected", "200")
  tab.type("Event name", "Gala")
  tab.type("Date", "2027-03-25")
  tab.type("Starts at", "19:00")
  tab.type("Price per guest", "61.25")
  tab
}

fn add_meal(tab: BrowserTab, name: Str, price: Str) {
  tab.click("Add a meal")
  number = 1 + tab.count(css(".meal"))
  tab.type("Meal {number}", name)
  tab.type("Price of meal {number}", price)
}

test "a booking gets the standard checkpoints, apart from those whose days have passed" {
  play(() => {
    tab = fill_in_gala()
    tab.click("Book event")
    expect tally(tab) == ["200 guests", "200", "Any number", "Mar 11"]
    expect tab.is_visible("$12,250.00 at $61.25 each")
    expect tab.texts(css("tbody td:last-child")) == ["180–220", "190–210", "Fixed at 200"]
    expect signed_in("admin").send(Server.events.list())[0].details.zone == "America/Chicago"
  })
}

test "checkpoints follow the event's date until the caterer edits one" {
  play(() => {
    tab = fill_in_gala()
    tab.click("Flexible")
    tab.type("Date", "2027-03-26")
    expect tab.value("Day of checkpoint 1") == "2027-03-12"
    tab.type("Checkpoint 2 may fall", "0")
    tab.type("Unit of checkpoint 2", "guests")
    tab.type("Date", "2027-03-28")
    tab.type("Time zone", "new york")
    tab.press("enter")
    tab.click("Book event")
    expect tab.texts(css("tbody tr:last-child > *"))
      == ["Mar 23", "−0 / +10", "200 guests", "200–210"]
    expect tab.has_text(css("main"), "America/New York time")
  })
}

test "a checkpoint that's in the past is explained, and what was typed stays" {
  play(() => {
    tab = fill_in_gala()
    tab.click("Add a checkpoint")
    tab.type("Day of checkpoint 4", "2027-02-20")
    tab.type("Checkpoint 4 may fall", "30")
    tab.type("Checkpoint 4 may rise", "30")
    tab.click("Book event")
    expect tab.is_visible("A checkpoint can't be set on a day that has already passed.")
    tab.click("Remove checkpoint 4")
    tab.click("Book event")
    expect tab.texts(css("h1")) == ["Gala"]
  })
}

test "a booking keeps its date and checkpoints while the caterer looks at another screen" {
  play(() => {
    tab = fill_in_gala()
    tab.type("Checkpoint 1 may fall", "7")
    tab.click("People")
    tab.back()
    expect tab.value("Date") == "2027-03-25" and tab.value("Checkpoint 1 may fall") == "7"

    // The template mustn't take over again.
    tab.type("Date", "2027-03-26")
    tab.click("Book event")
    expect tab.texts(css("tbody td:last-child")) == ["186–220", "190–210", "Fixed at 200"]
  })
}

fn entries(tab: BrowserTab) -> List<Text> {
  var labels: List<Text> = [
    "Event name", "Venue", "Date", "Starts at", "Time zone", "Price per guest", "Currency",
  ]
  if tab.address() == "/book" {
    labels.extend(["Host's name", "Host's email", "Guests expected"])
  }

  for n in 1..=tab.count(css(".checkpoint")) {
    labels.extend(["Day of checkpoint {n}", "Unit of checkpoint {n}"])
    labels.extend(["Checkpoint {n} may fall", "Checkpoint {n} may rise"])
  }

  labels.push("Main meal")
  for n in 2..2 + tab.count(css(".meal")) { labels.extend(["Meal {n}", "Price of meal {n}"]) }

  labels.map(label => tab.value(label))
}

test "each form keeps all that's entered in it until it's saved or canceled" {
  set_time_limit(2m)
  play(() => {
    tab = fill_in_gala()
    button = each("Book event", "Save changes")
    if button == "Save changes" {
      tab.click("Book event")
      tab.click("Edit event")
    }

    tab.type("Venue", "The Barn")
    tab.type("Currency", "EUR")
    tab.type("Main meal", "Beef")
    add_meal(tab, "Fish", "48")
    tab.type("Time zone", "new york")
    tab.press("enter")
    tab.click("Flexible")
    tab.click("Remove checkpoint 1")
    tab.type("Unit of checkpoint 1", "guests")
    (address, entered) = (tab.address(), entries(tab))
    tab.click("People")
    tab.back()
    expect entries(tab) == entered
    tab.reload()
    expect entries(tab) == entered

    ending = each(button, "Cancel")
    tab.click(ending)
    tab.visit(address)
    expect tab.value("Venue") == if ending == "Save changes" { "The Barn" } else { "" }
  })
}

test "an unsaved edit can still be read once the event has begun, but not after a sign-out" {
  play(() => {
    (caterer, _, id) = anns_wedding()
    wait_until(march(20, 18) - 10s)
    tab = caterer.open_tab("/events/{id}/edit")
    tab.type("Venue", "The Barn")
    wait_until(march(20, 18) + 5s)
    tab.reload()
    expect tab.screen().contains("The Barn")
    tab.click("Sign out")
    sign_in_by_form(tab, "admin", "a-password")
    tab.visit("/events/{id}/edit")
    expect not tab.screen().contains("The Barn")
  })
}

test "a host isn't offered the form" {
  play(() => {
    expect joined("ann").open_tab("/book").is_visible("Only your caterer can book an event.")
  })
}

test "the caterer edits the checkpoints that are still to come" {
  play(() => {
    (caterer, _, id) = anns_wedding()
    wait_until(march(7))
    tab = caterer.open_tab("/events/{id}")
    tab.click("Edit event")
    expect tab.value("Day of checkpoint 1") == "2027-03-10"
    tab.type("Checkpoint 1 may rise", "3")
    tab.click("Remove checkpoint 2")
    tab.click("Save changes")
    expect tab.texts(css("tbody td:last-child")) == ["80–120", "90–103"]
    expect tab.has_text(css(".history"), "(±0%) to Mar 10, 2027 (−10% / +3%)")
  })
}

test "two people who edit an event at once don't undo each other's changes" {
  play(() => {
    (caterer, _, id) = anns_wedding()
    editor = "/events/{id}/edit"
    (desk, phone) = (caterer.open_tab(editor), caterer.open_tab(editor, browser: "phone"))
    desk.type("Price per guest", "50")
    phone.type("Venue", "The Barn")
    desk.click("Save changes")
    phone.click("Save changes")
    expect phone.address() == editor
    phone.click("Save changes")
    details = caterer.send(Server.events.one(id)).details
    expect details.price == 50 and details.venue == "The Barn"
  })
}

test "the caterer cancels an event, which closes the host's form, and then deletes it" {
  play(() => {
    (caterer, ann, id) = anns_wedding()
    office = caterer.open_tab("/events/{id}")
    office.click("Cancel event")
    office.click("Keep it")
    office.click("Cancel event")
    office.click("Yes, cancel it")
    home = ann.open_tab("/events/{id}")
    expect home.is_visible("This event has been canceled.") and not home.is_visible("Save count")
    office.click("Delete event")
    office.click("Yes, delete it")
    expect office.address() == "/" and ann.send(Server.events.list()).is_empty()
  })
}

test "the caterer books a menu and edits it, and the history says how" {
  play(() => {
    tab = fill_in_gala()
    expect tab.value("Main meal") == "Standard"
    add_meal(tab, "Fish", "48")
    add_meal(tab, " fish", "18")
    tab.click("Book event")
    expect tab.is_visible("The menu has “fish” twice. Give each meal its own name.")
    tab.type("Meal 3", "Child")
    tab.click("Book event")

    tab.click("Edit event")
    tab.type("Main meal", "Beef")
    tab.type("Price per guest", "60")
    tab.type("Meal 2", "Cod")
    tab.type("Price of meal 2", "45")
    tab.click("Remove meal 3")
    add_meal(tab, "Vegan", "50")
    tab.click("Save changes")
    expect tab.texts(css(".history p"))[0].split_text(", and ").list() == [
      "Admin changed the price of Beef from $61.25 to $60.00",
      "the main meal from “Standard” to “Beef”",
      "the meal “Fish” to “Cod”",
      "the price of Cod from $48.00 to $45.00",
      "the menu to remove Child",
      "the menu to add Vegan at $50.00",
    ]
  })
}

test "the form offers no ninth meal" {
  play(() => {
    tab = fill_in_gala()
    for n in 2..=8 { add_meal(tab, "Dish {n}", "20") }
    expect not tab.is_visible("Add a meal")
    tab.click("Book event")
    expect signed_in("admin").send(Server.events.list())[0].details.menu().size == 8
  })
}
