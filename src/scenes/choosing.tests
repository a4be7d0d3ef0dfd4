// A host chooses meals through the page, and the caterer answers.
import test_tabs { css }
import server/scenarios { becomes_true, checkpoint, wait }
import ../helpers/mailbox { inbox, last_mail }
import ../helpers/readings { numbers }
import ../helpers/screens { effect_of, enter }
import ../helpers/starts { ann_has_chosen, anns_menu, anns_wedding }
import ../helpers/steps { accept, decline, edit_menu, send_count, wait_until, withdraw }
import ../helpers/wedding { choosing, march, vegan }
import ../main { play }

with scenarios, test_tabs

test "with one meal, there's nothing to choose or itemize" {
  play(() => {
    (_, ann, id) = anns_wedding()
    tab = ann.open_tab("/events/{id}")
    expect tab.count(css(".choice, .bill")) == 0 and not tab.screen().contains("Standard")
  })
}

test "a host sees the main meal and the amount follow their choices, and saves them" {
  play(() => {
    (_, ann, id) = anns_menu()
    tab = ann.open_tab("/events/{id}")
    expect effect_of(tab, [100, 20, 10])
      == "At this count, you'll be billed for 100 guests ($4,115.00)."
    expect tab.texts(css("output")) == ["70"]
    tab.click("Save count")
    expect numbers(ann, id) == [70, 20, 10] and tab.value("Guests having Fish") == "20"

    tab.type("Guests having Child", "")
    tab.click("Save count")
    expect numbers(ann, id) == [80, 20, 0]
    tab.reload()
    expect tab.value("Guests having Fish") == "20" and not tab.screen().contains("You had typed")
  })
}

test "choices that exceed the count, or aren't numbers, are explained and not saved" {
  play(() => {
    (_, ann, id) = ann_has_chosen()
    tab = ann.open_tab("/events/{id}")
    (text, reason) = each(
      ("91", "more meals than you have guests"),
      ("two", "whole number"),
      ("-1", "whole number"),
    )
    tab.type("Guests having Fish", text)
    expect tab.has_text(css(".effect"), reason)
    tab.click("Save count")
    expect tab.has_text(css(".form-error"), reason) and tab.value("Guests having Fish") == text
    expect numbers(ann, id) == [70, 20, 10]
  })
}

test "a host is told of the caps, and when they'd pay for more than their meals" {
  play(() => {
    (_, ann, id) = ann_has_chosen()
    wait_until(march(7, 9))
    tab = ann.open_tab("/events/{id}")
    expect tab.texts(css(".choice small"))
      == ["$42.50 · up to 90", "$48.00 · up to 40", "$18.00 · up to 30"]
    expect effect_of(tab, [80, 0, 30])
      == "These meals come to $2,665.00, which is below your least amount, so you'll be billed for 80 guests ($3,155.00)."
    expect effect_of(tab, [75, 40, 0])
      .ends_with("you'll still be billed for 80 guests ($3,497.50).")
    expect tab.is_visible("Save count")
  })
}

test "both sides see which meal is over its cap, and what accepting would bill" {
  play(() => {
    (caterer, ann, id) = ann_has_chosen()
    wait_until(march(7, 9))
    home = ann.open_tab("/events/{id}")
    expect effect_of(home, [100, 41, 10])
      == "Fish is over its cap of 40. That needs your caterer's approval. If they accept, you'll be billed for 100 guests ($4,230.50), and for at least 80 guests and at least $3,270.50 even if your count drops."
    home.click("Send request")
    expect home.value("Guests having Fish") == "41"
    expect ann.open_tab("/").is_visible("You've asked to change meals")

    office = caterer.open_tab("/")
    expect office.is_visible("Asks to change meals")
    for tab in [home, office, caterer.open_tab("/events/{id}")] {
      expect tab.texts(css(".request h3 ~ p")) == [
        "49 Beef, 41 Fish, 10 Child",
        "Fish is over its cap of 40. The amount would be $4,230.50, and is $4,115.00 now. Until it's accepted, the count and the meals stay as they are.",
        "If it's accepted, at least 80 guests and at least $3,270.50 will be billed, even if the count drops.",
      ]
    }

    office.click("Accept meals for Wedding")
    expect becomes_true(15s, () => home.is_visible("$4,230.50 in all"))
    expect home.value("Guests having Fish") == "41"
    expect home.texts(css(".bound")) == ["120", "80", "110", "90", "100"]
  })
}

test "only a request that keeps the count is called a request to change meals" {
  play(() => {
    (caterer, ann, id) = ann_has_chosen()
    wait_until(march(7, 9))
    (guests, called, heading, label) = each(
      (100, "request to change meals", "ann has sent a request to change meals", "Meal request"),
      (130, "request for 130 guests", "ann asks for 130 guests", "Asked for 130"),
      (99, "request for 99 guests", "ann asks for 99 guests", "Asked for 99"),
    )
    (home, since) = (ann.open_tab("/events/{id}"), checkpoint())
    enter(home, [guests, 41, 10])
    home.click("Send request")
    expect home.is_visible("Your {called} has been sent.")
    expect home.is_visible("Your {called} is with your caterer")
    expect home.is_visible("This replaces your {called}.")
    expect last_mail("admin", since).contains("Wedding: a {called}.")

    office = caterer.open_tab("/events/{id}")
    expect office.texts(css(".request h3")) == [heading]
    expect office.texts(css("text.asked")) == [label]
    office.click("Decline for Wedding")
    expect office.is_visible("Decline the request to change meals?") == (guests == 100)
    office.click("Decline request")
    expect office.is_visible("Admin declined the {called}")
  })
}

// README.md gives this as a known fault.
test "the badges say that a request within the range is to change meals, whatever its count" {
  play(() => {
    (caterer, ann, id) = ann_has_chosen()
    wait_until(march(7, 9))
    send_count(ann, id, 100, choices: choosing(0, 10))
    since = checkpoint()
    send_count(ann, id, 105, choices: choosing(0, 10))
    (home, office) = (ann.open_tab("/events/{id}"), caterer.open_tab("/"))
    expect home.is_visible("Your request for 105 guests is with your caterer")
    expect home.has_text(css(".request"), "Beef is over its cap of 90.")
    expect home.texts(css("text.asked")) == ["Asked for 105"]
    wait(1m)
    expect inbox("admin", since) == ["Wedding: a request for 105 guests"]
    expect office.texts(css(".request .primary")) == ["Accept 105"]
    expect ann.open_tab("/").texts(css(".badge")) == ["You've asked to change meals"]
    expect office.texts(css(".badge")) == ["Asks to change meals"]
  })
}

test "a host is told the new least amount before asking for more guests" {
  play(() => {
    (_, ann, id) = ann_has_chosen()
    wait_until(march(18, 9))
    send_count(ann, id, 0)
    tab = ann.open_tab("/events/{id}")
    told = effect_of(tab, [110, 30, 10])
    expect told.starts_with("The range ends at 100. Fish is over its cap of 20. That needs")
    expect told.contains("at least $4,595.00")
    tab.click("Send request")
    expect tab.has_text(css(".request"), "That's 10 above the range. Fish is over its cap of 20.")
  })
}

test "what a host is typing stays as a meal is added, which they then have to ask for" {
  play(() => {
    (caterer, ann, id) = ann_has_chosen()
    wait_until(march(18, 9))
    tab = ann.open_tab("/events/{id}")
    tab.type("Guests having Fish", "19")
    expect edit_menu(caterer, id, it => it.other_meals.push(vegan)) == ""
    expect becomes_true(15s, () => tab.is_visible("Guests having Vegan"))
    tab.type("Guests having Vegan", "1")
    expect tab.value("Guests having Fish") == "19" and tab.is_visible("Send request")
    expect tab.texts(css(".effect"))[0].starts_with("Vegan is over its cap of 0. That needs")
  })
}

test "the history gives the meals of each save, checkpoint and request" {
  play(() => {
    (caterer, ann, id) = ann_has_chosen()
    wait_until(march(7, 9))
    send_count(ann, id, 100, choices: choosing(43, 10))
    withdraw(ann, id)
    send_count(ann, id, 42, choices: choosing(42, 0))
    decline(caterer, id)
    send_count(ann, id, 100, choices: choosing(41, 10))
    accept(caterer, id)
    send_count(ann, id, 100, choices: choosing(41, 10))

    tab = ann.open_tab("/events/{id}")
    tab.click("Show all 10")
    (texts, meals) = (tab.texts(css(".history p")), tab.texts(css(".history .meals")))
    expect List.filled_by(10, i => "{texts[i]}: {meals[i]}") == [
      "ann confirmed 100 guests: 49 Beef, 41 Fish, 10 Child",
      "Admin accepted the request to change meals, with at least 80 to be billed: 49 Beef, 41 Fish, 10 Child",
      "ann asked to change meals: 49 Beef, 41 Fish, 10 Child",
      "Admin declined the request for 42 guests: 42 Fish",
      "ann asked for 42 guests: 42 Fish",
      "ann withdrew the request to change meals: 47 Beef, 43 Fish, 10 Child",
      "ann asked to change meals: 47 Beef, 43 Fish, 10 Child",
      "A checkpoint passed at 100 guests: 70 Beef, 20 Fish, 10 Child",
      "ann changed the meals for 100 guests: 70 Beef, 20 Fish, 10 Child",
      "Admin booked the event for 100 guests: 100 Beef",
    ]
  })
}

test "the history keeps the name of a meal that's since been renamed or removed" {
  play(() => {
    (caterer, ann, id) = ann_has_chosen()
    expect edit_menu(caterer, id, it => { it.other_meals[0].name = "Cod" }) == ""
    send_count(ann, id, 100, choices: choosing(5, 0))
    send_count(ann, id, 0)
    expect edit_menu(caterer, id, it => it.other_meals.clear()) == ""
    expect ann.open_tab("/events/{id}").texts(css(".history .meals"))
      == ["No meals", "95 Beef, 5 Cod", "70 Beef, 20 Fish, 10 Child", "100 Beef"]
  })
}
