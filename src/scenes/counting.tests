// A host and the caterer, each with the event open, as the count changes.
import test_tabs { css }
import server/scenarios { becomes_true, wait }
import ../events
import ../helpers/readings { figures }
import ../helpers/screens { effect_of, note_field, tally }
import ../helpers/starts { ann_has_asked, anns_wedding }
import ../helpers/steps { accept, change_terms, decline, grant, send_count, wait_until }
import ../helpers/wedding { march, planned }
import ../main { play }

with scenarios, test_tabs

test "a host is told what a number will do before they send it" {
  play(() => {
    (_, ann, id) = anns_wedding()
    wait_until(march(6))
    tab = ann.open_tab("/events/{id}")
    expect effect_of(tab, [80]) == "At this count, you'll be billed for 80 guests ($3,400.00)."
    expect effect_of(tab, [120]).starts_with("At this count") and tab.is_visible("Save count")
    tab.click("One more")
    expect tab.value("Guests") == "121" and tab.is_visible("Send request")
    expect effect_of(tab, [130])
      == "More than 120 needs your caterer's approval. If they accept, you'll be billed for 130 guests ($5,525.00), and for at least 90 even if your count drops."
    expect effect_of(tab, [79])
      == "That's below the range. We'll prepare 79 meals, but you'll still be billed for 80 guests ($3,400.00)."
    tab.click("One fewer")
    tab.click("Save count")
    expect tab.is_visible("Saved. You're billed for 80 guests today.")
    expect tally(tab) == ["80 guests", "78", "80–120", "Mar 10"]
  })
}

test "a number that isn't a count is explained, and not saved" {
  play(() => {
    (_, ann, id) = anns_wedding()
    tab = ann.open_tab("/events/{id}")
    tab.type("Guests", each("-4", "100001"))
    tab.click("Save count")
    expect tab.is_visible("Enter a number of guests from 0 to 100,000.")
    expect figures(ann, id) == (100, 100, none)
  })
}

test "a count is saved once, whatever the network does" {
  play(() => {
    (_, ann, id) = anns_wedding()
    tab = ann.open_tab("/events/{id}")
    tab.type("Guests", "104")
    tab.set_network(each(:lost_request(1), :lost_reply(1), :repeat(5s)))
    tab.click("Save count")
    wait(45s)
    expect tally(tab)[0] == "104 guests" and ann.send(Server.events.history(id)).size == 2
  })
}

test "a request reaches the caterer's open screen, and their answer reaches the host's" {
  play(() => {
    (caterer, ann, id) = anns_wedding()
    wait_until(march(6))
    (office, home) = (caterer.open_tab("/events/{id}"), ann.open_tab("/events/{id}"))
    home.type("Guests", "130")
    home.click("Send request")
    expect home.is_visible("Your request for 130 guests is with your caterer")
    expect tally(home)[0] == "100 guests" and home.value("Guests") == "130"
    expect becomes_true(15s, () => office.is_visible("ann asks for 130 guests"))
    expect office.has_text(
      css(".request"),
      "10 above the range, and would add 30 meals and $1,275.00",
    )
    expect not office.is_visible("Save count") and not home.is_visible("Accept 130 for Wedding")

    office.click("Accept 130 for Wedding")
    expect becomes_true(15s, () => tally(home) == ["130 guests", "130", "90–130", "Mar 10"])
    expect home.value("Guests") == "130"
  })
}

test "what a host is typing stays as their event changes" {
  play(() => {
    (caterer, ann, id) = ann_has_asked()
    wait_until(march(11) - 30s)
    tab = ann.open_tab("/events/{id}")
    tab.type("Guests", "133")
    tab.type(note_field, "Seven can't come")
    history = tab.texts(css(".history p"))
    match each(0..5) {
      0 => accept(caterer, id)
      1 => decline(caterer, id)
      2 => change_terms(caterer, id, terms => { terms.details.price = 40 })
      3 => send_count(ann, id, 90)  // from another device
      else => wait(30s)             // for the checkpoint
    }

    expect becomes_true(15s, () => tab.texts(css(".history p")) != history)
    expect tab.value("Guests") == "133" and tab.value(note_field) == "Seven can't come"
  })
}

test "the host reads why a request was declined" {
  play(() => {
    (caterer, ann, id) = ann_has_asked()
    office = caterer.open_tab("/events/{id}")
    office.click("Decline for Wedding")
    office.type("Reason for ann (optional)", "The room holds 125")
    office.click("Decline request")
    home = ann.open_tab("/events/{id}")
    expect home.is_visible("Admin declined the request for 140 guests")
    expect home.is_visible("The room holds 125") and home.count(css(".request")) == 0
  })
}

test "Accept is stopped once if the request has changed under the caterer's eyes" {
  play(() => {
    (caterer, ann, id) = ann_has_asked()
    office = caterer.open_tab("/events/{id}")
    send_count(ann, id, 400)
    expect becomes_true(15s, () => office.is_visible("ann asks for 400 guests"))
    office.click("Accept 400 for Wedding")
    expect figures(ann, id) == (100, 100, 400)
    office.click("Accept 400 for Wedding")
    expect figures(ann, id) == (400, 400, none)
  })
}

test "the caterer is told if a withdrawal overtakes their answer" {
  play(() => {
    (caterer, ann, id) = ann_has_asked()
    (office, home) = (caterer.open_tab("/events/{id}"), ann.open_tab("/events/{id}"))
    office.set_network(:late_request(2s))
    office.click("Accept 140 for Wedding")
    home.click("Withdraw request")
    expect becomes_true(
      5s,
      () => office.is_visible("That request has already been answered or withdrawn."),
    )
    expect figures(ann, id) == (100, 100, none)
  })
}

test "a rise from below the range only costs the guests who aren't billed already" {
  play(() => {
    (_, ann, id) = anns_wedding()
    wait_until(march(7))
    send_count(ann, id, 60)
    wait_until(march(12))
    tab = ann.open_tab("/events/{id}")
    expect effect_of(tab, [66]).starts_with("An earlier checkpoint set your minimum.")
    expect effect_of(tab, [70])
      .ends_with("billed for 80 guests ($3,400.00), and for at least 80 even if your count drops.")
    tab.type("Guests", "85")
    tab.click("Send request")
    expect tab.has_text(css(".request"), "19 above the range, and would add 25 meals and $212.50")
  })
}

test "a host is told the least that a request would bill, and it binds them only if it's accepted" {
  play(() => {
    (caterer, ann, id) = anns_wedding()
    wait_until(march(7, 9))
    tab = ann.open_tab("/events/{id}")
    expect effect_of(tab, [150]).contains("for at least 110 ")
    tab.click("Send request")
    is_accepted = each(false, true)
    if is_accepted { accept(caterer, id) } else { decline(caterer, id) }
    tab.reload()
    expect tally(tab)[2] == if is_accepted { "110–150" } else { "80–120" }
    expect tab.texts(css(".bound"))[2..4]
      == if is_accepted { ["150", "110"] } else { ["110", "90"] }
    line = "Admin accepted the request for 150 guests, with at least 110 to be billed"
    expect tab.is_visible(line) == is_accepted
  })
}

test "both sides see the least that a waiting request would bill, as the range narrows" {
  play(() => {
    (caterer, ann, id) = anns_wedding()
    wait_until(march(7, 9))
    send_count(ann, id, 150)
    wait_until(march(11) - 30s)
    tabs = [ann.open_tab("/events/{id}"), caterer.open_tab("/events/{id}"), caterer.open_tab("/")]
    for tab in tabs {
      expect tab.has_text(css(".request"), "at least 110 guests will be billed")
    }

    wait(1m)
    for tab in tabs {
      expect tab.has_text(css(".request"), "at least 130 guests will be billed")
    }

    accept(caterer, id)
    expect becomes_true(15s, () => tally(tabs[0])[2] == "130–150")
  })
}

test "a range that a request set isn't credited to a checkpoint, until one narrows it" {
  play(() => {
    (caterer, ann, id) = anns_wedding()
    change_terms(caterer, id, terms => { terms.checkpoints[1] = planned(10, 50) })
    wait_until(march(7, 9))
    grant(caterer, ann, id, 150)
    for (day, range, origin) in [
      (8, "110–150", "Since a request was accepted"),
      (11, "110–150", "Since a request was accepted"),
      (18, "Fixed at 150", "Since the Mar 17 checkpoint"),
    ] {
      wait_until(march(day))
      for tab in [ann.open_tab("/"), ann.open_tab("/events/{id}")] {
        expect tab.texts(css(".range dd")) == [range, origin]
        tab.close()
      }
    }
  })
}

test "a minimum that a request set isn't credited to a checkpoint" {
  play(() => {
    (caterer, ann, id) = anns_wedding()
    wait_until(march(7, 9))
    grant(caterer, ann, id, 150)
    send_count(ann, id, 90)
    wait_until(march(11))
    expect effect_of(ann.open_tab("/events/{id}"), [95])
      .starts_with("An accepted request set your minimum.")
  })
}
