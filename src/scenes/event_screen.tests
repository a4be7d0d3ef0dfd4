// What an event's screen shows. The figures here were worked out by hand.
import calls { Edit }
import test_tabs { css }
import server/scenarios
import ../../share/terms { Terms }
import ../helpers/accounts { joined }
import ../helpers/screens { tally }
import ../helpers/starts { anns_menu, anns_wedding }
import ../helpers/steps { change_terms, send_count, wait_until }
import ../helpers/wedding { child, march, on_march }
import ../main { play }
import ../revisions

with scenarios, test_tabs

test "before any checkpoint, the range is open and the coming ones are worked out" {
  play(() => {
    (_, ann, id) = anns_wedding()
    tab = ann.open_tab("/events/{id}")
    expect tally(tab) == ["100 guests", "100", "Any number", "Mar 5"]
    expect tab.is_visible("At midnight, in 4 days")
    expect tab.texts(css("tbody td:last-child")) == ["80–120", "90–110", "Fixed at 100"]
  })
}

test "after a drop below the range, both sides see the same bill, meals and history" {
  play(() => {
    (caterer, ann, id) = anns_wedding()
    send_count(ann, id, 110)
    wait_until(march(7))
    send_count(ann, id, 60, note: "The flights were canceled")
    wait_until(march(12))
    tab = each(ann, caterer).open_tab("/events/{id}")
    expect tally(tab) == ["88 guests", "60", "Up to 66", "Mar 17"]
    expect tab.is_visible("Since the Mar 10 checkpoint")
    expect tab.is_visible("$3,740.00 at $42.50 each") and tab.is_visible("28 fewer than billed")
    expect tab.texts(css("tbody tr:first-child > *"))
      == ["Mar 5 Passed", "±20%", "110 guests", "88–132"]
    expect tab.texts(css("tbody td:last-child"))
      == ["88–132", "Up to 66, billed 88", "Up to 60, billed 88"]
    expect tab.texts(css(".history p")) == [
      "A checkpoint passed at 60 guests",
      "ann changed the count from 110 to 60",
      "A checkpoint passed at 110 guests",
      "ann changed the count from 100 to 110",
      "Admin booked the event for 100 guests",
    ]
    expect tab.texts(css(".history .number")) == [88, 88, 110, 110, 100].map(it => "{it} billed")
    expect tab.is_visible("The flights were canceled")
  })
}

test "the history tells the host what the caterer changed" {
  play(() => {
    (caterer, ann, id) = anns_wedding()
    was = caterer.send(Server.revisions.current_terms(id))
    var dearer = copy was
    dearer.details.price = 45
    _ = caterer.send(Server.revisions.revise(id, Edit.of(was, dearer)))
    expect ann.open_tab("/events/{id}").is_visible("Admin changed the price from $42.50 to $45.00")
  })
}

test "the history describes a change of unit, even if the limit is 0" {
  play(() => {
    (caterer, ann, id) = anns_wedding()
    change_terms(caterer, id, terms => { terms.checkpoints[2].limit.unit = :guests })
    expect ann.open_tab("/events/{id}").texts(css(".history p"))[0].ends_with("Mar 17, 2027 (±0)")
  })
}

test "the history describes the smallest change that can be saved to each of the terms" {
  play(() => {
    (caterer, ann, id) = anns_wedding()
    var saved = 0
    for field in 0..13 {
      change_terms(caterer, id, terms => nudge(edit terms, field)) catch e {
        expect e.message == "Enter the start in hours and minutes."
        continue
      }

      saved += 1
    }

    tab = ann.open_tab("/events/{id}")
    tab.click("Show all {saved + 1}")
    expect saved == 11
    expect tab.texts(css(".history p")).count(it => it.starts_with("Admin changed the ")) == saved
  })
}

test "the history describes a change to the menu that leaves its names and prices alone" {
  play(() => {
    (caterer, ann, id) = anns_menu()
    change_terms(caterer, id, terms => terms.details.other_meals.reverse())
    change_terms(caterer, id, terms => { terms.details.other_meals[0].id = 9 })
    expect ann.open_tab("/events/{id}").texts(css(".history p"))[..2] == [
      "Admin changed the menu to remove Child, and the menu to add Child at $18.00",
      "Admin changed the order of the meals",
    ]
  })
}

fn nudge(edit terms: Terms, field: Int) {
  edit details = terms.details
  edit last = terms.checkpoints[2]
  match field {
    0 => details.title.add("s")
    1 => details.venue.clear()
    2 => details.day = on_march(21)
    3 => details.zone = "Etc/UTC"
    4 => details.price = 42.51
    5 => details.currency = :cad
    6 => last.day = on_march(18)
    7 => last.limit.unit = :guests
    8 => last.limit.fall = 1
    9 => last.limit.rise = 1
    10 => details.start_time = details.start_time.plus(1m)
    11 => details.start_time = details.start_time.plus(1s)
    else => details.start_time = details.start_time.plus(1ms)
  }
}

test "once an event has begun, its numbers are shown as final" {
  play(() => {
    (_, ann, id) = anns_wedding()
    wait_until(march(19))
    send_count(ann, id, 93)
    wait_until(march(21))
    tab = ann.open_tab("/events/{id}")
    expect tab.is_visible("Final number billed") and tally(tab) == ["100 guests", "93"]
  })
}

test "another host who follows the link is told that there's no such event" {
  play(() => {
    (_, _, id) = anns_wedding()
    expect joined("bo").open_tab("/events/{id}").is_visible("We can't find that event.")
  })
}

test "a long history shows its newest lines until it's opened" {
  play(() => {
    (_, ann, id) = anns_wedding()
    for guests in [101, 102, 103, 104, 105, 106, 106] { send_count(ann, id, guests) }
    tab = ann.open_tab("/events/{id}")
    newest = tab.texts(css(".history p"))
    expect newest.size == 6 and newest[0] == "ann confirmed 106 guests"
    tab.click("Show all 8")
    expect tab.count(css(".history p")) == 8
  })
}
