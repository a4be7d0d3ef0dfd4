// What an event's screen shows. The figures here were worked out by hand.
import calls { Edit }
import test_tabs { BrowserTab, css }
import server/scenarios
import ../account { joined }
import ../bookings { anns_wedding }
import ../counts { send_count, wait_until }
import ../event { march }
import ../main { play }
import ../revisions { change_terms }

with scenarios, test_tabs

pub fn tally(tab: BrowserTab) -> List<Text> { tab.texts(css(".tally .figure")) }

test "before any checkpoint, the range is open and the coming ones are worked out" {
  play(() => {
    (_, ann, id) = anns_wedding()
    tab = ann.open_tab("/events/{id}")
    expect tally(tab) == ["100 guests", "100", "Any number", "Mar 5"]
    expect tab.is_visible("At midnight, in 4 days")
    expect tab.texts(css("tbody td:last-child")) == ["80–120", "90–110", "Fixed at 100"]
  })
}

test "after a drop below the range, both sides see the same bill, meals and history" {
  play(() => {
    (caterer, ann, id) = anns_wedding()
    send_count(ann, id, 110)
    wait_until(march(7))
    send_count(ann, id, 60, note: "The flights were canceled")
    wait_until(march(12))
    tab = each(ann, caterer).open_tab("/events/{id}")
    expect tally(tab) == ["88 guests", "60", "Up to 66", "Mar 17"]
    expect tab.is_visible("Since the Mar 10 checkpoint")
    expect tab.is_visible("$3,740.00 at $42.50 each") and tab.is_visible("28 fewer than billed")
    expect tab.texts(css("tbody tr:first-child > *"))
      == ["Mar 5 Passed", "±20%", "110 guests", "88–132"]
    expect tab.texts(css("tbody td:last-child"))
      == ["88–132", "Up to 66, billed 88", "Up to 60, billed 88"]
    expect tab.texts(css(".history p")) == [
      "A checkpoint passed at 60 guests",
      "ann changed the count from 110 to 60",
      "A checkpoint passed at 110 guests",
      "ann changed the count from 100 to 110",
      "Admin booked the event for 100 guests",
    ]
    expect tab.texts(css(".history .number")) == [88, 88, 110, 110, 100].map(it => "{it} billed")
    expect tab.is_visible("The flights were canceled")
  })
}

test "the history tells the host what the caterer changed" {
  play(() => {
    (caterer, ann, id) = anns_wedding()
    was = caterer.send(Server.revisions.current_terms(id))
    var dearer = copy was
    dearer.details.price = 45
    _ = caterer.send(Server.revisions.revise(id, Edit.of(was, dearer)))
    expect ann.open_tab("/events/{id}").is_visible("Admin changed the price from $42.50 to $45.00")
  })
}

test "the history describes a change of unit, even if the limit is 0" {
  play(() => {
    (caterer, ann, id) = anns_wedding()
    change_terms(caterer, id, terms => { terms.checkpoints[2].limit.unit = :guests })
    expect ann.open_tab("/events/{id}").texts(css(".history p"))[0].ends_with("Mar 17, 2027 (±0)")
  })
}

test "once an event has begun, its numbers are shown as final" {
  play(() => {
    (_, ann, id) = anns_wedding()
    wait_until(march(19))
    send_count(ann, id, 93)
    wait_until(march(21))
    tab = ann.open_tab("/events/{id}")
    expect tab.is_visible("Final number billed") and tally(tab) == ["100 guests", "93"]
  })
}

test "another host who follows the link is told that there's no such event" {
  play(() => {
    (_, _, id) = anns_wedding()
    expect joined("bo").open_tab("/events/{id}").is_visible("We can't find that event.")
  })
}

test "a long history shows its newest lines until it's opened" {
  play(() => {
    (_, ann, id) = anns_wedding()
    for guests in [101, 102, 103, 104, 105, 106, 106] { send_count(ann, id, guests) }
    tab = ann.open_tab("/events/{id}")
    newest = tab.texts(css(".history p"))
    expect newest.size == 6 and newest[0] == "ann confirmed 106 guests"
    tab.click("Show all 8")
    expect tab.count(css(".history p")) == 8
  })
}
