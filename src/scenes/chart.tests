// Reads the chart back. The positions here were worked out by hand.
import test_tabs { BrowserTab, css }
import server/scenarios
import ../helpers/starts { ann_has_asked, anns_wedding }
import ../helpers/steps { accept, cancel, send_count, wait_until }
import ../helpers/wedding { march }
import ../main { play }

with scenarios, test_tabs

// Returns a rectangle's x, y, width and height, to the nearest percent.
fn box(tab: BrowserTab, selector: Literal) -> List<F64> {
  ["x", "y", "width", "height"].map(name => {
    text = tab.attribute(css(selector), name) else panic("it has no {name}")
    (text.replace("%", "").to_float() else panic("{text} isn't a number")).round()
  })
}

test "the chart draws each range, and the billed line stays up when the count drops" {
  play(() => {
    (_, ann, id) = anns_wedding()
    wait_until(march(7))
    send_count(ann, id, 70)
    wait_until(march(9))
    tab = ann.open_tab("/events/{id}")
    expect tab.texts(css(".bound:not(.minimum)")) == ["120", "80", "77", "70"]
    expect tab.texts(css(".minimum")) == ["80", "80"]
    expect tab.count(css(".stage.projected")) == 2

    // The scale runs from 130 down to 60, and March 6 to 11 takes the second quarter of the width.
    expect box(tab, ".stage:not(.projected) .band") == [25.0, 14.0, 25.0, 57.0]
    expect tab.attribute(css("polyline.count"), "points")
      == "0.0,42.9 30.0,42.9 30.0,85.7 40.0,85.7"
    expect tab.attribute(css("polyline.billed"), "points")
      == "0.0,42.9 30.0,42.9 30.0,71.4 40.0,71.4"
    expect (tab.attribute(css(".billed.ahead"), "y1") else "").starts_with("71.4")
    expect (tab.attribute(css(".count.ahead"), "y1") else "").starts_with("85.7")
  })
}

test "the ranges to come follow the number that the host is typing" {
  play(() => {
    (_, ann, id) = anns_wedding()
    wait_until(march(7))
    tab = ann.open_tab("/events/{id}")
    tab.type("Guests", "115")
    expect tab.texts(css(".bound")) == ["120", "80", "120", "104", "115"]
  })
}

test "a request is marked, and lifts the band once it's accepted" {
  play(() => {
    (caterer, ann, id) = ann_has_asked()
    expect ann.open_tab("/events/{id}").texts(css("text.asked")) == ["Asked for 140"]
    accept(caterer, id)

    // The scale runs from 152 down to 68, and it's nine hours into the second quarter's five days.
    tab = ann.open_tab("/events/{id}")
    expect box(tab, ".band ~ .band") == [27.0, 14.0, 23.0, 48.0]
    expect tab.texts(css(".bound")) == ["120", "80", "140", "100", "140", "126", "140"]
  })
}

test "the count's line ends at the event, or where it was canceled" {
  play(() => {
    (caterer, ann, id) = anns_wedding()
    wait_until(march(13, 9))  // That's 57 of the 234 hours in what will be the last third.
    (is_canceled, end) = each((false, "100.0"), (true, "74.8"))
    if is_canceled { cancel(caterer, id) }
    wait_until(march(22))
    tab = ann.open_tab("/events/{id}")
    expect (tab.attribute(css("polyline.count"), "points") else "").ends_with(" {end},50.0")
    expect tab.count(css(".today")) == 0
  })
}
