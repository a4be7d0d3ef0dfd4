// A form's checkpoints follow its date while a template is chosen.
import test_tabs { BrowserTab, css }
import server/scenarios
import ../account { signed_in }
import ../bookings { anns_wedding }
import ../events
import ../main { play }

with scenarios, test_tabs

fn days(tab: BrowserTab) -> List<Text> {
  List.filled_by(tab.count(css(".checkpoint")), i => tab.value("Day of checkpoint {i + 1}"))
}

fn chosen(tab: BrowserTab) -> List<Text> { tab.texts(css(".segmented [aria-pressed=true]")) }

fn look_at_kitchen(tab: BrowserTab) {
  tab.click("Kitchen")
  tab.back()
}

fn begin_for_april() -> BrowserTab {
  tab = signed_in("admin").open_tab("/book")
  tab.type("Date", "2027-04-10")
  tab.type("Event name", "Gala")
  tab
}

fn move_to(tab: BrowserTab, day: Str) {
  tab.type("Date", day)
  tab.focus("Venue")
}

test "a booking goes on following the standard template after a look at another screen" {
  play(() => {
    tab = begin_for_april()
    look_at_kitchen(tab)
    move_to(tab, "2027-09-10")
    expect days(tab) == ["2027-08-11", "2027-08-27", "2027-09-03", "2027-09-07"]
    expect chosen(tab) == ["Standard"]
  })
}

test "a booking or an edit goes on following the template that was chosen, after a reload" {
  play(() => {
    tab = if each(true, false) {
      begin_for_april()
    } else {
      (caterer, _, id) = anns_wedding()
      caterer.open_tab("/events/{id}/edit")
    }

    tab.click("Flexible")
    tab.reload()
    expect chosen(tab) == ["Flexible"]
    move_to(tab, "2027-09-10")
    expect days(tab) == ["2027-08-27", "2027-09-07"] and chosen(tab) == ["Flexible"]
  })
}

test "checkpoints that were changed by hand stay as they were typed" {
  play(() => {
    tab = begin_for_april()
    tab.type("Checkpoint 1 may fall", "7")
    look_at_kitchen(tab)
    move_to(tab, "2027-09-10")
    expect days(tab) == ["2027-03-11", "2027-03-27", "2027-04-03", "2027-04-07"]
    expect tab.value("Checkpoint 1 may fall") == "7" and chosen(tab).is_empty()
  })
}
