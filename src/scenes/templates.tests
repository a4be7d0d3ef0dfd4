// A form's checkpoints follow its date while a template is chosen.
import test_tabs { BrowserTab, css }
import server/scenarios { wait }
import ../events
import ../helpers/accounts { signed_in }
import ../helpers/starts { anns_wedding }
import ../main { play }

with scenarios, test_tabs

fn days(tab: BrowserTab) -> List<Text> {
  List.filled_by(tab.count(css(".checkpoint")), i => tab.value("Day of checkpoint {i + 1}"))
}

fn chosen(tab: BrowserTab) -> List<Text> { tab.texts(css(".segmented [aria-pressed=true]")) }

fn look_at_kitchen(tab: BrowserTab) {
  tab.click("Kitchen")
  tab.back()
}

fn begin_for_april() -> BrowserTab {
  tab = signed_in("admin").open_tab("/book")
  tab.type("Date", "2027-04-10")
  tab.type("Event name", "Gala")
  tab
}

fn move_to(tab: BrowserTab, day: Str) {
  tab.type("Date", day)
  tab.focus("Venue")
}

test "a booking goes on following the standard template after a look at another screen" {
  play(() => {
    tab = begin_for_april()
    look_at_kitchen(tab)
    move_to(tab, "2027-09-10")
    expect days(tab) == ["2027-08-11", "2027-08-27", "2027-09-03", "2027-09-07"]
    expect chosen(tab) == ["Standard"]
  })
}

test "a booking or an edit goes on following the template that was chosen, after a reload" {
  play(() => {
    tab = if each(true, false) {
      begin_for_april()
    } else {
      (caterer, _, id) = anns_wedding()
      caterer.open_tab("/events/{id}/edit")
    }

    tab.click("Flexible")
    tab.reload()
    expect chosen(tab) == ["Flexible"]
    move_to(tab, "2027-09-10")
    expect days(tab) == ["2027-08-27", "2027-09-07"] and chosen(tab) == ["Flexible"]
  })
}

test "checkpoints that were changed by hand stay as they were typed" {
  play(() => {
    tab = begin_for_april()
    tab.type("Checkpoint 1 may fall", "7")
    look_at_kitchen(tab)
    move_to(tab, "2027-09-10")
    expect days(tab) == ["2027-03-11", "2027-03-27", "2027-04-03", "2027-04-07"]
    expect tab.value("Checkpoint 1 may fall") == "7" and chosen(tab).is_empty()
  })
}

test "a draft still follows its template on a later day, when that would leave out a checkpoint" {
  play(() => {
    tab = signed_in("admin").open_tab("/book")
    move_to(tab, "2027-03-31")
    expect days(tab)[0] == "2027-03-01"
    tab.click("Kitchen")
    wait(48h)
    tab.back()
    move_to(tab, "2027-04-01")
    expect days(tab) == ["2027-03-18", "2027-03-25", "2027-03-29"] and chosen(tab) == ["Standard"]
  })
}

test "a template goes with its draft, and isn't saved with the event" {
  play(() => {
    (caterer, ann, id) = anns_wedding()
    tab = caterer.open_tab("/events/{id}/edit")
    move_to(tab, "2027-09-10")
    expect days(tab)[0] == "2027-03-05"
    tab.click("Flexible")
    tab.reload()
    ending = each("Save changes", "Cancel")
    tab.click(ending)
    tab.click("Edit event")
    expect chosen(tab).is_empty()
    expect days(tab)[0] == if ending == "Cancel" { "2027-03-05" } else { "2027-08-27" }
    expect ann.send(Server.events.history(id)).all(line => {
      :revised(was, saved) = line.change else return true
      was.filling is none and saved.filling is none
    })
  })
}

// ## Whatever is done to the form

// On March 3 no template has a checkpoint left, so the rows can't tell them apart.
const dates: List<Text> = ["2027-03-03", "2027-03-25", "2027-04-10", "2027-09-10"]
const templates: List<Text> = ["Flexible", "Standard", "Strict"]

type WhichDate = Int where 0 <= it <= 3
type WhichTemplate = Int where 0 <= it <= 2
type Deed = move(WhichDate) | choose(WhichTemplate) | change_limit | add_row | remove_row
type Absence = kitchen | reload | link_back
type Steps = List<(Deed, Absence)> where it.size <= 3

fn act(tab: BrowserTab, deed: Deed) {
  has_rows = tab.count(css(".checkpoint")) > 0
  match deed {
    :move(date) => move_to(tab, dates[date])
    :choose(template) => tab.click(templates[template])
    :change_limit => if has_rows { tab.type("Checkpoint 1 may rise", "7") }
    :add_row => if tab.is_visible("Add a checkpoint") { tab.click("Add a checkpoint") }
    :remove_row => if has_rows { tab.click("Remove checkpoint 1") }
  }
}

test "a form that's left and come back to acts like one that never was" (
  is_edit: Bool,
  steps: Steps,
) {
  set_time_limit(2m)
  play(() => {
    (caterer, _, id) = anns_wedding()
    address: Text = if is_edit { "/events/{id}/edit" } else { "/book" }
    (steady, restless) = (caterer.open_tab(address), caterer.open_tab(address, browser: "phone"))
    for (deed, absence) in steps {
      for tab in [steady, restless] { act(tab, deed) }
      match absence {
        :kitchen => look_at_kitchen(restless)
        :reload => restless.reload()
        :link_back => {
          restless.click("Events")
          restless.visit(address)
        }
      }

      expect (chosen(restless), days(restless)) == (chosen(steady), days(steady))
    }

    for tab in [steady, restless] { move_to(tab, "2027-10-10") }
    expect (chosen(restless), days(restless)) == (chosen(steady), days(steady))
  })
}
