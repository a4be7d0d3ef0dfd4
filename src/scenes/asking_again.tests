// The host's form while a request is waiting, and once it has ended.
import calls { Seen }
import test_tabs { BrowserTab, css }
import server/scenarios { TestClient, becomes_true, checkpoint, wait }
import ../counts { position, send_count, wait_until }
import ../event { choosing, march }
import ../main { play }
import ../menus { ann_has_chosen }
import ../notices { last_mail }
import ../requests
import ./amounts { amounts }

with scenarios, test_tabs

const fields: List<Text> = ["Guests", "Guests having Fish", "Guests having Child"]
const note_field = "Note for your caterer (optional)"
const cousins = "The extra 30 are my cousins"

fn shown(tab: BrowserTab) -> List<Int> { fields.map(it => tab.value(it).to_int() else -1) }

fn enter(tab: BrowserTab, numbers: [Int]) {
  for i, number in numbers { tab.type(fields[i], "{number}") }
}

fn decline(caterer: TestClient, id: Str) {
  caterer.send(Server.requests.decline(Seen.of(position(caterer, id)), ""))
}

// It's March 7. Returns the caterer, Ann, her wedding's id, and the tab that she has asked in.
fn ann_has_asked_by_form() -> (TestClient, TestClient, Text, BrowserTab) {
  (caterer, ann, id) = ann_has_chosen()
  wait_until(march(7, 9))
  tab = ann.open_tab("/events/{id}")
  enter(tab, [130, 25, 10])
  tab.click("Send request")
  (caterer, ann, id, tab)
}

test "a host who only adds a note makes the same request again" {
  play(() => {
    (caterer, ann, id, first_tab) = ann_has_asked_by_form()
    way = each("stays", "reloads", "changes device")
    tab = if way == "changes device" {
      ann.open_tab("/events/{id}", browser: "phone")
    } else {
      first_tab
    }

    if way == "reloads" { tab.reload() }
    expect shown(tab) == [130, 25, 10] and tab.texts(css("output")) == ["95"]
    expect tab.is_visible("The dashed part shows what's ahead with 100 guests.")

    since = checkpoint()
    tab.type(note_field, cousins)
    tab.click("Send request")
    expect tab.texts(css(".request :is(q, strong)")) == [cousins, "95 Beef, 25 Fish, 10 Child"]
    expect last_mail("admin", since).contains("a request for 130 guests.\n\n“{cousins}”")
    expect amounts(ann, id).starts_with("4115.00")

    decline(caterer, id)
    expect becomes_true(15s, () => shown(tab) == [100, 20, 10]) and tab.is_visible("Save count")
  })
}

test "a host who types their saved numbers is warned, and ends the request" {
  play(() => {
    (_, ann, id, tab) = ann_has_asked_by_form()
    enter(tab, [100, 20, 10])
    expect tab.is_visible("This replaces your request for 130 guests.")
    tab.click("Save count")
    expect position(ann, id).request is none and shown(tab) == [100, 20, 10]
  })
}

test "a number that's typed and not sent stays as the request ends, and the others go back" {
  play(() => {
    (caterer, _, id, tab) = ann_has_asked_by_form()
    (field, text, left) = each((0, "128", [128, 20, 10]), (1, "27", [100, 27, 10]))
    tab.type(fields[field], text)
    if each(true, false) { decline(caterer, id) } else { tab.click("Withdraw request") }
    expect becomes_true(15s, () => tab.count(css(".request")) == 0) and shown(tab) == left
  })
}
