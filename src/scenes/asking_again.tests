// The host's form while a request is waiting, and once it has ended.
import test_tabs { BrowserTab, css }
import server/scenarios { TestClient, becomes_true, checkpoint, wait }
import ../../share/details { Meal }
import ../helpers/mailbox { inbox, last_mail }
import ../helpers/readings { amounts, position }
import ../helpers/screens { enter, entered, note_field, number_fields, tally }
import ../helpers/starts { ann_has_chosen }
import ../helpers/steps { accept, add, decline, send_count, wait_until, withdraw }
import ../helpers/wedding { child, choosing, march }
import ../main { play }

with scenarios, test_tabs

const cousins = "The extra 30 are my cousins"

// It's March 7. Returns the caterer, Ann, her wedding's id, and the tab that she has asked in.
fn ann_has_asked_by_form() -> (TestClient, TestClient, Text, BrowserTab) {
  (caterer, ann, id) = ann_has_chosen()
  wait_until(march(7, 9))
  tab = ann.open_tab("/events/{id}")
  enter(tab, [130, 25, 10])
  tab.click("Send request")
  (caterer, ann, id, tab)
}

test "a host who only adds a note makes the same request again" {
  play(() => {
    (caterer, ann, id, first_tab) = ann_has_asked_by_form()
    way = each("stays", "reloads", "changes device")
    tab = if way == "changes device" {
      ann.open_tab("/events/{id}", browser: "phone")
    } else {
      first_tab
    }

    if way == "reloads" { tab.reload() }
    expect entered(tab) == [130, 25, 10] and tab.texts(css("output")) == ["95"]
    expect tab.is_visible("The dashed part shows what's ahead with 100 guests.")

    since = checkpoint()
    tab.type(note_field, cousins)
    tab.click("Send request")
    expect tab.texts(css(".request :is(q, strong)")) == [cousins, "95 Beef, 25 Fish, 10 Child"]
    expect last_mail("admin", since).contains("a request for 130 guests.\n\n“{cousins}”")
    expect amounts(ann, id).starts_with("4115.00")

    decline(caterer, id)
    expect becomes_true(15s, () => entered(tab) == [100, 20, 10]) and tab.is_visible("Save count")
  })
}

test "a request that's sent again loses its note, and a count that's typed outlasts its answer" {
  play(() => {
    (caterer, ann, id) = ann_has_chosen()
    wait_until(march(7, 9))
    (tab, since) = (ann.open_tab("/events/{id}"), checkpoint())
    enter(tab, [130])
    tab.type(note_field, "My cousins")
    tab.click("Send request")
    expect tab.value(note_field) == "" and tab.texts(css(".request q")) == ["My cousins"]
    tab.click("Send request")
    expect tab.count(css(".request q")) == 0
    expect tab.texts(css(".history p"))[..2] == List.filled(2, Text("ann asked for 130 guests"))
    expect tab.texts(css(".history q")) == ["My cousins"]
    expect tab.texts(css(".history li:nth-child(2) q")) == ["My cousins"]
    wait(1m)
    expect inbox("admin", since) == List.filled(2, Text("Wedding: a request for 130 guests"))

    tab.click("One more")
    expect tab.is_visible("The dashed part shows what's ahead with 131 guests.")
    accept(caterer, id)
    expect becomes_true(15s, () => tally(tab)[2] == "90–130")
    expect tab.value("Guests") == "131" and tab.is_visible("Send request")
  })
}

test "a count follows again once it's the same as the request's, but a typed meal doesn't" {
  play(() => {
    (caterer, ann, id, tab) = ann_has_asked_by_form()
    enter(tab, [128, 27])
    if each(true, false) {
      enter(tab, [130, 25])
    } else {
      send_count(ann, id, 128, choices: choosing(27, 10))
      wait(15s)
    }

    fishes = entered(tab)[1]
    decline(caterer, id)
    wait(15s)
    expect entered(tab) == [100, fishes, 10]
  })
}

test "a host who types their saved numbers is warned, and ends the request" {
  play(() => {
    (_, ann, id, tab) = ann_has_asked_by_form()
    enter(tab, [100, 20, 10])
    expect tab.is_visible("This replaces your request for 130 guests.")
    tab.click("Save count")
    expect position(ann, id).request is none and entered(tab) == [100, 20, 10]
  })
}

test "a number that's typed and not sent stays as the request ends, and the others go back" {
  play(() => {
    (caterer, _, id, tab) = ann_has_asked_by_form()
    (field, text, left) = each((0, "128", [128, 20, 10]), (1, "27", [100, 27, 10]))
    tab.type(number_fields[field], text)
    if each(true, false) { decline(caterer, id) } else { tab.click("Withdraw request") }
    expect becomes_true(15s, () => tab.count(css(".request")) == 0) and entered(tab) == left
  })
}

test "the form follows a request whose reply is lost, or that's answered at once" {
  play(() => {
    (caterer, ann, id) = ann_has_chosen()
    wait_until(march(7, 9))
    tab = ann.open_tab("/events/{id}")
    enter(tab, [130, 25, 10])
    tab.set_network(each(:lost_request(1), :lost_reply(1), :repeat(5s)))
    tab.click("Send request")
    expect becomes_true(45s, () => position(ann, id).request is not none)
    is_declined = each(false, true)
    if is_declined { decline(caterer, id) }
    wait(45s)
    expect entered(tab) == if is_declined { [100, 20, 10] } else { [130, 25, 10] }
  })
}

test "a page that hasn't heard of a request can't end it" {
  play(() => {
    (_, ann, id) = ann_has_chosen()
    wait_until(march(7, 9))
    tab = ann.open_tab("/events/{id}")
    tab.type(note_field, cousins)
    tab.set_network(:offline)
    send_count(ann, id, 130, choices: choosing(25, 10))
    tab.click("Save count")
    tab.set_network(:ok)
    wait(1m)
    expect position(ann, id).request?.guests == 130 and entered(tab) == [130, 25, 10]
    press_until_sent(tab, ann, id)
    expect position(ann, id).request?.note == cousins
  })
}

// ## Whatever happens to the request

// On March 10, some of these are within the range and the caps, and some aren't.
type Count = Int where 90 <= it <= 140
type Fishes = Int where 0 <= it <= 45

type Step =
  | send_here(Count, Fishes)
  | send_elsewhere(Count, Fishes)
  | accept
  | decline
  | withdraw
  | add_a_meal
  | pass_checkpoint
  | reload
  | look_away

type Steps = List<Step> where it.size <= 4

test "sending the form with no number changed never loses a request, or changes one" (
  steps: Steps,
) {
  set_time_limit(2m)
  play(() => {
    (caterer, ann, id) = ann_has_chosen()
    wait_until(march(11) - 3m)
    send_count(ann, id, 130, choices: choosing(25, 10))
    tab = ann.open_tab("/events/{id}")
    for i, step in steps {
      is_waiting = position(ann, id).request is not none
      match step {
        :send_here(count, fishes) => {
          enter(tab, [count, fishes])
          press_until_sent(tab, ann, id)
        }
        :send_elsewhere(count, fishes) => send_count(ann, id, count, choices: choosing(fishes, 5))
        :accept => if is_waiting { accept(caterer, id) }
        :decline => if is_waiting { decline(caterer, id) }
        :withdraw => if is_waiting { withdraw(ann, id) }
        :add_a_meal =>
          expect add(caterer, id, Meal { id: 10 + i, name: "Dish {i}", price: 20 }) == ""
        :pass_checkpoint => wait(3m)
        :reload => tab.reload()
        :look_away => {
          tab.click("Account")
          tab.back()
        }
      }

      wait(15s)
    }

    was = position(ann, id)
    tab.type(note_field, cousins)
    press_until_sent(tab, ann, id)
    left = position(ann, id)
    expect left.request?.meals() == was.request?.meals() and left.standing == was.standing
    if left.request is some(request) { expect request.note == cousins }
  })
}

// The first press is stopped if the event has changed under the host's eyes.
fn press_until_sent(tab: BrowserTab, host: TestClient, id: Str) {
  revision = position(host, id).revision
  for _ in 0..2 {
    if position(host, id).revision == revision { tab.click(css(".entry button.primary")) }
  }

  expect position(host, id).revision == revision + 1
}
