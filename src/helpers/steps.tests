// What the host and the caterer do to an event. Each goes by its latest position.
import calls { Edit, Seen }
import server/scenarios { TestClient, wait }
import ../../share/details { Details, Meal }
import ../../share/history { Note }
import ../../share/meals { Choices }
import ../../share/range { Guests }
import ../../share/terms { Terms }
import ../counts
import ../events
import ../requests
import ../revisions
import ./readings { position }

pub fn wait_until(moment: Moment) { wait(moment - Clock.now()) }

pub fn send_count(
  host: TestClient,
  id: Str,
  guests: Guests,
  note: Note = "",
  choices: Choices = [],
) {
  _ = host.send(Server.counts.submit(Seen.of(position(host, id)), guests, note, choices))
}

pub fn accept(caterer: TestClient, id: Str) {
  caterer.send(Server.requests.accept(Seen.of(position(caterer, id))))
}

pub fn decline(caterer: TestClient, id: Str, note: Note = "") {
  caterer.send(Server.requests.decline(Seen.of(position(caterer, id)), note))
}

pub fn withdraw(host: TestClient, id: Str) {
  host.send(Server.requests.withdraw(Seen.of(position(host, id))))
}

// The host asks for that many, and the caterer accepts.
pub fn grant(caterer: TestClient, host: TestClient, id: Str, guests: Int) {
  send_count(host, id, guests)
  accept(caterer, id)
}

pub fn cancel(caterer: TestClient, id: Str) {
  caterer.send(Server.revisions.cancel(Seen.of(position(caterer, id))))
}

pub fn change_terms(caterer: TestClient, id: Str, make_edit: fn(edit Terms)) {
  was = caterer.send(Server.revisions.current_terms(id))
  var wanted = copy was
  make_edit(edit wanted)
  _ = caterer.send(Server.revisions.revise(id, Edit.of(was, wanted)))
}

// Returns the refusal, or "" if the edit is saved.
pub fn edit_menu(caterer: TestClient, id: Str, make_edit: fn(edit Details)) -> Text {
  was = caterer.send(Server.events.one(id))
  var wanted = copy was.details
  make_edit(edit wanted)
  change_terms(caterer, id, terms => { terms.details = copy wanted }) catch e {
    expect e.kind is :invalid and caterer.send(Server.events.one(id)) == was
    return e.message
  }

  expect caterer.send(Server.events.one(id)).details == wanted
  ""
}

// Each of these returns the refusal, or "" if the edit is saved.
pub fn add(caterer: TestClient, id: Str, meal: Meal) -> Text {
  edit_menu(caterer, id, it => it.other_meals.push(meal))
}

pub fn remove(caterer: TestClient, id: Str, meals: [Meal]) -> Text {
  edit_menu(caterer, id, it => it.other_meals.retain(had => meals.all(meal => meal.id != had.id)))
}
