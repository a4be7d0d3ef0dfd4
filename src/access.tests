import calls { CallErrorKind, Edit, Seen }
import json
import time
import server/access_test { Customer }
import server/scenarios { TestClient, anonymous, checkpoint, wait }
import server/two_worlds
import ../share/range { Standing }
import ../share/summary { Position }
import ../share/terms { Terms }
import ./bookings
import ./counts
import ./helpers/accounts { invited, joined, signed_in }
import ./helpers/mailbox { mailed_code }
import ./helpers/readings { position }
import ./helpers/starts { anns_menu }
import ./helpers/steps { send_count, withdraw }
import ./helpers/wedding { choosing, fish, planned, wedding_for, with_menu }
import ./kitchen
import ./main { play }
import ./people
import ./requests
import ./reset
import ./revisions

// This fails if a user can see or change what's another's, or use what's only for staff. It finds
// each export by itself.
test "each route keeps users apart" with scenarios {
  set_time_limit(5m)
  access_test.run(play, set_up_users, [
    :shared("/_calls/account/join"),
    :shared("/_calls/reset/*"),
  ])
}

// The test above lets a `:shared` route send anything. This one plays a scene twice, changing only
// a secret, and fails if any route then sends an outsider something different.
test "only staff can tell what a member's email address is" with scenarios {
  set_time_limit(5m)
  two_worlds.run(play, worlds => {
    (admin, (bo, _)) = (signed_in("admin"), invited("bo"))
    id = book_and_ask(admin, bo, "bo")
    (seen, terms) = (Seen.of(position(bo, id)), admin.send(Server.revisions.current_terms(id)))
    _ = worlds.secretly_either(
      owner: admin,
      outsiders: [bo, anonymous()],
      () => admin.post_call(Server.people.invite("Ann", "ann@example.com", :host)),
      () => admin.post_call(Server.people.invite("Ann", "amy@example.com", :host)),
    )

    for name in ["ann", "amy"] {
      try_staff_calls(bo, name, seen, terms, :forbidden)
      try_staff_calls(anonymous(), name, seen, terms, :signed_out)
    }
  })
}

// two_worlds can't make up arguments for these. `name` is a guess at the secret.
fn try_staff_calls(
  outsider: TestClient,
  name: Str,
  seen: Seen<Position>,
  terms: Terms,
  refusal: CallErrorKind,
) {
  var guess = copy terms
  guess.details.venue = "{name}@example.com"
  revising = Server.revisions.revise(seen.value.id, Edit.of(terms, guess))
  expect outsider.send(revising) fails e and e.kind == refusal
  expect outsider.send(Server.bookings.book(wedding_for(name))) fails e and e.kind == refusal
  expect outsider.send(Server.kitchen.sheet(terms.details.day)) fails e and e.kind == refusal
  for call in [Server.requests.accept(seen), Server.revisions.delete(seen.value.id)] {
    expect outsider.send(call) fails e and e.kind == refusal
  }
}

test "one host learns nothing from what another does" with scenarios {
  set_time_limit(5m)
  two_worlds.run(play, worlds => {
    ((caterer, ann, id), bo) = (anns_menu(), joined("bo"))
    _ = book_and_ask(caterer, bo, "bo")
    seen = Seen.of(position(ann, id))
    _ = worlds.secretly_either(
      owner: ann,
      outsiders: [bo, anonymous()],
      () => ann.post_call(Server.counts.submit(seen, 61, "Fewer", choosing(7, 0))),
      () => ann.post_call(Server.counts.submit(seen, 187, "More", choosing(0, 23))),
    )
    expect bo.send(Server.counts.submit(seen, 61, "")) fails e and e.kind is :not_found
    expect bo.send(Server.requests.withdraw(seen)) fails e and e.kind is :not_found
    try_password_links(bo)
  })
}

test "a host can't tell that another's event exists" with scenarios {
  set_time_limit(5m)
  two_worlds.run(play, worlds => {
    (caterer, ann, bo) = (signed_in("admin"), joined("ann"), joined("bo"))
    _ = book_and_ask(caterer, bo, "bo")
    booked = worlds.secretly(
      owner: ann,
      outsiders: [bo, anonymous()],
      () => caterer.post_call(Server.bookings.book(wedding_for("ann"))),
    )
    id = json.decode<Text>(booked.body)
    seen = Seen.of(Position {
      id,
      revision: 1,
      standing: Standing { count: 100 },
      request: none,
      caps: [],
      least_amount: 0,
    })

    expect bo.send(Server.counts.submit(seen, 61, "")) fails e and e.kind is :not_found
    expect bo.send(Server.requests.withdraw(seen)) fails e and e.kind is :not_found
    try_password_links(bo)
  })
}

// The host and a visitor each use a real link, and then a spent one. The links are for a spare
// account, since a new password would sign the host out of the rest of the test.
fn try_password_links(host: TestClient) {
  for (outsider, name) in [(host, "cy"), (anonymous(), "di")] {
    (_, since) = (joined(name), checkpoint())
    outsider.send(Server.reset.send_link("{name}@example.com"))
    setting = Server.reset.set_password(mailed_code(name, since), "another-password")
    outsider.send(setting)
    expect outsider.send(setting) fails e and e.kind is :invalid
  }
}

// What staff may use follows `except`, so that a route that's added later is expected to refuse
// them.
const only_for_admins = """
  /_calls/people/* except /_calls/people/list /_calls/people/invite /_calls/people/withdraw
  /_calls/people/set_disabled
  """

// This is called for each of two users, on one server. If the test can't make an export work, it
// prints a line to add here, and a release waits for that.
fn set_up_users(name: Str) -> Customer {
  (user, signed_out, admin) = (joined(name), joined("old-{name}"), signed_in("admin"))
  expect signed_out.post("/_calls/sign_out", "").status() == 204

  // Staff are mailed every host's requests, so their names mustn't pass for either host's.
  initial = name.first_bytes(1)
  ((clerk, _), (leaver, leaver_id)) =
    (invited("clerk-{initial}", :staff), invited("left-{initial}", :staff))
  _ = book_and_ask(admin, user, name)
  Customer {
    people: [user],
    staff: [copy admin, copy clerk],  // They may see every user's data.
    staff_only: [
      "/_calls/people/*", "/_calls/bookings/*", "/_calls/revisions/*", "/_calls/requests/accept",
      "/_calls/requests/decline", "/_calls/kitchen/*",
    ],
    refused: [(signed_out, "/_calls/account/my_name"), (clerk, only_for_admins)],
    leavers: [(leaver, admin.new_call(Server.people.set_disabled(leaver_id, true)))],
  }
}

// Leaves the host with an event that has passed a checkpoint, and has a request waiting.
// Returns its id.
fn book_and_ask(caterer: TestClient, host: TestClient, name: Str) -> Text {
  var booking = wedding_for(name)
  booking.terms.details.title = "{name}'s wedding"
  booking.terms.details = with_menu(booking.terms.details)
  booking.terms.details.other_meals[0].name = "{name}'s fish"
  booking.terms.checkpoints[0] = planned(time.date(Clock.now()).day, 20)
  id = caterer.send(Server.bookings.book(booking))
  wait(24h)
  send_count(host, id, 130)
  withdraw(host, id)
  send_count(host, id, 140, note: "{name}'s cousins", choices: choosing(30, 0))
  id
}
