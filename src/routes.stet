// The server's routes.
import server/backend
import server/http
import ./account
import ./account_mail
import ./alarms
import ./bookings
import ./counts
import ./events
import ./kitchen
import ./outbox
import ./people
import ./requests
import ./reset
import ./revisions
import ./state { database }

pub fn config() -> http.Config {
  http.Config {
    logged_params: ["id"],  // The log shows each mutation's id, so it mustn't be a secret.
  }
}

// A file's add_routes serves its queries and mutations.
pub fn add(edit router: backend.Router) {
  account.add_routes(edit router)
  bookings.add_routes(edit router)
  counts.add_routes(edit router)
  events.add_routes(edit router)
  kitchen.add_routes(edit router)
  people.add_routes(edit router)
  requests.add_routes(edit router)
  reset.add_routes(edit router)
  revisions.add_routes(edit router)
  backend.add_sign_out(edit router, database)
  router.background(() => account_mail.send_links(database))
  router.background(() => outbox.send_queued())
  router.background(() => alarms.ring_when_due())
}

// Says who sent each request.
pub fn identify(request: backend.Credentials) -> backend.Identity {
  backend.identify(request, database.members())
}
