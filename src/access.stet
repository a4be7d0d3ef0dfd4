// Who may see and do what. Events are private rows, so queries and mutations can only get them from
// these functions, and don't test the user themselves.
import server/backend { User }
import server/private_rows { Private }
import ./event { Event }
import ./roles
import ./state { State }

// An event that the user may see.
pub data Found { id: Text, host_id: Text, saved: Event }

// Looks inside a row for the host who owns it or for the caterer, and for nobody else.
pub fn open<T>(user: User, stored: Private<T>) -> read T? {
  from stored

  claim (result is not none) == (stored.owner == user.id or user.role >= 1)

  reads_for = if roles.is_caterer(user.role) { stored.owner } else { user.id }
  stored.read(private_rows.read_as(reads_for))
}

fn find(db: State, user: User, id: Str) -> Found? {
  stored = try db.events.get(id)
  Found { id, host_id: stored.owner, saved: try open(user, stored) }
}

// A host's own events, or all of them for the caterer.
pub fn events(db: State, user: User) -> List<Found> {
  ids = if roles.is_caterer(user.role) {
    db.events.all().keys()
  } else {
    db.events.all_with_key(it => it.host, user.id).keys()
  }

  ids.filter_map(id => find(db, user, id))
}
