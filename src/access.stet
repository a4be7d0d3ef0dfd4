// Who may see and do what. Events are private rows, so queries and mutations can only get them from
// these functions, and don't test the user themselves.
import calls
import server/backend { Tx, User }
import server/members { Member }
import server/private_rows { Private }
import ../share/summary { Side }
import ./event { Event }
import ./event_rules
import ./roles
import ./state { Entry, State }

// An event that the user may see, with the checkpoints that are due already passed.
pub data Found { id: Text, host_id: Text, event: Event }

// Someone else's event gets the same answer as one that doesn't exist.
const no_such_event = "We can't find that event."

// Looks inside a row for the host who owns it or for the caterer, and for nobody else.
pub fn open<T>(user: User, stored: Private<T>) -> read T? {
  from stored

  claim (result is not none) == (stored.owner == user.id or user.role >= 1)

  reads_for = if roles.is_caterer(user.role) { stored.owner } else { user.id }
  stored.read(private_rows.read_as(reads_for))
}

pub spec fn may_see(db: State, user: User, id: Str) -> Bool {
  db.events.row(id) is some(stored) and (stored.owner == user.id or user.role >= 1)
}

fn find(db: State, user: User, id: Str, now: Moment) -> Found? {
  stored = try db.events.get(id)
  Found { id, host_id: stored.owner, event: (try open(user, stored)).as_of(now) }
}

pub fn event(db: State, user: User, id: Str, now: Moment) -> Found {
  find(db, user, id, now) else fail calls.not_found(no_such_event)
}

// A host's own events, or all of them for the caterer.
pub fn events(db: State, user: User, now: Moment) -> List<Found> {
  claim every found in result { may_see(db, user, found.id) }

  ids = if roles.is_caterer(user.role) {
    db.events.all().keys()
  } else {
    db.events.all_with_key(it => it.host, user.id).keys()
  }

  ids.filter_map(id => find(db, user, id, now))
}

pub fn history(db: State, user: User, id: Str) -> List<Entry> {
  stored = db.events.get(id) else fail calls.not_found(no_such_event)
  if open(user, stored) is none { fail calls.not_found(no_such_event) }
  db.history.all().under(id).values().filter_map(entry => open(user, entry))
}

// Mail about an event is only for those who could open it.
pub fn may_be_mailed(member: Member, host_id: Text?) -> Bool {
  not member.disabled and (host_id == member.id or roles.is_caterer(member.role))
}

// A host who has joined the staff is still just the host of their own events.
pub fn Found.side_of(self, user_id: Str) -> Side {
  if @host_id == user_id { :host } else { :caterer }
}

pub fn Found.check_side(self, user_id: Str, needed: Side) {
  if @side_of(user_id) != needed { fail calls.forbidden(wrong_side(needed)) }
}

table wrong_side(needed: Side) -> Str {
  :host    => "Only the event's host can do that."
  :caterer => "You're this event's host, so someone else on the staff has to do that."
}

pub fn Found.check_open(self, now: Moment) {
  match @event.status(now) {
    :open => {}
    :begun => fail calls.invalid("This event has begun, so its numbers are final.")
    :canceled => fail calls.invalid("This event has been canceled.")
  }
}

// Returns the event if the user is on that side of it, and it can still be changed.
pub fn event_to_change(db: State, user: User, id: Str, needed: Side, tx: Tx) -> Found {
  // The proofs of `State.rules` rest on this.
  claim if succeeds { event_rules.is_current(result.event, tx.now) }

  found = event(db, user, id, tx.now)
  found.check_side(tx.user_id, needed)
  found.check_open(tx.now)
  found
}
