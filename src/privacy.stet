// Proves that a host can't tell from an event's queries whether someone else has one, or what's in
// it. Nothing calls this code.
import server/backend { Now, User }
import server/private_rows { Private }
import ./access
import ./event { Event }
import ./events
import ./state { State }

type Outcome<T, E> = replied(T) | refused(E)

fn outcome<T, E>(call: fn() -> T fails E) -> Outcome<T, E> {
  :replied(call() catch refusal { return :refused(refusal) })
}

// Books, edits or removes an event. Returns false, and doesn't, if the user is meant to notice.
fn change_unseen(edit db: State, user: User, id: Str, row: Private<Event>?) -> Bool {
  if user.role >= 1 or db.events.get(id)?.owner == user.id or row?.owner == user.id { return false }
  if row is some(stored) { db.events.put(id, stored) } else { db.events.remove(id) }
  true
}

pub fn summary_tells_nothing(
  edit db: State,
  user: User,
  now: Now,
  asked_id: Text,
  id: Text,
  row: Private<Event>?,
) -> ProofOnly<Bool> fails nothing {
  claim result

  before = outcome(() => events.one(user, now, db, asked_id))
  if not change_unseen(edit db, user, id, row) { return proof_only(true) }
  after = outcome(() => events.one(user, now, db, asked_id))
  proof_only(identical(before, after))
}

pub fn history_tells_nothing(
  edit db: State,
  user: User,
  asked_id: Text,
  id: Text,
  row: Private<Event>?,
) -> ProofOnly<Bool> fails nothing {
  claim result

  before = outcome(() => events.history(user, db, asked_id))
  if not change_unseen(edit db, user, id, row) { return proof_only(true) }
  after = outcome(() => events.history(user, db, asked_id))
  proof_only(identical(before, after))
}
