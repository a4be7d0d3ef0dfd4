// Saves an event along with the line of history that explains the change, and tells the other side.
import server/backend { Tx }
import server/private_rows { Private }
import ../share/bill
import ../share/history { Change, Note }
import ../share/meals { Choices }
import ../share/summary { Position }
import ./access { Found }
import ./notices
import ./state { Entry, State }

pub fn record(
  edit db: State,
  edit tx: Tx,
  found: Found,
  change: Change,
  note: Note = "",
  requested: Choices = [],
) {
  Found { id, host_id, event, .. } = found
  entry = Entry {
    at: tx.now,
    user_id: tx.user_id,
    change,
    note,
    standing: event.standing,
    requested,
  }

  db.history.insert((id, db.history.count_under(id)), Private(host_id, entry))
  stored = Private(host_id, event)

  // So what's been proved of the event is known of the row that `State.rules` looks at.
  prove identical(state.contents(stored), found.event)
  db.events.put(id, stored)
  notices.announce(edit tx, found, change, note, requested)
}

// What a person is told if the position that they saw is no longer the current one.
pub const out_of_date =
  "This event has changed since you looked. Check the new figures, and try again."

pub fn position(db: State, found: Found) -> Position {
  Found { id, event, .. } = found
  order = event.order()
  Position {
    id,
    revision: db.history.count_under(id),
    standing: event.standing,
    request: event.request,
    caps: order.caps(),
    least_amount: bill.least_amount(order),
  }
}
