// The ways that a request for more guests or meals is settled.
import calls { Seen }
import server/backend { Staff, Tx, User }
import ../share/history { Note }
import ../share/summary { Position, Request }
import ./access { Found }
import ./ledger
import ./state { State }

export mutation accept(staff: Staff, edit db: State, edit tx: Tx, seen: Seen<Position>) {
  var found = access.event_to_change(db, User.of_staff(staff), seen.value.id, :caterer, tx)
  request = take_request(db, edit found, seen)
  found.event.grant(request.meals())
  ledger.record(edit db, edit tx, found, :accepted)
}

export mutation decline(
  staff: Staff,
  edit db: State,
  edit tx: Tx,
  seen: Seen<Position>,
  note: Note,
) {
  var found = access.event_to_change(db, User.of_staff(staff), seen.value.id, :caterer, tx)
  request = take_request(db, edit found, seen)
  ledger.record(
    edit db,
    edit tx,
    found,
    :declined(request.guests),
    note: note,
    requested: request.choices,
  )
}

export mutation withdraw(user: User, edit db: State, edit tx: Tx, seen: Seen<Position>) {
  var found = access.event_to_change(db, user, seen.value.id, :host, tx)
  request = take_request(db, edit found, seen)
  ledger.record(edit db, edit tx, found, :withdrew(request.guests), requested: request.choices)
}

// Takes the request off the event, as long as it's the one that the person was looking at.
fn take_request(db: State, edit found: Found, seen: Seen<Position>) -> Request {
  claim if succeeds {
    (old found).event.request == result and found.event.request is none
  }

  request = found.event.request
    else fail calls.invalid("That request has already been answered or withdrawn.")
  seen.check_unchanged(ledger.position(db, found), message: ledger.out_of_date)
  found.event.request = none
  request
}
