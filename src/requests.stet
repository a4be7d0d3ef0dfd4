// The ways that a request for more guests or meals is settled.
import calls { Seen }
import server/backend { Staff, Tx, User }
import ../share/history { Note }
import ../share/summary { Position, Request }
import ./access { Found }
import ./event { Event }
import ./event_rules { EventEdit }
import ./ledger
import ./state { State }
import ./event

export mutation accept(staff: Staff, edit db: State, edit tx: Tx, seen: Seen<Position>) {
  var found = access.event_to_change(db, User.of_staff(staff), seen.value.id, :caterer, tx)
  grant_request(db, edit found, seen, tx)
  ledger.record(edit db, edit tx, found, :accepted)
}

export mutation decline(
  staff: Staff,
  edit db: State,
  edit tx: Tx,
  seen: Seen<Position>,
  note: Note,
) {
  var found = access.event_to_change(db, User.of_staff(staff), seen.value.id, :caterer, tx)
  request = take_request(db, edit found, seen, tx)
  ledger.record(
    edit db,
    edit tx,
    found,
    :declined(request.guests),
    note: note,
    requested: request.choices,
  )
}

export mutation withdraw(user: User, edit db: State, edit tx: Tx, seen: Seen<Position>) {
  var found = access.event_to_change(db, user, seen.value.id, :host, tx)
  request = take_request(db, edit found, seen, tx)
  ledger.record(edit db, edit tx, found, :withdrew(request.guests), requested: request.choices)
}

fn grant_request(db: State, edit found: Found, seen: Seen<Position>, tx: Tx) {
  // This saves exactly the count and the meals that were asked for, and keeps the request as a
  // grant.
  spec was = (old found).event
  claim if succeeds {
    was.request?.meals() == found.event.standing.meals()
      and found.event.granted.size == was.granted.size + 1
      and found.event == Event {
        ..was,
        request: none,
        standing: found.event.standing,
        granted: found.event.granted,
      }
  }

  // The proofs of `State.rules` rest on these.
  claim if succeeds and event_rules.is_current(was, tx.now) {
    EventEdit { was, saved: found.event, by_host: false, now: tx.now }.is_fair()
  }

  claim if succeeds and event_rules.serves_its_choices(was) {
    event_rules.serves_its_choices(found.event)
  }

  request = take_request(db, edit found, seen, tx)
  found.event.grant(request.meals())
}

// Takes the request off the event, as long as it's the one that the person was looking at.
fn take_request(db: State, edit found: Found, seen: Seen<Position>, tx: Tx) -> Request {
  claim if succeeds {
    (old found).event.request == result and found.event.request is none
  }

  // The proofs of `State.rules` rest on this.
  claim if succeeds and event_rules.is_current((old found).event, tx.now) {
    EventEdit {
      was: (old found).event,
      saved: found.event,
      by_host: found.host_id == tx.user_id,
      now: tx.now,
    }.is_fair()
  }

  request = found.event.request
    else fail calls.invalid("That request has already been answered or withdrawn.")
  seen.check_unchanged(ledger.position(db, found), message: ledger.out_of_date)
  found.event.request = none
  request
}
