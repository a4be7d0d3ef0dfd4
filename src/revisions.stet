// The caterer's changes to an event that's already booked.
import calls { Edit, Seen }
import server/backend { Now, Staff, Tx, User }
import ../share/summary { Position }
import ../share/terms { Terms }
import ./access
import ./agreement
import ./alarms
import ./event { Event }
import ./event_rules { EventEdit }
import ./ledger
import ./menus
import ./removals
import ./schedule
import ./state { State }

export query current_terms(staff: Staff, now: Now, db: State, id: Text) -> Terms {
  found = access.event(db, User.of_staff(staff), id, now)
  found.check_side(staff.id, :caterer)
  found.check_open(now)
  found.event.terms()
}

// A checkpoint leaves the terms as it passes, so a form that was open at that midnight is refused.
export mutation revise(
  staff: Staff,
  edit db: State,
  edit tx: Tx,
  id: Text,
  change: Edit<Terms>,
) -> Terms {
  var found = access.event_to_change(db, User.of_staff(staff), id, :caterer, tx)
  was = found.event.terms()
  found.event = revised(found.event, change.over(was), tx.now)

  saved = found.event.terms()
  if saved != was { ledger.record(edit db, edit tx, found, :revised(was, saved)) }
  alarms.set(edit db, found, tx.now)
  saved
}

pub fn revised(was: Event, wanted: Terms, now: Moment) -> Event {
  // The proofs of `State.rules` rest on these.
  claim if succeeds and event_rules.is_current(was, now) {
    EventEdit { was, saved: result, by_host: false, now }.is_fair()
  }

  claim if succeeds { event_rules.serves_its_choices(result) }

  planned = schedule.plan(wanted, was.passed.map(stage => stage.checkpoint.day), now)
  menus.check(wanted.details)
  var saved = copy was
  agreement.revise(edit saved, wanted.details, planned, now)
  removals.check(was, saved)

  // The rules that the checks above are there to keep.
  spec made = EventEdit { was, saved, by_host: false, now }
  prove made.gives_notice() and made.gives_notice_of_date()
  prove made.keeps_agreed_prices()
  prove made.keeps_agreed_meals()
  prove made.keeps_removed_meals()
  prove made.removal_keeps_least_amount()
  prove made.removal_adds_no_cost()
  saved
}

export mutation cancel(staff: Staff, edit db: State, edit tx: Tx, seen: Seen<Position>) {
  var found = access.event_to_change(db, User.of_staff(staff), seen.value.id, :caterer, tx)
  seen.check_unchanged(ledger.position(db, found), message: ledger.out_of_date)
  found.event.cancel(tx.now)
  ledger.record(edit db, edit tx, found, :canceled)
  alarms.set(edit db, found, tx.now)
}

// For an event that was booked by mistake. A canceled one never changes, so its id is enough.
export mutation delete(staff: Staff, edit db: State, edit tx: Tx, id: Text) {
  found = access.event(db, User.of_staff(staff), id, tx.now)
  found.check_side(tx.user_id, :caterer)
  if not found.event.is_canceled { fail calls.invalid("Cancel the event before you delete it.") }
  db.events.remove(id)
  _ = db.history.remove_range(:under(id))
}
