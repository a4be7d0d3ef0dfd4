// The caterer's changes to an event that's already booked.
import calls { Edit, Seen }
import server/backend { Now, Staff, Tx, User }
import ../share/summary { Position }
import ../share/terms { Terms }
import ./access
import ./agreement
import ./alarms
import ./ledger
import ./menus
import ./schedule
import ./state { State }

export query current_terms(staff: Staff, now: Now, db: State, id: Text) -> Terms {
  found = access.event(db, User.of_staff(staff), id, now)
  found.check_side(staff.id, :caterer)
  found.check_open(now)
  found.event.terms()
}

// A checkpoint leaves the terms as it passes, so a form that was open at that midnight is refused.
export mutation revise(
  staff: Staff,
  edit db: State,
  edit tx: Tx,
  id: Text,
  change: Edit<Terms>,
) -> Terms {
  var found = access.event_to_change(db, User.of_staff(staff), id, :caterer, tx)
  was = found.event.terms()
  wanted = change.over(was)
  passed_days = found.event.passed.map(stage => stage.checkpoint.day)
  planned = schedule.plan(wanted, passed_days, tx.now)
  menus.check(wanted.details)
  agreement.revise(edit found.event, wanted.details, planned, tx.now)
  menus.check_removals(found.event, was.details)

  saved = found.event.terms()
  if saved != was { ledger.record(edit db, edit tx, found, :revised(was, saved)) }
  alarms.set(edit db, found, tx.now)
  saved
}

// The checkpoints that were still to come are dropped, so the numbers stay as they are now.
export mutation cancel(staff: Staff, edit db: State, edit tx: Tx, seen: Seen<Position>) {
  var found = access.event_to_change(db, User.of_staff(staff), seen.value.id, :caterer, tx)
  seen.check_unchanged(ledger.position(db, found), message: ledger.out_of_date)
  found.event.is_canceled = true
  found.event.request = none
  found.event.upcoming = []
  ledger.record(edit db, edit tx, found, :canceled)
  alarms.set(edit db, found, tx.now)
}

// For an event that was booked by mistake. A canceled one never changes, so its id is enough.
export mutation delete(staff: Staff, edit db: State, edit tx: Tx, id: Text) {
  found = access.event(db, User.of_staff(staff), id, tx.now)
  found.check_side(tx.user_id, :caterer)
  if not found.event.is_canceled { fail calls.invalid("Cancel the event before you delete it.") }
  db.events.remove(id)
  _ = db.history.remove_range(:under(id))
}
