// Wakes the server as an event's dates come round. No limit depends on these, so one that's late
// does no harm.
import server/backend { Tx }
import server/jobs
import ./access { Found }
import ./notices
import ./state { Alarm, database, State }

// A checkpoint is at midnight, so this is about nine in the morning, two days before its day.
const reminder_lead = 63h

pub fn set(edit db: State, found: Found, now: Moment) {
  alarms = alarms_for(db, found, now)
  _ = db.alarms.remove_range(:under(found.id))
  for i, alarm in alarms { db.alarms.put((found.id, i), alarm) }
}

fn alarms_for(db: State, found: Found, now: Moment) -> List<Alarm> {
  Found { id, host_id, event } = found
  if event.is_canceled { return [] }

  // This is just after the start, so that at midnight it isn't taken for a checkpoint's.
  var alarms: List<Alarm> = [Alarm { at: event.starts + 1ms, host_id }]
  for checkpoint in event.upcoming {
    alarms.push(Alarm { at: checkpoint.at, host_id })
    if not has_reminded(db, id, checkpoint.at, now) {
      at = max(now, checkpoint.at - reminder_lead)
      alarms.push(Alarm { at, host_id, reminds_of: checkpoint })
    }
  }

  alarms
}

// An alarm is removed as it rings, so a checkpoint that's had its reminder has just its own left.
fn has_reminded(db: State, id: Str, at: Moment, now: Moment) -> Bool {
  is_to_come(db, id, at, now)
    and db.alarms.all().under(id).values().all(it => it.reminds_of?.at != at)
}

// Whether the event still has a checkpoint at that moment. A job can't look inside an event, so
// this goes by its alarms.
pub fn is_to_come(db: State, id: Str, at: Moment, now: Moment) -> Bool {
  now < at and db.alarms.all().under(id).values().any(it => it.at == at and it.reminds_of is none)
}

// Goes on until the server stops.
pub fn ring_when_due() {
  jobs.when_due(database, db => db.alarms.times(it => it.due), ring)
}

// Removing an alarm is a save, and any save refreshes the screens that are open. That's how they
// come to show that a checkpoint has passed.
fn ring(edit db: State, edit tx: Tx, key: (Text, Int)) {
  alarm = db.alarms.get(key) else panic("an alarm that's due is there")
  db.alarms.remove(key)
  if alarm.reminds_of is some(checkpoint) {
    notices.remind(edit tx, key.0, alarm.host_id, checkpoint)
  }
}
