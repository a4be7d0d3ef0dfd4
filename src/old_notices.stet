// What's filled in for a notice that an earlier release left waiting. Nothing here applies to any
// other, so this can go once no store or backup has one.
import server/backend { Tx }
import server/jobs { Job, Queue }
import ./notices { Notice }
import ./outbox { Notices }
import ./state { State }

// The first release didn't save the host's id, so it's only known while the event is there.
pub fn host_id(db: State, notice: Notice) -> Text? { db.events.get(notice.event_id)?.owner }

// A person used to have one line for all their events. New mail joins that until it's empty.
pub fn line_for(tx: Tx, notice: Notice) -> Text? {
  if Notices {}.count_for(tx, notice.user_id) > 0 { notice.user_id } else { none }
}

// A notice used to have no place. Those go by their times, and the space sorts before any id.
pub fn place(job: Job<Notice>) -> Text? {
  if job.value.place.is_empty() { " {job.added_at.ms().zero_pad(20)}" } else { none }
}
