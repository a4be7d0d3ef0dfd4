// An event as it's saved, and what can happen to it. access.stet says who may do each thing.
import ../share/details { Details }
import ../share/range { Checkpoint, Stage, Standing }

// Nothing has to run at midnight for a checkpoint to count. It stays in `upcoming` until the next
// change, and whoever reads or changes the event first brings it up to date with `as_of`.
pub data Event {
  details: Details,
  starts: Moment,
  standing: Standing,
  passed: List<Stage> = [],
  upcoming: List<Checkpoint>,  // soonest first
}

// The count hasn't moved since this was saved, so it's what each due checkpoint measures from.
pub fn Event.as_of(self, now: Moment) -> Event {
  due = @upcoming.filter(checkpoint => checkpoint.at <= now)
  Event {
    ..self,
    standing: @standing.as_of(@upcoming, now),
    passed: @passed + @standing.stages(due),
    upcoming: @upcoming.filter(checkpoint => checkpoint.at > now),
  }
}
