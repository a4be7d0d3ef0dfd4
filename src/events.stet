// What hosts and the caterer read about events.
import server/backend { Now, User }
import ../share/details { Details }
import ../share/history { HistoryLine }
import ../share/range { Checkpoint, Stage, Standing }
import ./access { Found, Side }
import ./account
import ./state { State }

// An event as it stands now. `side` is the reader's.
pub data Summary {
  key id: Text,
  host: Text,
  side: Side,
  details: Details,
  starts: Moment,
  standing: Standing,
  passed: List<Stage>,
  upcoming: List<Checkpoint>,
}

// Gives the soonest events first.
export query list(user: User, now: Now, db: State) -> List<Summary> {
  access.events(db, user, now).map(found => summarize(db, user, found)).sorted_by(it => it.starts)
}

export query one(user: User, now: Now, db: State, id: Text) -> Summary {
  summarize(db, user, access.event(db, user, id, now))
}

// Gives the oldest entry first, which is always the booking.
export query history(user: User, db: State, id: Text) -> List<HistoryLine> {
  access.history(db, user, id).map(entry => HistoryLine {
    at: entry.at,
    by: account.name_of(db, entry.user_id),
    change: entry.change,
    standing: entry.standing,
  })
}

fn summarize(db: State, user: User, found: Found) -> Summary {
  event = found.event
  Summary {
    id: found.id,
    host: account.name_of(db, found.host_id),
    side: access.side(user, found),
    details: event.details,
    starts: event.starts,
    standing: event.standing,
    passed: event.passed,
    upcoming: event.upcoming,
  }
}
