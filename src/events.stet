// What hosts and the caterer read about events.
import server/backend { Now, User }
import ../share/history { HistoryLine }
import ../share/summary { Summary }
import ./access { Found }
import ./account
import ./ledger
import ./state { State }

// Gives the soonest events first.
export query list(user: User, now: Now, db: State) -> List<Summary> {
  claim succeeds and every listed in result { access.may_see(db, user, listed.id) }

  access.events(db, user, now)
    .map(found => summarize(db, user, found, now))
    .sorted_by(it => it.starts)
}

export query one(user: User, now: Now, db: State, id: Text) -> Summary {
  claim succeeds == access.may_see(db, user, id)

  summarize(db, user, access.event(db, user, id, now), now)
}

// Gives the oldest entry first, which is always the booking.
export query history(user: User, db: State, id: Text) -> List<HistoryLine> {
  claim succeeds == access.may_see(db, user, id)

  access.history(db, user, id).map(entry => HistoryLine {
    at: entry.at,
    by: account.name_of(db, entry.user_id),
    change: entry.change,
    note: entry.note,
    standing: entry.standing,
    requested: entry.requested,
  })
}

fn summarize(db: State, user: User, found: Found, now: Moment) -> Summary {
  event = found.event
  Summary {
    id: found.id,
    host: account.name_of(db, found.host_id),
    side: found.side_of(user.id),
    status: event.status(now),
    details: event.details,
    starts: event.starts,
    position: ledger.position(db, found),
    passed: event.passed,
    granted: event.granted,
    removed_meals: event.prices.removed_meals(),
    upcoming: event.upcoming,
  }
}
