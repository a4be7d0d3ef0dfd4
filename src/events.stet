// What hosts and the caterer read about events.
import server/backend { User }
import ../share/details { Details }
import ./access
import ./access { Found }
import ./account
import ./state { State }

pub data Summary { key id: Text, host: Text, details: Details }

// Gives the soonest events first.
export query list(user: User, db: State) -> List<Summary> {
  access.events(db, user).sorted_by(found => found.saved.starts).map(found => summarize(db, found))
}

fn summarize(db: State, found: Found) -> Summary {
  Summary { id: found.id, host: account.name_of(db, found.host_id), details: found.saved.details }
}
