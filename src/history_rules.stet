// What a new line of history has to say. `State.rules` asks these of each one. They work from the
// event as it was and as it's saved, and don't call the code that writes the line.
import ../share/meals { Choices, Meals, chosen }
import ../share/summary { Request }
import ../share/terms { Terms }
import ./event { Event }
import ./state { Entry }

// `was` has the checkpoints that were due already passed, and is none for a new booking.
pub data NewLine { entry: Entry, was: Event?, saved: Event }

// Whether it's a line for the host to write, and not the caterer.
pub fn is_hosts(entry: Entry) -> Bool {
  match entry.change {
    :counted(_) | :asked(_) | :withdrew(_) => true
    :booked | :accepted | :declined(_) | :revised(_, _) | :canceled => false
  }
}

// Whether the line's change is what happened to the event, and is all that happened to it.
pub fn NewLine.is_true(self) -> Bool {
  NewLine { entry, saved, .. } = self
  if entry.standing != saved.standing { return false }
  if entry.requested != @requested() { return false }
  was = @was else return entry.change is :booked
  if was.is_canceled or entry.at >= was.starts { return false }

  asked_for = was.request?.guests
  settled = Event { ..was, request: none }
  recounted = Event { ..settled, standing: saved.standing }
  match entry.change {
    :booked => false
    :counted(count) => count == was.standing.count and saved == recounted
    :asked(guests) => chosen(entry.requested) <= guests
      and not was.order().allows(Meals { count: guests, choices: entry.requested })
      and saved == Event {
        ..was,
        request: Request { guests, note: entry.note, at: entry.at, choices: entry.requested },
      }
    :withdrew(guests) | :declined(guests) => asked_for == guests and saved == settled
    :accepted => was.request?.meals() == saved.standing.meals()
      and saved == Event { ..recounted, granted: saved.granted }
      and saved.granted.size == was.granted.size + 1
    :revised(old_terms, new_terms) => are_terms_of(old_terms, was)
      and are_terms_of(new_terms, saved)
      and saved == Event {
        ..was,
        details: saved.details,
        starts: saved.starts,
        upcoming: saved.upcoming,
        prices: saved.prices,
      }
    :canceled => saved == Event { ..settled, upcoming: [], is_canceled: true }
  }
}

fn NewLine.requested(self) -> Choices {
  match @entry.change {
    :asked(_) => @saved.request?.choices else []
    :withdrew(_) | :declined(_) => @was?.request?.choices else []
    else => []
  }
}

fn are_terms_of(terms: Terms, event: Event) -> Bool {
  (listed, upcoming) = (terms.checkpoints, event.upcoming)
  terms.details == event.details and listed.size == upcoming.size and every i in 0..listed.size {
    listed[i].day == upcoming[i].day and listed[i].limit == upcoming[i].limit
  }
}
