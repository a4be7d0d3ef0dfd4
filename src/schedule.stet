// Checks the dates that the caterer has entered, and turns them into moments.
import calls
import time
import tzdata
import zone { LocalTime, Zone }
import ../share/details { Details }
import ../share/range { Checkpoint }
import ../share/terms { Planned, Terms, max_checkpoints }

pub data Schedule { starts: Moment, upcoming: List<Checkpoint> }

const too_late = "Each checkpoint has to be before the day of the event."

// `passed_days` are those of the checkpoints that the event has already passed.
pub fn plan(terms: Terms, passed_days: [time.Date], now: Moment) -> Schedule {
  claim if succeeds {
    result.starts > now and result.upcoming.all(it => now < it.at <= result.starts)
  }

  // The checkpoints are the ones that were entered, in order, and before the event's day.
  claim if succeeds {
    result.upcoming.size == terms.checkpoints.size and passed_days.size + result.upcoming.size <= 6
  }

  claim if succeeds {
    every planned in terms.checkpoints {
      planned.day < terms.details.day
        and any it in result.upcoming { it.day == planned.day and it.limit == planned.limit }
    }
  }

  claim if succeeds {
    every i in 1..result.upcoming.size { result.upcoming[i - 1].day <= result.upcoming[i].day }
  }

  local = tzdata.load(terms.details.zone)
    else fail calls.invalid("Choose a time zone from the list, such as America/Chicago.")
  starts = start_of(terms.details, local)
  if starts <= now {
    fail calls.invalid("That date and time have already passed.")
  }

  days = passed_days + terms.checkpoints.map(planned => planned.day)
  check_days(days, terms.details.day)
  upcoming = terms.checkpoints.sorted_by(it => it.day).map(it => checkpoint_for(it, local))
  if not upcoming.all(it => it.at > now) {
    fail calls.invalid("A checkpoint can't be set on a day that has already passed.")
  }

  // The days were compared above, but only the zone's data says that their moments are in order.
  if upcoming.any(it => it.at > starts) { fail calls.invalid(too_late) }

  Schedule { starts, upcoming }
}

fn check_days(days: [time.Date], event_day: time.Date) {
  if days.size > max_checkpoints {
    fail calls.invalid("An event can have up to {max_checkpoints} checkpoints.")
  }

  if days.any(day => day >= event_day) { fail calls.invalid(too_late) }

  if Set.of(days).size < days.size { fail calls.invalid("Give each checkpoint a day of its own.") }
}

fn start_of(details: Details, local: Zone) -> Moment {
  if details.start_time.second != 0 or details.start_time.ms != 0 {
    fail calls.invalid("Enter the start in hours and minutes.")
  }

  match local.to_moment(LocalTime { date: details.day, time: details.start_time }) {
    :unique(moment) | :ambiguous(moment, _) | :skipped(_, moment) => moment
  }
}

fn checkpoint_for(planned: Planned, local: Zone) -> Checkpoint {
  next_day = planned.day.plus_days(1) else panic("the event is on a later day")
  Checkpoint { day: planned.day, at: local.start_of_day(next_day), limit: planned.limit }
}
