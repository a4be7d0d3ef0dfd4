// Ready-made sets of checkpoints, so that the caterer needn't type them for each event.
import time
import ../../share/range { Amount, Limit }

pub table Template | label: Str {
  flexible         | "Flexible"
  standard         | "Standard"
  strict           | "Strict"
}

// How many days before the event each checkpoint is, and the percentage that it allows either way.
table Template.steps(self) -> List<(Int, Amount)> {
  :flexible => [(14, 25), (3, 10)]
  :standard => [(30, 20), (14, 10), (7, 5), (3, 0)]
  :strict   => [(60, 15), (30, 10), (14, 5), (7, 0)]
}

// Leaves out the days that have passed, as some have for an event that's booked late. There are
// none until the event has a date.
pub fn Template.checkpoints(
  self,
  event_day: time.Date?,
  today: time.Date,
) -> List<(time.Date, Limit)> {
  @steps().filter_map(((days_before, percent)) => {
    day = try (try event_day).plus_days(-days_before)
    if day < today { none } else { some((day, Limit { fall: percent, rise: percent })) }
  })
}
