// What the caterer enters when they book or edit an event.
import time
import ./details { Details }
import ./range { Limit }

pub const max_checkpoints = 6

// `id` only tells a form's rows apart.
pub data Planned { key id: Int, day: time.Date, limit: Limit }

// The name of the template that last filled in a form's checkpoints, and the dates that it went by.
pub data Filling { template: Text, event_day: time.Date?, today: time.Date }

// `checkpoints` has just those that are still to come. `filling` is here so that a form's draft
// keeps it. The server ignores it, and its own terms have none.
pub data Terms { details: Details, checkpoints: List<Planned>, filling: Filling? = none }
