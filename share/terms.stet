// What the caterer enters when they book or edit an event.
import time
import ./details { Details }
import ./range { Limit }

pub const max_checkpoints = 6

// `id` only tells a form's rows apart.
pub data Planned { key id: Int, day: time.Date, limit: Limit }

// `checkpoints` has just those that are still to come.
pub data Terms { details: Details, checkpoints: List<Planned> }
