// An event as it's saved.
import ../share/details { Details }

pub data Event { details: Details, starts: Moment }
