// What an event's history records.
import ./meals { Choices }
import ./range { Guests, Standing }
import ./terms { Terms }

pub type Note = Text where it.char_count() <= 300, "Keep the note to 300 characters."

pub type Change =
  | booked
  | counted(was: Guests)
  | asked(Guests)
  | withdrew(Guests)
  | accepted
  | declined(Guests)
  | revised(was: Terms, saved: Terms)
  | canceled

// `by` is a person's name, and `standing` is how the change left the count and its range.
// `requested` has the choices of a request that the change made, withdrew or declined.
pub data HistoryLine {
  at: Moment,
  by: Text,
  change: Change,
  note: Note,
  standing: Standing,
  requested: Choices,
}
