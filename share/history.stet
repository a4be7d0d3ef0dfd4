// What an event's history records.
import ./meals { Choices, Meals }
import ./range { Guests, Standing }
import ./terms { Terms }

pub type Note = Text where it.char_count() <= 300, "Keep the note to 300 characters."

pub type Change =
  | booked
  | counted(was: Guests)
  | asked(Guests)
  | withdrew(Guests)
  | accepted
  | declined(Guests)
  | revised(was: Terms, saved: Terms)
  | canceled

// The meals that a change was about, given the rest of its line.
pub fn Change.meals(self, left: Standing, requested: Choices) -> Meals? {
  match self {
    :booked | :counted(_) | :accepted => left.meals()
    :asked(count) | :withdrew(count) | :declined(count) => Meals { count, choices: requested }
    :revised(_, _) | :canceled => none
  }
}

// `by` is a person's name, and `standing` is how the change left the count and its range.
// `requested` has the choices of a request that the change made, withdrew or declined.
pub data HistoryLine {
  at: Moment,
  by: Text,
  change: Change,
  note: Note,
  standing: Standing,
  requested: Choices,
}
