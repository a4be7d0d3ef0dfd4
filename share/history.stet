// What an event's history records.
import ./range { Standing }

pub type Change = booked

// `by` is a person's name, and `standing` is how the change left the count and its range.
pub data HistoryLine { at: Moment, by: Text, change: Change, standing: Standing }
