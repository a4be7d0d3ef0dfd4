// What each mail about an event says.
import ../share/bill
import ../share/history { Change, Note }
import ../share/meal_words
import ../share/meals { Choices }
import ../share/order { Order }
import ../share/range { Checkpoint }
import ../share/request_words { is_about_meals, over_caps }
import ./english { money }
import ./event { Event }

pub data Words { subject: Text, text: Text }

pub fn reminder(checkpoint: Checkpoint) -> Words {
  Words {
    subject: "Check your guest count by {checkpoint.day_name()}",
    text: "When that day ends, the count that you've saved sets how far it can still rise or fall.",
  }
}

// `event` is as the change left it. Returns none for a change that isn't worth a mail.
pub fn news(event: Event, change: Change, note: Note, requested: Choices) -> Words? {
  standing = event.standing
  happened = try headline(change, standing.count)

  // A subject has to be one line, whatever the title has in it.
  title = event.details.title.words().list().join(" ")
  quote = if note.is_blank() { "" } else { "“{note}”\n\n" }
  figures = "The count is {standing.count}, and the billable number is {standing.billed()}."
  commitment = if change is :accepted {
    " At least {standing.floor} will be billed, even if the count drops."
  } else {
    ""
  }

  meals = about_meals(event.order(), change, requested)
  Words { subject: "{title}: {happened}", text: "{quote}{figures}{commitment}{meals}" }
}

pub fn body(subject: Str, text: Str, link: Href) -> Text { "{subject}.\n\n{text}\n\n{link}\n" }

fn headline(change: Change, count: Int) -> Text? {
  match change {
    :booked => "your event is booked"
    :asked(guests) if is_about_meals(guests, count) => "a request to change meals"
    :asked(guests) => "a request for {guests} guests"
    :accepted => "your request was accepted"
    :declined(_) => "your request was declined"
    :revised(_, _) => "your caterer has changed the booking"
    :canceled => "your event has been canceled"
    :counted(_) | :withdrew(_) => none
  }
}

// A paragraph for the mail about a request or its answer, if there's more to it than the count.
fn about_meals(order: Order, change: Change, requested: Choices) -> Text {
  if order.is_just_a_count() { return "" }
  wanted = change.meals(order.standing, requested) else return ""
  listed = meal_words.listed(order.details, wanted)
  match change {
    :asked(_) => (["\n\nThe request is for: {listed}."] + over_caps(order, wanted)).join(" ")
    :declined(_) => "\n\nThe request was for: {listed}. The meals stay as they were."
    :accepted => {
      amount = money(bill.least_amount(order), order.details.currency)
      "\n\nThe meals are now: {listed}. The amount billed will be at least {amount}."
    }
    else => ""
  }
}
