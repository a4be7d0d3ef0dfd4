// The mail that tells one side what the other has done. Each is queued in the change that causes
// it, so a crash can't lose it.
import error
import json { Json }
import locale
import messages { Intl }
import smtp
import server/backend { Tx }
import server/jobs
import server/mail
import server/password_reset
import ../share/bill
import ../share/history { Change, Note }
import ../share/meal_words
import ../share/meals { Choices }
import ../share/order { Order }
import ./access { Found }
import ./alarms
import ./mail_settings
import ./roles
import ./state { database, State }

// A notice can outlive its event, so it has the host's id. Those of the first release don't.
pub data Notice {
  user_id: Text,
  event_id: Text,
  host_id: Text? = none,
  subject: Text,
  text: Text,
  checkpoint_at: Moment? = none,  // for a reminder
}

Notice is Json { is_saved = true }

data Notices {}

Notices is jobs.Queue {
  name = "notices"
  Value = Notice
}

pub fn queue(edit tx: Tx, notice: Notice) { Notices {}.add(edit tx, notice.user_id, notice) }

pub fn announce(edit tx: Tx, found: Found, change: Change, note: Note, requested: Choices) {
  standing = found.event.standing
  news = headline(change, standing.count) else return

  // A subject has to be one line, whatever the title has in it.
  title = found.event.details.title.words().list().join(" ")
  quote = if note.is_blank() { "" } else { "“{note}”\n\n" }
  figures = "The count is {standing.count}, and the billable number is {standing.billed()}."
  commitment = if change is :accepted {
    " At least {standing.floor} will be billed, even if the count drops."
  } else {
    ""
  }

  meals = about_meals(found.event.order(), change, requested)
  for user_id in recipients(tx, found.host_id, change) {
    queue(edit tx, Notice {
      user_id,
      event_id: found.id,
      host_id: found.host_id,
      subject: "{title}: {news}",
      text: "{quote}{figures}{commitment}{meals}",
    })
  }
}

// A paragraph for the mail about a request or its answer, if there's more to it than the count.
fn about_meals(order: Order, change: Change, requested: Choices) -> Text {
  if order.is_just_a_count() { return "" }
  wanted = change.meals(order.standing, requested) else return ""
  listed = meal_words.listed(order.details, wanted)
  match change {
    :asked(_) =>
      (["\n\nThe request is for: {listed}."] + meal_words.over_caps(order, wanted)).join(" ")
    :declined(_) => "\n\nThe request was for: {listed}. The meals stay as they were."
    :accepted => {
      (least, currency) = (bill.least_amount(order), order.details.currency)
      amount = with Intl = messages.English {} { locale.money(least, currency.code) }
      "\n\nThe meals are now: {listed}. The amount billed will be at least {amount}."
    }
    else => ""
  }
}

// Returns none for a change that isn't worth a mail.
fn headline(change: Change, count: Int) -> Text? {
  match change {
    :booked => "your event is booked"
    :asked(guests) if guests == count => "a request to change meals"
    :asked(guests) => "a request for {guests} guests"
    :accepted => "your request was accepted"
    :declined(_) => "your request was declined"
    :revised(_, _) => "your caterer has changed the booking"
    :canceled => "your event has been canceled"
    :counted(_) | :withdrew(_) => none
  }
}

// A host who has only been invited isn't told of changes, since they can't sign in yet.
fn recipients(tx: Tx, host_id: Str, change: Change) -> List<Text> {
  if change is :asked(_) {
    staff = tx.members.list().items.filter(it => roles.is_caterer(it.role) and it.id != host_id)
    return staff.filter(it => not it.invited).map(it => it.id)
  }

  if tx.members.get(host_id)?.invited == false { [host_id] } else { [] }
}

// Sends the notices until the server stops.
pub fn send_queued() {
  Notices {}.run(database, :one_peer, send, invite_after_reminder)
}

type Outcome = sent | dropped

// If the relay is down, this runs up to three days after the notice was queued.
fn send(job: jobs.Job<Notice>) -> Outcome {
  notice = job.value
  member = database.members().get(notice.user_id) else return :dropped
  db = database.state()
  host_id = notice.host_id else db.events.get(notice.event_id)?.owner
  if not access.may_be_mailed(member, host_id) { return :dropped }
  if notice.checkpoint_at is some(at)
      and not alarms.is_to_come(db, notice.event_id, at, Clock.now()) {
    return :dropped
  }

  mailer = mail_settings.mailer()
  address =
    smtp.Address.parse_international(member.name) else fail jobs.give_up(error.other("bad address"))
  link: Href = "{mail_settings.site_url()}/events/{notice.event_id}"
  message = smtp.Mail {
    sender: smtp.Mailbox { name: "Head Count", address: mailer.sender },
    to: [smtp.Mailbox { name: "", address }],
    subject: notice.subject,
    text: "{notice.subject}.\n\n{notice.text}\n\n{link}\n",
  }

  with mail.Transport = mailer.relay {
    jobs.require_sent(mail.try_send(job.idempotency_key, message))
  }

  :sent
}

// A host who hasn't joined needs a way in, and their invitation may have expired. A new one ends
// the old, so it waits until the reminder has shown that mail is getting through.
fn invite_after_reminder(edit _db: State, edit tx: Tx, notice: Notice, outcome: Outcome) {
  was_reminded = outcome is :sent and notice.checkpoint_at is not none
  if was_reminded and tx.members.get(notice.user_id)?.invited == true {
    password_reset.queue_code(edit tx, notice.user_id, database)
  }
}
