// The mail that tells one side what the other has done. Each is queued in the change that causes
// it, so a crash can't lose it. A person gets an event's mail in the order that it was queued.
import error
import json { Json }
import logging
import smtp
import server/backend { Tx }
import server/jobs
import server/mail
import server/password_reset
import server/rules
import ../share/history { Change, Note }
import ../share/meals { Choices }
import ../share/range { Checkpoint }
import ./access { Found }
import ./alarms
import ./mail_settings
import ./notice_words { Words }
import ./roles
import ./state { database, State }

// A notice can outlive its event, so it has the host's id. Those of the first release don't.
pub data Notice {
  user_id: Text,
  event_id: Text,
  host_id: Text? = none,
  subject: Text,
  text: Text,
  checkpoint_at: Moment? = none,  // for a reminder
  place: Text = "",  // This sorts after those of the notices that were queued before it.
}

Notice is Json { is_saved = true }

data Notices {}

Notices is jobs.Queue {
  name = "notices"
  Value = Notice
}

pub fn queue(edit tx: Tx, notice: Notice) {
  placed = Notice { ..notice, place: tx.new_id() }
  Notices {}.add(edit tx, line_for(tx, notice), placed)
}

// A person has a line of mail for each event, which is its jobs' owner. Earlier releases kept one
// line for all their events, and that's used until it's empty.
fn line_for(tx: Tx, notice: Notice) -> Text {
  if Notices {}.count_for(tx, notice.user_id) > 0 { return notice.user_id }
  "{notice.user_id} {notice.event_id}"
}

pub fn announce(edit tx: Tx, found: Found, change: Change, note: Note, requested: Choices) {
  Words { subject, text } = notice_words.news(found.event, change, note, requested) else return
  for user_id in recipients(tx, found.host_id, change) {
    queue(edit tx, Notice { user_id, event_id: found.id, host_id: found.host_id, subject, text })
  }
}

pub fn remind(edit tx: Tx, event_id: Str, host_id: Str, checkpoint: Checkpoint) {
  Words { subject, text } = notice_words.reminder(checkpoint)
  checkpoint_at = checkpoint.at
  queue(edit tx, Notice { user_id: host_id, event_id, host_id, subject, text, checkpoint_at })
}

// A host who has only been invited isn't told of changes, since they can't sign in yet.
fn recipients(tx: Tx, host_id: Str, change: Change) -> List<Text> {
  if change is :asked(_) {
    staff = tx.members.list().items.filter(it => roles.is_caterer(it.role) and it.id != host_id)
    return staff.filter(it => not it.invited).map(it => it.id)
  }

  if tx.members.get(host_id)?.invited == false { [host_id] } else { [] }
}

// Sends the notices until the server stops.
pub fn send_queued() {
  options = jobs.Options { max_concurrent_per_owner: 1 }
  Notices {}.run(database, :one_peer, send, invite_after_reminder, options: options)
}

type Outcome = sent | dropped

// If the relay is down, this runs up to three days after the notice was queued. The queue retries
// its jobs in any order, so each sends those that are ahead of it first.
fn send(job: jobs.Job<Notice>) -> Outcome {
  address = address_for(job.value) else return :dropped
  for earlier in ahead_of(job) { send_early(earlier, job.is_last_try) }
  jobs.require_sent(try_send(job, address))
  :sent
}

// Gives the oldest first. A queue only shows the job that's due next, so this takes them off one by
// one, in a change that isn't saved.
fn ahead_of(job: jobs.Job<Notice>) -> List<jobs.Job<Notice>> {
  waiting = database.change(rules.no_caller(), (edit _db, edit tx) => {
    line = line_for(tx, job.value)
    var taken = List<jobs.Job<Notice>>()
    while Notices {}.first_for(tx, line) is some(next) {
      Notices {}.cancel(edit tx, next)
      taken.push(next)
    }

    tx.rollback()
    taken
  })

  waiting.filter(it => turn(it) < turn(job)).sorted_by(turn)
}

// An earlier release's notices have no place, and go by their times.
fn turn(job: jobs.Job<Notice>) -> (Text, Moment) { (job.value.place, job.added_at) }

// Takes a job off the queue, or fails if it has to go on waiting. On the last try of a mail that's
// behind it, its own three days are up too.
fn send_early(job: jobs.Job<Notice>, is_last_try: Bool) {
  var outcome = Outcome.dropped
  if address_for(job.value) is some(address) {
    verdict = try_send(job, address)
    if verdict is :done(_) {
      outcome = :sent
    } else if verdict is :give_up(_, _) or is_last_try {
      logging.warn("gave up on a mail about event {job.value.event_id}")
    } else {
      jobs.require_sent(verdict)
    }
  }

  database.change(rules.no_caller(), (edit db, edit tx) => {
    tx.allow_when_full()
    Notices {}.cancel(edit tx, job)
    invite_after_reminder(edit db, edit tx, job.value, outcome)
  })
}

// Returns none if the notice is to be dropped.
fn address_for(notice: Notice) -> Text? {
  member = try database.members().get(notice.user_id)
  db = database.state()
  host_id = notice.host_id else db.events.get(notice.event_id)?.owner
  if not access.may_be_mailed(member, host_id) { return none }
  if notice.checkpoint_at is some(at)
      and not alarms.is_to_come(db, notice.event_id, at, Clock.now()) {
    return none
  }

  member.name
}

fn try_send(job: jobs.Job<Notice>, to: Str) -> error.Verdict<Text> {
  notice = job.value
  mailer = mail_settings.mailer()
  address =
    smtp.Address.parse_international(to) else return :give_up(error.other("bad address"), none)
  link: Href = "{mail_settings.site_url()}/events/{notice.event_id}"
  message = smtp.Mail {
    sender: smtp.Mailbox { name: "Head Count", address: mailer.sender },
    to: [smtp.Mailbox { name: "", address }],
    subject: notice.subject,
    text: notice_words.body(notice.subject, notice.text, link),
  }

  with mail.Transport = mailer.relay { mail.try_send(job.idempotency_key, message) }
}

// A host who hasn't joined needs a way in, and their invitation may have expired. A new one ends
// the old, so it waits until the reminder has shown that mail is getting through.
fn invite_after_reminder(edit _db: State, edit tx: Tx, notice: Notice, outcome: Outcome) {
  was_reminded = outcome is :sent and notice.checkpoint_at is not none
  if was_reminded and tx.members.get(notice.user_id)?.invited == true {
    password_reset.queue_code(edit tx, notice.user_id, database)
  }
}
