// Delivers the notices. A person gets an event's mail in the order that it was queued.
import error
import logging
import smtp
import server/backend { Tx }
import server/jobs { Job }
import server/mail
import server/rules
import ./mail_settings
import ./notice_words
import ./notices { Notice }
import ./old_notices
import ./state { database, State }

pub data Notices {}

pub Notices is jobs.Queue {
  name = "notices"
  Value = Notice
}

pub fn queue(edit tx: Tx, notice: Notice) {
  // A new id sorts after every earlier one, even after a restart. A time wouldn't do, since several
  // notices can have the same one, and the clock can be set back.
  placed = Notice { ..notice, place: tx.new_id() }
  Notices {}.add(edit tx, line_for(tx, notice), placed)
}

// A person has a line of mail for each event, which is its jobs' owner.
fn line_for(tx: Tx, notice: Notice) -> Text {
  old_notices.line_for(tx, notice) else "{notice.user_id} {notice.event_id}"
}

fn place(job: Job<Notice>) -> Text { old_notices.place(job) else job.value.place }

// Sends the notices until the server stops.
pub fn send_queued() {
  options = jobs.Options { max_concurrent_per_owner: 1 }
  Notices {}.run(database, :one_peer, send_in_turn, finish, options: options)
}

type Outcome = sent | dropped

// If the relay is down, this runs up to three days after the notice was queued. The queue retries
// its jobs in any order, so each does the queue's work for those that are ahead of it.
fn send_in_turn(job: Job<Notice>) -> Outcome {
  if notices.address_for(job.value) is none { return :dropped }  // It then waits for nothing.
  for earlier in ahead_of(job) {
    outcome = deliver(earlier, holds_up: job)
    database.change(rules.no_caller(), (edit db, edit tx) => {
      tx.allow_when_full()
      Notices {}.cancel(edit tx, earlier)
      finish(edit db, edit tx, earlier.value, outcome)
    })
  }

  deliver(job)
}

// Gives the oldest first. A queue only shows the job that's due next, so this takes them off one by
// one, in a change that isn't saved.
fn ahead_of(job: Job<Notice>) -> List<Job<Notice>> {
  waiting = database.change(rules.no_caller(), (edit _db, edit tx) => {
    line = line_for(tx, job.value)
    var taken = List<Job<Notice>>()
    while Notices {}.first_for(tx, line) is some(next) {
      Notices {}.cancel(edit tx, next)
      taken.push(next)
    }

    tx.rollback()
    taken
  })

  waiting.filter(it => place(it) < place(job)).sorted_by(place)
}

// Fails if the relay doesn't take the mail, and the queue then retries or gives up the job that
// it's running. So a mail that only holds that one up has to be given up here: if it's refused, or
// on the later one's last try, when its own three days are up too.
fn deliver(job: Job<Notice>, holds_up: Job<Notice>? = none) -> Outcome {
  address = notices.address_for(job.value) else return :dropped
  verdict = try_send(job, address)
  if verdict is not :done(_)
      and holds_up is some(later)
      and (verdict is :give_up(_, _) or later.is_last_try) {
    logging.warn("gave up on a mail about event {job.value.event_id}")
    return :dropped
  }

  jobs.require_sent(verdict)
  :sent
}

fn try_send(job: Job<Notice>, to: Str) -> error.Verdict<Text> {
  notice = job.value
  mailer = mail_settings.mailer()
  address =
    smtp.Address.parse_international(to) else return :give_up(error.other("bad address"), none)
  link: Href = "{mail_settings.site_url()}/events/{notice.event_id}"
  message = smtp.Mail {
    sender: smtp.Mailbox { name: "Head Count", address: mailer.sender },
    to: [smtp.Mailbox { name: "", address }],
    subject: notice.subject,
    text: notice_words.body(notice.subject, notice.text, link),
  }

  with mail.Transport = mailer.relay { mail.try_send(job.idempotency_key, message) }
}

// This is in the change that takes the notice off the queue.
fn finish(edit _db: State, edit tx: Tx, notice: Notice, outcome: Outcome) {
  if outcome is :sent { notices.follow_up(edit tx, notice) }
}
