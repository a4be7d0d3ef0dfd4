// Who is mailed about an event. Each notice is queued in the change that causes it, so a crash
// can't lose it. notice_words.stet says what's in it, and outbox.stet delivers it.
import json { Json }
import server/backend { Tx }
import server/password_reset
import ../share/history { Change, Note }
import ../share/meals { Choices }
import ../share/range { Checkpoint }
import ./access { Found }
import ./alarms
import ./notice_words { Words }
import ./old_notices
import ./outbox { queue }
import ./roles
import ./state { database }

pub data Notice {
  user_id: Text,
  event_id: Text,
  host_id: Text? = none,  // since a notice can outlive its event
  subject: Text,
  text: Text,
  checkpoint_at: Moment? = none,  // for a reminder
  place: Text = "",               // in its line, which `outbox.queue` gives it
}

pub Notice is Json { is_saved = true }

pub fn announce(edit tx: Tx, found: Found, change: Change, note: Note, requested: Choices) {
  Words { subject, text } = notice_words.news(found.event, change, note, requested) else return
  for user_id in recipients(tx, found.host_id, change) {
    queue(edit tx, Notice { user_id, event_id: found.id, host_id: found.host_id, subject, text })
  }
}

pub fn remind(edit tx: Tx, event_id: Str, host_id: Str, checkpoint: Checkpoint) {
  Words { subject, text } = notice_words.reminder(checkpoint)
  checkpoint_at = checkpoint.at
  queue(edit tx, Notice { user_id: host_id, event_id, host_id, subject, text, checkpoint_at })
}

// A host who has only been invited isn't told of changes, since they can't sign in yet.
fn recipients(tx: Tx, host_id: Str, change: Change) -> List<Text> {
  if change is :asked(_) {
    staff = tx.members.list().items.filter(it => roles.is_caterer(it.role) and it.id != host_id)
    return staff.filter(it => not it.invited).map(it => it.id)
  }

  if tx.members.get(host_id)?.invited == false { [host_id] } else { [] }
}

// This is asked as the notice is sent. Returns none if its reader should no longer get it.
pub fn address_for(notice: Notice) -> Text? {
  member = try database.members().get(notice.user_id)
  db = database.state()
  host_id = notice.host_id else old_notices.host_id(db, notice)
  if not access.may_be_mailed(member, host_id) { return none }
  if notice.checkpoint_at is some(at)
      and not alarms.is_to_come(db, notice.event_id, at, Clock.now()) {
    return none
  }

  member.name
}

// A host who hasn't joined needs a way in, and their invitation may have expired. A new one ends
// the old, so it waits until the reminder has shown that mail is getting through.
pub fn follow_up(edit tx: Tx, sent: Notice) {
  is_reminder = sent.checkpoint_at is not none
  if is_reminder and tx.members.get(sent.user_id)?.invited == true {
    password_reset.queue_code(edit tx, sent.user_id, database)
  }
}
