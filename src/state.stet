// What the server saves, and the rules that it follows. Rows are held in memory, and each change is
// synced to a log on disk before the reply is sent.
import server/members
import server/private_rows { Private }
import server/saved_state
import server/store
import ../share/history { Change, Note }
import ../share/meals { Choices }
import ../share/range { Checkpoint, Standing }
import ./event { Event }
import ./event_rules { EditRule, EventEdit }
import ./history_rules { NewLine }
import ./roles { Role }

// A form shows the message that follows each `where`.
pub type UserName = Text
  where not it.is_blank() and it.char_count() <= 100, "Enter a name of up to 100 characters."

// `standing` is how the change left the count and its range. `requested` has the choices of a
// request that the change made, withdrew or declined.
pub data Entry {
  at: Moment,
  user_id: Text,
  change: Change,
  note: Note,
  standing: Standing,
  requested: Choices = [],
}

pub data EventIndexes { host: store.Index<Text> }

pub EventIndexes is store.Indexes<Text, Private<Event>> {
  fn add_keys(edit self, _id: Text, stored: Private<Event>) { @host.add(stored.owner) }
}

pub data Alarm { at: Moment, host_id: Text, reminds_of: Checkpoint? = none }
pub data AlarmIndexes { due: store.Due }

pub AlarmIndexes is store.Indexes<(Text, Int), Alarm> {
  fn add_keys(edit self, _key: (Text, Int), alarm: Alarm) { @due.add(alarm.at) }
}

// A private row's owner is the event's host.
pub type State {
  // By user id. Show these to others, and not email addresses.
  pub names: store.Table<Text, UserName> = store.Table(),
  pub events: store.Table<Text, Private<Event>, store.InMemory, EventIndexes> = store.Table(),

  // These two are by event id, and then by a number that counts from 0.
  pub history: store.Table<(Text, Int), Private<Entry>> = store.Table(),
  pub alarms: store.Table<(Text, Int), Alarm, store.InMemory, AlarmIndexes> = store.Table(),
}

pub State is store.Tables

pub const database = saved_state.Database<State>.new()

// Users sign in with an email address that they've shown is theirs. Their session is in a cookie.
pub const store_options: saved_state.Options = saved_state.Options {
  members: members.Options {
    token_transport: :cookie,
    names: :confirmed_emails,
    // So that an admin who leaves can be removed by another. Any admin can then demote or disable
    // the rest.
    top_role: Role.admin.rank(),
  },
}

pub State is saved_state.Stored {
  keeps_members = true
  keeps_jobs = true
  staff_role = Role.staff.rank()  // The lowest rank for an export that takes `Staff`.

  // This runs after every change, whichever mutation or job made it. If a rule is broken, nothing
  // is saved. `stet prove` shows that no change breaks one.
  fn rules(before: State, after: State, edit tx: saved_state.Tx) {
    // A new table won't compile until it's listed here. Give it a rule, or write `name: _`.
    State { names, events: _, history: _, alarms: _ } = after

    only_own_name = names.all_changes(before.names, (member_id, _, _) => member_id == tx.user_id)
    kept_names = tx.keeps_rule(
      "only staff can set someone else's name",
      only_own_name or tx.role >= Role.staff.rank(),
    )
    proved require kept_names

    keep_event_rules(before, after, edit tx)
    keep_history_rules(before, after, edit tx)
  }

  // This runs after every change too, and on the rows that another release or a backup has left.
  fn invariants(before: State, after: State, edit checks: saved_state.Checks) {
    are_at_rest = after.events.all_changes(before.events, (_, _, new_row) => {
      saved = new_row else return true
      event_rules.comes_to_rest(contents(saved))
    })

    checks.guard_rule("no stored event goes on changing after it closes", are_at_rest)
  }
}

inline fn keep_event_rules(before: State, after: State, edit tx: saved_state.Tx) {
  events = after.events
  is_caterer = roles.is_caterer(tx.role)
  is_booked_afresh = events.all_changes(before.events, (_, old_row, new_row) => {
    (none, some(booked)) = (old_row, new_row) else return true
    is_caterer and event_rules.starts_afresh(contents(booked), tx.now)
  })

  kept_booking = tx.keeps_rule(
    "only the caterer books an event, and it starts with no limits or request",
    is_booked_afresh,
  )
  proved require kept_booking

  was_canceled = events.all_changes(before.events, (_, old_row, new_row) => {
    (some(deleted), none) = (old_row, new_row) else return true
    is_caterer and deleted.owner != tx.user_id and contents(deleted).is_canceled
  })

  kept_deleting =
    tx.keeps_rule("only the caterer deletes an event, once it's canceled", was_canceled)
  proved require kept_deleting

  is_theirs = events.all_changes(before.events, (_, old_row, new_row) => {
    (some(was), some(saved)) = (old_row, new_row) else return true
    saved.owner == was.owner and (was.owner == tx.user_id or is_caterer)
  })

  kept_hosts = tx.keeps_rule("an event keeps its host, and no other host changes it", is_theirs)
  proved require kept_hosts

  broken = broken_edit_rule(before, after, tx)
  kept_edits = tx.keeps_rule(broken?.label else "an edit is fair", broken is none)
  proved require kept_edits

  comes_to_rest = stays_true(before, after, it => event_rules.comes_to_rest(it))
  kept_rest = tx.keeps_rule("no checkpoint or request outlasts its event", comes_to_rest)
  proved require kept_rest

  serves_its_choices = stays_true(before, after, it => event_rules.serves_its_choices(it))
  kept_choices = tx.keeps_rule("each chosen meal is on the menu, once", serves_its_choices)
  proved require kept_choices
}

inline fn keep_history_rules(before: State, after: State, edit tx: saved_state.Tx) {
  State { events, history, .. } = after
  is_caterer = roles.is_caterer(tx.role)
  is_recorded = events.all_changes(before.events, (id, _, new_row) => {
    new_row is none or history.count_under(id) > before.history.count_under(id)
  })

  kept_recorded = tx.keeps_rule("every change is in the event's history", is_recorded)
  proved require kept_recorded

  is_appended = history.all_changes(before.history, (key, old_row, new_row) => {
    (none, some(line)) = (old_row, new_row) else return true
    stored = events.get(key.0) else return false
    line.owner == stored.owner and key.1 == before.history.count_under(key.0)
  })

  kept_order = tx.keeps_rule("a line goes at the end of a real event's history", is_appended)
  proved require kept_order

  is_signed = history.all_changes(before.history, (_, old_row, new_row) => {
    (none, some(line)) = (old_row, new_row) else return true
    (entry, by_host) = (contents(line), line.owner == tx.user_id)
    may_write = if history_rules.is_hosts(entry) { by_host } else { is_caterer and not by_host }
    may_write and entry.user_id == tx.user_id and entry.at == tx.now
  })

  kept_authors = tx.keeps_rule("a line has its time, and an author who may write it", is_signed)
  proved require kept_authors

  is_true = history.all_changes(before.history, (key, old_row, new_row) => {
    (none, some(line)) = (old_row, new_row) else return true
    saved = events.get(key.0) else return false
    was = before.events.get(key.0).map(stored => contents(stored).as_of(tx.now))
    NewLine { entry: contents(line), was, saved: contents(saved) }.is_true()
  })

  kept_truth = tx.keeps_rule("a line says just what happened", is_true)
  proved require kept_truth

  is_fixed = history.all_changes(before.history, (key, old_row, new_row) => {
    old_row is none or (new_row is none and not events.has(key.0))
  })

  kept_history = tx.keeps_rule("an event's history is never rewritten", is_fixed)
  proved require kept_history

  leaves_nothing = events.all_changes(before.events, (id, _, new_row) => {
    new_row is not none or history.count_under(id) == 0
  })

  kept_clearing = tx.keeps_rule("a deleted event's history goes with it", leaves_nothing)
  proved require kept_clearing
}

// This looks inside anyone's row, so a claim in main.stet keeps it for the rules and their proofs.
pub fn contents<T: Copy>(stored: Private<T>) -> T {
  stored.read(private_rows.read_as(stored.owner)) else panic("an owner can read their own row")
}

// Whether that's true of a new event, and of an edited one if it was before. A proof starts from
// any rows at all, even those that no release could have saved.
fn stays_true(before: State, after: State, holds: pure fn(Event) -> Bool) -> Bool {
  after.events.all_changes(before.events, (_, old_row, new_row) => {
    saved = new_row else return true
    if old_row is some(was) and not holds(contents(was)) { return true }
    holds(contents(saved))
  })
}

// The rules on edits are proved together, and only taken singly to name a broken one.
fn broken_edit_rule(before: State, after: State, tx: saved_state.Tx) -> EditRule? {
  if all_edits(before, after, tx, it => it.broken_rule() is none) { return none }
  EditRule.all.first_where(rule => not all_edits(before, after, tx, it => it.broken_rule() != rule))
    else panic("an unfair edit breaks a rule")
}

fn all_edits(
  before: State,
  after: State,
  tx: saved_state.Tx,
  is_allowed: pure fn(EventEdit) -> Bool,
) -> Bool {
  after.events.all_changes(before.events, (_, old_row, new_row) => {
    (some(was), some(saved)) = (old_row, new_row) else return true
    is_allowed(edit_of(was, saved, tx))
  })
}

fn edit_of(was: Private<Event>, saved: Private<Event>, tx: saved_state.Tx) -> EventEdit {
  EventEdit {
    was: contents(was).as_of(tx.now),
    saved: contents(saved),
    by_host: was.owner == tx.user_id,
    now: tx.now,
  }
}

// Whether that's the only event that changes, and its edit is fair.
pub spec fn edits_fairly(before: State, after: State, tx: saved_state.Tx, id: Text) -> Bool {
  (some(was), some(saved)) = (before.events.row(id), after.events.row(id)) else return false
  after.events.differs_only_at(before.events, id) and edit_of(was, saved, tx).is_fair()
}
