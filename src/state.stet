// What the server saves, and the rules that it follows. Rows are held in memory, and each change is
// synced to a log on disk before the reply is sent.
import server/members
import server/private_rows { Private }
import server/saved_state
import server/store
import ../share/history { Change, Note }
import ../share/range { Standing }
import ./event { Event }
import ./roles { Role }

// A form shows the message that follows each `where`.
pub type UserName = Text
  where not it.is_blank() and it.char_count() <= 100, "Enter a name of up to 100 characters."

// `standing` is how the change left the count and its range.
pub data Entry { at: Moment, user_id: Text, change: Change, note: Note, standing: Standing }

pub data EventIndexes { host: store.Index<Text> }

pub EventIndexes is store.Indexes<Text, Private<Event>> {
  fn add_keys(edit self, _id: Text, stored: Private<Event>) { @host.add(stored.owner) }
}

// A private row's owner is the event's host.
pub type State {
  // By user id. Show these to others, and not email addresses.
  pub names: store.Table<Text, UserName> = store.Table(),
  pub events: store.Table<Text, Private<Event>, store.InMemory, EventIndexes> = store.Table(),

  // By event id, and then in order, counting from 0.
  pub history: store.Table<(Text, Int), Private<Entry>> = store.Table(),
}

pub State is store.Tables

pub const database = saved_state.Database<State>.new()

// Users sign in with an email address that they've shown is theirs. Their session is in a cookie.
pub const store_options: saved_state.Options = saved_state.Options {
  members: members.Options {
    token_transport: :cookie,
    names: :confirmed_emails,
    // So that an admin who leaves can be removed by another. Any admin can then demote or disable
    // the rest, so say that in your README.
    top_role: Role.admin.rank(),
  },
}

pub State is saved_state.Stored {
  keeps_members = true
  keeps_jobs = true
  staff_role = Role.staff.rank()  // The lowest rank for an export that takes `Staff`.

  // This runs after every change, whichever mutation, job or sign-up made it. If a rule is broken,
  // nothing is saved. To add a rule, copy one of these, and test it in state.tests.
  fn rules(before: State, after: State, edit tx: saved_state.Tx) {
    // A new table won't compile until it's listed here. Give it a rule, or write `name: _`.
    State { names, events, history } = after

    only_own_name = names.all_changes(before.names, (member_id, _, _) => member_id == tx.user_id)
    tx.guard_rule(
      "only staff can set someone else's name",
      only_own_name or tx.role >= Role.staff.rank(),
    )

    only_caterer_books = events.all_changes(before.events, (_, old_row, _) => {
      old_row is not none or roles.is_caterer(tx.role)
    })

    tx.guard_rule("only the caterer books an event", only_caterer_books)

    is_fixed = history.all_changes(before.history, (key, old_row, new_row) => {
      old_row is none or (new_row is none and not events.has(key.0))
    })

    tx.guard_rule("an event's history is never rewritten", is_fixed)
  }
}
