// A host's changes to their count and their meals.
import calls { Seen }
import server/backend { Tx, User }
import ../share/bill
import ../share/history { Change, Note }
import ../share/meals { Choices, Meals, are_on_menu, chosen }
import ../share/range { Guests }
import ../share/summary { Position }
import ./access
import ./ledger
import ./state { State }

// What became of a number that the host sent.
pub data Receipt { change: Change, billed: Guests }

// After this many, a host has to pause before each number, so that they can't fill the disk or the
// caterer's mailbox. They aren't stopped, since a checkpoint could then pass on the wrong count.
const quick_changes_a_day = 50
const pause = 10m

// `seen` is compared so that nobody commits to a number against a range that has since narrowed,
// and so that a save which arrives late can't undo a newer one.
export mutation submit(
  user: User,
  edit db: State,
  edit tx: Tx,
  seen: Seen<Position>,
  guests: Guests,
  note: Note,
  choices: Choices = [],
) -> Receipt {
  // A host is never surprised: the outcome follows from the range and the caps that they were
  // looking at.
  spec shown = seen.value.standing
  claim if succeeds and is_within(seen.value, guests, choices) {
    result.change == :counted(shown.count) and result.billed == max(guests, shown.floor)
  }

  claim if succeeds and not is_within(seen.value, guests, choices) {
    result.change == :asked(guests) and result.billed == shown.billed()
  }

  // Nor are they locked out: only what they did themselves in the last ten minutes can delay them.
  claim if is_up_to_date(old db, user, old tx, seen.value, choices)
      and chosen(choices) <= guests
      and has_rested(old db, user, seen.value.id, old tx.now) {
    succeeds
  }

  // The proofs of `State.rules` rest on this.
  claim if succeeds { state.edits_fairly(old db, db, old tx, seen.value.id) }

  var found = access.event_to_change(db, user, seen.value.id, :host, tx)
  prove db.events.row(seen.value.id) is some(stored)
    and identical(state.contents(stored).as_of(tx.now), found.event)
  seen.check_unchanged(ledger.position(db, found), message: ledger.out_of_date)
  check_pace(db, user, found.id, tx.now)
  if not are_on_menu(choices, found.event.details) {
    fail calls.invalid("That meal isn't on the menu.")
  }

  if chosen(choices) > guests { fail calls.invalid(meals.too_many) }

  change = found.event.submit(Meals { count: guests, choices }, note, tx.now)
  requested = found.event.request?.choices else []
  ledger.record(edit db, edit tx, found, change, note: note, requested: copy requested)
  prove db.events.row(seen.value.id) is some(saved)
    and identical(state.contents(saved), found.event)
  Receipt { change, billed: found.event.standing.billed() }
}

spec fn is_within(shown: Position, count: Guests, choices: Choices) -> Bool {
  chosen(choices) <= count <= shown.standing.top()
    and every cap in shown.caps { Meals { count, choices }.number(cap.meal) <= cap.guests }
}

// Whether the user is the host of an open event, and is going by its current position and menu.
spec fn is_up_to_date(db: State, user: User, tx: Tx, shown: Position, choices: Choices) -> Bool {
  stored = db.events.row(shown.id) else return false
  saved = access.open(user, stored) else return false
  event = saved.as_of(tx.now)
  is_host = stored.owner == user.id and stored.owner == tx.user_id
  is_open = not event.is_canceled and tx.now < event.starts
  is_host
    and is_open
    and shown.revision == db.history.count_under(shown.id)
    and shown.standing == event.standing
    and shown.request == event.request
    and shown.caps == event.order().caps()
    and shown.least_amount == bill.least_amount(event.order())
    and are_on_menu(choices, event.details)
}

spec fn has_rested(db: State, user: User, id: Text, now: Moment) -> Bool {
  every number: Int {
    if db.history.row((id, number)) is some(stored) and access.open(user, stored) is some(entry) {
      entry.user_id != user.id or now - entry.at >= 10m
    }
  }
}

fn check_pace(db: State, user: User, id: Text, now: Moment) {
  claim if has_rested(db, user, id, now) { succeeds }

  var own_changes = 0
  for number in reverse 0..db.history.count_under(id) {
    invariant own_changes == 0 or not has_rested(db, user, id, now)

    stored = db.history.get((id, number)) else panic("a history has no gaps")
    entry = access.open(user, stored) else panic("a host can read their own history")

    // The rest of the day only matters if their latest change is within the pause.
    looks_back = if own_changes == 0 { pause } else { 24h }
    if now - entry.at >= looks_back { return }
    if entry.user_id == user.id { own_changes += 1 }
    if own_changes == quick_changes_a_day {
      fail calls.invalid(
        "You've made a lot of changes today. Please wait ten minutes, and then send your total."
      )
    }
  }
}
