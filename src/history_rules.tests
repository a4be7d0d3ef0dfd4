// These put false lines to `State.rules`, beside true ones that it has to accept. It's March 12,
// and Ann has 100 guests, a range of 90 to 110, and a request for 140.
import server/private_rows { Private }
import ../share/history { Change }
import ./helpers/rules {
  add_line, broken_by_edit, broken_by_revising, broken_rule, entry_by, saved_wedding, set_count,
}
import ./helpers/wedding { choosing, march, wedding }

const misplaced = "a line goes at the end of a real event's history"
const missigned = "a line has its time, and an author who may write it"
const untrue = "a line says just what happened"

// An edit, with its author and its true line.
data Deed { by: Text, change: Change, saved: Event }

fn waiting() -> Event { saved_wedding().as_of(march(12)) }
fn settled() -> Event { Event { ..waiting(), request: none } }

fn asking(guests: Int) -> Event {
  Event { ..waiting(), request: Request { guests, note: "", at: march(12) } }
}

fn counting(guests: Int) -> Event {
  var event = waiting()
  set_count(edit event, guests)
  event
}

fn deeds() -> List<Deed> {
  eased = Event { ..waiting(), upcoming: [] }
  [
    Deed { by: "ann", change: :counted(100), saved: counting(95) },
    Deed { by: "ann", change: :asked(111), saved: asking(111) },
    Deed { by: "ann", change: :withdrew(140), saved: settled() },
    Deed { by: "cook", change: :accepted, saved: counting(140) },
    Deed { by: "cook", change: :declined(140), saved: settled() },
    Deed { by: "cook", change: :revised(waiting().terms(), eased.terms()), saved: eased },
    Deed {
      by: "cook",
      change: :canceled,
      saved: Event { ..eased, request: none, is_canceled: true },
    },
  ]
}

fn broken_by(user_id: Str, change: Change, saved: Event) -> Text {
  broken_by_edit(user_id, saying: change, event => { event = saved })
}

// Ann confirms her count. That leaves the event as it is, so only the rules on history see it.
fn confirmation() -> Entry { entry_by("ann", :counted(100), settled()) }

fn broken_by_line(user_id: Str, entry: Entry) -> Text {
  broken_rule(user_id, settled(), current => add_line(edit current, "1", entry))
}

test "an edit is saved with its own line, and with no other" {
  for deed in deeds() {
    for change in deeds().map(it => it.change) + [Change.booked] {
      // A host who sends the count that they already have drops their request too.
      is_fair = change == deed.change or (deed.change is :withdrew(_) and change is :counted(_))
      expect (broken_by(deed.by, change, deed.saved) == "") == is_fair
    }
  }
}

test "a line has the right figures" {
  expect broken_by("ann", :counted(99), counting(95)) == untrue
  expect broken_by("ann", :asked(112), asking(111)) == untrue
  expect broken_by("ann", :withdrew(141), settled()) == untrue
  expect broken_by("cook", :declined(141), settled()) == untrue
  stale = Entry { ..confirmation(), standing: saved_wedding().standing }
  expect broken_by_line("ann", stale) == untrue
  expect broken_by_line("ann", Entry { ..confirmation(), requested: choosing(1, 0) }) == untrue
}

test "an accepted request is kept with its event" {
  expect broken_by("cook", :accepted, Event { ..counting(140), granted: [] }) != ""
}

test "a number within the range isn't made to wait for an answer" {
  expect broken_by("ann", :asked(110), asking(110)) == untrue
}

test "a revision's line has the terms as they were, and as they're saved" {
  terms = waiting().terms()
  var wrong = copy terms
  match each(0..4) {
    0 => wrong.details.price = 1
    1 => wrong.checkpoints.clear()
    2 => wrong.checkpoints[0].limit.fall = 50
    else => wrong.checkpoints[0].day = terms.details.day
  }

  expect broken_by("cook", :revised(wrong, terms), waiting()) == untrue
  expect broken_by("cook", :revised(terms, wrong), waiting()) == untrue
}

test "nothing else happens under cover of a true line" {
  expect broken_by_revising(event => { event.request = none }) == untrue
  for deed in deeds().filter(it => it.by == "cook") {
    var cheaper = copy deed.saved
    cheaper.details.price = 40
    expect broken_by("cook", deed.change, cheaper) == untrue
  }
}

test "a history begins with the booking" {
  fresh = Event { ..wedding(), upcoming: [] }
  expect broken_rule("cook", current => {
    current.events.put("2", Private("ann", fresh))
    add_line(edit current, "2", entry_by("cook", :accepted, fresh))
  }) == untrue
}

test "a line has its time, and an author who may write it" {
  line = confirmation()
  expect broken_by_line("ann", line) == ""
  expect broken_by_line("ann", Entry { ..line, at: each(march(11), march(13)) }) == missigned
  expect broken_by_line("ann", Entry { ..line, user_id: "cook" }) == missigned
  for other in ["bo", "cook"] {
    expect broken_by_line(other, line) == missigned
    expect broken_by_line(other, Entry { ..line, user_id: other }) == missigned
  }

  no_change = Change.revised(settled().terms(), settled().terms())
  expect broken_by_line("bo", entry_by("bo", no_change, settled())) == missigned
}

test "a line goes at the end of a real event's history, and belongs to its host" {
  (id, number, owner) = each(("1", 2, "ann"), ("1", -1, "ann"), ("2", 0, "ann"), ("1", 1, "bo"))
  line = Private(owner, confirmation())
  expect broken_rule("ann", settled(), current => current.history.put((id, number), line))
    == misplaced
}

test "no line is added once an event has begun or been canceled" {
  (closed, now) = each(
    (settled().as_of(march(20, 18)), march(20, 18)),
    (Event { ..settled(), upcoming: [], is_canceled: true }, march(12)),
  )
  line = entry_by("ann", :counted(100), closed, now)
  expect broken_rule("ann", closed, now, current => add_line(edit current, "1", line)) == untrue
}
