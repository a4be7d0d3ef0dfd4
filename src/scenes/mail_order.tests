// The order that mail arrives in, once the relay has held some of it up.
import calls { Edit, Seen }
import tasks
import server/scenarios {
  Behavior, PeerResponse, TestClient, checkpoint, kill, move_clock, set_peer, set_peer_behavior,
  start, wait,
}
import ../../share/details { Details }
import ../../share/terms { Terms }
import ../bookings
import ../counts
import ../events
import ../helpers/accounts { invited }
import ../helpers/mailbox { inbox }
import ../helpers/readings { position }
import ../helpers/starts { ann_has_asked, ann_has_chosen, anns_wedding }
import ../helpers/steps { accept, cancel, change_terms, decline, send_count, wait_until }
import ../helpers/wedding { choosing, march, planned, wedding_for }
import ../main { play }
import ../requests
import ../revisions

with scenarios

const declined = "Wedding: your request was declined"
const accepted = "Wedding: your request was accepted"
const revised = "Wedding: your caterer has changed the booking"
const booked = "Wedding: your event is booked"
const canceled = "Wedding: your event has been canceled"

test "two requests and their answers arrive in order, even across a restart" {
  play(() => {
    ((caterer, ann, id), _) = (ann_has_chosen(), invited("cook", :staff))
    wait_until(march(6, 9))
    since = checkpoint()
    set_peer("smtp", :down)
    send_count(ann, id, 130, choices: choosing(20, 10))
    decline(caterer, id)
    wait(10m)
    send_count(ann, id, 125, choices: choosing(20, 10))
    if each(false, true) {
      kill()
      start([])
    }

    set_peer("smtp", :ok)
    accept(caterer, id)
    wait(15m)
    expect inbox("ann", since) == [declined, accepted]
    for name in ["admin", "cook"] {
      expect inbox(name, since) == [130, 125].map(it => "Wedding: a request for {it} guests")
    }
  })
}

test "a booking that the relay held up arrives before its cancellation" {
  play(() => {
    (caterer, _, _) = ann_has_chosen()
    since = checkpoint()
    set_peer("smtp", :down)
    id = caterer.send(Server.bookings.book(wedding_for("ann")))
    wait(40s)
    set_peer("smtp", :ok)
    cancel(caterer, id)
    wait(15m)
    expect inbox("ann", since) == [booked, canceled]
  })
}

test "a reminder that's dropped doesn't hold up the cancellation" {
  play(() => {
    (caterer, _, id) = ann_has_chosen()
    wait_until(march(8, 8))
    since = checkpoint()
    set_peer("smtp", :down)
    wait_until(march(9, 9))
    cancel(caterer, id)
    wait_until(march(9, 12))
    set_peer("smtp", :ok)
    wait(15m)
    expect inbox("ann", since) == [canceled]
  })
}

test "held-up mail arrives once and in order, even if its event has been deleted" {
  play(() => {
    (caterer, ann, id) = ann_has_chosen()
    wait_until(march(6, 9))
    since = checkpoint()
    set_peer("smtp", :down)
    send_count(ann, id, 130, choices: choosing(20, 10))
    decline(caterer, id)
    wait(10m)
    send_count(ann, id, 125, choices: choosing(20, 10))
    accept(caterer, id)
    wait(1m)
    edit_venue(caterer, id)
    wait(10s)
    set_peer("smtp", :ok)
    cancel(caterer, id)
    caterer.send(Server.revisions.delete(id))
    wait(15m)
    expect inbox("ann", since) == [declined, accepted, revised, canceled]
  })
}

// ## Whatever the relay does

// The relay answers with that status for mail to Ann.
fn answer_for_ann(status: Int) {
  set_peer_behavior(
    "smtp",
    Behavior { response: :status(status), path: "ann@example.com" },
    optional: true,
  )
}

fn edit_venue(caterer: TestClient, id: Str) {
  change_terms(caterer, id, terms => terms.details.venue.add("!"))
}

test "one person's mail doesn't wait for another's" {
  play(() => {
    (caterer, ann, id) = ann_has_asked()
    wait(1m)
    since = checkpoint()
    answer_for_ann(450)
    decline(caterer, id)
    wait(1m)
    send_count(ann, id, 125)
    wait(5s)
    expect inbox("admin", since) == ["Wedding: a request for 125 guests"]
    expect inbox("ann", since).is_empty()
  })
}

test "each mail waits for its own three days, and then holds up no other" {
  play(() => {
    (caterer, _, id) = ann_has_asked()
    wait(1m)
    since = checkpoint()
    set_peer("smtp", :down)
    decline(caterer, id)
    wait(24h)
    cancel(caterer, id)
    outcomes: List<(Duration, List<Text>)> = [
      (47h, [declined, canceled]),
      (49h, [canceled]),
      (71h, [canceled]),
      (73h, []),
    ]
    (longer, sent) = each(outcomes)
    wait(longer)
    set_peer("smtp", :ok)
    wait(15m)
    expect inbox("ann", since) == sent
  })
}

test "a mail that the relay refuses holds up no other" {
  play(() => {
    (caterer, _, id) = ann_has_asked()
    wait(1m)
    since = checkpoint()
    answer_for_ann(450)
    decline(caterer, id)
    wait(20m)
    answer_for_ann(550)
    edit_venue(caterer, id)
    wait(1s)
    answer_for_ann(250)
    cancel(caterer, id)
    wait(1s)
    expect inbox("ann", since) == [canceled]
    wait(15m)
    expect inbox("ann", since) == [canceled]
  })
}

test "reminders that fell due while the server was down arrive in order" {
  play(() => {
    (caterer, _, id) = anns_wedding()
    change_terms(caterer, id, terms => {
      terms.checkpoints = [planned(8, 20), planned(9, 10), planned(10, 0)]
    })

    wait(1m)
    kill()
    wait_until(march(8, 12))
    since = checkpoint()
    set_peer("smtp", each(PeerResponse.ok, :down))
    start([])
    wait(40s)
    set_peer("smtp", :ok)
    wait(15m)
    expect inbox("ann", since) == [8, 9, 10].map(it => "Check your guest count by March {it}")
  })
}

test "mail stays in order if the clock is set back while it waits" {
  play(() => {
    (caterer, _, id) = ann_has_asked()
    wait(1m)
    since = checkpoint()
    set_peer("smtp", :down)
    decline(caterer, id)
    move_clock(-1h)
    cancel(caterer, id)
    set_peer("smtp", :ok)
    wait(2h)
    expect inbox("ann", since) == [declined, canceled]
  })
}

test "mail stays in order when both sides act at once, and the server crashes as it's sent" {
  set_time_limit(2m)
  play(() => {
    (caterer, ann, id) = ann_has_asked()
    wait(1m)
    since = checkpoint()
    set_peer("smtp", :down)
    decline(caterer, id)
    send_count(ann, id, 130)
    wait(40s)
    (seen, was) = (Seen.of(position(ann, id)), caterer.send(Server.revisions.current_terms(id)))
    moved = Terms { ..was, details: Details { ..was.details, venue: "The Barn" } }
    set_peer("smtp", :ok)
    simulate(only: [:crash], () => {
      _ = tasks.map_index(3, i => match i {
        0 => ann.post_call(Server.counts.submit(seen, 125, ""))
        1 => caterer.post_call(Server.requests.accept(seen))
        else => caterer.post_call(Server.revisions.revise(id, Edit.of(was, moved)))
      })

      wait(5s)
    })

    wait(15m)
    changes = ann.send(Server.events.history(id))[2..].map(it => it.change)
    expect without_repeats(inbox("admin", since)) == changes.filter_map(change => {
      :asked(guests) = change else return none
      "Wedding: a request for {guests} guests"
    })

    expect without_repeats(inbox("ann", since)) == changes.filter_map(change => match change {
      :declined(_) => some(Text(declined))
      :accepted => some(Text(accepted))
      :revised(_, _) => some(Text(revised))
      else => none
    })
  })
}

// A mail that the relay took just before a crash is sent again.
fn without_repeats(subjects: [Text]) -> List<Text> {
  var kept = List<Text>()
  for subject in subjects {
    if kept.last() != subject { kept.push(subject) }
  }

  kept
}

type Deed = ask | decline | accept | edit_venue | cancel | restart
type Relay = up | down | defers_ann
type Pause = Int where 0 <= it <= 3
data Step { relay: Relay, pause: Pause, deed: Deed }
type Steps = List<Step> where it.size <= 8

test "each person's mail arrives once, in the order that things happened" (steps: Steps) {
  set_time_limit(2m)
  play(() => {
    (caterer, ann, id) = anns_wedding()
    wait_until(march(8, 9) - 5m)
    since = checkpoint()
    reminder = "Check your guest count by March 10"
    var to_ann = List<Text>(), to_staff = List<Text>()
    for i, step in steps + [Step { relay: :up, pause: 2, deed: :edit_venue }] {
      set_peer("smtp", if step.relay is :down { :down } else { :ok }, optional: true)
      answer_for_ann(if step.relay is :defers_ann { 450 } else { 250 })
      wait([1s, 40s, 11m, 1h][step.pause])
      if Clock.now() > march(8, 9) and not to_ann.has(reminder) { to_ann.push(reminder) }

      is_waiting = position(ann, id).request is not none
      match step.deed {
        :ask => {
          send_count(ann, id, 130 + i)
          to_staff.push("Wedding: a request for {130 + i} guests")
        }
        :decline if is_waiting => {
          decline(caterer, id)
          to_ann.push(declined)
        }
        :accept if is_waiting => {
          accept(caterer, id)
          to_ann.push(accepted)
        }
        :cancel => {
          cancel(caterer, id)
          to_ann.push(canceled)
          break
        }
        :restart => {
          kill()
          start([])
        }
        else => {
          edit_venue(caterer, id)
          to_ann.push(revised)
        }
      }
    }

    set_peer("smtp", :ok)
    answer_for_ann(250)
    wait(15m)

    // A cancellation drops the reminder if that's still waiting.
    if to_ann.has(canceled) and not inbox("ann", since).has(reminder) {
      to_ann.retain(it => it != reminder)
    }

    expect inbox("ann", since) == to_ann and inbox("admin", since) == to_staff
  })
}
