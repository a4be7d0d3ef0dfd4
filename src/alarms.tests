import test_tabs { css }
import server/scenarios { Checkpoint, becomes_true, checkpoint, kill, set_peer, start, wait }
import ./bookings
import ./helpers/accounts { joined, signed_in }
import ./helpers/mailbox { last_mail }
import ./helpers/starts { anns_wedding }
import ./helpers/steps { cancel, change_terms, wait_until }
import ./helpers/wedding { march, midnight, on_march, planned, wedding_for }
import ./main { play }

with scenarios

fn count_reminders(day: Int, since: Checkpoint) -> Int {
  since.outgoing_calls("MAIL ann").count(mail => mail.body.contains("count by March {day}."))
}

test "a host is reminded two days before a checkpoint, wherever it's been moved to" {
  play(() => {
    (caterer, _, id) = anns_wedding()
    change_terms(caterer, id, terms => { terms.checkpoints = [planned(12, 5)] })
    wait_until(march(2))
    since = checkpoint()
    wait_until(march(10, 8))
    expect last_mail("ann", since) == ""
    wait_until(march(10, 9))
    expect last_mail("ann", since).starts_with("Check your guest count by March 12.")
  })
}

test "a host is reminded at once of a checkpoint that's set for tonight" {
  play(() => {
    (caterer, _, since) = (signed_in("admin"), joined("ann"), checkpoint())
    var booking = wedding_for("ann")
    booking.terms.checkpoints = [planned(1, 0)]
    _ = caterer.send(Server.bookings.book(booking))
    wait(1m)
    expect count_reminders(1, since) == 1
  })
}

test "each checkpoint gets one reminder, however and whenever it's set, whatever else is edited" {
  play(() => {
    (caterer, _, since) = (signed_in("admin"), joined("ann"), checkpoint())
    day = each(1..6)
    is_booked_with_it = day < 3 or each(true, false)  // An edit has to give 48 hours' notice.
    var booking = wedding_for("ann")
    booking.terms.details.day = on_march(day + 1)
    booking.terms.details.start_time = midnight()  // the same moment as the checkpoint
    booking.terms.checkpoints = if is_booked_with_it { [planned(day, 5)] } else { [] }
    id = caterer.send(Server.bookings.book(booking))
    for today in 1..=day {
      wait_until(march(today, 12))
      change_terms(caterer, id, terms => {
        terms.details.venue = "Room {today}"
        terms.checkpoints = [planned(day, 5)]
      })

      wait(1m)
      expect count_reminders(day, since) == if today < day - 2 { 0 } else { 1 }
    }
  })
}

test "no reminder is sent for a canceled event, or after its checkpoint has passed" {
  play(() => {
    (caterer, _, id) = anns_wedding()
    is_canceled = each(true, false)
    if is_canceled { cancel(caterer, id) }
    wait_until(march(2))
    since = checkpoint()
    kill()
    wait_until(if is_canceled { march(4) } else { march(6) })
    start([])
    expect last_mail("ann", since) == ""
  })
}

test "a reminder that the relay held up isn't sent once the event is canceled" {
  play(() => {
    (caterer, _, id) = anns_wedding()
    wait_until(march(3, 9) - 1m)
    set_peer("smtp", :down)
    wait(2m)
    cancel(caterer, id)
    since = checkpoint()
    set_peer("smtp", :ok)
    wait(15m)
    expect since.outgoing_calls("MAIL ann").map(mail => copy mail.body.lines()[0])
      == ["Wedding: your event has been canceled."]
  })
}

test "an open screen follows as a checkpoint passes, and as the event begins" with test_tabs {
  play(() => {
    (_, ann, id) = anns_wedding()
    (moment, shown) = each((march(6), "80–120"), (march(20, 18), "Final number billed"))
    wait_until(moment - 1m)
    tab = ann.open_tab("/events/{id}")
    expect not tab.has_text(css(".tally"), shown)
    expect becomes_true(90s, () => tab.has_text(css(".tally"), shown))
  })
}
