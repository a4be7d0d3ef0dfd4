// Cy is a new host, who is booked on March 1 and leaves the invitation unopened.
import server/scenarios { Checkpoint, anonymous, checkpoint, kill, set_peer, start, wait }
import ../bookings
import ../helpers/accounts { id_of, signed_in }
import ../helpers/readings { figures }
import ../helpers/steps { cancel, send_count, wait_until }
import ../helpers/wedding { march, on_march, planned, wedding_for }
import ../main { play }
import ../people
import ../reset

with scenarios

fn use_newest_invitation(since: Checkpoint) {
  mails = since.outgoing_calls("MAIL cy@example.com")
  newest = mails.last_where(it => it.body.contains("/reset#")) else panic("none has come")
  code = newest.body.lines()[0].cut('#').1 else panic("its first line isn't the link")
  anonymous().send(Server.reset.set_password(code, "a-password"))
}

test "a host who opens no mail until March 16 can join by March 15's invitation" {
  play(() => {
    id = signed_in("admin").send(Server.bookings.book(wedding_for("cy")))
    wait_until(march(15))
    since = checkpoint()
    wait_until(march(16))
    mails = since.outgoing_calls("MAIL cy@example.com")
    expect mails.size == 2 and mails[0].body.starts_with("Check your guest count by March 17.")

    use_newest_invitation(since)
    cy = signed_in("cy")
    send_count(cy, id, 70)
    expect figures(cy, id) == (70, 90, none)  // Two checkpoints have bound them meanwhile.
  })
}

type Delay = on_time | relay_down | server_down

test "a reminded host can get in until the checkpoint, whenever it is and however late the mail" {
  set_time_limit(2m)
  play(() => {
    (day, delay) = (each(1, 3, 4, 7, 8, 9, 15, 29), each(Delay.all))
    (caterer, since) = (signed_in("admin"), checkpoint())
    var booking = wedding_for("cy")
    booking.terms.details.day = on_march(31)
    booking.terms.checkpoints = [planned(day, 10)]
    id = caterer.send(Server.bookings.book(booking))

    if day > 3 { wait_until(march(day - 2, 8)) }
    if delay is :relay_down { set_peer("smtp", :down, optional: day <= 3) }
    if delay is :server_down { kill() }
    wait_until(march(day, 20))
    if delay is :relay_down { set_peer("smtp", :ok) }
    if delay is :server_down { start([]) }

    wait_until(march(day + 1) - 1m)
    mails = since.outgoing_calls("MAIL cy@example.com")
    expect mails.any(it => it.body.starts_with("Check your guest count by March {day}."))
    use_newest_invitation(since)
    send_count(signed_in("cy"), id, 70)
    expect figures(signed_in("cy"), id) == (70, 70, none)
  })
}

type Turn = stays_away | joins | is_disabled | is_canceled

test "an invitation goes only with a reminder that's sent, and only to a host who needs one" {
  play(() => {
    (turn, is_held_up) = (each(Turn.all), each(false, true))
    (caterer, since_booking) = (signed_in("admin"), checkpoint())
    id = caterer.send(Server.bookings.book(wedding_for("cy")))
    wait_until(march(3, 9) - 1m)
    if is_held_up {
      set_peer("smtp", :down)
      wait(2m)
    }

    match turn {
      :stays_away => {}
      :joins => use_newest_invitation(since_booking)
      :is_disabled => caterer.send(Server.people.set_disabled(id_of(caterer, "cy"), true))
      :is_canceled => cancel(caterer, id)
    }

    since = checkpoint()
    set_peer("smtp", :ok)
    wait(2h)
    mails = since.outgoing_calls("MAIL cy@example.com")
    reminders = mails.count(it => it.body.starts_with("Check your guest count"))
    invitations = mails.count(it => it.body.contains("/reset#"))
    expect reminders == if turn is :stays_away | :joins { 1 } else { 0 }
    expect invitations == if turn is :stays_away { 1 } else { 0 }
    expect mails.size == reminders + invitations
  })
}

test "the newest invitation works when two reminders go at once, even across a crash" {
  set_time_limit(2m)
  play(() => {
    caterer = signed_in("admin")
    var booking = wedding_for("cy")
    booking.terms.checkpoints = [planned(15, 10)]
    ids = List.filled_by(2, _ => caterer.send(Server.bookings.book(booking)))
    wait_until(march(13, 9) - 1s)
    since = checkpoint()
    simulate(only: [:crash], () => wait(5s))
    wait(1h)
    use_newest_invitation(since)
    cy = signed_in("cy")
    for id in ids {
      send_count(cy, id, 70)
      expect figures(cy, id) == (70, 70, none)
    }
  })
}
