import server/scenarios { anonymous, checkpoint, kill, start }
import ./events
import ./helpers/accounts { invited, joined, signed_in }
import ./helpers/mailbox { mailed_code }
import ./helpers/starts { anns_wedding }
import ./helpers/wedding { planned, wedding_for }
import ./main { play }
import ./people
import ./reset

with scenarios

test "an event is shown to its host and the caterer, and to nobody else" {
  play(() => {
    ((caterer, ann, id), bo) = (anns_wedding(), joined("bo"))
    expect ann.send(Server.events.one(id)).side is :host
    expect caterer.send(Server.events.one(id)).side is :caterer
    expect ann.send(Server.events.list()).map(it => it.id) == [id]
    expect bo.send(Server.events.list()).is_empty()
    expect bo.send(Server.events.one(id)) fails e and e.kind is :not_found
    expect bo.send(Server.events.history(id)) fails e and e.kind is :not_found
    expect ann.send(Server.bookings.book(wedding_for("ann"))) fails e and e.kind is :forbidden
  })
}

test "a new host is invited, and finds their event waiting" {
  play(() => {
    (caterer, since) = (signed_in("admin"), checkpoint())
    id = caterer.send(Server.bookings.book(wedding_for("cy")))
    anonymous().send(Server.reset.set_password(mailed_code("cy", since), "a-password"))
    expect signed_in("cy").send(Server.events.one(id)).host == "cy"
  })
}

test "a host is found however their address is typed, and keeps their name" {
  play(() => {
    (caterer, ann, _) = anns_wedding()
    booking = Booking { ..wedding_for("Annie"), host_email: " Ann@Example.com " }
    expect ann.send(Server.events.one(caterer.send(Server.bookings.book(booking)))).host == "ann"
  })
}

test "a booking that's refused says why, and invites nobody" {
  play(() => {
    (caterer, (_, gone_id)) = (signed_in("admin"), invited("gone"))
    caterer.send(Server.people.set_disabled(gone_id, true))
    var late = wedding_for("cy")
    late.terms.checkpoints.push(planned(21, 0))
    for (booking, reason) in [
      (wedding_for("admin"), "on your staff"),
      (wedding_for("gone"), "is disabled"),
      (wedding_for("two words"), "email address"),
      (late, "before the day of the event"),
    ] {
      expect caterer.send(Server.bookings.book(booking)) fails e and e.message.contains(reason)
    }

    expect caterer.send(Server.people.list()).size == 2
  })
}

test "an event is booked once, even if it's sent again after the server is killed" {
  play(() => {
    same_call = signed_in("admin").with_header("idempotency-key", "k1")
    id = same_call.send(Server.bookings.book(wedding_for("ann")))
    kill()
    start([])
    expect same_call.send(Server.bookings.book(wedding_for("ann"))) == id
    expect signed_in("admin").send(Server.events.list()).size == 1
  })
}

test "a host's invitation can't be withdrawn while they have an event" {
  play(() => {
    caterer = signed_in("admin")
    _ = caterer.send(Server.bookings.book(wedding_for("cy")))
    cy = caterer.send(Server.people.list()).first_where(it => it.is_invited) else never
    expect caterer.send(Server.people.withdraw(cy.id)) fails e and e.message.contains("an event")
  })
}
