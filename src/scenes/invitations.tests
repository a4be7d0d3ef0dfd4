// Cy is a new host, who is booked on March 1 and leaves the invitation unopened.
import server/scenarios { anonymous, checkpoint }
import ../account { mailed_code, signed_in }
import ../bookings { wedding_for }
import ../counts { figures, send_count, wait_until }
import ../event { march }
import ../main { play }
import ../reset

with scenarios

test "a host who opens no mail until March 16 can join by March 15's invitation" {
  play(() => {
    id = signed_in("admin").send(Server.bookings.book(wedding_for("cy")))
    wait_until(march(15))
    since = checkpoint()
    wait_until(march(16))
    mails = since.outgoing_calls("MAIL cy@example.com")
    expect mails.size == 2 and mails[0].body.starts_with("Check your guest count by March 17.")

    anonymous().send(Server.reset.set_password(mailed_code("cy", since), "a-password"))
    cy = signed_in("cy")
    send_count(cy, id, 70)
    expect figures(cy, id) == (70, 90, none)  // Two checkpoints have bound them meanwhile.
  })
}
