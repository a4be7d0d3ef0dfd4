import server/scenarios { checkpoint, set_peer, wait }
import ./bookings
import ./helpers/accounts { invited, joined, signed_in }
import ./helpers/mailbox { last_mail }
import ./helpers/starts { ann_has_asked, ann_has_chosen, anns_wedding }
import ./helpers/steps { accept, cancel, change_terms, decline, send_count, wait_until }
import ./helpers/wedding { choosing, march, wedding_for }
import ./main { play }
import ./people

with scenarios

test "a request is mailed to the staff who are still there, and its answer to the host" {
  play(() => {
    ((caterer, ann, id), _) = (ann_has_asked(), joined("bo"))
    (_, (_, left_id)) = (invited("cook", :staff), invited("left", :staff))
    caterer.send(Server.people.set_disabled(left_id, true))
    since = checkpoint()
    send_count(ann, id, 150, note: "And the choir")
    for name in ["admin", "cook"] {
      expect last_mail(name, since).contains("Wedding: a request for 150 guests")
    }

    expect ["ann", "bo", "left"].all(name => last_mail(name, since) == "")
    accept(caterer, id)
    answer = last_mail("ann", since)
    expect answer.contains("your request was accepted") and answer.contains("number is 150")
    expect answer.contains("At least 110 will be billed")
    expect answer.contains("https://app.example/events/{id}")
  })
}

test "a refusal, an edit and a cancellation are each mailed to the host, and to no other" {
  play(() => {
    ((caterer, _, id), _) = (ann_has_asked(), joined("bo"))
    since = checkpoint()
    decline(caterer, id, note: "The room is full")
    refusal = last_mail("ann", since)
    expect refusal.contains("your request was declined") and refusal.contains("The room is full")
    change_terms(caterer, id, terms => { terms.details.price = 40 })
    expect last_mail("ann", since).contains("your caterer has changed the booking")
    cancel(caterer, id)
    expect last_mail("ann", since).contains("your event has been canceled")
    expect last_mail("bo", since) == ""
  })
}

test "a host who hasn't accepted their invitation isn't mailed the booking too" {
  play(() => {
    (caterer, since) = (signed_in("admin"), checkpoint())
    _ = caterer.send(Server.bookings.book(wedding_for("cy")))
    expect last_mail("cy", since).contains("To choose a password")
    expect since.outgoing_calls("MAIL cy@example.com").size == 1
  })
}

test "a count within the range isn't mailed" {
  play(() => {
    ((_, ann, id), since) = (anns_wedding(), checkpoint())
    send_count(ann, id, 104)
    expect last_mail("admin", since) == ""
  })
}

test "a host hears of a booking, even if its title has a line break" {
  play(() => {
    (caterer, _, _) = anns_wedding()
    wait(1m)
    since = checkpoint()
    var booking = wedding_for("ann")
    booking.terms.details.title = "Spring\r\nlunch"
    _ = caterer.send(Server.bookings.book(booking))
    expect last_mail("ann", since).contains("Spring lunch: your event is booked")
  })
}

test "a request isn't mailed to someone who left the staff while the relay was down" {
  play(() => {
    ((caterer, ann, id), (_, cook_id)) = (ann_has_asked(), invited("cook", :staff))
    set_peer("smtp", :down)
    send_count(ann, id, 150, note: "And the choir")
    caterer.send(Server.people.set_role(cook_id, :host))
    since = checkpoint()
    set_peer("smtp", :ok)
    expect last_mail("admin", since).contains("And the choir")
    expect last_mail("cook", since) == ""
  })
}

test "the mail about a request and its answer gives the meals, and those that are over their caps" {
  play(() => {
    (caterer, ann, id) = ann_has_chosen()
    wait_until(march(7, 9))
    since = checkpoint()
    send_count(ann, id, 100, choices: choosing(41, 10))
    expect last_mail("admin", since)
      .contains("The request is for: 49 Beef, 41 Fish, 10 Child. Fish is over its cap of 40.\n")

    is_accepted = each(true, false)
    if is_accepted { accept(caterer, id) } else { decline(caterer, id) }
    answer = last_mail("ann", since)
    expect answer.contains("49 Beef, 41 Fish, 10 Child")
    expect answer.contains("at least $3,270.50") == is_accepted
  })
}
