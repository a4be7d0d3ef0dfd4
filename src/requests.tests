import tasks
import server/scenarios
import ../share/bill { Bill }
import ./events
import ./helpers/accounts { id_of, joined, signed_in }
import ./helpers/readings { figures, position, range_of }
import ./helpers/starts { ann_has_asked, anns_wedding }
import ./helpers/steps { accept, grant, send_count, wait_until }
import ./helpers/wedding { march }
import ./main { play }
import ./people

with scenarios

test "a host who is fixed at 100, is granted 300 and drops back, pays for 300" {
  play(() => {
    (caterer, ann, id) = anns_wedding()
    wait_until(march(18, 9))
    grant(caterer, ann, id, 300)
    send_count(ann, id, 100)
    expect figures(ann, id) == (100, 300, none)
    expect Bill(ann.send(Server.events.one(id)).order()).amount() == 12_750
  })
}

test "the bottom of the range rises as far as its top, in one request or two" {
  play(() => {
    (caterer, ann, id) = anns_wedding()
    wait_until(march(7, 9))
    if each(false, true) { grant(caterer, ann, id, 130) }
    grant(caterer, ann, id, 150)
    expect range_of(ann, id) == (110, 150)
    send_count(ann, id, 90)
    expect figures(ann, id) == (90, 110, none)
  })
}

test "the bottom doesn't rise above the accepted count, and stays if it's there already" {
  play(() => {
    (caterer, ann, id) = anns_wedding()
    wait_until(march(7, 9))
    send_count(ann, id, 50)
    wait_until(march(11, 9))
    expect range_of(ann, id) == (80, 55)
    grant(caterer, ann, id, 70)
    expect range_of(ann, id) == (80, 70)
    grant(caterer, ann, id, 90)
    expect range_of(ann, id) == (90, 90)
  })
}

test "an accepted request sets the count, and lifts the range just that far" {
  play(() => {
    (caterer, ann, id) = ann_has_asked()
    expect figures(ann, id) == (100, 100, 140)
    accept(caterer, id)
    expect figures(ann, id) == (140, 140, none)
    for guests in [85, 140, 141] { send_count(ann, id, guests) }
    expect figures(ann, id) == (140, 140, 141)
    wait_until(march(11))
    send_count(ann, id, 100)
    expect figures(ann, id) == (100, 126, none)
  })
}

test "a request that's declined or withdrawn changes nothing, and can't then be accepted" {
  play(() => {
    (caterer, ann, id) = ann_has_asked()
    seen = Seen.of(position(ann, id))
    if each(true, false) {
      caterer.send(Server.requests.decline(seen, "The room is full"))
    } else {
      ann.send(Server.requests.withdraw(seen))
    }

    expect caterer.send(Server.requests.accept(seen)) fails e
      and e.message == "That request has already been answered or withdrawn."
    expect position(ann, id).standing == seen.value.standing
  })
}

test "a checkpoint measures from the saved count, and not from a request that's waiting" {
  play(() => {
    (_, ann, id) = ann_has_asked()
    wait_until(march(11))
    Position { standing, request, .. } = position(ann, id)
    expect (standing.floor, standing.top()) == (90, 110) and request?.guests == 140
  })
}

test "the caterer can't accept a number that they haven't seen, or one that they made up" {
  play(() => {
    (caterer, ann, id) = ann_has_asked()
    outdated = position(caterer, id)
    send_count(ann, id, 900)
    var forged = position(caterer, id)
    forged.request = forged.request.map(request => Request { ..request, guests: 950 })
    for seen in [outdated, forged] {
      expect caterer.send(Server.requests.accept(Seen.of(seen))) fails e
        and e.code == "changed_elsewhere"
    }

    expect figures(ann, id) == (100, 100, 900)
  })
}

test "if a request is accepted, declined and withdrawn at once, just one of those happens" {
  play(() => {
    (caterer, ann, id) = ann_has_asked()
    seen = Seen.of(position(ann, id))
    replies = simulate(only: [], () => tasks.map_index(3, i => match i {
      0 => caterer.post_call(Server.requests.accept(seen))
      1 => caterer.post_call(Server.requests.decline(seen, ""))
      else => ann.post_call(Server.requests.withdraw(seen))
    }))

    expect replies.count(it => it.status() == 200) == 1
    count = if replies[0].status() == 200 { 140 } else { 100 }
    expect figures(ann, id) == (count, count, none)
  })
}

test "nobody answers their own request, even if they've joined the staff" {
  play(() => {
    (caterer, ann, id) = ann_has_asked()
    seen = Seen.of(position(ann, id))
    if each(false, true) {
      caterer.send(Server.people.set_role(id_of(caterer, "ann"), :staff))
    }

    for answer in [Server.requests.accept(seen), Server.requests.decline(seen, "")] {
      expect signed_in("ann").send(answer) fails e and e.kind is :forbidden
    }

    expect caterer.send(Server.requests.withdraw(seen)) fails e and e.kind is :forbidden
    expect joined("bo").send(Server.requests.withdraw(seen)) fails e and e.kind is :not_found
  })
}

test "a request lapses when the event begins" {
  play(() => {
    (caterer, ann, id) = ann_has_asked()
    seen = Seen.of(position(caterer, id))
    wait_until(march(20, 18))
    expect caterer.send(Server.requests.accept(seen)) fails e and e.message.contains("has begun")
    expect figures(ann, id) == (100, 100, none)
  })
}
