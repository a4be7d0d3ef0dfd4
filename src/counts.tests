import tasks
import server/scenarios { kill, start, wait }
import ./events
import ./helpers/accounts { joined }
import ./helpers/readings { figures, position }
import ./helpers/starts { anns_wedding }
import ./helpers/steps { change_terms, send_count, wait_until }
import ./helpers/wedding { march }
import ./main { play }

with scenarios

test "a count moves freely until the first checkpoint, which measures from the last one saved" {
  play(() => {
    (_, ann, id) = anns_wedding()
    send_count(ann, id, 10)
    expect figures(ann, id) == (10, 10, none)
    wait_until(march(6) - 1m)
    send_count(ann, id, 200)
    wait(2m)
    send_count(ann, id, 10)
    expect figures(ann, id) == (10, 160, none)
  })
}

test "small changes can't creep past a limit, either way" {
  play(() => {
    (_, ann, id) = anns_wedding()
    wait_until(march(6))
    for guests in [107, 114, 120, 121] { send_count(ann, id, guests) }
    expect figures(ann, id) == (120, 120, 121)
    for guests in [105, 90, 80, 79, 70] { send_count(ann, id, guests) }
    expect figures(ann, id) == (70, 80, none)
  })
}

test "a checkpoint counts even if the server was down as it passed" {
  play(() => {
    (_, ann, id) = anns_wedding()
    send_count(ann, id, 150)
    kill()
    wait_until(march(12))
    start([])
    send_count(ann, id, 100)
    expect figures(ann, id) == (100, 135, none)
  })
}

test "a count isn't saved from a screen that has missed a checkpoint" {
  play(() => {
    (_, ann, id) = anns_wedding()
    seen = Seen.of(position(ann, id))
    wait_until(march(6))
    expect ann.send(Server.counts.submit(seen, 60, "")) fails e
      and e.message.contains("has changed since you looked")
    expect figures(ann, id) == (100, 100, none)
  })
}

test "of several counts that are sent at once, one is saved and the rest are refused" {
  play(() => {
    (_, ann, id) = anns_wedding()
    seen = Seen.of(position(ann, id))
    replies = simulate(only: [], () => {
      tasks.map_index(3, i => ann.post_call(Server.counts.submit(seen, 110 + i, "")))
    })

    expect replies.count(it => it.status() == 200) == 1
    expect replies[figures(ann, id).0 - 110].status() == 200
  })
}

test "a count is saved once, even if the server crashes or its disk fails" {
  play(() => {
    (_, ann, id) = anns_wedding()
    saving = Server.counts.submit(Seen.of(position(ann, id)), 90, "")
    same_call = ann.with_header("idempotency-key", "k1")
    _ = simulate(() => same_call.post_call(saving))
    expect same_call.send(saving).billed == 90
    expect ann.send(Server.events.history(id)).size == 2
  })
}

test "only its host moves a count, and only until the event begins" {
  play(() => {
    (caterer, ann, id) = anns_wedding()
    saving = Server.counts.submit(Seen.of(position(ann, id)), 90, "")
    expect joined("bo").send(saving) fails e and e.kind is :not_found
    expect caterer.send(saving) fails e and e.message == "Only the event's host can do that."
    wait_until(march(20, 18))
    expect send_count(ann, id, 90) fails e and e.message.contains("has begun")
  })
}

test "after fifty changes in a day, a host has to wait ten minutes for each of the rest" {
  play(() => {
    (_, ann, id) = anns_wedding()
    for guests in 1..=50 { send_count(ann, id, guests) }
    for guests in [51, 52] {
      wait(9m)
      expect send_count(ann, id, guests) fails e and e.message.contains("wait ten minutes")
      wait(1m)
      send_count(ann, id, guests)
    }

    wait(23h)
    send_count(ann, id, 53)
    expect send_count(ann, id, 54) fails e and e.message.contains("wait ten minutes")
    wait(1h)
    for guests in [54, 55] { send_count(ann, id, guests) }
  })
}

test "the caterer's edits don't stop a host from lowering their count before a checkpoint" {
  play(() => {
    (caterer, ann, id) = anns_wedding()
    wait_until(march(5, 20))
    send_count(ann, id, 90)
    for room in 0..50 {
      change_terms(caterer, id, terms => { terms.details.venue = "{room}" })
    }

    send_count(ann, id, 60)
    wait_until(march(6))
    expect figures(ann, id) == (60, 60, none)
  })
}

test "a host who has entered fifty replies in an evening can still meet that night's checkpoint" {
  play(() => {
    (_, ann, id) = anns_wedding()
    wait_until(march(5, 20))
    for regrets in 1..=50 { send_count(ann, id, 300 - regrets) }
    wait_until(march(5, 23))
    send_count(ann, id, 180)
    wait_until(march(6))
    expect figures(ann, id) == (180, 180, none)
  })
}
