// Mail waits while the relay is down, and anything can happen in the meantime. This compares what's
// then sent with what the server tells the same people.
import calls { Seen }
import server/scenarios { Checkpoint, TestClient, checkpoint, set_peer, wait }
import ../bookings { anns_wedding }
import ../counts { position, send_count, wait_until }
import ../event { march }
import ../events
import ../main { play }
import ../people { invited }
import ../revisions
import ../roles { Role }

with scenarios

type Upset = give_cook(Role) | disable_cook(Bool) | cancel | delete
type Upsets = List<Upset> where it.size <= 3

fn cause(upset: Upset, caterer: TestClient, id: Str, cook_id: Str) {
  match upset {
    :give_cook(role) => caterer.send(Server.people.set_role(cook_id, role))
    :disable_cook(is_disabled) => caterer.send(Server.people.set_disabled(cook_id, is_disabled))
    :cancel | :delete => {
      caterer.send(Server.revisions.cancel(Seen.of(position(caterer, id))))
      if upset is :delete { caterer.send(Server.revisions.delete(id)) }
    }
  }
}

fn was_told(name: Str, news: Str, since: Checkpoint) -> Bool {
  since.outgoing_calls("MAIL {name}@example.com").any(mail => mail.body.contains(news))
}

test "late mail goes to just those who should still have it" (upsets: Upsets) {
  set_time_limit(2m)
  play(() => {
    ((caterer, ann, id), (_, cook_id)) = (anns_wedding(), invited("cook", :staff))
    wait_until(march(8, 9) - 1m)
    set_peer("smtp", :down)
    send_count(ann, id, 150)
    wait(2m)
    for upset in upsets {
      // Only an event that's already been canceled refuses one.
      cause(upset, caterer, id, cook_id) catch e { expect e.kind is :invalid | :not_found }
    }

    since = checkpoint()
    set_peer("smtp", :ok)
    wait(15m)

    cook = caterer.send(Server.people.list()).first_where(it => it.id == cook_id) else never
    is_on_staff = cook.role is not :host and not cook.is_disabled
    expect was_told("cook", "Wedding", since) == is_on_staff

    open = ann.send(Server.events.list()).first_where(it => it.status is :open)
    expect was_told("ann", "has been canceled", since) == (open is none)
  })
}
