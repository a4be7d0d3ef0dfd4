// The order that mail arrives in, once the relay has held some of it up.
import calls { Seen }
import server/scenarios { Checkpoint, TestClient, checkpoint, kill, set_peer, start, wait }
import ../bookings { wedding_for }
import ../counts { position, send_count, wait_until }
import ../event { choosing, march }
import ../main { play }
import ../menus { ann_has_chosen }
import ../people { invited }
import ../requests
import ../revisions
import ./caps { accept }

with scenarios

// The subject of each mail that has reached them, oldest first.
pub fn inbox(name: Str, since: Checkpoint) -> List<Text> {
  since.outgoing_calls("MAIL {name}@example.com").map(mail => mail.header("subject"))
}

fn decline(caterer: TestClient, id: Str) {
  caterer.send(Server.requests.decline(Seen.of(position(caterer, id)), ""))
}

fn cancel(caterer: TestClient, id: Str) {
  caterer.send(Server.revisions.cancel(Seen.of(position(caterer, id))))
}

const declined = "Wedding: your request was declined"
const accepted = "Wedding: your request was accepted"
const booked = "Wedding: your event is booked"
const canceled = "Wedding: your event has been canceled"

test "two requests and their answers arrive in order, even across a restart" {
  play(() => {
    ((caterer, ann, id), _) = (ann_has_chosen(), invited("cook", :staff))
    wait_until(march(6, 9))
    since = checkpoint()
    set_peer("smtp", :down)
    send_count(ann, id, 130, choices: choosing(20, 10))
    decline(caterer, id)
    wait(10m)
    send_count(ann, id, 125, choices: choosing(20, 10))
    if each(false, true) {
      kill()
      start([])
    }

    set_peer("smtp", :ok)
    accept(caterer, id)
    wait(15m)
    expect inbox("ann", since) == [declined, accepted]
    for name in ["admin", "cook"] {
      expect inbox(name, since) == [130, 125].map(it => "Wedding: a request for {it} guests")
    }
  })
}

test "a booking that the relay held up arrives before its cancellation" {
  play(() => {
    (caterer, _, _) = ann_has_chosen()
    since = checkpoint()
    set_peer("smtp", :down)
    id = caterer.send(Server.bookings.book(wedding_for("ann")))
    wait(40s)
    set_peer("smtp", :ok)
    cancel(caterer, id)
    wait(15m)
    expect inbox("ann", since) == [booked, canceled]
  })
}

test "a reminder that's dropped doesn't hold up the cancellation" {
  play(() => {
    (caterer, _, id) = ann_has_chosen()
    wait_until(march(8, 8))
    since = checkpoint()
    set_peer("smtp", :down)
    wait_until(march(9, 9))
    cancel(caterer, id)
    wait_until(march(9, 12))
    set_peer("smtp", :ok)
    wait(15m)
    expect inbox("ann", since) == [canceled]
  })
}
