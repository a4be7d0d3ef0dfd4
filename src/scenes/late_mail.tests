// Mail waits while the relay is down, and anything can happen in the meantime. This compares what's
// then sent with what the server tells the same people.
import server/scenarios { Checkpoint, TestClient, checkpoint, kill, set_peer, start, wait }
import ../events
import ../helpers/accounts { invited }
import ../helpers/starts { anns_wedding }
import ../helpers/steps { cancel, change_terms, send_count, wait_until }
import ../helpers/wedding { march, on_march }
import ../main { play }
import ../people
import ../revisions
import ../roles { Role }

with scenarios

type Upset =
  | give_cook(Role)
  | disable_cook(Bool)
  | cancel
  | delete
  | change_price
  | move_checkpoint
  | pass_checkpoint

type Upsets = List<Upset> where it.size <= 3

fn cause(upset: Upset, caterer: TestClient, id: Str, cook_id: Str) {
  match upset {
    :give_cook(role) => caterer.send(Server.people.set_role(cook_id, role))
    :disable_cook(is_disabled) => caterer.send(Server.people.set_disabled(cook_id, is_disabled))
    :cancel | :delete => {
      cancel(caterer, id)
      if upset is :delete { caterer.send(Server.revisions.delete(id)) }
    }
    :change_price => change_terms(caterer, id, terms => { terms.details.price = 40 })
    :move_checkpoint =>
      change_terms(caterer, id, terms => { terms.checkpoints[0].day = on_march(15) })
    :pass_checkpoint => {
      kill()
      wait_until(max(Clock.now(), march(11)))
      start([])
    }
  }
}

fn was_told(name: Str, news: Str, since: Checkpoint) -> Bool {
  since.outgoing_calls("MAIL {name}@example.com").any(mail => mail.body.contains(news))
}

fn check_late_mail(upsets: [Upset]) {
  play(() => {
    ((caterer, ann, id), (_, cook_id)) = (anns_wedding(), invited("cook", :staff))
    wait_until(march(8, 9) - 1m)
    set_peer("smtp", :down)
    send_count(ann, id, 150)
    wait(2m)  // The reminder for March 10 is now waiting too.
    for upset in upsets {
      // Only an event that's already been canceled refuses one.
      cause(upset, caterer, id, cook_id) catch e { expect e.kind is :invalid | :not_found }
    }

    since = checkpoint()
    set_peer("smtp", :ok)
    wait(15m)

    cook = caterer.send(Server.people.list()).first_where(it => it.id == cook_id) else never
    is_on_staff = cook.role is not :host and not cook.is_disabled
    expect was_told("cook", "Wedding", since) == is_on_staff

    open = ann.send(Server.events.list()).first_where(it => it.status is :open)
    expect was_told("ann", "has been canceled", since) == (open is none)
    is_to_come = open is some(summary) and summary.upcoming.any(it => it.day == on_march(10))
    expect was_told("ann", "by March 10", since) == is_to_come
  })
}

test "late mail goes to just those who should still have it" (upsets: Upsets) {
  set_time_limit(2m)
  check_late_mail(upsets)
}

test "a late reminder is sent just if its checkpoint is still to come" {
  check_late_mail([each(Upset.change_price, :move_checkpoint, :pass_checkpoint, :delete)])
}
