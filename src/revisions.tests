import server/scenarios
import ./bookings
import ./events
import ./helpers/readings { figures, position }
import ./helpers/starts { ann_has_asked, anns_wedding }
import ./helpers/steps { cancel, change_terms, send_count, wait_until }
import ./helpers/wedding { march, on_march, planned, wedding_for }
import ./main { play }

with scenarios

test "the caterer can replace the checkpoints to come, but one that has passed still counts" {
  play(() => {
    (caterer, ann, id) = anns_wedding()
    wait_until(march(7))
    change_terms(caterer, id, terms => { terms.checkpoints = [planned(12, 5)] })
    wait_until(march(12))
    expect position(ann, id).standing.floor == 80
    wait_until(march(13))
    expect position(ann, id).standing.floor == 95
  })
}

test "a checkpoint can't be backdated, or edited by a form that was open as it passed" {
  play(() => {
    (caterer, ann, id) = anns_wedding()
    outdated = caterer.send(Server.revisions.current_terms(id))
    wait_until(march(6))
    without_any = Edit.of(outdated, Terms { ..outdated, checkpoints: [] })
    expect caterer.send(Server.revisions.revise(id, without_any)) fails e
      and e.code == "changed_elsewhere"
    expect change_terms(caterer, id, terms => terms.checkpoints.push(planned(4, 0))) fails e
      and e.message.contains("already passed")
    expect position(ann, id).standing.floor == 80
  })
}

test "a new time zone moves the start and the checkpoints to come, but not one that has passed" {
  play(() => {
    (caterer, ann, id) = anns_wedding()
    wait_until(march(7))
    (zone, later) = each(("Pacific/Honolulu", 10h), ("Asia/Kolkata", -330m))
    change_terms(caterer, id, terms => { terms.details.zone = zone })
    summary = ann.send(Server.events.one(id))
    expect summary.passed.map(it => it.checkpoint.at) == [march(6)]
    expect summary.upcoming.map(it => it.at) == [march(11) + later, march(18) + later]
    expect summary.starts == march(20, 18) + later
  })
}

test "a revision is in the history, unless it changes nothing" {
  play(() => {
    (caterer, ann, id) = anns_wedding()
    change_terms(caterer, id, terms => terms.checkpoints.reverse())
    expect ann.send(Server.events.history(id)).size == 1
    change_terms(caterer, id, terms => { terms.details.day = on_march(27) })
    expect ann.send(Server.events.history(id))[1].change is :revised(was, saved)
      and (was.details.day, saved.details.day) == (on_march(20), on_march(27))
    expect ann.send(Server.events.one(id)).starts == march(27, 18)
  })
}

test "a canceled event keeps its numbers, and takes no more changes" {
  play(() => {
    (caterer, ann, id) = ann_has_asked()
    cancel(caterer, id)
    wait_until(march(18))
    expect figures(ann, id) == (100, 100, none) and position(ann, id).standing.floor == 80
    expect send_count(ann, id, 90) fails e and e.message == "This event has been canceled."
    expect change_terms(caterer, id, _ => {}) fails e and e.message.contains("canceled")
  })
}

test "only a canceled event can be deleted, and the others keep their history" {
  play(() => {
    (caterer, ann, id) = anns_wedding()
    other_id = caterer.send(Server.bookings.book(wedding_for("ann")))
    expect caterer.send(Server.revisions.delete(id)) fails e and e.message.contains("Cancel")
    cancel(caterer, id)
    caterer.send(Server.revisions.delete(id))
    expect ann.send(Server.events.history(id)) fails e and e.kind is :not_found
    expect ann.send(Server.events.history(other_id)).size == 1
  })
}

test "a host can't edit, cancel or delete their own event" {
  play(() => {
    (caterer, ann, id) = anns_wedding()
    terms = caterer.send(Server.revisions.current_terms(id))
    without_any = Edit.of(terms, Terms { ..terms, checkpoints: [] })
    expect ann.send(Server.revisions.revise(id, without_any)) fails e and e.kind is :forbidden
    for call in [Server.revisions.cancel(Seen.of(position(ann, id))), Server.revisions.delete(id)] {
      expect ann.send(call) fails e and e.kind is :forbidden
    }
  })
}
