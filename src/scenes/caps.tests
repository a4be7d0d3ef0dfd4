// Ann has 70 Beef, 20 Fish and 10 Child when her first checkpoint passes.
import calls { Seen }
import server/scenarios
import ../../share/range { Limit }
import ../counts
import ../helpers/readings { caps, figures, numbers, position, range_of }
import ../helpers/starts { ann_has_chosen }
import ../helpers/steps { accept, change_terms, decline, edit_menu, send_count, wait_until }
import ../helpers/wedding { choosing, march, planned, vegan }
import ../main { play }

with scenarios

test "a meal over its cap makes a request, and accepting lifts just that cap" {
  play(() => {
    (caterer, ann, id) = ann_has_chosen()
    expect caps(ann, id) == []
    wait_until(march(7, 9))
    expect caps(ann, id) == [90, 40, 30]
    for fishes in [30, 40, 41] { send_count(ann, id, 100, choices: choosing(fishes, 10)) }
    expect numbers(ann, id) == [50, 40, 10] and figures(ann, id) == (100, 100, 100)

    accept(caterer, id)
    expect numbers(ann, id) == [49, 41, 10] and range_of(ann, id) == (80, 120)
    expect caps(ann, id) == [90, 41, 30]
    wait_until(march(11))
    expect caps(ann, id) == [59, 41, 20]
  })
}

test "the main meal has a cap too, and a request that's declined lifts nothing" {
  play(() => {
    (caterer, ann, id) = ann_has_chosen()
    wait_until(march(7, 9))
    send_count(ann, id, 91)
    expect figures(ann, id) == (100, 100, 91)
    decline(caterer, id)
    expect numbers(ann, id) == [70, 20, 10] and caps(ann, id) == [90, 40, 30]
    send_count(ann, id, 90)
    expect numbers(ann, id) == [90, 0, 0]
  })
}

test "a meal that's added later counts as having had 0" {
  play(() => {
    (caterer, ann, id) = ann_has_chosen()
    (day, cap) = each((7, 20), (11, 10), (18, 0))
    wait_until(march(day))
    expect edit_menu(caterer, id, it => it.other_meals.push(vegan)) == ""
    expect caps(ann, id)[3] == cap
    for vegans in [cap, cap + 1] { send_count(ann, id, 100, choices: choosing(20, 10, vegans)) }
    expect numbers(ann, id)[3] == cap and position(ann, id).request is not none
  })
}

test "a cap goes by its checkpoint's own rise, in its own unit" {
  play(() => {
    (caterer, ann, id) = ann_has_chosen()
    change_terms(caterer, id, terms => {
      terms.checkpoints[1].limit = Limit { fall: 1, rise: 7, unit: :guests }
    })

    wait_until(march(7, 9))
    send_count(ann, id, 120, choices: choosing(30, 10))
    wait_until(march(11))
    expect range_of(ann, id) == (119, 120) and caps(ann, id) == [87, 37, 17]
  })
}

test "meals aren't sent from a screen that has missed a checkpoint, even if the range is the same" {
  play(() => {
    (caterer, ann, id) = ann_has_chosen()
    change_terms(caterer, id, terms => { terms.checkpoints[1] = planned(10, 20) })
    wait_until(march(7, 9))
    send_count(ann, id, 100, choices: choosing(10, 10))
    seen = Seen.of(position(ann, id))
    wait_until(march(11))
    expect position(ann, id).standing == seen.value.standing
    expect ann.send(Server.counts.submit(seen, 100, "", choosing(40, 10))) fails e
      and e.code == "changed_elsewhere"
  })
}
