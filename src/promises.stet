// Proves what `State.rules` and the passing of time mean for an event's amount. Nothing calls this.
import ../share/bill { Bill, floor_has_only_risen, has_price_cut, least_amount }
import ./event { Event }
import ./event_rules { EventEdit }

pub proof fn time_never_changes_the_amount(was: Event, now: Moment) {
  claim Bill(was.as_of(now).order()).amount() == Bill(was.order()).amount()
  claim least_amount(was.as_of(now).order()) >= least_amount(was.order())

  bill.checkpoints_keep_amount(was.order(), was.as_of(now).order())
}

pub proof fn only_a_price_cut_lowers_the_least_amount(change: EventEdit) {
  require change.keeps_the_past() and change.keeps_caps()
  claim least_amount(change.saved.order()) >= least_amount(change.was.order())
    or cuts_a_price(change)

  if not cuts_a_price(change) {
    bill.least_amount_holds(change.was.order(), change.saved.order())
  }
}

spec fn cuts_a_price(change: EventEdit) -> Bool {
  (was, saved) = (change.was, change.saved)
  any it in was.passed { has_price_cut(was.details, saved.details, it.standing) }
    or any it in was.granted { has_price_cut(was.details, saved.details, it.standing) }
}

// `bill.one_meal_is_billed_by_the_guest` relies on this, so it has to hold from the booking on.
pub proof fn the_floor_only_rises(change: EventEdit) {
  spec (was, now) = (change.was, change.now)
  claim if event_rules.starts_afresh(was, now) { floor_has_only_risen(was.order()) }
  claim if floor_has_only_risen(was.order()) { floor_has_only_risen(was.as_of(now).order()) }
  claim if floor_has_only_risen(was.order())
      and change.keeps_floor()
      and change.keeps_the_past()
      and change.keeps_caps() {
    floor_has_only_risen(change.saved.order())
  }
}
