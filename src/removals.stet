// Whether the meals that an edit takes off the menu may go.
import calls
import ../share/bill
import ../share/meals { Choices, are_on_menu }
import ./english { money }
import ./event { Event }
import ./event_rules { EventEdit }

// `saved` is `was` with its new terms. A refusal gives the first of these reasons that applies.
pub fn check(was: Event, saved: Event) {
  check_unwanted(was, saved)
  check_least_amount(was, saved)
  check_amount(was, saved)
}

// A meal stays while a guest has it, or a waiting request asks for it.
fn check_unwanted(was: Event, saved: Event) {
  claim succeeds
    == (are_on_menu(saved.standing.choices, saved.details)
      and are_on_menu(saved.request?.choices else [], saved.details))

  if removed_from(saved.standing.choices, was, saved) is some(names) {
    fail calls.invalid("Some guests have {names}. A meal can only be removed once nobody has it.")
  }

  if removed_from(saved.request?.choices else [], was, saved) is some(names) {
    fail calls.invalid("A waiting request asks for {names}. Answer the request first.")
  }
}

// Names the meals that are chosen, and no longer on the menu.
fn removed_from(choices: Choices, was: Event, saved: Event) -> Text? {
  if are_on_menu(choices, saved.details) { return none }
  lost = choices.filter(it => not saved.details.has_other_meal(it.meal))
  meals = lost.map(it => was.details.other_meal(it.meal) else panic("a choice was on the menu"))
  meals.map(it => it.name).join(" and ")
}

// One meal is billed by the guest, so removing the rest mustn't undo a guarantee of dearer ones.
fn check_least_amount(was: Event, saved: Event) {
  // A removal is only refused for this if the least amount would fall even with no cut in price.
  spec covered = max(was.details.price, saved.details.price).units * was.standing.floor
  claim if not saved.details.has_one_meal() or was.details.has_one_meal() {
    succeeds
  } else {
    succeeds == (bill.least_amount(was.order()).units <= covered)
  }

  (had, left) = (was.details, saved.details)
  if had.has_one_meal() or not left.has_one_meal() { return }

  least = bill.least_amount(was.order())
  if least > max(had.price, left.price) * was.standing.floor {
    names = had.other_meals.map(it => it.name).join(" or ")
    fail calls.invalid(
      "Keep {names} on the menu, or add another meal. The host has guaranteed {money(least, had.currency)}, and {had.main_meal} alone could come to less."
    )
  }
}

// Guests who are billed beyond the count go by the menu's lowest price, which a removal may raise.
fn check_amount(was: Event, saved: Event) {
  // Nothing else is refused for this.
  claim every now: Moment {
    succeeds == EventEdit { was, saved, by_host: false, now }.removal_adds_no_cost()
  }

  removed = was.details.meals_missing_from(saved.details)
  if removed.is_empty() { return }

  kept = saved.offering(removed)
  check_no_rise(kept, saved, "")
  check_no_rise(kept.undiscounted(), saved.undiscounted(), " with every discount taken back")
}

fn check_no_rise(kept: Event, saved: Event, condition: Str) {
  claim succeeds == (saved.amount() <= kept.amount())

  if saved.amount() <= kept.amount() { return }
  cheapest = kept.details.meals_missing_from(saved.details).min_by(it => it.price)
    else panic("the two only differ in the meals that are removed")
  (from, to) =
    (money(kept.amount(), kept.details.currency), money(saved.amount(), saved.details.currency))
  fail calls.invalid(
    "{cheapest.name} can't be removed, since the bill would rise from {from} to {to}{condition}."
  )
}
