// An event as it's saved, and what can happen to it. access.stet says who may do each thing.
import server/store
import ../share/bill { Bill }
import ../share/details { Details, Meal, Money, main_id }
import ../share/history { Change, Note }
import ../share/meals { Meals }
import ../share/order { Grant, Order }
import ../share/range { Checkpoint, Guests, Stage, Standing }
import ../share/summary { Request, Status }
import ../share/terms { Planned, Terms }
import ./event_rules { EventEdit }
import ./old_events { EventV2 }
import ./prices { PriceList }

// Nothing has to run at midnight for a checkpoint to count. It stays in `upcoming` until the next
// change, and whoever reads or changes the event first brings it up to date with `as_of`.
pub data Event {
  details: Details,
  starts: Moment,
  standing: Standing,
  passed: List<Stage> = [],
  upcoming: List<Checkpoint>,  // soonest first
  request: Request? = none,
  is_canceled: Bool = false,
  granted: List<Grant> = [],
  prices: PriceList,
}

pub Event is store.Row {
  version = 3

  fn upgrade(take old: EventV2) -> Event {
    Event {
      prices: old.price_list(),
      details: old.details,
      starts: old.starts,
      standing: old.standing,
      passed: old.passed,
      upcoming: old.upcoming,
      request: old.request,
      is_canceled: old.is_canceled,
      granted: old.granted,
    }
  }
}

pub fn Event.order(self) -> Order {
  Order {
    details: @details,
    standing: @standing,
    passed: @passed,
    granted: @granted,
    removed_meals: @prices.removed_meals(),
  }
}

pub fn Event.amount(self) -> Money { Bill(@order()).amount() }

// The event with every discount taken back. A meal that's off the menu keeps its last price.
pub fn Event.undiscounted(self) -> Event {
  agreed = @prices.agreed_meals()
  price = agreed.first_where(it => it.id == main_id)?.price else @details.price
  other_meals =
    @details.other_meals.map(meal => agreed.first_where(it => it.id == meal.id) else meal)
  Event { ..self, details: Details { ..@details, price, other_meals } }
}

// The event with those meals back on its menu.
pub fn Event.offering(self, meals: List<Meal>) -> Event {
  Event { ..self, details: Details { ..@details, other_meals: @details.other_meals + meals } }
}

pub fn Event.status(self, now: Moment) -> Status {
  if @is_canceled { :canceled } else if now >= @starts { :begun } else { :open }
}

// The count hasn't moved since this was saved, so it's what each due checkpoint measures from.
pub fn Event.as_of(self, now: Moment) -> Event {
  // The rules and the mutations both call this, so only these claims would notice a mistake in it.
  claim result.standing == @standing.as_of(@upcoming, now)
  claim result.upcoming == @upcoming.filter(it => now < it.at)
  claim (result.details, result.starts, result.is_canceled) == (@details, @starts, @is_canceled)
  claim result.granted == @granted and result.prices == @prices

  // A request waits, however many checkpoints pass, and lapses only as the event begins.
  claim if now < @starts { result.request == @request } else { result.request is none }

  // Each checkpoint that's due gets one stage, with the range as it stood at its own moment.
  spec passing = @upcoming.filter(it => it.at <= now)
  claim result.passed.size == @passed.size + passing.size
  claim result.passed[..@passed.size] == @passed
  claim every i in 0..passing.size {
    result.passed[@passed.size + i].checkpoint == passing[i]
      and result.passed[@passed.size + i].standing == @standing.as_of(passing, passing[i].at)
  }

  // No checkpoint is lost or counted twice, and none shows a count or a bill that the host never
  // had.
  claim result.passed.size + result.upcoming.size == @passed.size + @upcoming.size
  claim every stage in result.passed[@passed.size..] {
    stage.standing.count == @standing.count and stage.standing.billed() == @standing.billed()
  }

  // The proofs of `State.rules` rest on this.
  claim if event_rules.comes_to_rest(self) { event_rules.comes_to_rest(result) }

  due = @upcoming.filter(checkpoint => checkpoint.at <= now)
  Event {
    ..self,
    standing: @standing.as_of(@upcoming, now),
    passed: @passed + @standing.stages(due),
    upcoming: @upcoming.filter(checkpoint => checkpoint.at > now),
    request: if now < @starts { @request } else { none },
  }
}

pub fn Event.terms(self) -> Terms {
  claim result.details == @details and result.checkpoints.size == @upcoming.size
  claim every i in 0..@upcoming.size {
    result.checkpoints[i].day == @upcoming[i].day
      and result.checkpoints[i].limit == @upcoming[i].limit
  }

  checkpoints =
    @upcoming.map(it => Planned { id: it.day.day_number(), day: it.day, limit: it.limit })
  Terms { details: @details, checkpoints }
}

// Takes a count and its meals from the host, in place of any that they were waiting on.
pub fn Event.submit(edit self, wanted: Meals, note: Note, now: Moment) -> Change {
  claim if (old self).order().allows(wanted) {
    @standing.meals() == wanted and @standing.has_range_of(old @standing) and @request is none
  } else {
    @standing == old @standing and @request is some(request) and request.meals() == wanted
  }

  // Telling the caterer of fewer guests never costs a host more.
  claim if wanted.count <= old @standing.count { @standing.billed() <= old @standing.billed() }

  // The proofs of `State.rules` rest on these.
  claim if event_rules.comes_to_rest(old self) and not @is_canceled {
    event_rules.comes_to_rest(self)
  }

  claim if event_rules.is_current(old self, now) {
    EventEdit { was: old self, saved: self, by_host: true, now }.is_fair()
  }

  (guests, choices) = (wanted.count, wanted.choices)
  if not @order().allows(wanted) {
    @request = Request { guests, note, at: now, choices }
    return :asked(guests)
  }

  was = @standing.count
  @standing = @standing.with_count(guests, choices)
  @request = none
  :counted(was)
}

pub fn Event.grant(edit self, wanted: Meals) {
  Order { standing, granted, .. } = @order().granting(wanted)
  (@standing, @granted) = (standing, granted)
}

// The checkpoints that were still to come are dropped, so the numbers stay as they are now.
pub fn Event.cancel(edit self, now: Moment) {
  // The proofs of `State.rules` rest on this.
  claim if event_rules.is_current(old self, now) {
    EventEdit { was: old self, saved: self, by_host: false, now }.is_fair()
  }

  (@is_canceled, @request, @upcoming) = (true, none, [])
}
