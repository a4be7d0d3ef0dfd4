// What any edit of a saved event has to respect. `State.rules` asks these after every change.
import ../share/bill
import ../share/details { Details, Meal, main_id }
import ../share/meals { are_on_menu }
import ../share/order { Grant }
import ../share/range { Limit }
import ./event { Event }
import ./menus
import ./prices { Listing }

// `was` is the event just before the edit, with the checkpoints that were due by `now` passed.
pub data EventEdit { was: Event, saved: Event, by_host: Bool, now: Moment }

// Every rule on edits. The log gives the label of the first that's broken.
pub table EditRule | is_kept_by: fn(EventEdit) -> Bool    | label: Literal {
  floor            | EventEdit.keeps_floor                | "the least billed only rises, at a checkpoint or by a request"
  ceiling          | EventEdit.keeps_ceiling              | "a rise beyond the range has to be accepted"
  commitment       | EventEdit.commits_host               | "a request that's granted commits its host"
  count            | EventEdit.leaves_count_to_host       | "only the host chooses the count and the meals"
  caps             | EventEdit.keeps_caps                 | "a meal only goes over its cap by a request"
  terms            | EventEdit.leaves_terms_to_caterer    | "only the caterer changes the terms"
  in_time          | EventEdit.is_in_time                 | "an event is final once it has begun or been canceled"
  past             | EventEdit.keeps_the_past             | "nothing is backdated, and no checkpoint is undone"
  notice           | EventEdit.gives_notice               | "an earlier or stricter checkpoint needs notice"
  date             | EventEdit.gives_notice_of_date       | "an earlier date needs notice"
  price            | EventEdit.keeps_agreed_prices        | "the price is agreed before the count is bound"
  menu             | EventEdit.keeps_agreed_meals         | "the menu is agreed along with the price"
  removed          | EventEdit.keeps_removed_meals        | "a removed meal keeps its last price"
  least            | EventEdit.removal_keeps_least_amount | "leaving one meal doesn't lower the least amount"
  amount           | EventEdit.removal_adds_no_cost       | "removing a meal doesn't raise the amount"
}

fn EventEdit.keeps(self, rule: EditRule) -> Bool { (rule.is_kept_by)(self) }

pub fn EventEdit.broken_rule(self) -> EditRule? {
  claim (result is none) == @is_fair()

  EditRule.all.first_where(rule => not @keeps(rule))
}

// This is opaque, so that a mutation's proof can take it whole from a helper's claim.
pub spec fn EventEdit.is_fair(self) -> Bool {
  opaque

  EditRule.all.all(rule => @keeps(rule))
}

fn EventEdit.is_in_time(self) -> Bool { not @was.is_canceled and @now < @was.starts }

fn EventEdit.accepts_request(self) -> Bool {
  request = @was.request else return false
  not @by_host and request.meals() == @saved.standing.meals() and @saved.request is none
}

pub fn EventEdit.keeps_floor(self) -> Bool {
  floor = @saved.standing.floor
  floor == @was.standing.floor
    or (@accepts_request() and @was.standing.floor < floor <= @saved.standing.count)
}

// The bottom of the range rises with its top, as far as the count.
fn EventEdit.commits_host(self) -> Bool {
  (was, saved) = (@was.standing, @saved.standing)
  room = max(0, saved.count - was.floor)
  saved.floor - was.floor == min(saved.top() - was.top(), room)
}

// A Standing's count is never above its top, so this limits the count too.
fn EventEdit.keeps_ceiling(self) -> Bool {
  top = @saved.standing.top()
  top == @was.standing.top()
    or (@accepts_request() and top == @saved.standing.count and top > @was.standing.top())
}

// Caps are worked out from the checkpoints and the grants, so only a new grant can lift one.
pub fn EventEdit.keeps_caps(self) -> Bool {
  if @saved.granted != @was.granted { return @accepts_request() and @adds_its_grant() }
  meals = @saved.standing.meals()
  meals == @was.standing.meals() or @was.order().allows(meals)
}

fn EventEdit.adds_its_grant(self) -> Bool {
  (had, has) = (@was.granted, @saved.granted)
  has.size == had.size + 1
    and has[..had.size] == had
    and has[had.size] == Grant { checkpoints: @was.passed.size, standing: @saved.standing }
}

fn EventEdit.leaves_count_to_host(self) -> Bool {
  if @by_host or @accepts_request() { return true }
  asks_nothing = @saved.request is none or @saved.request == @was.request
  @saved.standing.meals() == @was.standing.meals() and asks_nothing
}

fn EventEdit.leaves_terms_to_caterer(self) -> Bool {
  not @by_host or @saved == Event { ..@was, standing: @saved.standing, request: @saved.request }
}

pub fn EventEdit.keeps_the_past(self) -> Bool {
  @saved.passed == @was.passed and lies_ahead(@saved, @now)
}

// Prices are settled once a checkpoint has passed, or it or the start is less than 48 hours away.
fn EventEdit.may_agree_prices(self) -> Bool {
  @was.passed.is_empty()
    and @saved.upcoming.all(it => it.at - @now >= 48h)
    and @saved.starts - @now >= 48h
}

fn EventEdit.leaves_prices_alone(self) -> Bool {
  @saved.details == @was.details and @saved.prices == @was.prices
}

// From then on, no meal costs more than was agreed for it, or for a removed one of the same name.
pub fn EventEdit.keeps_agreed_prices(self) -> Bool {
  if @leaves_prices_alone() or @may_agree_prices() { return true }
  @saved.details.currency == @was.details.currency
    and menus.exceeded_price(@was.prices.agreed_meals(), @saved.details.menu()) is none
}

// A meal then keeps its name and its agreed price, even if it's removed, and a new one's price is
// its agreed one.
pub fn EventEdit.keeps_agreed_meals(self) -> Bool {
  if @leaves_prices_alone() { return true }
  (agreed, menu) = (@was.prices.agreed_meals(), @saved.details.menu())
  if @may_agree_prices() { return @saved.prices.agreed_meals() == menu }

  added = menu.filter(meal => agreed.all(it => it.id != meal.id))
  @saved.prices.agreed_meals() == agreed + added
    and agreed.all(had => menu.all(it => it.id != had.id or it.name == had.name))
}

// The least amount may rest on a meal that's left the menu, so the event keeps its last price.
pub fn EventEdit.keeps_removed_meals(self) -> Bool {
  if @leaves_prices_alone() { return true }
  (had, left) = (@was.details, @saved.details)
  @was.prices.covers(had)
    and @saved.prices.removed_meals()
      == @was.prices.listings.filter_map(it => off_menu(it, had, left))
}

// A listed meal at its last price, unless it's on the menu that an edit leaves.
pub fn off_menu(listing: Listing, had: Details, left: Details) -> Meal? {
  Listing { id, name, last_price, .. } = listing
  if id == main_id or left.has_other_meal(id) { return none }
  Meal { id, name, price: had.other_meal(id)?.price else try last_price }
}

// With one meal, the least amount is at most its price times the bottom of the range.
pub fn EventEdit.removal_keeps_least_amount(self) -> Bool {
  (had, left) = (@was.details, @saved.details)
  if had.has_one_meal() or not left.has_one_meal() { return true }
  bill.least_amount(@was.order()) <= max(had.price, left.price) * @was.standing.floor
}

// An event costs no more without the meals that an edit removes than it would with them. That goes
// for the agreed prices too, since a discount can be taken back.
pub fn EventEdit.removal_adds_no_cost(self) -> Bool {
  if @saved.details == @was.details { return true }
  removed = @was.details.meals_missing_from(@saved.details)
  if removed.is_empty() { return true }
  kept = @saved.offering(removed)
  @saved.amount() <= kept.amount()
    and @saved.undiscounted().amount() <= kept.undiscounted().amount()
}

// Within the next 48 hours, a host meets no checkpoint that's earlier or stricter than they
// expected.
pub fn EventEdit.gives_notice(self) -> Bool {
  @saved.upcoming.all(left => {
    left.at - @now >= 48h
      or @was.upcoming.any(had => had.at <= left.at and allows_as_much(left.limit, had.limit))
  })
}

pub fn EventEdit.gives_notice_of_date(self) -> Bool {
  @saved.details.day >= @was.details.day or @saved.starts - @now >= 48h
}

fn allows_as_much(limit: Limit, expected: Limit) -> Bool {
  if limit.unit != expected.unit { return max(expected.fall, expected.rise) == 0 }
  limit.fall >= expected.fall and limit.rise >= expected.rise
}

// Whether a new event is open at its agreed prices, with no limits, choices or request yet, and
// nothing that's dated in the past.
pub fn starts_afresh(event: Event, now: Moment) -> Bool {
  has_no_limits = event.standing.floor == 0 and event.standing.ceiling is none
  has_no_past = event.passed.is_empty()
    and event.granted.is_empty()
    and event.prices.removed_meals().is_empty()
    and event.request is none
    and not event.is_canceled
  is_as_agreed = event.prices.agreed_meals() == event.details.menu()
  has_no_limits
    and has_no_past
    and event.standing.choices.is_empty()
    and is_as_agreed
    and lies_ahead(event, now)
}

// Whether an event is open, and has passed the checkpoints that are due.
pub spec fn is_current(event: Event, now: Moment) -> Bool {
  not event.is_canceled and lies_ahead(event, now)
}

fn lies_ahead(event: Event, now: Moment) -> Bool {
  event.starts > now and event.upcoming.all(it => it.at > now)
}

pub fn serves_its_choices(event: Event) -> Bool {
  event.details.has_distinct_ids()
    and are_on_menu(event.standing.choices, event.details)
    and are_on_menu(event.request?.choices else [], event.details)
}

// Whether time has nothing left to do to this event once it has begun or been canceled. An event
// that begins at midnight passes the checkpoint of its eve at that very moment.
pub fn comes_to_rest(event: Event) -> Bool {
  if event.is_canceled { return event.upcoming.is_empty() and event.request is none }
  event.upcoming.all(it => it.at <= event.starts)
}

// Such an event then reads the same for ever, even though `as_of` goes on being applied to it.
pub proof fn stays_final(event: Event, now: Moment, later: Moment) {
  require comes_to_rest(event) and now <= later
  require event.is_canceled or event.starts <= now
  claim event.as_of(later) == event.as_of(now)
}
