// Takes a wedding's meals through generated steps, in the real code and in a plain model. The model
// has one plate for each guest, and moves its caps as each thing happens.
import ../../share/bill { Bill }
import ../../share/details { Meal, Money }
import ../../share/meals { Meals }
import ../event { Event }
import ../helpers/steps { add, remove }
import ../helpers/wedding { child, choosing, fish, march, vegan, wedding_with_menu }
import ../revisions

type Beefs = Int where 0 <= it <= 110
type Others = Int where 0 <= it <= 35
type Nudge = Int where -12 <= it <= 12
type Which = Int where 0 <= it <= 3
type Other = Int where 1 <= it <= 3
type Dollars = Int where 0 <= it <= 55
type Days = Int where 0 <= it <= 3

type Action =
  | send(beefs: Beefs, fishes: Others, children: Others)
  | nudge(meal: Which, by: Nudge)
  | accept
  | charge(meal: Which, dollars: Dollars)
  | add(meal: Other)
  | remove(meal: Other, is_given_up: Bool)

data Step { days_later: Days, action: Action }

// Each list has Beef, Fish, Child and Vegan, whether or not they're on the menu.
data Model {
  today: Int = 1,
  numbers: List<Int> = [100, 0, 0, 0],
  menu: List<Int> = [0, 1, 2],
  cents: List<Int> = [4250, 4800, 1800, 5000],
  agreed: List<Int> = [4250, 4800, 1800, 5000],
  caps: List<Int> = [100_000, 100_000, 100_000, 100_000],
  low: Int = 0,
  high: Int = 100_000,
  asked: List<Int>? = none,
  guarantees: List<(List<Int>, Int)> = [],  // the numbers, and the bottom of the range
}

fn Model.plates(self, numbers: [Int]) -> List<Int> {
  var plates = List<Int>()
  for meal, cents in @cents { plates.grow_by(numbers[meal], cents) }
  plates.sorted()
}

fn Model.least(self) -> Int {
  sums = @guarantees.map(((numbers, low)) => @plates(numbers)[..min(low, numbers.sum())].sum())
  largest = sums.max() else 0
  if @menu.size == 1 { min(largest, @cents[0] * @low) } else { largest }
}

fn Model.amount(self) -> Int {
  if @menu.size == 1 { return @cents[0] * max(@low, @numbers.sum()) }
  missing = max(0, @low - @numbers.sum())
  max(
    @plates(@numbers).sum() + missing * (@menu.map(meal => @cents[meal]).min() else never),
    @least(),
  )
}

fn Model.end_day(edit self) {
  for (day, percent) in [(5, 20), (10, 10), (17, 0)] {
    if day != @today { continue }
    count = @numbers.sum()
    room = count * percent / 100
    (@low, @high) = (max(@low, count - room), min(@high, count + room))
    for meal in 0..4 { @caps[meal] = min(@caps[meal], @numbers[meal] + room) }
    @guarantees.push((@numbers, @low))
  }

  @today += 1
}

fn Model.send(edit self, numbers: List<Int>) {
  @asked = none
  is_over = numbers.sum() > @high or [0, 1, 2, 3].any(meal => numbers[meal] > @caps[meal])
  if is_over { @asked = numbers } else { @numbers = numbers }
}

fn Model.accept(edit self) {
  @numbers = @asked.take() else return
  while @high < @numbers.sum() {
    @high += 1
    if @low < @numbers.sum() { @low += 1 }
  }

  for meal in 0..4 { @caps[meal] = max(@caps[meal], @numbers[meal]) }
  @guarantees.push((@numbers, @low))
}

fn Model.charge(edit self, meal: Int, cents: Int) {
  is_in_time = @today <= 3
  if is_in_time or cents <= @agreed[meal] { @cents[meal] = cents }
  if is_in_time { @agreed = @cents }
}

fn Model.remove(edit self, meal: Int) {
  is_wanted = @numbers[meal] > 0 or (@asked is some(asked) and asked[meal] > 0)
  var after = copy self
  after.menu.retain(it => it != meal)
  raises_bill =
    after.amount() > @amount() or after.undiscounted().amount() > @undiscounted().amount()
  if not is_wanted and after.least() == @least() and not raises_bill { @menu = after.menu }
}

fn Model.undiscounted(self) -> Model {
  var model = copy self
  for meal in @menu { model.cents[meal] = @agreed[meal] }
  model
}

fn send(edit event: Event, edit model: Model, entered: [Int]) {
  numbers = List.filled_by(4, meal => if model.menu.has(meal) { entered[meal] } else { 0 })
  wanted = Meals { count: numbers.sum(), choices: choosing(numbers[1], numbers[2], numbers[3]) }
  _ = event.submit(wanted, "", march(model.today, 12))
  model.send(numbers)
}

fn act(edit event: Event, edit model: Model, action: Action) {
  var terms = event.terms(), numbers = copy model.numbers
  edit details = terms.details
  match action {
    :send(beefs, fishes, children) => send(edit event, edit model, [beefs, fishes, children, 0])
    :nudge(meal, by) => {
      numbers[meal] = max(0, numbers[meal] + by)
      send(edit event, edit model, numbers)
    }
    :accept => {
      if event.request.take() is some(request) { event.grant(request.meals()) }
      model.accept()
    }
    :charge(meal, dollars) => if model.menu.find(meal) is some(at) {
      price = Money.units(dollars * 100)
      if at == 0 { details.price = price } else { details.other_meals[at - 1].price = price }
      model.charge(meal, dollars * 100)
    }
    :add(meal) => if not model.menu.has(meal) {
      price = Money.units(model.agreed[meal])
      details.other_meals.push(Meal { ..[fish, child, vegan][meal - 1], price })
      model.menu.push(meal)
      model.cents[meal] = model.agreed[meal]
    }
    :remove(meal, is_given_up) => {
      numbers[meal] = 0
      if is_given_up { send(edit event, edit model, numbers) }
      details.other_meals.retain(it => it.id != meal)
      model.remove(meal)
    }
  }

  // An edit that's refused shows in the menu and its prices.
  event = revisions.revised(event, terms, march(model.today, 12)) catch e {
    reasons: List<Text> = if action is :remove(_, _) {
      ["Some guests have", "A waiting request", "Keep"]
    } else {
      ["The agreed price"]
    }

    expect reasons.any(it => e.message.starts_with(it))
      or (action is :remove(_, _) and e.message.contains("the bill would rise"))
    return
  }
}

fn compare(steps: [Step]) {
  var wedding = wedding_with_menu(), model = Model {}
  for step in steps {
    before = Bill(wedding.order())
    for _ in 0..min(step.days_later, 20 - model.today) { model.end_day() }
    wedding = wedding.as_of(march(model.today, 12))
    expect Bill(wedding.order()).amount() == before.amount()

    act(edit wedding, edit model, step.action)
    (order, menu) = (wedding.order(), wedding.details.menu())
    after = Bill(order)
    expect menu.map(it => (it.id, it.price.units)) == model.menu.map(it => (it, model.cents[it]))
    expect List.filled_by(4, meal => order.standing.meals().number(meal)) == model.numbers
    expect menu.map(it => order.cap(it.id) else 100_000) == model.menu.map(it => model.caps[it])
    expect (order.standing.floor, order.standing.top()) == (model.low, model.high)
    expect (wedding.request is none) == (model.asked is none)
    expect (after.amount().units, after.least_amount.units) == (model.amount(), model.least())

    if step.action is not :charge(_, _) { expect after.least_amount >= before.least_amount }
    if step.action is :remove(_, _) { expect after.amount() <= before.amount() }
    if step.action is :nudge(_, by) and by < 0 {
      expect after.amount() <= before.amount() and wedding.request is none
    }
  }
}

test "the meals, caps and amounts match the model's" (steps: List<Step>) { compare(steps) }

// Nor would many of them remove a meal while guests are billed beyond the count.
test "they match once a host has dropped below the range" (
  fishes: Others,
  children: Others,
  beefs_left: Beefs,
  discounts: List<(Which, Dollars)>,
  removals: List<Other>,
) {
  start: List<Action> = [:send(70, fishes, children), :add(3), :send(beefs_left, 0, 0)]
  edits = discounts.map(((meal, dollars)) => Action.charge(meal, dollars))
    + removals.map(meal => Action.remove(meal, false))
  compare(
    start.map(action => Step { days_later: 3, action })
      + edits.map(action => Step { days_later: 0, action })
  )
}

// Few of those steps would leave one meal after a checkpoint has counted others.
test "they match once the menu has been cut down late" (
  fishes: Others,
  children: Others,
  is_refilled: Bool,
  steps: List<Step>,
) {
  actions: List<Action> = [
    :send(70, fishes, children),
    if is_refilled { :send(110, 0, 0) } else { :accept },
    :accept,
    :remove(1, true),
    :remove(2, true),
  ]
  compare(actions.map(action => Step { days_later: 3, action }) + steps)
}
