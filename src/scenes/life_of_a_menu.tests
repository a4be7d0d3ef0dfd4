// Takes a wedding's meals through generated steps, in the real code and in a plain model. The model
// has one plate for each guest, and moves its caps as each thing happens.
import ../../share/bill { Bill }
import ../../share/details { Money }
import ../../share/meals { Meals }
import ../agreement
import ../event { Event, choosing, march, vegan, wedding_with_menu }
import ../schedule { Schedule }

type Beefs = Int where 0 <= it <= 110
type Others = Int where 0 <= it <= 35
type Nudge = Int where -12 <= it <= 12
type Which = Int where 0 <= it <= 3
type Dollars = Int where 0 <= it <= 55
type Days = Int where 0 <= it <= 3

type Action =
  | send(beefs: Beefs, fishes: Others, children: Others)
  | nudge(meal: Which, by: Nudge)
  | accept
  | charge(meal: Which, dollars: Dollars)
  | add_vegan

data Step { days_later: Days, action: Action }

// Each list has Beef, Fish, Child and Vegan, but Vegan has no price until it's added.
data Model {
  today: Int = 1,
  numbers: List<Int> = [100, 0, 0, 0],
  cents: List<Int> = [4250, 4800, 1800],
  agreed: List<Int> = [4250, 4800, 1800],
  caps: List<Int> = [100_000, 100_000, 100_000, 100_000],
  low: Int = 0,
  high: Int = 100_000,
  asked: List<Int>? = none,
  guarantees: List<(List<Int>, Int)> = [],  // the numbers, and the bottom of the range
}

fn Model.plates(self, numbers: [Int]) -> List<Int> {
  var plates = List<Int>()
  for meal, cents in @cents { plates.grow_by(numbers[meal], cents) }
  plates.sorted()
}

fn Model.least(self) -> Int {
  @guarantees.map(((numbers, low)) => @plates(numbers)[..min(low, numbers.sum())].sum()).max()
    else 0
}

fn Model.amount(self) -> Int {
  missing = max(0, @low - @numbers.sum())
  max(@plates(@numbers).sum() + missing * (@cents.min() else never), @least())
}

fn Model.end_day(edit self) {
  for (day, percent) in [(5, 20), (10, 10), (17, 0)] {
    if day != @today { continue }
    count = @numbers.sum()
    room = count * percent / 100
    (@low, @high) = (max(@low, count - room), min(@high, count + room))
    for meal in 0..4 { @caps[meal] = min(@caps[meal], @numbers[meal] + room) }
    @guarantees.push((@numbers, @low))
  }

  @today += 1
}

fn Model.send(edit self, numbers: List<Int>) {
  @asked = none
  is_over = numbers.sum() > @high or [0, 1, 2, 3].any(meal => numbers[meal] > @caps[meal])
  if is_over { @asked = numbers } else { @numbers = numbers }
}

fn Model.accept(edit self) {
  @numbers = @asked.take() else return
  while @high < @numbers.sum() {
    @high += 1
    if @low < @numbers.sum() { @low += 1 }
  }

  for meal in 0..4 { @caps[meal] = max(@caps[meal], @numbers[meal]) }
  @guarantees.push((@numbers, @low))
}

fn Model.charge(edit self, meal: Int, cents: Int) {
  is_in_time = @today <= 3
  if is_in_time or cents <= @agreed[meal] { @cents[meal] = cents }
  if is_in_time { @agreed = @cents }
}

fn send(edit event: Event, edit model: Model, numbers: List<Int>) {
  wanted = Meals { count: numbers.sum(), choices: choosing(numbers[1], numbers[2], numbers[3]) }
  _ = event.submit(wanted, "", march(model.today, 12))
  model.send(numbers)
}

fn act(edit event: Event, edit model: Model, action: Action) {
  var details = copy event.details
  match action {
    :send(beefs, fishes, children) => send(edit event, edit model, [beefs, fishes, children, 0])
    :nudge(meal, by) => if meal < model.cents.size {
      var numbers = copy model.numbers
      numbers[meal] = max(0, numbers[meal] + by)
      send(edit event, edit model, numbers)
    }
    :accept => {
      if event.request.take() is some(request) { event.grant(request.meals()) }
      model.accept()
    }
    :charge(meal, dollars) => if meal < model.cents.size {
      price = Money.units(dollars * 100)
      if meal == 0 { details.price = price } else { details.other_meals[meal - 1].price = price }
      model.charge(meal, dollars * 100)
    }
    :add_vegan => if model.cents.size == 3 {
      details.other_meals.push(vegan)
      model.cents.push(5000)
      model.agreed.push(5000)
    }
  }

  // An edit that's refused shows in the prices.
  dates = Schedule { starts: event.starts, upcoming: event.upcoming }
  agreement.revise(edit event, details, dates, march(model.today, 12)) catch e {
    expect e.message.starts_with("The agreed price")
  }
}

test "the meals, caps and amounts match the model's" (steps: List<Step>) {
  var wedding = wedding_with_menu(), model = Model {}
  for step in steps {
    before = Bill(wedding.order())
    for _ in 0..min(step.days_later, 20 - model.today) { model.end_day() }
    wedding = wedding.as_of(march(model.today, 12))
    expect Bill(wedding.order()).amount() == before.amount()

    act(edit wedding, edit model, step.action)
    (order, menu) = (wedding.order(), wedding.details.menu())
    after = Bill(order)
    expect menu.map(it => it.price.units) == model.cents
    expect menu.map(it => order.standing.meals().number(it.id)) == model.numbers[..menu.size]
    expect menu.map(it => order.cap(it.id) else 100_000) == model.caps[..menu.size]
    expect (order.standing.floor, order.standing.top()) == (model.low, model.high)
    expect (wedding.request is none) == (model.asked is none)
    expect (after.amount().units, after.least_amount.units) == (model.amount(), model.least())

    if step.action is not :charge(_, _) { expect after.least_amount >= before.least_amount }
    if step.action is :nudge(meal, by) and by < 0 and meal < menu.size {
      expect after.amount() <= before.amount() and wedding.request is none
    }
  }
}
