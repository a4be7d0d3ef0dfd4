// Takes Ann's wedding through generated steps, on the real server and in a plain model. The rules'
// proofs would pass a server that refused everything, or sent the wrong figures, and this wouldn't.
import server/scenarios { TestClient, kill, start }
import ../../share/details { Money }
import ../events
import ../helpers/starts { anns_wedding }
import ../helpers/steps { accept, cancel, change_terms, decline, send_count, wait_until, withdraw }
import ../helpers/wedding { march, planned }
import ../main { play }

type Sent = Int where 40 <= it <= 160
type Percent = Int where 0 <= it <= 30
type Dollars = Int where 38 <= it <= 47
type Ahead = Int where 0 <= it <= 3
type Days = Int where 0 <= it <= 7

type Action =
  | send(Sent)
  | ask_for_one_more
  | accept
  | decline
  | withdraw
  | reschedule(days_ahead: Ahead, percent: Percent)
  | charge(Dollars)
  | cancel
  | restart

data Step { days_later: Days, action: Action }
type Steps = List<Step> where it.size <= 12

// The model counts in days of March, and passes each checkpoint as its day ends.
data Model {
  today: Int = 1,
  count: Int = 100,
  low: Int = 0,
  high: Int = 100_000,
  asked: Int? = none,
  cents: Int = 4250,
  agreed_cents: Int = 4250,
  is_canceled: Bool = false,
  coming: List<(Int, Int)> = [(5, 20), (10, 10), (17, 0)],  // a day and a percentage
  passed: List<(Int, Int, Int, Int)> = [],  // a day, its count, and the range that it left
  lines: List<(Text, Int)> = [("Admin", 100)],  // an author, and the count that they left
}

fn Model.end_day(edit self) {
  if @coming.first() is some((day, percent)) and day == @today {
    @low = max(@low, (@count * (100 - percent)).ceil_div(100))
    @high = min(@high, @count * (100 + percent) / 100)
    @passed.push((day, @count, @low, @high))
    @coming.remove(0)
  }

  if @today == 20 { @asked = none }
  @today += 1
}

fn Model.one_more(self) -> Int { min(@high, 200) + 1 }

// A step is taken just after midnight, so tomorrow ends in a little under 48 hours.
fn Model.is_near(self, day: Int) -> Bool { day <= @today + 1 }

fn Model.may_agree(self) -> Bool {
  @passed.is_empty() and not @coming.any(it => @is_near(it.0)) and not @is_near(20)
}

// Returns whether the server should allow it.
fn Model.act(edit self, action: Action) -> Bool {
  if action is :restart { return true }
  if @is_canceled or @today > 20 { return false }
  if action is :accept | :decline | :withdraw and @asked is none { return false }

  match action {
    :send(guests) => @take_number(guests)
    :ask_for_one_more => @take_number(@one_more())
    :accept => {
      @count = @asked.take() else never
      if @low < @count { @low += min(@count - @high, @count - @low) }
      @high = @count
    }
    :decline | :withdraw => @asked = none
    :reschedule(days_ahead, percent) => {
      day = @today + days_ahead
      if day >= 20 or @passed.size == 6 { return false }
      if @is_near(day) and not @coming.any(had => had.0 <= day and had.1 <= percent) {
        return false
      }

      if @coming == [(day, percent)] { return true }
      @coming = [(day, percent)]
      if @may_agree() { @agreed_cents = @cents }
    }
    :charge(dollars) => {
      if @may_agree() { @agreed_cents = dollars * 100 }
      if dollars * 100 > @agreed_cents { return false }
      if dollars * 100 == @cents { return true }
      @cents = dollars * 100
    }
    :cancel => self = Model { ..self, is_canceled: true, asked: none, coming: [] }
    :restart => {}
  }

  author = if action is :send(_) | :ask_for_one_more | :withdraw { "ann" } else { "Admin" }
  @lines.push((author, @count))
  true
}

fn Model.take_number(edit self, guests: Int) {
  @asked = none
  if guests > @high { @asked = guests } else { @count = guests }
}

fn perform(caterer: TestClient, ann: TestClient, id: Str, model: Model, action: Action) {
  match action {
    :send(guests) => send_count(ann, id, guests)
    :ask_for_one_more => send_count(ann, id, model.one_more())
    :accept => accept(caterer, id)
    :decline => decline(caterer, id)
    :withdraw => withdraw(ann, id)
    :reschedule(days_ahead, percent) => change_terms(caterer, id, terms => {
      terms.checkpoints = [planned(model.today + days_ahead, percent)]
    })
    :charge(dollars) =>
      change_terms(caterer, id, terms => { terms.details.price = Money.units(dollars * 100) })
    :cancel => cancel(caterer, id)
    :restart => {
      kill()
      start([])
    }
  }
}

// What the server tells this person, in the model's terms.
fn shown_to(reader: TestClient, id: Str, model: Model) -> Model {
  summary = reader.send(Server.events.one(id))
  expect reader.send(Server.events.list()) == [summary]
  standing = summary.position.standing
  Model {
    today: model.today,
    agreed_cents: model.agreed_cents,  // This only shows in what's refused.
    cents: summary.details.price.units,
    count: standing.count,
    low: standing.floor,
    high: standing.top(),
    asked: summary.position.request?.guests,
    is_canceled: summary.status is :canceled,
    coming: summary.upcoming.map(it => (Int(it.day.day), Int(it.limit.rise))),
    passed: summary.passed.map(
      it => (
        Int(it.checkpoint.day.day),
        Int(it.standing.count),
        Int(it.standing.floor),
        Int(it.standing.top()),
      )
    ),
    lines: reader.send(Server.events.history(id)).map(it => (it.by, Int(it.standing.count))),
  }
}

fn compare(steps: [Step]) {
  (caterer, ann, id) = anns_wedding()
  var model = Model {}
  for step in steps {
    today = min(model.today + step.days_later, 22)
    if today > model.today { wait_until(march(today) + 1s) }
    while model.today < today { model.end_day() }

    var was_allowed = true
    perform(caterer, ann, id, model, step.action) catch e {
      expect e.kind is :invalid
      was_allowed = false
    }

    expect was_allowed == model.act(step.action)
    for reader in [ann, caterer] { expect shown_to(reader, id, model) == model }
  }
}

test "the server allows and shows what the model does" (steps: Steps) with scenarios {
  set_time_limit(2m)
  play(() => compare(steps))
}

test "a request outlives two checkpoints, an edit and a restart, and is then settled"
    with scenarios {
  ending = each(Action.accept, :decline, :withdraw, :cancel, :send(100))
  play(() => compare([
    Step { days_later: 5, action: :send(140) },
    Step { days_later: 4, action: :restart },
    Step { days_later: 4, action: :reschedule(3, 5) },
    Step { days_later: 3, action: :restart },
    Step { days_later: 1, action: :reschedule(0, 5) },  // This one is too late.
    Step { days_later: 0, action: ending },
    Step { days_later: 7, action: :send(90) },
  ]))
}
