// What a host has ordered, and how the checkpoints and accepted requests so far bind their meals.
// The server decides with these functions, and the page uses the same ones to look ahead.
import ./details { Details, Meal, Price, main_id }
import ./meals { Meals }
import ./range { Stage, Standing, max_guests }

// An accepted request, with how many checkpoints had passed by then, and what it left saved.
pub data Grant { checkpoints: Size, standing: Standing }

pub data Order {
  details: Details,
  standing: Standing,
  passed: List<Stage>,
  granted: List<Grant>,
  removed_meals: List<Meal>,
}

// A checkpoint or a grant may have a meal that's since been removed, which keeps its last price.
// None of them has an id that was never on the menu, so the price for one of those doesn't matter.
pub fn Order.price(self, meal: Int) -> Price {
  if meal == main_id { return @details.price }
  if @details.other_meal(meal) is some(offered) { return offered.price }
  @removed_meals.first_where(it => it.id == meal)?.price else @details.price
}

// ## Caps

pub data Cap { meal: Int, guests: Int }

pub fn Cap.is_exceeded_by(self, wanted: Meals) -> Bool { wanted.number(@meal) > @guests }

fn cap_at(stage: Stage, meal: Int) -> Int {
  Stage { checkpoint, standing } = stage
  min(max_guests, standing.meals().number(meal) + checkpoint.limit.headroom(standing.count))
}

// There's none until the first checkpoint.
pub fn Order.cap(self, meal: Int) -> Int? {
  claim (result is none) == @passed.is_empty()
  claim if result is some(most) {
    every guests: Int {
      (guests <= most) == every i in 0..@passed.size { @lets_through(i, meal, guests) }
    }
  }

  var cap: Int? = none
  for i, stage in @passed {
    invariant (cap is none) == (i == 0)
    invariant if cap is some(most) {
      every guests: Int {
        (guests <= most) == every j in 0..i { @lets_through(j, meal, guests) }
      }
    }

    lifted = lifted_by(@granted, i, meal, cap_at(stage, meal))
    cap = min(cap else lifted, lifted)
  }

  cap
}

// Whether that checkpoint, or a request that's been accepted since, allows that many of the meal.
spec fn Order.lets_through(self, checkpoint: Int, meal: Int, guests: Int) -> Bool {
  require 0 <= checkpoint < @passed.size

  (limit, left) = (@passed[checkpoint].checkpoint.limit, @passed[checkpoint].standing)
  (guests <= 100_000 and guests - left.meals().number(meal) <= limit.headroom(left.count))
    or any it in @granted {
      checkpoint < it.checkpoints and guests <= it.standing.meals().number(meal)
    }
}

// A request lifts the caps of the checkpoints before it.
fn lifted_by(granted: [Grant], checkpoint: Int, meal: Int, cap: Int) -> Int {
  claim result >= cap and every it in granted {
    checkpoint >= it.checkpoints or result >= it.standing.meals().number(meal)
  }

  claim result == cap or any it in granted {
    checkpoint < it.checkpoints and result == it.standing.meals().number(meal)
  }

  var lifted = cap
  for grant in granted {
    if checkpoint < grant.checkpoints { lifted = max(lifted, grant.standing.meals().number(meal)) }
  }

  lifted
}

pub fn Order.caps(self) -> List<Cap> {
  claim every meal in @details.menu() {
    if @cap(meal.id) is some(guests) { result.has(Cap { meal: meal.id, guests }) }
  }

  claim every cap in result { @cap(cap.meal) == cap.guests }

  @details.menu().filter_map(meal => Cap { meal: meal.id, guests: try @cap(meal.id) })
}

// Whether the range says it all. It may not once the other meals are removed, since the main one
// keeps its cap.
pub fn Order.is_just_a_count(self) -> Bool {
  @details.has_one_meal() and @cap(main_id) == @standing.ceiling
}

// Whether the host can save that without asking.
pub fn Order.allows(self, wanted: Meals) -> Bool {
  claim result
    == (wanted.count <= @standing.top() and every meal in @details.menu() {
      if @cap(meal.id) is some(most) { wanted.number(meal.id) <= most }
    })

  wanted.count <= @standing.top() and not @caps().any(it => it.is_exceeded_by(wanted))
}

// The order once the host has sent that, and the caterer has accepted it if they have to.
pub fn Order.after(self, wanted: Meals) -> Order {
  if not @allows(wanted) { return @granting(wanted) }
  Order { ..self, standing: @standing.with_count(wanted.count, wanted.choices) }
}

// The order once a request for that has been accepted.
pub fn Order.granting(self, wanted: Meals) -> Order {
  standing = @standing.with_count(wanted.count, wanted.choices)
  Order { ..self, standing, granted: @granted + [Grant { checkpoints: @passed.size, standing }] }
}

// Accepting lifts each exceeded cap to its meal's number, and moves no other.
pub proof fn granting_lifts_caps(order: Order, wanted: Meals, meal: Int) {
  claim if order.cap(meal) is some(cap) {
    order.granting(wanted).cap(meal) == max(cap, wanted.number(meal))
  }

  after = order.granting(wanted)
  prove every guests: Int {
    every i in 0..order.passed.size {
      after.lets_through(i, meal, guests)
        == (order.lets_through(i, meal, guests) or guests <= wanted.number(meal))
    }
  }
}
