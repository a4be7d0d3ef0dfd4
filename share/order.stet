// What a host has ordered, and how the checkpoints and accepted requests so far bind their meals.
// The server decides with these functions, and the page uses the same ones to look ahead.
import ./details { Details }
import ./meals { Meals }
import ./range { Stage, Standing, max_guests }

// An accepted request, with how many checkpoints had passed by then, and what it left saved.
pub data Grant { checkpoints: Size, standing: Standing }

pub data Order { details: Details, standing: Standing, passed: List<Stage>, granted: List<Grant> }

// ## Caps

pub data Cap { meal: Int, guests: Int }

pub fn Cap.is_exceeded_by(self, wanted: Meals) -> Bool { wanted.number(@meal) > @guests }

fn cap_at(stage: Stage, meal: Int) -> Int {
  Stage { checkpoint, standing } = stage
  min(max_guests, standing.meals().number(meal) + checkpoint.limit.headroom(standing.count))
}

// There's none until the first checkpoint.
pub fn Order.cap(self, meal: Int) -> Int? {
  var cap: Int? = none
  for i, stage in @passed {
    lifted = lifted_by(@granted, i, meal, cap_at(stage, meal))
    cap = min(cap else lifted, lifted)
  }

  cap
}

// A request lifts the caps of the checkpoints before it.
fn lifted_by(granted: [Grant], checkpoint: Int, meal: Int, cap: Int) -> Int {
  var lifted = cap
  for grant in granted {
    if checkpoint < grant.checkpoints { lifted = max(lifted, grant.standing.meals().number(meal)) }
  }

  lifted
}

pub fn Order.caps(self) -> List<Cap> {
  @details.menu().filter_map(meal => Cap { meal: meal.id, guests: try @cap(meal.id) })
}

// Whether the host can save that without asking.
pub fn Order.allows(self, wanted: Meals) -> Bool {
  wanted.count <= @standing.top() and not @caps().any(it => it.is_exceeded_by(wanted))
}

// The order once the host has sent that, and the caterer has accepted it if they have to.
pub fn Order.after(self, wanted: Meals) -> Order {
  if not @allows(wanted) { return @granting(wanted) }
  Order { ..self, standing: @standing.with_count(wanted.count, wanted.choices) }
}

// The order once a request for that has been accepted.
pub fn Order.granting(self, wanted: Meals) -> Order {
  standing = @standing.with_count(wanted.count, wanted.choices)
  Order { ..self, standing, granted: @granted + [Grant { checkpoints: @passed.size, standing }] }
}
