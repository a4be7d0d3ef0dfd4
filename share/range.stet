// How checkpoints narrow the range that a count may move in, and how many guests are billed. The
// server decides with these functions, and the page uses the same ones to look ahead.
import time
import ./meals { Choices, Meals, chosen }

pub const max_guests = 100_000

pub type Guests = Int where 0 <= it <= max_guests, "Enter a number of guests from 0 to 100,000."
pub type Amount = Int where 0 <= it <= max_guests, "Enter a whole number from 0 to 100,000."
pub type Unit = percent | guests

// How far a count may fall or rise from its value at a checkpoint.
pub data Limit { fall: Amount, rise: Amount, unit: Unit = :percent }

// `at` is the midnight that ends `day`, in the event's time zone.
pub data Checkpoint { day: time.Date, at: Moment, limit: Limit }

pub fn Checkpoint.day_name(self) -> Text { "{time.month_names[@day.month - 1]} {@day.day}" }

// The range is from `floor` to `ceiling`, and has no top until the first checkpoint. The count can
// be below the floor. If a checkpoint then measures from it, the ceiling can be too.
pub data Standing {
  count: Guests,
  floor: Guests = 0,
  ceiling: Guests? = none,
  choices: Choices = [],
} where count <= (ceiling else max_guests) and chosen(choices) <= count

pub fn Standing.meals(self) -> Meals { Meals { count: @count, choices: @choices } }

fn Unit.in_guests(self, amount: Amount, count: Guests) -> Int {
  match self {
    :percent => count * amount / 100
    :guests => amount
  }
}

// Whether a move of `distance` guests from `count` is within `amount`. This has no rounding, so the
// claims that use it would notice a mistake in the code's.
spec fn is_within(distance: Int, amount: Int, unit: Unit, count: Int) -> Bool {
  if unit is :percent { distance * 100 <= amount * count } else { distance <= amount }
}

pub fn Limit.lowest(self, count: Guests) -> Guests {
  claim every n: Guests { (n >= result) == is_within(count - n, @fall, @unit, count) }

  max(0, count - @unit.in_guests(@fall, count))
}

pub fn Limit.highest(self, count: Guests) -> Guests {
  claim every n: Guests { (n <= result) == is_within(n - count, @rise, @unit, count) }

  min(max_guests, count + @unit.in_guests(@rise, count))
}

// How many guests this limit, by itself, lets a count rise by.
pub fn Limit.headroom(self, count: Guests) -> Int {
  claim every n: Int { (n <= result) == is_within(n, @rise, @unit, count) }

  @unit.in_guests(@rise, count)
}

pub fn Standing.billed(self) -> Guests {
  claim result == if @count < @floor { @floor } else { @count }

  max(@count, @floor)
}

// The highest count that the host can save without asking.
pub fn Standing.top(self) -> Guests { @ceiling else max_guests }

pub fn Standing.has_range_of(self, other: Standing) -> Bool {
  @floor == other.floor and @ceiling == other.ceiling
}

// Replaces the count and the choices. A count that's above the range lifts both of its ends, so the
// caller has to have the caterer's leave for that.
pub fn Standing.with_count(self, count: Guests, choices: Choices = []) -> Standing {
  require chosen(choices) <= count
  claim result.count == count and result.choices == choices and result.top() == max(@top(), count)

  // The bottom rises as far as the top does, unless it reaches the count first or is above it.
  spec top_rise = result.top() - @top()
  spec floor_rise = result.floor - @floor
  claim 0 <= floor_rise <= top_rise
  claim if @floor > count {
    floor_rise == 0
  } else {
    result.floor == count or (result.floor < count and floor_rise == top_rise)
  }

  if count <= @top() { return Standing { ..self, count, choices } }
  lifted = min(count, @floor + count - @top())
  Standing { count, floor: max(@floor, lifted), ceiling: count, choices }
}

// Passes one checkpoint. The earlier ones still count, so the range can't widen.
pub fn Standing.narrowed(take self, limit: Limit) -> Standing {
  Standing {
    ..self,
    floor: max(@floor, limit.lowest(@count)),
    ceiling: min(@top(), limit.highest(@count)),
  }
}

// Passes the checkpoints that are due by `now`, with the count staying as it is.
pub fn Standing.as_of(self, checkpoints: [Checkpoint], now: Moment) -> Standing {
  claim result.choices == @choices

  // The range is inside the old one and inside each limit that's due.
  claim result.count == @count and result.floor >= @floor and result.top() <= @top()
  claim every due in checkpoints {
    if due.at <= now {
      result.floor >= due.limit.lowest(@count) and result.top() <= due.limit.highest(@count)
    }
  }

  // It's no narrower than those make it, so a checkpoint can't take effect early.
  claim result.floor == @floor
    or any due in checkpoints { due.at <= now and result.floor == due.limit.lowest(@count) }
  claim result.top() == @top()
    or any due in checkpoints { due.at <= now and result.top() == due.limit.highest(@count) }

  // The range has a top from its first checkpoint on, and not before.
  claim (result.ceiling is none) == (@ceiling is none and checkpoints.all(it => now < it.at))

  // A host who does nothing never finds that their bill has changed.
  claim result.billed() == @billed()

  var standing = copy self
  for checkpoint in checkpoints {
    if checkpoint.at <= now { standing = standing.narrowed(checkpoint.limit) }
  }

  standing
}

// A checkpoint, with the count that it measures from and the range that it leaves.
pub data Stage { checkpoint: Checkpoint, standing: Standing }

// Whether that end of the range is the checkpoint's own, and not one that it kept from before.
pub fn Stage.gives_floor(self) -> Bool {
  @standing.floor == @checkpoint.limit.lowest(@standing.count)
}

pub fn Stage.gives_top(self) -> Bool {
  @standing.top() == @checkpoint.limit.highest(@standing.count)
}

// What each of these checkpoints does if the count stays as it is.
pub fn Standing.stages(self, checkpoints: [Checkpoint]) -> List<Stage> {
  claim result.size == checkpoints.size
  claim every i in 0..result.size {
    result[i].checkpoint == checkpoints[i]
      and result[i].standing == @as_of(checkpoints, checkpoints[i].at)
  }

  checkpoints.map(checkpoint => Stage { checkpoint, standing: @as_of(checkpoints, checkpoint.at) })
}
