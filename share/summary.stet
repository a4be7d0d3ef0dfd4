// An event as the page is given it.
import ./details { Details, Meal, Money }
import ./history { Note }
import ./meals { Choices, Meals, chosen }
import ./order { Cap, Grant, Order }
import ./range { Checkpoint, Guests, Stage, Standing }

pub type Side = host | caterer
pub type Status = open | begun | canceled

// A rise beyond the range or a cap, which is waiting for the caterer's answer.
pub data Request { guests: Guests, note: Note, at: Moment, choices: Choices = [] }
  where chosen(choices) <= guests

pub fn Request.meals(self) -> Meals { Meals { count: @guests, choices: @choices } }

// What someone was looking at when they acted. `revision` goes up with each saved change, and
// the rest also moves as checkpoints pass.
pub data Position {
  id: Text,
  revision: Int,
  standing: Standing,
  request: Request?,
  caps: List<Cap>,
  least_amount: Money,
}

// The count and meals that the host's form starts from.
pub fn Position.asked_or_saved(self) -> Meals { @request?.meals() else @standing.meals() }

// `side` is the reader's.
pub data Summary {
  key id: Text,
  host: Text,
  side: Side,
  status: Status,
  details: Details,
  starts: Moment,
  position: Position,
  passed: List<Stage>,
  granted: List<Grant>,
  removed_meals: List<Meal>,
  upcoming: List<Checkpoint>,
}

pub fn Summary.order(self) -> Order {
  Order {
    details: @details,
    standing: @position.standing,
    passed: @passed,
    granted: @granted,
    removed_meals: @removed_meals,
  }
}
