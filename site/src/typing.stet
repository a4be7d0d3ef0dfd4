// The numbers in a host's form. They start from a waiting request or else from what's saved, and
// follow that as it changes, apart from those that the host has typed and not yet sent.
import ../../share/details { Details }
import ../../share/meals { Choice, Choices, Meals }
import ../../share/range { Guests }

pub data Typing {
  start: Meals,
  count: Guests?,                   // none if its field doesn't have a number of guests
  by_meal: Map<Int, Text> = Map(),  // just the fields that the host has typed in
}

pub fn Typing.new(start: Meals) -> Typing { Typing { start, count: start.count } }

// A count that's come back to the starting one follows it again, though a typed meal doesn't.
pub fn Typing.follow(edit self, start: Meals) {
  if @count == @start.count { @count = start.count }
  @start = start
}

// The count, if it isn't the starting one.
pub fn Typing.new_count(self) -> Guests? {
  if @count == @start.count { none } else { @count }
}

pub fn Typing.meal_text(self, meal: Int) -> Text { @by_meal.get(meal) else "{@start.number(meal)}" }

// Gives none if a meal's field doesn't have a number of guests.
pub fn Typing.choices(self, details: Details) -> Choices? {
  var choices = List<Choice>()
  for meal in details.other_meals {
    text = @meal_text(meal.id)
    if text.is_blank() { continue }
    guests = try Guests.of(try text.trim().to_int())
    if guests > 0 { choices.push(Choice { meal: meal.id, guests }) }
  }

  Choices.of(choices)
}
