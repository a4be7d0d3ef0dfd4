// How many guests have each meal.
import ./details { Details, main_id, max_meals }
import ./range { Guests }

pub data Choice { meal: Int, guests: Guests } where meal != main_id and guests > 0
pub type Choices = List<Choice> where it.size < max_meals

pub fn chosen(choices: Choices) -> Int { choices.sum(it => it.guests) }

// Whoever has no other meal has the main one, so the meals can't fail to add up to the count.
pub data Meals { count: Guests, choices: Choices = [] } where chosen(choices) <= count

pub const too_many = "You've chosen more meals than you have guests."

pub fn Meals.number(self, meal: Int) -> Int {
  if meal == main_id { return @count - chosen(@choices) }
  @choices.sum(it => if it.meal == meal { it.guests } else { 0 })
}

pub fn are_on_menu(choices: Choices, details: Details) -> Bool {
  choices.all(choice => details.other_meals.any(it => it.id == choice.meal))
}
