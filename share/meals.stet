// How many guests have each meal.
import ./details { Details, Meal, main_id, max_meals }
import ./range { Guests }

pub data Choice { meal: Int, guests: Guests } where meal != main_id and guests > 0
pub type Choices = List<Choice> where it.size < max_meals

pub fn chosen(choices: Choices) -> Int { choices.sum(it => it.guests) }

// Whoever has no other meal has the main one, so the meals can't fail to add up to the count.
pub data Meals { count: Guests, choices: Choices = [] } where chosen(choices) <= count

pub const too_many = "You've chosen more meals than you have guests."

pub fn Meals.number(self, meal: Int) -> Int {
  if meal == main_id { return @count - chosen(@choices) }
  @choices.sum(it => if it.meal == meal { it.guests } else { 0 })
}

pub fn are_on_menu(choices: Choices, details: Details) -> Bool {
  choices.all(choice => details.other_meals.any(it => it.id == choice.meal))
}

// The numbers that are shown for a menu add up to the count.
pub proof fn add_up(details: Details, meals: Meals) {
  require details.has_distinct_ids() and are_on_menu(meals.choices, details)
  claim details.menu().sum(it => meals.number(it.id)) == meals.count
  claim every meal: Int { meals.number(meal) >= 0 }

  sum_by_meal(details, meals.choices, _ => 1)
}

// A sum over the choices can be taken over the menu instead.
pub proof fn sum_by_meal(details: Details, choices: [Choice], weight: fn(Meal) -> Int) {
  require details.has_distinct_ids()
  require every choice in choices { details.other_meals.any(it => it.id == choice.meal) }
  claim details.other_meals.sum(meal => guests_having(choices, meal.id) * weight(meal))
    == choices.sum(it => it.guests * weight(details.other_meal(it.meal) else never))

  if choices.size > 0 {
    first = choices[0]
    sum_by_meal(details, choices[1..], weight)
    counted_once(details.other_meals, first, weight)
    prove every meal in details.other_meals {
      guests_having(choices, meal.id) * weight(meal)
        == guests_having(choices[1..], meal.id) * weight(meal)
          + if meal.id == first.meal { first.guests * weight(meal) } else { 0 }
    }
  }
}

pub spec fn guests_having(choices: [Choice], meal: Int) -> Int {
  choices.sum(it => if it.meal == meal { it.guests } else { 0 })
}

proof fn counted_once(menu: [Meal], choice: Choice, weight: fn(Meal) -> Int) {
  require every i in 0..menu.size {
    every j in 0..i { menu[j].id != menu[i].id }
  }

  claim menu.sum(meal => if meal.id == choice.meal { choice.guests * weight(meal) } else { 0 })
    == if menu.first_where(it => it.id == choice.meal) is some(meal) {
      choice.guests * weight(meal)
    } else {
      0
    }

  if menu.size > 0 { counted_once(menu[1..], choice, weight) }
}
