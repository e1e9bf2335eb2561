// A person at the table, and what they'll eat.
import json { Json }
import ./food { Food }
import ./ingredient { Ingredient }

pub table Diet | label: Str {
  omnivore     | "Omnivore"
  pescatarian  | "Pescatarian"
  vegetarian   | "Vegetarian"
  vegan        | "Vegan"
}

pub table rules_out(diet: Diet, food: Food) -> Bool {
  :omnivore             | _                                   => false
  _                     | :beef or :pork or :lamb or :poultry => true
  :vegetarian or :vegan | :fish or :shellfish                 => true
  :vegan                | :dairy or :egg or :honey            => true
  _                     | _                                   => false
}

// Each diet gives up all that the one before it does, and one more group of foods.
claim every food: Food {
  not rules_out(:omnivore, food)
    and rules_out(:pescatarian, food) == (food is :beef | :pork | :lamb | :poultry)
    and rules_out(:vegetarian, food)
      == (rules_out(:pescatarian, food) or food is :fish | :shellfish)
    and rules_out(:vegan, food) == (rules_out(:vegetarian, food) or food is :dairy | :egg | :honey)
}

// Allergies and dislikes are both in `avoids`, and are kept just as strictly.
pub data Diner {
  name: Text,
  diet: Diet = :omnivore,
  avoids: List<Food> = [],
  // A food that the page doesn't know, and so can't look for on a menu.
  avoids_something_else: Bool = false,
  is_child: Bool = false,
}

Diner is Json

pub fn Diner.refuses(self, food: Food) -> Bool { rules_out(@diet, food) or @avoids.has(food) }

pub fn Diner.has_restriction(self) -> Bool {
  claim result == (@avoids_something_else or any food: Food { @refuses(food) })

  @diet != :omnivore or not @avoids.is_empty() or @avoids_something_else
}

pub fn Diner.eats(self, ingredient: Ingredient) -> Bool {
  claim result
    == (every food in ingredient.foods { not rules_out(@diet, food) and not @avoids.has(food) })

  not ingredient.foods.any(food => @refuses(food))
}
