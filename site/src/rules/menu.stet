// Restaurants, their dishes, and when each dish is served.
import json { Json }
import ./ingredient { Ingredient }
import ./week { Day, Meal, Sitting, Time }

// Money is counted in whole cents, so that no sum is ever rounded.
pub type Cents = Int where 0 <= it

// A substitution that the kitchen offers. If `into` is none, the ingredient is just left out.
pub data Swap { out: Ingredient, into: Ingredient?, surcharge: Cents }

Swap is Json

pub table Course | label: Str {
  starter        | "starter"
  main           | "main"
  childrens_main | "kids’ menu"
  dessert        | "dessert"
}

pub data Dish {
  name: Text,
  course: Course,
  price: Cents,
  ingredients: List<Ingredient>,
  // A part of the dish whose ingredients the menu doesn't give, such as "house sauce".
  unlisted: Text? = none,
  swaps: List<Swap> = [],
  meals: List<Meal> = Meal.all.list(),
  days: List<Day> = Day.all.list(),
}

pub fn Dish.is_fully_listed(self) -> Bool { @unlisted is none and not @ingredients.is_empty() }

// A dish's days are those that its sittings open on, so Friday's special lasts through Friday
// night.
pub fn Dish.is_served(self, hours: [Sitting], time: Time) -> Bool {
  claim result == (any sitting in hours {
    sitting.covers(time) and @meals.has(sitting.meal) and @days.has(sitting.day)
  })

  hours.any(sitting => sitting.covers(time) and @meals.has(sitting.meal) and @days.has(sitting.day))
}

pub data Restaurant {
  key id: Text,
  name: Text,
  cuisine: Text = "",
  emoji: Text = "",
  district: Text = "",
  blurb: Text = "",
  hours: List<Sitting>,
  menu: List<Dish>,
}

pub fn Restaurant.sitting_at(self, time: Time) -> Sitting? {
  claim (result is none) == @hours.all(sitting => not sitting.covers(time))
  claim if result is some(sitting) { @hours.has(sitting) and sitting.covers(time) }

  @hours.first_where(sitting => sitting.covers(time))
}
