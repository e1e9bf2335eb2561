// Small menus and times for the rules' tests.
import ./ingredient { Ingredient }
import ./menu { Cents, Dish, Restaurant }
import ./week { Day, Sitting, Time }

pub fn at(day: Day, hour: Int, minute: Int = 0) -> Time { Time { day, minute: hour * 60 + minute } }

pub fn dish_of(ingredient: Ingredient, price: Cents = 1000) -> Dish {
  Dish { name: ingredient.label, course: :main, price, ingredients: [ingredient] }
}

// It serves lunch from 12 to 3, and dinner from 6 until 1 at night, on Friday and Saturday.
pub fn serving(name: Str, take dishes: List<Dish>) -> Restaurant {
  var hours = List<Sitting>()
  for day in [Day.friday, :saturday] {
    hours.push(Sitting { meal: :lunch, day, opens: 12 * 60, closes: 15 * 60 })
    hours.push(Sitting { meal: :dinner, day, opens: 18 * 60, closes: 60 })
  }

  Restaurant { id: name, name, hours, menu: dishes }
}
