// A second, plain reading of the spec, which the page is compared with. It shares the town's menus
// with the page, and on purpose none of its rules, its wording or its table of foods.
import ./rules/diner { Diner }
import ./rules/favorite { Favorite }
import ./rules/food { Food }
import ./rules/ingredient { Ingredient }
import ./rules/menu { Dish, Restaurant, Swap }
import ./rules/sources { sources }
import ./rules/week { Sitting, Time }

const sources_by_food = Food.all.map(sources)

pub fn is_allowed(ingredient: Ingredient, diner: Diner) -> Bool {
  meat: List<Food> = [:beef, :pork, :lamb, :poultry]
  banned = match diner.diet {
    :omnivore => List<Food>()
    :pescatarian => meat
    :vegetarian => meat + [:fish, :shellfish]
    :vegan => meat + [:fish, :shellfish, :dairy, :egg, :honey]
  }

  (banned + diner.avoids).all(food => not sources_by_food[Int(food)].has(ingredient))
}

fn is_disliked(ingredient: Ingredient, food: Food) -> Bool {
  if not sources_by_food[Int(food)].has(ingredient) { return false }
  if food == :olives { return ingredient.label == "olives" }

  mild = ["dashi", "gravy", "fish sauce", "oyster sauce", "soy sauce", "tamari", "mild spices"]
  not ingredient.label.ends_with("broth") and not mild.has(ingredient.label)
}

fn is_fine(ingredient: Ingredient?, diner: Diner) -> Bool {
  present = ingredient else return true
  is_allowed(present, diner) and not diner.dislikes.any(food => is_disliked(present, food))
}

// Walks through the sitting, half an hour at a time.
pub fn passes_through(sitting: Sitting, time: Time) -> Bool {
  var day = Int(sitting.day), minute = Int(sitting.opens)
  while minute != sitting.closes {
    if day == Int(time.day) and minute == time.minute { return true }
    minute += 30
    if minute == 1440 { (day, minute) = ((day + 1) % 7, 0) }
  }

  false
}

fn is_kind_of(favorite: Favorite, name: Str) -> Bool {
  match favorite {
    :pizza => name is "pizza dough" | "gluten-free base"
    :pasta => name.ends_with(" pasta")
    :noodles => name.ends_with(" noodles")
    :burgers => name.ends_with(" patty")
    :fries | :chicken | :rice => name == favorite.name
  }
}

pub data Plate { dish: Dish, swaps: List<Swap>, price: Int, is_favorite: Bool }

pub fn is_picky(diner: Diner) -> Bool { diner.only_eats_favorites and diner.favorites.size > 0 }

pub fn plate_for(dish: Dish, diner: Diner) -> Plate? {
  is_careful = diner.diet != :omnivore
    or diner.avoids.size > 0
    or diner.avoids_something_else
    or diner.dislikes.size > 0
    or is_picky(diner)
  if is_careful and dish.unlisted is not none { return none }

  var swaps = List<Swap>(), price = Int(dish.price), eaten = List<Ingredient>()
  for ingredient in dish.ingredients {
    if is_fine(ingredient, diner) {
      eaten.push(ingredient)
      continue
    }

    offers = dish.swaps.filter(swap => swap.out == ingredient and is_fine(swap.into, diner))
    cheapest = try offers.sorted_by(swap => swap.surcharge).first()
    swaps.push(cheapest)
    price += cheapest.surcharge
    if cheapest.into is some(substitute) { eaten.push(substitute) }
  }

  is_favorite = eaten.any(it => diner.favorites.any(favorite => is_kind_of(favorite, it.label)))
  Plate { dish, swaps, price, is_favorite }
}

// The plate with each of these swaps, in place of the page's own for that ingredient.
fn altered(plate: Plate, extras: [Swap], diner: Diner) -> Plate {
  var swaps = List<Swap>(), eaten = List<Ingredient>()
  for ingredient in plate.dish.ingredients {
    if (extras + plate.swaps).first_where(it => it.out == ingredient) is some(swap) {
      swaps.push(swap)
      if swap.into is some(substitute) { eaten.push(substitute) }
    } else {
      eaten.push(ingredient)
    }
  }

  is_favorite = eaten.any(it => diner.favorites.any(favorite => is_kind_of(favorite, it.label)))
  Plate {
    dish: plate.dish,
    swaps,
    price: plate.dish.price + swaps.sum(it => it.surcharge),
    is_favorite,
  }
}

// Each swap is judged alone, since in this town no two on a dish take or bring a favorite.
pub fn boxes(plate: Plate, diner: Diner) -> List<Swap> {
  plate.dish.swaps
    .filter(swap => not plate.swaps.has(swap) and is_fine(swap.into, diner))
    .filter(swap => not is_picky(diner) or altered(plate, [swap], diner).is_favorite)
}

// `ticks` has at most one swap for each ingredient.
pub fn with_ticks(plate: Plate, ticks: [Swap], diner: Diner) -> Plate {
  altered(plate, boxes(plate, diner).filter(swap => ticks.has(swap)), diner)
}

pub fn culprits(dish: Dish, diner: Diner) -> List<Ingredient> {
  dish.ingredients.filter(it => {
    plate_for(Dish { ..dish, ingredients: [it], unlisted: none }, diner) is none
  })
}

pub fn served(restaurant: Restaurant, time: Time) -> List<Dish> {
  sitting = restaurant.hours.first_where(it => passes_through(it, time)) else return []
  restaurant.menu.filter(dish => dish.meals.has(sitting.meal) and dish.days.has(sitting.day))
}

pub fn choices(restaurant: Restaurant, diner: Diner, time: Time) -> List<Plate> {
  served(restaurant, time)
    .filter(dish => dish.course == :main or (dish.course == :childrens_main and diner.is_child))
    .filter_map(dish => plate_for(dish, diner))
    .filter(plate => plate.is_favorite or not is_picky(diner))
    .sorted_by(plate => plate.price)
}

fn likely_among(plates: [Plate]) -> Plate {
  var left = plates.list()
  if left.any(it => it.is_favorite) { left.retain(it => it.is_favorite) }
  if left.any(it => it.dish.course != :main) { left.retain(it => it.dish.course != :main) }
  left[left.size / 2]
}

// Each list has an item for each diner.
pub data Expected { name: Text, choices: List<List<Plate>>, likely: List<Plate>, bill: Int }

pub fn Expected.counts(self) -> List<Int> { @choices.map(it => Int(it.size)) }

pub fn ranking(restaurants: [Restaurant], diners: [Diner], time: Time) -> List<Expected> {
  var found = List<Expected>()
  for restaurant in restaurants {
    plates = diners.map(diner => choices(restaurant, diner, time))
    if diners.is_empty() or plates.any(it => it.is_empty()) { continue }
    likely = plates.map(it => likely_among(it))
    bill = likely.sum(plate => plate.price)
    found.push(Expected { name: restaurant.name, choices: plates, likely, bill })
  }

  found.sort_with((a, b) => (b.counts().sorted(), a.bill) < (a.counts().sorted(), b.bill))
  found
}

// No bill in this town comes to $1,000, so none needs a comma.
pub fn money(cents: Int) -> Text { "${cents / 100}.{cents / 10 % 10}{cents % 10}" }
