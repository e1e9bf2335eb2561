// A person at the table, and what they'll eat.
import json { Json }
import ./favorite { Favorite }
import ./food { Food }
import ./ingredient { Ingredient }

pub table Diet | label: Str {
  omnivore     | "Omnivore"
  pescatarian  | "Pescatarian"
  vegetarian   | "Vegetarian"
  vegan        | "Vegan"
}

pub table rules_out(diet: Diet, food: Food) -> Bool {
  :omnivore             | _                                   => false
  _                     | :beef or :pork or :lamb or :poultry => true
  :vegetarian or :vegan | :fish or :shellfish                 => true
  :vegan                | :dairy or :egg or :honey            => true
  _                     | _                                   => false
}

// Each diet gives up all that the one before it does, and one more group of foods.
claim every food: Food {
  not rules_out(:omnivore, food)
    and rules_out(:pescatarian, food) == (food is :beef | :pork | :lamb | :poultry)
    and rules_out(:vegetarian, food)
      == (rules_out(:pescatarian, food) or food is :fish | :shellfish)
    and rules_out(:vegan, food) == (rules_out(:vegetarian, food) or food is :dairy | :egg | :honey)
}

// Whether a food that's in this ingredient would bother someone who only dislikes it.
table is_noticed(food: Food, ingredient: Ingredient) -> Bool {
  _       | :beef_broth or :chicken_broth or :pork_broth or :vegetable_broth => false
  _       | :dashi or :gravy or :mild_spices => false
  _       | :fish_sauce or :oyster_sauce or :soy_sauce or :tamari => false
  :olives | :olives                          => true
  :olives | _                                => false
  _       | _                                => true
}

pub data Diner {
  name: Text,
  diet: Diet = :omnivore,
  // What they can't have, which is kept strictly, even if they dislike it too.
  avoids: List<Food> = [],
  // A food that the page doesn't know, and so can't look for on a menu.
  avoids_something_else: Bool = false,
  is_child: Bool = false,
  dislikes: List<Food> = [],
  favorites: List<Favorite> = [],
  // The switch, which does nothing while there are no favorites.
  only_eats_favorites: Bool = false,
}

Diner is Json

// By their diet or their list of what they can't have. A dislike is only a taste, and isn't this.
pub fn Diner.must_avoid(self, food: Food) -> Bool { rules_out(@diet, food) or @avoids.has(food) }

pub fn Diner.sticks_to_favorites(self) -> Bool {
  claim result == (@only_eats_favorites and any favorite: Favorite { @favorites.has(favorite) })

  @only_eats_favorites and not @favorites.is_empty()
}

pub fn Diner.has_restriction(self) -> Bool {
  claim result
    == (@avoids_something_else
      or @sticks_to_favorites()
      or any food: Food { @must_avoid(food) or @dislikes.has(food) })

  @diet != :omnivore
    or not @avoids.is_empty()
    or @avoids_something_else
    or not @dislikes.is_empty()
    or @sticks_to_favorites()
}

// Whether it's free of all that they must avoid, though they may dislike it.
pub fn Diner.can_have(self, ingredient: Ingredient) -> Bool {
  claim result
    == (every food in ingredient.foods { not rules_out(@diet, food) and not @avoids.has(food) })

  not ingredient.foods.any(food => @must_avoid(food))
}

// Whether they can have it, and notice no dislike in it. Anything else, they "won't eat".
pub fn Diner.eats(self, ingredient: Ingredient) -> Bool {
  spec hides_tastes = ingredient is :beef_broth | :chicken_broth | :pork_broth | :vegetable_broth
    | :dashi | :gravy | :fish_sauce | :oyster_sauce | :soy_sauce | :tamari | :mild_spices
  spec is_disliked = not hides_tastes and any food in @dislikes {
    if food == :olives { ingredient == :olives } else { ingredient.foods.has(food) }
  }

  claim result == (@can_have(ingredient) and not is_disliked)

  @can_have(ingredient)
    and not @dislikes.any(food => ingredient.foods.has(food) and is_noticed(food, ingredient))
}
