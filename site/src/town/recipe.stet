// A shorthand for writing the town's dishes.
import ../rules/ingredient { Ingredient }
import ../rules/menu { Cents, Dish, Swap }
import ../rules/week { Day, Meal }

// `flexible` names the ingredients that an obliging kitchen will change.
pub fn main_dish(
  name: Str,
  dollars: Int,
  take ingredients: List<Ingredient>,
  flexible: [Ingredient] = [],
  take unlisted: Text? = none,
  take meals: List<Meal> = [:lunch, :dinner, :late],
  take days: List<Day> = Day.all.list(),
) -> Dish {
  swaps = flexible.flat_map(swaps_for)
  Dish { name, course: :main, price: dollars * 100, ingredients, unlisted, swaps, meals, days }
}

pub fn for_children(
  name: Str,
  dollars: Int,
  take ingredients: List<Ingredient>,
  flexible: [Ingredient] = [],
) -> Dish {
  dish =
    main_dish(name, dollars, ingredients, flexible: flexible, meals: [:breakfast, :lunch, :dinner])
  Dish { ..dish, course: :childrens_main }
}

pub fn starter(name: Str, dollars: Int, take ingredients: List<Ingredient>) -> Dish {
  Dish { ..main_dish(name, dollars, ingredients), course: :starter }
}

pub fn dessert(name: Str, dollars: Int, take ingredients: List<Ingredient>) -> Dish {
  Dish { ..main_dish(name, dollars, ingredients), course: :dessert }
}

// An ingredient that has no substitute is left out, for nothing.
fn swaps_for(out: Ingredient) -> List<Swap> {
  offers = substitutes(out)
  if offers.is_empty() { return [Swap { out, into: none, surcharge: 0 }] }
  offers.map(((into, surcharge)) => Swap { out, into, surcharge })
}

table substitutes(ingredient: Ingredient) -> List<(Ingredient, Cents)> {
  :pizza_dough                       => [(:gluten_free_base, 275)]
  :pasta or :egg_pasta               => [(:gluten_free_pasta, 195)]
  :sourdough or :rye_bread or :bagel => [(:gluten_free_bread, 125)]
  :brioche_bun                       => [(:gluten_free_bread, 175), (:lettuce_wrap, 0), (:sourdough, 50)]
  :flour_tortilla                    => [(:corn_tortillas, 0)]
  :wheat_noodles or :egg_noodles     => [(:rice_noodles, 100)]
  :pita or :naan                     => [(:rice, 75)]
  :bulgur or :couscous or :barley    => [(:quinoa, 150)]
  :injera                            => [(:teff_injera, 225)]
  :mozzarella or :cheddar or :feta   => [(:vegan_cheese, 185)]
  :cream or :sour_cream              => [(:cashew_cream, 120)]
  :yogurt or :tzatziki               => [(:coconut_yogurt, 95)]
  :milk                              => [(:oat_milk, 60)]
  :butter                            => [(:olive_oil, 0)]
  :honey                             => [(:maple_syrup, 50)]
  :mayonnaise or :aioli              => [(:vegan_mayonnaise, 65)]
  :chicken or :pork or :beef or :shrimp or :paneer => [(:tofu, 0)]
  :beef_patty                        => [(:bean_patty, 100)]
  :bacon or :halloumi                => [(:avocado, 150)]
  :chicken_broth or :pork_broth or :beef_broth or :dashi => [(:vegetable_broth, 0)]
  :soy_sauce or :fish_sauce or :oyster_sauce or :teriyaki_sauce => [(:tamari, 45)]
  :curry_paste                       => [(:vegan_curry_paste, 80)]
  :kimchi                            => [(:vegan_kimchi, 110)]
  else                               => []
}
