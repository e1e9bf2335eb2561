// The things that a diner can avoid. ingredient.stet says which ingredients contain each one.
import json { Json }

pub table Food | label: Str {
  wheat        | "wheat"
  gluten       | "gluten"
  dairy        | "dairy"
  egg          | "egg"
  peanuts      | "peanuts"
  tree_nuts    | "tree nuts"
  soy          | "soy"
  sesame       | "sesame"
  fish         | "fish"
  shellfish    | "shellfish"
  pork         | "pork"
  beef         | "beef"
  lamb         | "lamb"
  poultry      | "poultry"
  honey        | "honey"
  alcohol      | "alcohol"
  chili        | "spicy food"
  apple        | "apple"
  avocado      | "avocado"
  banana       | "banana"
  basil        | "basil"
  beans        | "beans or lentils"
  beets        | "beets"
  berries      | "berries"
  broccoli     | "broccoli"
  buckwheat    | "buckwheat"
  cabbage      | "cabbage"
  carrot       | "carrot"
  cauliflower  | "cauliflower"
  cheese       | "cheese"
  cilantro     | "cilantro"
  coconut      | "coconut"
  corn         | "corn"
  cucumber     | "cucumber"
  eggplant     | "eggplant"
  garlic       | "garlic"
  ginger       | "ginger"
  leafy_greens | "leafy greens"
  lemon        | "lemon"
  lemongrass   | "lemongrass"
  lime         | "lime"
  mango        | "mango"
  maple_syrup  | "maple syrup"
  mushrooms    | "mushrooms"
  mustard      | "mustard"
  olives       | "olives"
  onion        | "onion"
  peas         | "peas"
  peppers      | "peppers"
  pickles      | "pickles"
  pineapple    | "pineapple"
  potato       | "potato"
  quinoa       | "quinoa"
  rice         | "rice"
  saffron      | "saffron"
  seaweed      | "seaweed"
  squash       | "squash"
  tamarind     | "tamarind"
  tomato       | "tomato"
}

Food is Json
