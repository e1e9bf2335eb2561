// The things that a diner can avoid. ingredient.stet says which ingredients contain each one.
import json { Json }

pub table Food | label: Str {
  wheat        | "wheat"
  gluten       | "gluten"
  dairy        | "dairy"
  egg          | "egg"
  peanuts      | "peanuts"
  tree_nuts    | "tree nuts"
  soy          | "soy"
  sesame       | "sesame"
  fish         | "fish"
  shellfish    | "shellfish"
  pork         | "pork"
  beef         | "beef"
  lamb         | "lamb"
  poultry      | "poultry"
  honey        | "honey"
  alcohol      | "alcohol"
  chili        | "spicy food"
  avocado      | "avocado"
  beans        | "beans or lentils"
  broccoli     | "broccoli"
  cabbage      | "cabbage"
  carrot       | "carrot"
  cauliflower  | "cauliflower"
  cheese       | "cheese"
  cilantro     | "cilantro"
  coconut      | "coconut"
  corn         | "corn"
  cucumber     | "cucumber"
  eggplant     | "eggplant"
  garlic       | "garlic"
  leafy_greens | "leafy greens"
  mushrooms    | "mushrooms"
  mustard      | "mustard"
  olives       | "olives"
  onion        | "onion"
  peas         | "peas"
  peppers      | "peppers"
  pickles      | "pickles"
  potato       | "potato"
  rice         | "rice"
  squash       | "squash"
  tomato       | "tomato"
}

Food is Json
