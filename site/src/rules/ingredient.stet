// What menus list, and the foods that each ingredient contains, including those that are easy to
// overlook, such as the wheat in soy sauce and the shrimp in curry paste.
import json { Json }
import ./food { Food }

pub table Ingredient | label: Str          | foods: [Food] {
  // Meat
  bacon              | "bacon"             | [:pork]
  beef_broth         | "beef broth"        | [:beef, :onion, :fish, :ginger]
  beef_patty         | "beef patty"        | [:beef]
  beef               | "beef"              | [:beef]
  brisket            | "brisket"           | [:beef]
  chicken_broth      | "chicken broth"     | [:poultry, :onion, :carrot]
  chicken            | "chicken"           | [:poultry]
  chorizo            | "chorizo"           | [:pork, :chili, :garlic, :peppers]
  duck               | "duck"              | [:poultry]
  gravy              | "gravy"             | [:beef, :wheat, :gluten, :onion]
  ham                | "ham"               | [:pork]
  lamb               | "lamb"              | [:lamb]
  meatballs          | "meatballs"         | [:beef, :pork, :wheat, :gluten, :egg, :onion, :dairy]
  pastrami           | "pastrami"          | [:beef, :garlic, :mustard]
  pepperoni          | "pepperoni"         | [:pork, :beef, :chili, :garlic]
  pork_broth         | "pork broth"        | [:pork, :soy, :wheat, :gluten, :garlic, :onion, :ginger]
  pork               | "pork"              | [:pork]
  sausage            | "sausage"           | [:pork, :wheat, :gluten]
  steak              | "steak"             | [:beef]

  // Fish and shellfish
  anchovies          | "anchovies"         | [:fish]
  clams              | "clams"             | [:shellfish]
  cod                | "cod"               | [:fish]
  crab               | "crab"              | [:shellfish]
  dashi              | "dashi"             | [:fish, :soy, :wheat, :gluten, :seaweed]
  fish_sauce         | "fish sauce"        | [:fish]
  mussels            | "mussels"           | [:shellfish]
  oyster_sauce       | "oyster sauce"      | [:shellfish, :wheat, :gluten, :soy]
  salmon             | "salmon"            | [:fish]
  sea_bass           | "sea bass"          | [:fish]
  shrimp             | "shrimp"            | [:shellfish]
  squid              | "squid"             | [:shellfish]
  tuna               | "tuna"              | [:fish]

  // Dairy and eggs
  aged_cheese        | "aged cheese"       | [:dairy, :cheese]
  butter             | "butter"            | [:dairy]
  cheddar            | "cheddar"           | [:dairy, :cheese]
  cream_cheese       | "cream cheese"      | [:dairy, :cheese]
  cream              | "cream"             | [:dairy]
  egg                | "egg"               | [:egg]
  feta               | "feta"              | [:dairy, :cheese]
  goat_cheese        | "goat cheese"       | [:dairy, :cheese]
  halloumi           | "halloumi"          | [:dairy, :cheese]
  milk               | "milk"              | [:dairy]
  mozzarella         | "mozzarella"        | [:dairy, :cheese]
  paneer             | "paneer"            | [:dairy, :cheese]
  sour_cream         | "sour cream"        | [:dairy]
  yogurt             | "yogurt"            | [:dairy]

  // Bread, noodles and grains
  bagel              | "bagel"             | [:wheat, :gluten, :sesame]
  barley             | "barley"            | [:gluten]
  batter             | "batter"            | [:wheat, :gluten, :egg, :dairy]
  beer_batter        | "beer batter"       | [:wheat, :gluten, :alcohol]
  breadcrumbs        | "breadcrumbs"       | [:wheat, :gluten]
  brioche_bun        | "brioche bun"       | [:wheat, :gluten, :dairy, :egg, :sesame]
  buckwheat          | "buckwheat"         | [:buckwheat]
  bulgur             | "bulgur"            | [:wheat, :gluten]
  corn_tortillas     | "corn tortillas"    | [:corn]
  couscous           | "couscous"          | [:wheat, :gluten]
  dumpling_wrappers  | "dumpling wrappers" | [:wheat, :gluten]
  egg_noodles        | "egg noodles"       | [:wheat, :gluten, :egg]
  egg_pasta          | "egg pasta"         | [:wheat, :gluten, :egg]
  flour_tortilla     | "flour tortilla"    | [:wheat, :gluten]
  flour              | "flour"             | [:wheat, :gluten]
  injera             | "injera"            | [:wheat, :gluten]
  naan               | "naan"              | [:wheat, :gluten, :dairy, :egg]
  pasta              | "wheat pasta"       | [:wheat, :gluten]
  pastry             | "pastry"            | [:wheat, :gluten, :dairy]
  pita               | "pita"              | [:wheat, :gluten]
  pizza_dough        | "pizza dough"       | [:wheat, :gluten]
  polenta            | "polenta"           | [:corn]
  quinoa             | "quinoa"            | [:quinoa]
  rice_noodles       | "rice noodles"      | [:rice]
  rice_paper         | "rice paper"        | [:rice]
  rice               | "rice"              | [:rice]
  rye_bread          | "rye bread"         | [:wheat, :gluten]
  sourdough          | "sourdough"         | [:wheat, :gluten]
  wheat_noodles      | "wheat noodles"     | [:wheat, :gluten]

  // Beans, nuts and seeds
  almonds            | "almonds"           | [:tree_nuts]
  bean_patty         | "bean patty"        | [:beans, :wheat, :gluten, :onion]
  black_beans        | "black beans"       | [:beans]
  cashews            | "cashews"           | [:tree_nuts]
  chickpeas          | "chickpeas"         | [:beans]
  edamame            | "edamame"           | [:soy, :beans]
  falafel            | "falafel"           | [:beans, :onion, :garlic, :cilantro, :basil, :wheat, :gluten]
  lentils            | "lentils"           | [:beans]
  peanuts            | "peanuts"           | [:peanuts]
  pistachios         | "pistachios"        | [:tree_nuts]
  sesame_seeds       | "sesame seeds"      | [:sesame]
  split_peas         | "split peas"        | [:peas, :beans]
  tofu               | "tofu"              | [:soy]
  walnuts            | "walnuts"           | [:tree_nuts]
  white_beans        | "white beans"       | [:beans]

  // Vegetables, herbs and fruit
  apple              | "apple"             | [:apple]
  arugula            | "arugula"           | [:leafy_greens]
  avocado            | "avocado"           | [:avocado]
  banana             | "banana"            | [:banana]
  basil              | "basil"             | [:basil]
  bean_sprouts       | "bean sprouts"      | [:beans]
  beets              | "beets"             | [:beets]
  berries            | "berries"           | [:berries]
  bok_choy           | "bok choy"          | [:leafy_greens, :cabbage]
  broccoli           | "broccoli"          | [:broccoli]
  cabbage            | "cabbage"           | [:cabbage]
  carrot             | "carrot"            | [:carrot]
  cauliflower        | "cauliflower"       | [:cauliflower]
  chili              | "chili"             | [:chili]
  cilantro           | "cilantro"          | [:cilantro]
  collard_greens     | "collard greens"    | [:leafy_greens]
  corn               | "corn"              | [:corn]
  cucumber           | "cucumber"          | [:cucumber]
  eggplant           | "eggplant"          | [:eggplant]
  fries              | "fries"             | [:potato]
  garlic             | "garlic"            | [:garlic]
  ginger             | "ginger"            | [:ginger]
  green_beans        | "green beans"       | [:beans]
  herbs              | "herbs"             | [:cilantro, :basil]
  kale               | "kale"              | [:leafy_greens]
  lemon              | "lemon"             | [:lemon]
  lemongrass         | "lemongrass"        | [:lemongrass]
  lettuce            | "lettuce"           | [:leafy_greens]
  lime               | "lime"              | [:lime]
  mango              | "mango"             | [:mango]
  mushrooms          | "mushrooms"         | [:mushrooms]
  olives             | "olives"            | [:olives]
  onion              | "onion"             | [:onion]
  peas               | "peas"              | [:peas]
  peppers            | "peppers"           | [:peppers]
  pickles            | "pickles"           | [:pickles, :cucumber]
  pineapple          | "pineapple"         | [:pineapple]
  potato             | "potato"            | [:potato]
  scallions          | "scallions"         | [:onion]
  seaweed            | "seaweed"           | [:seaweed]
  spinach            | "spinach"           | [:leafy_greens]
  squash             | "squash"            | [:squash]
  sweet_potato       | "sweet potato"      | [:potato]
  tomato             | "tomato"            | [:tomato]
  zucchini           | "zucchini"          | [:squash]

  // Sauces and seasonings
  aioli              | "aioli"             | [:egg, :garlic, :olives, :lemon]
  barbecue_sauce     | "barbecue sauce"    | [:tomato, :onion, :garlic, :mustard]
  berbere            | "berbere"           | [:chili, :garlic, :ginger]
  chocolate          | "chocolate"         | [:dairy, :soy]
  coconut_milk       | "coconut milk"      | [:coconut]
  coleslaw           | "coleslaw"          | [:cabbage, :carrot, :egg, :mustard, :lemon]
  curry_paste        | "curry paste"       | [:chili, :shellfish, :garlic, :onion, :cilantro, :ginger, :lemongrass, :lime]
  curry_sauce        | "curry sauce"       | [:wheat, :gluten, :onion, :carrot, :garlic, :soy, :mustard, :ginger, :apple]
  gochujang          | "gochujang"         | [:chili, :soy, :wheat, :gluten, :rice]
  guacamole          | "guacamole"         | [:avocado, :onion, :cilantro, :lime]
  harissa            | "harissa"           | [:chili, :peppers, :garlic, :olives]
  hoisin             | "hoisin"            | [:soy, :wheat, :gluten, :sesame, :garlic]
  honey              | "honey"             | [:honey]
  hummus             | "hummus"            | [:beans, :sesame, :garlic, :olives, :lemon]
  kimchi             | "kimchi"            | [:cabbage, :chili, :garlic, :onion, :fish, :shellfish, :pickles, :ginger]
  maple_syrup        | "maple syrup"       | [:maple_syrup]
  mayonnaise         | "mayonnaise"        | [:egg, :mustard, :lemon]
  mild_spices        | "mild spices"       | [:mustard, :ginger]
  miso               | "miso"              | [:soy, :rice, :gluten]
  mustard            | "mustard"           | [:mustard]
  olive_oil          | "olive oil"         | [:olives]
  peanut_sauce       | "peanut sauce"      | [:peanuts, :coconut, :soy, :wheat, :gluten, :lime, :tamarind]
  pesto              | "pesto"             | [:tree_nuts, :dairy, :cheese, :garlic, :olives, :basil]
  romesco            | "romesco"           | [:tree_nuts, :peppers, :tomato, :garlic, :olives, :wheat, :gluten]
  saffron            | "saffron"           | [:saffron]
  salsa              | "salsa"             | [:tomato, :onion, :chili, :cilantro, :lime]
  soy_sauce          | "soy sauce"         | [:soy, :wheat, :gluten]
  sugar              | "sugar"             | []
  tahini             | "tahini"            | [:sesame]
  tamarind           | "tamarind"          | [:tamarind]
  teriyaki_sauce     | "teriyaki sauce"    | [:soy, :wheat, :gluten, :alcohol, :rice, :ginger]
  tomato_sauce       | "tomato sauce"      | [:tomato, :garlic]
  tzatziki           | "tzatziki"          | [:dairy, :cucumber, :garlic, :lemon]
  vegetable_broth    | "vegetable broth"   | [:onion, :carrot]
  vinaigrette        | "vinaigrette"       | [:mustard, :olives]
  wine               | "wine"              | [:alcohol]

  // What kitchens offer in place of something else
  cashew_cream       | "cashew cream"      | [:tree_nuts]
  coconut_yogurt     | "coconut yogurt"    | [:coconut]
  gluten_free_base   | "gluten-free base"  | [:rice, :corn, :potato]
  gluten_free_bread  | "gluten-free bread" | [:rice, :potato, :egg]
  gluten_free_pasta  | "gluten-free pasta" | [:rice, :corn]
  lettuce_wrap       | "lettuce wrap"      | [:leafy_greens]
  oat_milk           | "oat milk"          | [:gluten]
  tamari             | "tamari"            | [:soy]
  teff_injera        | "teff injera"       | []
  vegan_cheese       | "vegan cheese"      | [:cheese, :tree_nuts, :coconut]
  vegan_curry_paste  | "vegan curry paste" | [:chili, :garlic, :onion, :cilantro, :ginger, :lemongrass, :lime]
  vegan_kimchi       | "vegan kimchi"      | [:cabbage, :chili, :garlic, :onion, :pickles, :ginger]
  vegan_mayonnaise   | "vegan mayonnaise"  | [:soy, :mustard, :lemon]
}

Ingredient is Json

// Someone who avoids gluten doesn't have to think of ticking wheat as well.
claim every ingredient: Ingredient {
  if ingredient.foods.has(:wheat) { ingredient.foods.has(:gluten) }
}

// Whatever else a menu lists, a diner can avoid it.
claim every ingredient: Ingredient {
  ingredient.foods.is_empty() == (ingredient is :sugar | :teff_injera)
}
