// Every word that has to name a food, spelled out by hand so that it shares no rule with the code.
import ./food { Food }

pub table spellings(food: Food) -> List<Text> {
  :wheat        => ["wheat", "wheats"]
  :gluten       => ["gluten", "glutens"]
  :dairy        => ["dairy", "dairies", "milk", "milks", "lactose", "lactoses"]
  :egg          => ["egg", "eggs"]
  :peanuts      => ["peanut", "peanuts", "nut", "nuts"]
  :tree_nuts    => [
    "tree nut", "tree nuts", "almond", "almonds", "cashew", "cashews", "walnut", "walnuts",
    "pistachio", "pistachios", "hazelnut", "hazelnuts", "pecan", "pecans", "nut", "nuts",
  ]
  :soy          => ["soy", "soys", "tofu", "tofus"]
  :sesame       => ["sesame", "sesames"]
  :fish         => ["fish", "fishes", "salmon", "salmons", "tuna", "tunas", "cod", "cods"]
  :shellfish    => [
    "shellfish", "shellfishes", "shrimp", "shrimps", "prawn", "prawns", "crab", "crabs", "lobster",
    "lobsters", "clam", "clams", "mussel", "mussels", "oyster", "oysters", "squid", "squids",
  ]
  :pork         => ["pork", "porks", "ham", "hams", "bacon", "bacons"]
  :beef         => ["beef", "beefs", "steak", "steaks"]
  :lamb         => ["lamb", "lambs"]
  :poultry      => ["poultry", "poultries", "chicken", "chickens", "duck", "ducks", "turkey", "turkeys"]
  :honey        => ["honey", "honeys"]
  :alcohol      => ["alcohol", "alcohols"]
  :chili        => ["spicy food", "spicy foods", "chili", "chilis", "chilies"]
  :avocado      => ["avocado", "avocados", "avocadoes"]
  :beans        => [
    "bean or lentil", "bean or lentils", "beans or lentil", "beans or lentils", "bean", "beans",
    "lentil", "lentils", "chickpea", "chickpeas",
  ]
  :broccoli     => ["broccoli", "broccolis"]
  :cabbage      => ["cabbage", "cabbages"]
  :carrot       => ["carrot", "carrots"]
  :cauliflower  => ["cauliflower", "cauliflowers"]
  :cheese       => ["cheese", "cheeses"]
  :cilantro     => ["cilantro", "cilantros"]
  :coconut      => ["coconut", "coconuts"]
  :corn         => ["corn", "corns"]
  :cucumber     => ["cucumber", "cucumbers"]
  :eggplant     => ["eggplant", "eggplants"]
  :garlic       => ["garlic", "garlics"]
  :leafy_greens => [
    "leafy green", "leafy greens", "spinach", "spinaches", "lettuce", "lettuces", "kale", "kales",
  ]
  :mushrooms    => ["mushroom", "mushrooms"]
  :mustard      => ["mustard", "mustards"]
  :olives       => ["olive", "olives"]
  :onion        => ["onion", "onions"]
  :peas         => ["pea", "peas"]
  :peppers      => ["pepper", "peppers"]
  :pickles      => ["pickle", "pickles"]
  :potato       => ["potato", "potatos", "potatoes"]
  :rice         => ["rice", "rices"]
  :squash       => ["squash", "squashes", "zucchini", "zucchinis"]
  :tomato       => ["tomato", "tomatos", "tomatoes"]
}

pub fn foods_spelled(word: Str) -> List<Food> { Food.all.filter(food => spellings(food).has(word)) }
