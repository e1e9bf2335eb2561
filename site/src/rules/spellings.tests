// Every word that has to name a food, spelled out by hand so that it shares no rule with the code.
import ./food { Food }

pub table spellings(food: Food) -> List<Text> {
  :wheat        => ["wheat", "wheats"]
  :gluten       => ["gluten", "glutens"]
  :dairy        => ["dairy", "dairies", "milk", "milks", "lactose", "lactoses"]
  :egg          => ["egg", "eggs"]
  :peanuts      => ["peanut", "peanuts", "nut", "nuts"]
  :tree_nuts    => [
    "tree nut", "tree nuts", "almond", "almonds", "cashew", "cashews", "walnut", "walnuts",
    "pistachio", "pistachios", "hazelnut", "hazelnuts", "pecan", "pecans", "nut", "nuts",
  ]
  :soy          => ["soy", "soys", "tofu", "tofus", "tamari", "tamaris"]
  :sesame       => ["sesame", "sesames"]
  :fish         => ["fish", "fishes", "salmon", "salmons", "tuna", "tunas", "cod", "cods"]
  :shellfish    => [
    "shellfish", "shellfishes", "shrimp", "shrimps", "prawn", "prawns", "crab", "crabs", "lobster",
    "lobsters", "clam", "clams", "mussel", "mussels", "oyster", "oysters", "squid", "squids",
  ]
  :pork         => ["pork", "porks", "ham", "hams", "bacon", "bacons"]
  :beef         => ["beef", "beefs", "steak", "steaks"]
  :lamb         => ["lamb", "lambs"]
  :poultry      => ["poultry", "poultries", "chicken", "chickens", "duck", "ducks", "turkey", "turkeys"]
  :honey        => ["honey", "honeys"]
  :alcohol      => ["alcohol", "alcohols"]
  :chili        => ["spicy food", "spicy foods", "chili", "chilis", "chilies"]
  :apple        => ["apple", "apples"]
  :avocado      => ["avocado", "avocados", "avocadoes"]
  :banana       => ["banana", "bananas"]
  :basil        => ["basil", "basils"]
  :beans        => [
    "bean or lentil", "bean or lentils", "beans or lentil", "beans or lentils", "bean", "beans",
    "lentil", "lentils", "chickpea", "chickpeas",
  ]
  :beets        => ["beet", "beets"]
  :berries      => ["berry", "berries"]
  :broccoli     => ["broccoli", "broccolis"]
  :buckwheat    => ["buckwheat", "buckwheats"]
  :cabbage      => ["cabbage", "cabbages"]
  :carrot       => ["carrot", "carrots"]
  :cauliflower  => ["cauliflower", "cauliflowers"]
  :cheese       => ["cheese", "cheeses"]
  :cilantro     => ["cilantro", "cilantros"]
  :coconut      => ["coconut", "coconuts"]
  :corn         => ["corn", "corns"]
  :cucumber     => ["cucumber", "cucumbers"]
  :eggplant     => ["eggplant", "eggplants"]
  :garlic       => ["garlic", "garlics"]
  :ginger       => ["ginger", "gingers"]
  :leafy_greens => [
    "leafy green", "leafy greens", "spinach", "spinaches", "lettuce", "lettuces", "kale", "kales",
  ]
  :lemon        => ["lemon", "lemons"]
  :lemongrass   => ["lemongrass", "lemongrasses"]
  :lime         => ["lime", "limes"]
  :mango        => ["mango", "mangos", "mangoes"]
  :maple_syrup  => ["maple syrup", "maple syrups"]
  :mushrooms    => ["mushroom", "mushrooms"]
  :mustard      => ["mustard", "mustards"]
  :olives       => ["olive", "olives"]
  :onion        => ["onion", "onions"]
  :peas         => ["pea", "peas"]
  :peppers      => ["pepper", "peppers"]
  :pickles      => ["pickle", "pickles"]
  :pineapple    => ["pineapple", "pineapples"]
  :potato       => ["potato", "potatos", "potatoes"]
  :quinoa       => ["quinoa", "quinoas"]
  :rice         => ["rice", "rices"]
  :saffron      => ["saffron", "saffrons"]
  :seaweed      => ["seaweed", "seaweeds"]
  :squash       => ["squash", "squashes", "zucchini", "zucchinis"]
  :tamarind     => ["tamarind", "tamarinds"]
  :tomato       => ["tomato", "tomatos", "tomatoes"]
}

pub fn foods_spelled(word: Str) -> List<Food> { Food.all.filter(food => spellings(food).has(word)) }
