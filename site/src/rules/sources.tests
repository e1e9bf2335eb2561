// Every ingredient that has each food, as an allergy leaflet would list them. It's kept by hand,
// and never worked out from ingredient.stet, so that a slip in either one shows against the other.
import ./food { Food }
import ./ingredient { Ingredient }

const made_with_wheat: List<Ingredient> = [
  :flour, :bulgur, :couscous, :bagel, :brioche_bun, :rye_bread, :sourdough, :naan, :pita, :injera,
  :flour_tortilla, :pizza_dough, :pastry, :dumpling_wrappers, :pasta, :egg_pasta, :wheat_noodles,
  :egg_noodles, :batter, :beer_batter, :breadcrumbs, :meatballs, :sausage, :bean_patty, :gravy,
  :falafel, :romesco,
]

// Soy sauce is brewed from soy and wheat.
const made_with_soy_sauce: List<Ingredient> = [
  :soy_sauce, :teriyaki_sauce, :oyster_sauce, :hoisin, :peanut_sauce, :curry_sauce, :dashi,
  :pork_broth,
]

const made_with_cheese: List<Ingredient> = [
  :aged_cheese, :cheddar, :cream_cheese, :feta, :goat_cheese, :halloumi, :mozzarella, :paneer,
  :pesto,
]

pub table sources(food: Food) -> List<Ingredient> {
  :wheat        => made_with_wheat + made_with_soy_sauce + [:gochujang]
  :gluten       => made_with_wheat + made_with_soy_sauce + [:gochujang, :barley, :miso, :oat_milk]
  :dairy        => made_with_cheese + [
    :milk, :butter, :cream, :sour_cream, :yogurt, :tzatziki, :brioche_bun, :naan, :pastry,
    :chocolate, :meatballs, :batter,
  ]
  :egg          => [
    :egg, :egg_noodles, :egg_pasta, :batter, :brioche_bun, :gluten_free_bread, :meatballs,
    :mayonnaise, :aioli, :coleslaw, :naan,
  ]
  :peanuts      => [:peanuts, :peanut_sauce]
  :tree_nuts    => [
    :almonds, :cashews, :pistachios, :walnuts, :pesto, :romesco, :cashew_cream, :vegan_cheese,
  ]
  :soy          => made_with_soy_sauce
    + [:tofu, :edamame, :miso, :tamari, :gochujang, :vegan_mayonnaise, :chocolate]
  :sesame       => [:sesame_seeds, :tahini, :hummus, :hoisin, :bagel, :brioche_bun]
  :fish         => [:anchovies, :cod, :salmon, :sea_bass, :tuna, :fish_sauce, :dashi, :kimchi, :beef_broth]
  :shellfish    => [:clams, :crab, :mussels, :shrimp, :squid, :oyster_sauce, :curry_paste, :kimchi]
  :pork         => [:pork, :bacon, :ham, :sausage, :chorizo, :pepperoni, :meatballs, :pork_broth]
  :beef         => [
    :beef, :steak, :brisket, :pastrami, :beef_patty, :pepperoni, :meatballs, :beef_broth, :gravy,
  ]
  :lamb         => [:lamb]
  :poultry      => [:chicken, :duck, :chicken_broth]
  :honey        => [:honey]
  :alcohol      => [:wine, :beer_batter, :teriyaki_sauce]
  :chili        => [
    :chili, :berbere, :harissa, :gochujang, :salsa, :curry_paste, :vegan_curry_paste, :kimchi,
    :vegan_kimchi, :chorizo, :pepperoni,
  ]
  :apple        => [:apple, :curry_sauce]
  :avocado      => [:avocado, :guacamole]
  :banana       => [:banana]
  :basil        => [:basil, :herbs, :pesto, :falafel]
  :beans        => [
    :black_beans, :white_beans, :green_beans, :bean_sprouts, :bean_patty, :edamame, :lentils,
    :split_peas, :chickpeas, :falafel, :hummus,
  ]
  :beets        => [:beets]
  :berries      => [:berries]
  :broccoli     => [:broccoli]
  :buckwheat    => [:buckwheat]
  :cabbage      => [:cabbage, :bok_choy, :coleslaw, :kimchi, :vegan_kimchi]
  :carrot       => [:carrot, :coleslaw, :curry_sauce, :chicken_broth, :vegetable_broth]
  :cauliflower  => [:cauliflower]
  :cheese       => made_with_cheese + [:vegan_cheese]
  :cilantro     => [:cilantro, :herbs, :salsa, :guacamole, :falafel, :curry_paste, :vegan_curry_paste]
  :coconut      => [:coconut_milk, :coconut_yogurt, :peanut_sauce, :vegan_cheese]
  :corn         => [:corn, :corn_tortillas, :polenta, :gluten_free_base, :gluten_free_pasta]
  :cucumber     => [:cucumber, :pickles, :tzatziki]
  :eggplant     => [:eggplant]
  :garlic       => [
    :garlic, :aioli, :pesto, :romesco, :tzatziki, :hummus, :falafel, :tomato_sauce, :barbecue_sauce,
    :hoisin, :curry_sauce, :curry_paste, :vegan_curry_paste, :berbere, :harissa, :kimchi,
    :vegan_kimchi, :chorizo, :pepperoni, :pastrami, :pork_broth,
  ]
  :ginger       => [:ginger, :mild_spices, :berbere, :curry_sauce, :curry_paste, :vegan_curry_paste, :kimchi, :vegan_kimchi, :teriyaki_sauce, :beef_broth, :pork_broth]
  :leafy_greens => [:arugula, :bok_choy, :collard_greens, :kale, :lettuce, :lettuce_wrap, :spinach]
  :lemon        => [:lemon, :hummus, :tzatziki, :aioli, :mayonnaise, :vegan_mayonnaise, :coleslaw]
  :lemongrass   => [:lemongrass, :curry_paste, :vegan_curry_paste]
  :lime         => [:lime, :guacamole, :salsa, :peanut_sauce, :curry_paste, :vegan_curry_paste]
  :mango        => [:mango]
  :maple_syrup  => [:maple_syrup]
  :mushrooms    => [:mushrooms]
  :mustard      => [
    :mustard, :vinaigrette, :mayonnaise, :vegan_mayonnaise, :coleslaw, :barbecue_sauce, :pastrami,
    :mild_spices, :curry_sauce,
  ]
  :olives       => [:olives, :olive_oil, :aioli, :harissa, :hummus, :pesto, :romesco, :vinaigrette]
  :onion        => [
    :onion, :scallions, :beef_broth, :chicken_broth, :pork_broth, :vegetable_broth, :gravy,
    :barbecue_sauce, :curry_sauce, :curry_paste, :vegan_curry_paste, :salsa, :guacamole, :kimchi,
    :vegan_kimchi, :meatballs, :bean_patty, :falafel,
  ]
  :peas         => [:peas, :split_peas]
  :peppers      => [:peppers, :harissa, :romesco, :chorizo]
  :pickles      => [:pickles, :kimchi, :vegan_kimchi]
  :pineapple    => [:pineapple]
  :potato       => [:potato, :sweet_potato, :fries, :gluten_free_base, :gluten_free_bread]
  :quinoa       => [:quinoa]
  :rice         => [
    :rice, :rice_noodles, :rice_paper, :miso, :gochujang, :teriyaki_sauce, :gluten_free_base,
    :gluten_free_bread, :gluten_free_pasta,
  ]
  :saffron      => [:saffron]
  :seaweed      => [:seaweed, :dashi]
  :squash       => [:squash, :zucchini]
  :tamarind     => [:tamarind, :peanut_sauce]
  :tomato       => [:tomato, :tomato_sauce, :salsa, :romesco, :barbecue_sauce]
}
