// What goes into each prepared ingredient, as a cook would list it. It names ingredients and not
// foods, so a food that's added to one row has to be added to all that's made from it.
import ./ingredient { Ingredient }

pub table components(ingredient: Ingredient) -> List<Ingredient> {
  // These don't say which, so they have any that a diner could avoid.
  :herbs                     => [:basil, :cilantro]
  :mild_spices               => [:ginger, :mustard]

  :beef_broth                => [:beef, :onion, :ginger, :fish_sauce]
  :chicken_broth             => [:chicken, :vegetable_broth]
  :pork_broth                => [:pork, :soy_sauce, :garlic, :scallions, :ginger]
  :vegetable_broth           => [:onion, :carrot]
  :dashi                     => [:tuna, :seaweed, :soy_sauce]
  :gravy                     => [:beef, :flour, :onion]

  :bean_patty                => [:black_beans, :breadcrumbs, :onion]
  :chorizo                   => [:pork, :peppers, :chili, :garlic]
  :falafel                   => [:chickpeas, :onion, :garlic, :herbs, :flour]
  :meatballs                 => [:beef, :pork, :breadcrumbs, :egg, :onion, :milk]
  :pastrami                  => [:brisket, :garlic, :mustard]
  :pepperoni                 => [:pork, :beef, :chili, :garlic]
  :sausage                   => [:pork, :breadcrumbs]

  :bagel                     => [:flour, :sesame_seeds]
  :batter                    => [:flour, :egg, :milk]
  :brioche_bun               => [:flour, :butter, :egg, :sesame_seeds]
  :egg_noodles or :egg_pasta => [:flour, :egg]
  :naan                      => [:flour, :yogurt, :egg]
  :pastry                    => [:flour, :butter]

  :aioli                     => [:garlic, :olive_oil, :egg, :lemon]
  :barbecue_sauce            => [:tomato, :onion, :garlic, :mustard, :sugar]
  :berbere                   => [:chili, :garlic, :ginger]
  :coleslaw                  => [:cabbage, :carrot, :mayonnaise]
  :curry_paste               => [:vegan_curry_paste, :shrimp]
  :curry_sauce               => [:flour, :mild_spices, :vegetable_broth, :garlic, :soy_sauce, :apple]
  :guacamole                 => [:avocado, :onion, :cilantro, :lime]
  :harissa                   => [:chili, :peppers, :garlic, :olive_oil]
  :hoisin                    => [:soy_sauce, :sesame_seeds, :garlic, :sugar]
  :hummus                    => [:chickpeas, :tahini, :garlic, :lemon, :olive_oil]
  :kimchi                    => [:vegan_kimchi, :fish_sauce, :shrimp]
  :mayonnaise                => [:egg, :mustard, :lemon]
  :miso                      => [:rice, :barley]
  :peanut_sauce              => [:peanuts, :coconut_milk, :soy_sauce, :lime, :tamarind]
  :pesto                     => [:basil, :cashews, :aged_cheese, :garlic, :olive_oil]
  :romesco                   => [:almonds, :peppers, :tomato, :garlic, :olive_oil, :breadcrumbs]
  :salsa                     => [:tomato, :onion, :chili, :cilantro, :lime]
  :teriyaki_sauce            => [:soy_sauce, :rice, :wine, :sugar, :ginger]
  :tzatziki                  => [:yogurt, :cucumber, :garlic, :lemon]
  :vegan_cheese              => [:cashews, :coconut_milk]
  :vegan_curry_paste         => [:chili, :garlic, :onion, :cilantro, :lemongrass, :ginger, :lime]
  :vegan_kimchi              => [:cabbage, :chili, :garlic, :scallions, :ginger]
  :vegan_mayonnaise          => [:tofu, :mustard, :lemon]
  :vinaigrette               => [:olive_oil, :mustard]
  else                       => []
}
