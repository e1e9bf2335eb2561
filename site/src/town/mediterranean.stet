// The town's Italian, Spanish, Greek and Lebanese kitchens.
import ./cuisine { Cuisine, venue }
import ./recipe { dessert, for_children, main_dish, starter }

pub const italian = Cuisine {
  name: "Italian",
  venues: [
    venue("Nonna Pia", "🍝", :two_sittings, :fair, "Checked cloths and strong opinions."),
    venue("Forno Rosso", "🍕", :late_weekends, :cheap, "A wood oven in an old bus depot."),
    venue("The Leaning Fork", "🍝", :all_day, :fair, "Big tables for loud families."),
    venue("Osteria Luna", "🍷", :evenings, :dear, "Twelve tables under a brick vault."),
    venue("Mezzanotte", "🍕", :night_owl, :cheap, "Where the other chefs eat after work."),
  ],
  recipes: [
    starter("Bruschetta", 8, [:sourdough, :tomato, :garlic, :basil]),
    main_dish(
      "Margherita pizza",
      15,
      [:pizza_dough, :tomato_sauce, :mozzarella, :basil],
      flexible: [:pizza_dough, :mozzarella, :basil],
    ),
    main_dish("Marinara pizza", 13, [:pizza_dough, :tomato_sauce, :garlic, :olive_oil], flexible: [
      :pizza_dough,
    ]),
    main_dish(
      "Diavola pizza",
      18,
      [:pizza_dough, :tomato_sauce, :mozzarella, :pepperoni, :chili],
      flexible: [:pizza_dough, :mozzarella],
    ),
    main_dish(
      "Ortolana pizza",
      17,
      [:pizza_dough, :tomato_sauce, :mozzarella, :eggplant, :peppers, :zucchini],
      flexible: [:pizza_dough, :mozzarella, :eggplant, :peppers],
    ),
    main_dish("Penne arrabbiata", 15, [:pasta, :tomato_sauce, :chili, :aged_cheese], flexible: [
      :pasta, :aged_cheese,
    ]),
    main_dish("Spaghetti carbonara", 18, [:pasta, :bacon, :egg, :aged_cheese], flexible: [:pasta]),
    main_dish("Lasagne", 19, [
      :egg_pasta, :beef, :pork, :tomato_sauce, :onion, :carrot, :milk, :aged_cheese, :wine,
    ]),
    main_dish(
      "Linguine with clams",
      23,
      [:pasta, :clams, :garlic, :wine, :chili],
      flexible: [:pasta, :chili],
      meals: [:dinner],
    ),
    main_dish(
      "Porcini risotto",
      20,
      [:rice, :mushrooms, :vegetable_broth, :wine, :butter, :aged_cheese],
      flexible: [:butter, :aged_cheese],
      meals: [:dinner],
    ),
    main_dish(
      "Panzanella",
      13,
      [:sourdough, :tomato, :cucumber, :onion, :basil, :olive_oil],
      flexible: [:onion],
      meals: [:lunch],
    ),
    main_dish("Sunday ragù", 22, [:egg_pasta, :beef], unlisted: "family sauce", days: [:sunday]),
    for_children("Buttered pasta", 8, [:pasta, :butter, :aged_cheese], flexible: [
      :pasta, :butter, :aged_cheese,
    ]),
    dessert("Tiramisu", 9, [:flour, :egg, :cream_cheese, :chocolate, :wine]),
  ],
}

pub const spanish = Cuisine {
  name: "Spanish",
  venues: [
    venue("La Gaviota", "🥘", :two_sittings, :dear, "A terrace with a view of the boats."),
    venue("Bar Pimienta", "🫒", :night_owl, :fair, "Nobody here dines before nine."),
    venue("Casa Abuela", "🥘", :all_day, :cheap, "Pans as wide as the tables."),
    venue("El Farolito", "🍤", :late_weekends, :fair, "Blue tiles and a guitar in the corner."),
    venue("Sal y Humo", "🔥", :evenings, :dear, "Everything meets the charcoal."),
  ],
  recipes: [
    starter("Patatas bravas", 8, [:potato, :tomato_sauce, :chili, :aioli]),
    main_dish("Seafood paella", 26, [
      :rice, :shrimp, :mussels, :squid, :saffron, :peppers, :garlic,
    ]),
    main_dish(
      "Chicken paella",
      22,
      [:rice, :chicken, :green_beans, :saffron, :tomato, :chorizo],
      flexible: [:chorizo],
    ),
    main_dish(
      "Garden paella",
      19,
      [:rice, :peppers, :peas, :green_beans, :saffron, :chicken_broth],
      flexible: [:peas, :chicken_broth],
    ),
    main_dish("Tortilla española", 14, [:egg, :potato, :onion, :olive_oil, :aioli], flexible: [
      :aioli,
    ]),
    main_dish("Chickpeas with spinach", 15, [:chickpeas, :spinach, :garlic, :sourdough], flexible: [
      :sourdough,
    ]),
    main_dish(
      "Charred cauliflower with romesco",
      17,
      [:cauliflower, :romesco, :potato, :herbs],
      meals: [:dinner, :late],
    ),
    main_dish("Albóndigas", 18, [:meatballs, :tomato_sauce, :wine]),
    main_dish("Cod with white beans", 24, [:cod, :white_beans, :garlic, :olive_oil], meals: [
      :dinner,
    ]),
    main_dish(
      "Ham bocadillo",
      11,
      [:sourdough, :ham, :tomato, :olive_oil],
      flexible: [:sourdough, :tomato],
      meals: [:lunch],
    ),
    main_dish("Tapas of the day", 21, [], unlisted: "whatever the market had"),
    for_children("Egg and fries", 8, [:egg, :fries, :ham], flexible: [:ham]),
    dessert("Crema catalana", 8, [:milk, :egg, :sugar, :lemon]),
  ],
}

pub const greek = Cuisine {
  name: "Greek",
  venues: [
    venue("Taverna Kyma", "🐟", :two_sittings, :fair, "Whitewash, wicker and a lazy cat."),
    venue("Yiayia & Sons", "🥙", :all_day, :cheap, "The sons do as they're told."),
    venue("The Olive Press", "🫒", :evenings, :dear, "A courtyard under one old tree."),
    venue("Icarus Grill", "🍢", :night_owl, :cheap, "Always a little close to the heat."),
    venue("Little Naxos", "🍋", :late_weekends, :fair, "Island cooking, far from any island."),
  ],
  recipes: [
    starter("Dolmades", 8, [:rice, :herbs, :onion, :lemon]),
    main_dish("Chicken souvlaki", 17, [:chicken, :pita, :tzatziki, :tomato, :onion], flexible: [
      :pita, :tzatziki, :tomato, :onion,
    ]),
    main_dish("Pork gyros", 15, [:pork, :pita, :tzatziki, :fries, :onion], flexible: [
      :pita, :tzatziki, :onion,
    ]),
    main_dish("Moussaka", 20, [
      :lamb, :eggplant, :potato, :tomato_sauce, :onion, :milk, :flour, :egg, :aged_cheese,
    ]),
    main_dish(
      "Giant baked beans",
      15,
      [:white_beans, :tomato_sauce, :onion, :carrot, :feta],
      flexible: [:feta],
    ),
    main_dish("Stuffed peppers", 17, [:peppers, :rice, :tomato, :onion, :herbs, :olive_oil]),
    main_dish("Spanakopita", 15, [:pastry, :spinach, :feta, :egg, :scallions]),
    main_dish("Grilled sea bass", 27, [:sea_bass, :lemon, :potato, :olive_oil], meals: [:dinner]),
    main_dish(
      "Village salad",
      13,
      [:tomato, :cucumber, :olives, :onion, :feta],
      flexible: [:olives, :onion, :feta],
      meals: [:lunch],
    ),
    main_dish(
      "Halloumi wrap",
      13,
      [:halloumi, :pita, :lettuce, :tomato, :honey],
      flexible: [:lettuce, :tomato, :honey],
      meals: [:lunch, :late],
    ),
    main_dish(
      "Lamb kleftiko",
      26,
      [:lamb, :potato, :garlic, :lemon],
      meals: [:dinner, :late],
      days: [:friday, :saturday],
    ),
    for_children("Little chicken skewer", 9, [:chicken, :fries]),
    dessert("Baklava", 7, [:pastry, :walnuts, :pistachios, :honey]),
  ],
}

pub const lebanese = Cuisine {
  name: "Lebanese",
  venues: [
    venue("Cedar & Salt", "🧆", :all_day, :fair, "More small plates than table."),
    venue("Beit Salma", "🥗", :two_sittings, :fair, "Like lunch at a generous aunt's."),
    venue("Sumac Social", "🥙", :late_weekends, :cheap, "Counter stools and a long line."),
    venue("The Pomegranate Room", "🍆", :evenings, :dear, "Brass lamps and low sofas."),
    venue("Hamra Nights", "🧆", :night_owl, :cheap, "Backgammon until the small hours."),
  ],
  recipes: [
    starter("Hummus and pita", 8, [:hummus, :pita, :olive_oil]),
    main_dish("Falafel plate", 15, [:falafel, :hummus, :pickles, :tahini, :pita], flexible: [
      :pickles, :tahini, :pita,
    ]),
    main_dish("Chicken shawarma", 16, [:chicken, :garlic, :yogurt, :pickles, :pita], flexible: [
      :pickles, :pita,
    ]),
    main_dish("Lamb kofta", 20, [:lamb, :onion, :herbs, :rice, :tahini], flexible: [:tahini]),
    main_dish("Mujaddara", 14, [:lentils, :rice, :onion, :yogurt], flexible: [:yogurt]),
    main_dish(
      "Stuffed eggplant",
      18,
      [:eggplant, :chickpeas, :tomato, :onion, :bulgur],
      flexible: [:bulgur],
      meals: [:dinner],
    ),
    main_dish("Shish taouk", 18, [:chicken, :yogurt, :garlic, :lemon, :rice]),
    main_dish(
      "Spiced sea bass",
      25,
      [:sea_bass, :tahini, :chili, :walnuts, :cilantro, :rice],
      flexible: [:walnuts, :cilantro],
      meals: [:dinner],
    ),
    main_dish(
      "Harissa cauliflower",
      16,
      [:cauliflower, :harissa, :couscous, :almonds, :honey],
      flexible: [:couscous, :almonds, :honey],
    ),
    main_dish(
      "Fattoush with halloumi",
      13,
      [:lettuce, :tomato, :cucumber, :halloumi, :pita],
      flexible: [:pita],
      meals: [:lunch],
    ),
    main_dish("Vegetable mezze", 19, [:hummus, :falafel, :olives], unlisted: "the day's dips"),
    for_children("Chicken and rice", 8, [:chicken, :rice]),
    dessert("Milk pudding", 7, [:milk, :sugar, :pistachios]),
  ],
}
