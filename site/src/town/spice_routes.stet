// The town's Indian, Thai, Ethiopian and Mexican kitchens.
import ./cuisine { Cuisine, venue }
import ./recipe { dessert, for_children, main_dish, starter }

pub const indian = Cuisine {
  name: "Indian",
  venues: [
    venue("Marigold", "🌼", :all_day, :fair, "Garlands over the door, all year."),
    venue("The Tiffin Carrier", "🍛", :two_sittings, :cheap, "Steel trays and second helpings."),
    venue("Monsoon House", "🦚", :evenings, :dear, "Slow fans and a long veranda."),
    venue("Night Train to Delhi", "🚂", :night_owl, :fair, "Booths from a real sleeper car."),
    venue("Chai & Chutney", "🫖", :late_weekends, :cheap, "Film posters from floor to ceiling."),
  ],
  recipes: [
    starter("Samosas", 7, [:flour, :potato, :peas, :chili]),
    main_dish(
      "Butter chicken",
      19,
      [:chicken, :butter, :cream, :tomato_sauce, :cashews, :mild_spices, :naan],
      flexible: [:naan],
    ),
    main_dish("Chana masala", 15, [:chickpeas, :tomato, :onion, :garlic, :chili, :rice]),
    main_dish(
      "Tarka dal",
      14,
      [:lentils, :garlic, :onion, :mild_spices, :butter, :rice],
      flexible: [:onion, :butter],
    ),
    main_dish(
      "Spinach curry",
      17,
      [:paneer, :spinach, :garlic, :cream, :mild_spices, :naan],
      flexible: [:paneer, :cream, :naan],
    ),
    main_dish("Lamb rogan josh", 22, [:lamb, :yogurt, :onion, :garlic, :chili, :rice], meals: [
      :dinner, :late,
    ]),
    main_dish(
      "Aloo gobi",
      15,
      [:potato, :cauliflower, :tomato, :mild_spices, :cilantro, :naan],
      flexible: [:cilantro, :naan],
    ),
    main_dish(
      "Vegetable biryani",
      17,
      [:rice, :carrot, :peas, :onion, :cashews, :saffron, :yogurt],
      flexible: [:cashews, :yogurt],
    ),
    main_dish(
      "Goan shrimp curry",
      23,
      [:shrimp, :coconut_milk, :tamarind, :chili, :onion, :rice],
      meals: [:dinner],
    ),
    main_dish(
      "Masala dosa",
      13,
      [:rice, :lentils, :potato, :onion, :mustard, :butter],
      flexible: [:butter],
      meals: [:lunch],
    ),
    main_dish("Thali of the day", 18, [:rice, :lentils], unlisted: "three changing curries"),
    for_children("Mild chicken tikka", 9, [:chicken, :yogurt, :mild_spices, :rice]),
    dessert("Pistachio kulfi", 6, [:milk, :sugar, :pistachios]),
  ],
}

pub const thai = Cuisine {
  name: "Thai",
  venues: [
    venue("Holy Basil", "🌿", :two_sittings, :fair, "You can hear the pestle from the street."),
    venue("Tuk Tuk Canteen", "🛺", :late_weekends, :cheap, "Fast, loud and a little reckless."),
    venue("The White Orchid", "🌸", :evenings, :dear, "Even the carrots are carved."),
    venue("Floating Market", "🥭", :all_day, :fair, "On a barge that no longer moves."),
    venue("Soi Eleven", "🌶️", :night_owl, :cheap, "Plastic chairs under strings of bulbs."),
  ],
  recipes: [
    starter("Chicken satay", 9, [:chicken, :peanut_sauce, :cucumber]),
    main_dish(
      "Pad thai",
      17,
      [:rice_noodles, :shrimp, :egg, :peanuts, :bean_sprouts, :tamarind, :fish_sauce],
      flexible: [:shrimp, :egg, :peanuts, :fish_sauce],
    ),
    main_dish(
      "Green curry",
      18,
      [:chicken, :curry_paste, :coconut_milk, :eggplant, :fish_sauce, :rice],
      flexible: [:chicken, :curry_paste, :eggplant, :fish_sauce],
    ),
    main_dish(
      "Massaman curry",
      20,
      [:beef, :curry_paste, :coconut_milk, :potato, :peanuts, :rice],
      flexible: [:beef, :curry_paste],
      meals: [:dinner],
    ),
    main_dish(
      "Basil stir-fry",
      16,
      [:pork, :basil, :chili, :garlic, :oyster_sauce, :egg, :rice],
      flexible: [:pork, :oyster_sauce, :egg],
    ),
    main_dish("Pad see ew", 16, [:rice_noodles, :chicken, :broccoli, :egg, :soy_sauce], flexible: [
      :chicken, :broccoli, :egg, :soy_sauce,
    ]),
    main_dish(
      "Pineapple fried rice",
      16,
      [:rice, :pineapple, :cashews, :egg, :onion, :fish_sauce],
      flexible: [:cashews, :egg, :onion, :fish_sauce],
    ),
    main_dish(
      "Pumpkin red curry",
      17,
      [:squash, :tofu, :curry_paste, :coconut_milk, :basil, :rice],
      flexible: [:curry_paste],
    ),
    main_dish(
      "Sea bass with lime",
      26,
      [:sea_bass, :lime, :chili, :garlic, :cilantro, :fish_sauce, :rice],
      meals: [:dinner],
    ),
    main_dish(
      "Chicken over rice",
      13,
      [:chicken, :rice, :ginger, :cucumber],
      flexible: [:cucumber],
      meals: [:lunch],
    ),
    main_dish(
      "Jungle noodles",
      17,
      [:rice_noodles, :tofu, :green_beans],
      unlisted: "the chef's own paste",
    ),
    for_children("Omelet on rice", 7, [:egg, :rice, :fish_sauce], flexible: [:fish_sauce]),
    dessert("Mango sticky rice", 8, [:mango, :rice, :coconut_milk, :sugar]),
  ],
}

pub const ethiopian = Cuisine {
  name: "Ethiopian",
  venues: [
    venue("Blue Nile", "🫘", :all_day, :fair, "One platter, many hands."),
    venue("Addis Corner", "☕", :two_sittings, :cheap, "The coffee is roasted while you eat."),
    venue("Lalibela", "🕯️", :evenings, :dear, "Carved stools and candlelight."),
    venue("Mesob", "🧺", :late_weekends, :fair, "The tables are woven baskets."),
    venue("Thirteen Months", "🌞", :all_day, :cheap, "Sunny, whatever the weather."),
  ],
  recipes: [
    starter("Lentil sambusa", 6, [:flour, :lentils, :onion, :chili]),
    main_dish("Doro wat", 20, [:chicken, :egg, :berbere, :onion, :butter, :injera], flexible: [
      :egg, :injera,
    ]),
    main_dish("Misir wat", 15, [:lentils, :berbere, :onion, :injera], flexible: [:injera]),
    main_dish("Shiro", 15, [:chickpeas, :berbere, :onion, :butter, :injera], flexible: [
      :butter, :injera,
    ]),
    main_dish("Kik alicha", 14, [:split_peas, :onion, :ginger, :mild_spices, :injera], flexible: [
      :injera,
    ]),
    main_dish("Gomen", 14, [:collard_greens, :garlic, :onion, :butter, :injera], flexible: [
      :butter, :injera,
    ]),
    main_dish("Atakilt wat", 14, [:cabbage, :carrot, :potato, :mild_spices, :injera], flexible: [
      :injera,
    ]),
    main_dish(
      "Lamb tibs",
      22,
      [:lamb, :onion, :peppers, :chili, :butter, :injera],
      flexible: [:onion, :peppers, :chili, :butter, :injera],
      meals: [:dinner, :late],
    ),
    main_dish("Kitfo", 23, [:beef, :butter, :chili, :injera], flexible: [:injera], meals: [
      :dinner,
    ]),
    main_dish(
      "Ful",
      11,
      [:white_beans, :tomato, :onion, :yogurt, :sourdough],
      flexible: [:tomato, :onion, :yogurt, :sourdough],
      meals: [:lunch],
    ),
    main_dish(
      "Fasting platter",
      19,
      [:lentils, :split_peas, :collard_greens, :beets, :onion, :berbere, :injera],
      flexible: [:injera],
      days: [:wednesday, :friday],
    ),
    for_children("Mild beef and rice", 8, [:beef, :rice, :carrot], flexible: [:carrot]),
    dessert("Honey bread", 5, [:flour, :honey, :milk, :egg]),
  ],
}

pub const mexican = Cuisine {
  name: "Mexican",
  venues: [
    venue("Tres Hermanas", "🌮", :all_day, :fair, "Three sisters, one griddle."),
    venue("El Tecolote", "🦉", :night_owl, :cheap, "Named for the owl, with good reason."),
    venue("Maguey", "🌵", :evenings, :dear, "Oaxacan cooking on black clay."),
    venue("Lucha Lunchbox", "🌯", :late_weekends, :cheap, "The waiters wear wrestling masks."),
    venue("La Milpa", "🌽", :two_sittings, :fair, "The corn is ground each morning."),
  ],
  recipes: [
    starter("Guacamole and chips", 9, [:guacamole, :corn_tortillas]),
    main_dish(
      "Tacos al pastor",
      15,
      [:corn_tortillas, :pork, :chili, :pineapple, :onion, :cilantro],
      flexible: [:onion, :cilantro],
    ),
    main_dish(
      "Mushroom tacos",
      14,
      [:corn_tortillas, :mushrooms, :black_beans, :salsa, :sour_cream],
      flexible: [:salsa, :sour_cream],
    ),
    main_dish(
      "Baja fish tacos",
      17,
      [:flour_tortilla, :cod, :beer_batter, :cabbage, :mayonnaise],
      flexible: [:cabbage, :mayonnaise],
    ),
    main_dish(
      "Bean burrito",
      14,
      [:flour_tortilla, :black_beans, :rice, :cheddar, :salsa, :sour_cream],
      flexible: [:cheddar, :salsa, :sour_cream],
    ),
    main_dish(
      "Chicken enchiladas",
      18,
      [:corn_tortillas, :chicken, :salsa, :cheddar, :sour_cream],
      flexible: [:cheddar, :sour_cream],
    ),
    main_dish(
      "Steak fajitas",
      24,
      [:steak, :peppers, :onion, :flour_tortilla, :guacamole],
      flexible: [:flour_tortilla, :guacamole],
      meals: [:dinner],
    ),
    main_dish(
      "Sweet potato bowl",
      15,
      [:sweet_potato, :black_beans, :rice, :corn, :avocado, :lime],
      flexible: [:corn, :avocado],
    ),
    main_dish("Squash quesadilla", 14, [:flour_tortilla, :cheddar, :squash, :salsa], flexible: [
      :flour_tortilla, :cheddar, :salsa,
    ]),
    main_dish("Huevos rancheros", 13, [:egg, :corn_tortillas, :black_beans, :salsa], meals: [
      :lunch,
    ]),
    main_dish("Chicken in mole", 23, [:chicken, :rice], unlisted: "thirty-spice mole", meals: [
      :dinner,
    ]),
    for_children("Cheese quesadilla", 7, [:flour_tortilla, :cheddar], flexible: [
      :flour_tortilla, :cheddar,
    ]),
    dessert("Churros", 7, [:flour, :butter, :sugar, :chocolate]),
  ],
}
