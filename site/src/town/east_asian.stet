// The town's Japanese, Chinese, Korean and Vietnamese kitchens.
import ./cuisine { Cuisine, venue }
import ./recipe { dessert, for_children, main_dish, starter }

pub const japanese = Cuisine {
  name: "Japanese",
  venues: [
    venue("Paper Lantern", "🏮", :night_owl, :fair, "Down an alley, behind a curtain."),
    venue("Koi Pond", "🍣", :two_sittings, :dear, "Pale wood and quiet knives."),
    venue("Tanuki", "🍜", :late_weekends, :cheap, "Slurping is taken as a compliment."),
    venue("Bento Station", "🍱", :all_day, :cheap, "Quick, bright and always on time."),
    venue("Moss Garden", "🍵", :evenings, :dear, "Shoes come off at the door."),
  ],
  recipes: [
    starter("Edamame", 6, [:edamame]),
    main_dish(
      "Tonkotsu ramen",
      18,
      [:wheat_noodles, :pork_broth, :pork, :egg, :scallions],
      flexible: [:wheat_noodles, :egg, :scallions],
    ),
    main_dish(
      "Miso ramen",
      17,
      [:wheat_noodles, :miso, :dashi, :tofu, :corn, :scallions],
      flexible: [:wheat_noodles, :dashi, :corn, :scallions],
    ),
    main_dish("Katsu curry", 18, [:chicken, :breadcrumbs, :curry_sauce, :rice], flexible: [
      :chicken,
    ]),
    main_dish("Salmon teriyaki", 22, [:salmon, :teriyaki_sauce, :rice, :broccoli], flexible: [
      :teriyaki_sauce, :broccoli,
    ]),
    main_dish(
      "Sashimi bowl",
      25,
      [:tuna, :salmon, :rice, :cucumber, :soy_sauce],
      flexible: [:cucumber, :soy_sauce],
      meals: [:dinner],
    ),
    main_dish(
      "Garden rolls",
      14,
      [:rice, :seaweed, :avocado, :cucumber, :sesame_seeds, :soy_sauce],
      flexible: [:sesame_seeds, :soy_sauce],
    ),
    main_dish(
      "Miso-glazed eggplant",
      17,
      [:eggplant, :miso, :wine, :rice, :sesame_seeds],
      flexible: [:sesame_seeds],
      meals: [:dinner, :late],
    ),
    main_dish("Yakisoba", 16, [:wheat_noodles, :pork, :cabbage, :carrot, :oyster_sauce], flexible: [
      :wheat_noodles, :pork, :oyster_sauce,
    ]),
    main_dish("Shrimp tempura bowl", 20, [:shrimp, :batter, :rice, :dashi]),
    main_dish("Lunchtime bento", 14, [:rice, :tofu], unlisted: "three daily sides", meals: [
      :lunch,
    ]),
    for_children("Mini chicken bowl", 9, [:chicken, :rice, :teriyaki_sauce], flexible: [
      :chicken, :teriyaki_sauce,
    ]),
    dessert("Mango mochi", 7, [:rice, :mango, :sugar, :cream]),
  ],
}

pub const chinese = Cuisine {
  name: "Chinese",
  venues: [
    venue("Golden Carp", "🥟", :all_day, :fair, "Round tables and a lazy Susan."),
    venue("Red Pepper Alley", "🌶️", :late_weekends, :cheap, "Sichuan cooking with no apologies."),
    venue("Auntie Wu", "🥢", :two_sittings, :cheap, "She'll say you haven't ordered enough."),
    venue("Jade Pavilion", "🦆", :evenings, :dear, "White cloths and a very large fish tank."),
    venue("Lucky Moon", "🥡", :night_owl, :cheap, "Neon outside, roaring woks within."),
  ],
  recipes: [
    starter("Smashed cucumber", 7, [:cucumber, :garlic, :chili, :sesame_seeds]),
    main_dish(
      "Kung pao stir-fry",
      17,
      [:chicken, :peanuts, :chili, :peppers, :soy_sauce, :rice],
      flexible: [:chicken, :peanuts, :soy_sauce],
    ),
    main_dish("Mapo tofu", 16, [:tofu, :pork, :chili, :scallions, :soy_sauce, :rice], flexible: [
      :soy_sauce,
    ]),
    main_dish(
      "Beef with broccoli",
      19,
      [:beef, :broccoli, :garlic, :oyster_sauce, :rice],
      flexible: [:oyster_sauce],
    ),
    main_dish(
      "Buddha's delight",
      16,
      [:tofu, :mushrooms, :bok_choy, :carrot, :soy_sauce, :rice],
      flexible: [:mushrooms, :soy_sauce],
    ),
    main_dish("Egg fried rice", 13, [:rice, :egg, :peas, :scallions, :soy_sauce], flexible: [
      :peas, :scallions, :soy_sauce,
    ]),
    main_dish(
      "Vegetable chow mein",
      14,
      [:egg_noodles, :cabbage, :bean_sprouts, :onion, :oyster_sauce],
      flexible: [:egg_noodles, :onion, :oyster_sauce],
    ),
    main_dish(
      "Crispy duck pancakes",
      28,
      [:duck, :flour, :hoisin, :cucumber, :scallions],
      flexible: [:cucumber, :scallions],
      meals: [:dinner],
    ),
    main_dish(
      "Steamed sea bass",
      26,
      [:sea_bass, :ginger, :scallions, :soy_sauce, :rice],
      flexible: [:scallions, :soy_sauce],
      meals: [:dinner],
    ),
    main_dish(
      "Pork dumplings",
      13,
      [:dumpling_wrappers, :pork, :cabbage, :ginger, :soy_sauce],
      meals: [:lunch, :late],
    ),
    main_dish("Eggplant clay pot", 16, [:eggplant, :garlic, :rice], unlisted: "master stock"),
    for_children("Plain noodles", 7, [:egg_noodles, :carrot, :soy_sauce], flexible: [
      :egg_noodles, :carrot, :soy_sauce,
    ]),
    dessert("Egg tart", 5, [:pastry, :egg, :sugar]),
  ],
}

pub const korean = Cuisine {
  name: "Korean",
  venues: [
    venue("Seoul Mates", "🍲", :late_weekends, :fair, "Run by two friends who never agree."),
    venue("Stone Bowl", "🍚", :all_day, :cheap, "It all arrives still sizzling."),
    venue("Halmoni", "🥬", :two_sittings, :fair, "Clay jars line the back wall."),
    venue("Tiger & Magpie", "🥩", :evenings, :dear, "A grill set into every table."),
    venue("Pocha Pocha", "🍗", :night_owl, :cheap, "A street tent, moved indoors."),
  ],
  recipes: [
    starter("Scallion pancake", 9, [:batter, :scallions, :soy_sauce]),
    main_dish(
      "Bibimbap",
      17,
      [:rice, :beef, :spinach, :carrot, :mushrooms, :egg, :gochujang],
      flexible: [:beef, :mushrooms, :egg, :gochujang],
    ),
    main_dish("Bulgogi", 22, [:beef, :onion, :garlic, :sesame_seeds, :soy_sauce, :rice], flexible: [
      :sesame_seeds, :soy_sauce,
    ]),
    main_dish(
      "Japchae",
      16,
      [:sweet_potato, :spinach, :carrot, :mushrooms, :sesame_seeds, :soy_sauce],
      flexible: [:mushrooms, :soy_sauce],
    ),
    main_dish("Kimchi fried rice", 15, [:rice, :kimchi, :egg, :seaweed], flexible: [:kimchi, :egg]),
    main_dish("Soft tofu stew", 17, [:tofu, :chili, :clams, :dashi, :scallions, :rice], flexible: [
      :clams, :dashi,
    ]),
    main_dish("Honey fried chicken", 19, [:chicken, :batter, :honey, :garlic, :soy_sauce], meals: [
      :dinner, :late,
    ]),
    main_dish(
      "Pork belly wraps",
      24,
      [:pork, :lettuce, :garlic, :miso, :rice],
      flexible: [:miso],
      meals: [:dinner],
    ),
    main_dish("Spicy rice cakes", 14, [:rice, :gochujang, :dashi, :cabbage, :scallions], flexible: [
      :dashi, :scallions,
    ]),
    main_dish(
      "Gimbap",
      12,
      [:rice, :seaweed, :carrot, :pickles, :egg, :sesame_seeds],
      flexible: [:pickles, :egg],
      meals: [:lunch],
    ),
    main_dish("Temple table", 21, [:rice, :tofu], unlisted: "seasonal side dishes", meals: [
      :dinner,
    ]),
    for_children("Seaweed rice balls", 7, [:rice, :seaweed, :sesame_seeds], flexible: [
      :sesame_seeds,
    ]),
    dessert("Sweet pancake", 6, [:flour, :sugar, :walnuts]),
  ],
}

pub const vietnamese = Cuisine {
  name: "Vietnamese",
  venues: [
    venue("Pho Harbor", "🍜", :all_day, :cheap, "The windows are always steamed up."),
    venue("Lotus & Lime", "🪷", :two_sittings, :fair, "Herbs by the armful."),
    venue("Saigon Scooter", "🛵", :late_weekends, :cheap, "Tiny stools and big bowls."),
    venue("Perfume River", "🌿", :evenings, :dear, "Court cooking from old Huế."),
    venue("Miss Linh", "🥖", :all_day, :fair, "A market stall that grew a roof."),
  ],
  recipes: [
    starter("Summer rolls", 8, [:rice_paper, :shrimp, :lettuce, :herbs, :peanut_sauce]),
    main_dish(
      "Beef pho",
      17,
      [:rice_noodles, :beef, :beef_broth, :cilantro, :bean_sprouts],
      flexible: [:cilantro, :bean_sprouts],
    ),
    main_dish(
      "Chicken pho",
      16,
      [:rice_noodles, :chicken, :chicken_broth, :cilantro, :fish_sauce],
      flexible: [:cilantro, :fish_sauce],
    ),
    main_dish(
      "Mushroom pho",
      15,
      [:rice_noodles, :mushrooms, :tofu, :vegetable_broth, :cilantro],
      flexible: [:cilantro],
    ),
    main_dish(
      "Noodle salad bowl",
      16,
      [:rice_noodles, :pork, :lettuce, :carrot, :peanuts, :fish_sauce],
      flexible: [:pork, :peanuts, :fish_sauce],
    ),
    main_dish(
      "Banh mi",
      11,
      [:sourdough, :pork, :pickles, :cilantro, :chili, :mayonnaise],
      flexible: [:sourdough, :pork, :pickles, :cilantro, :chili, :mayonnaise],
      meals: [:lunch, :late],
    ),
    main_dish(
      "Lemongrass stir-fry",
      17,
      [:chicken, :lemongrass, :chili, :onion, :fish_sauce, :rice],
      flexible: [:chicken, :chili, :fish_sauce],
    ),
    main_dish("Caramel salmon", 22, [:salmon, :sugar, :ginger, :fish_sauce, :rice], meals: [
      :dinner,
    ]),
    main_dish(
      "Sizzling rice crepe",
      17,
      [:rice, :coconut_milk, :shrimp, :bean_sprouts, :fish_sauce],
      flexible: [:shrimp, :fish_sauce],
      meals: [:dinner],
    ),
    main_dish("Shaking beef", 24, [:steak, :garlic, :onion, :oyster_sauce, :rice], flexible: [
      :onion, :oyster_sauce,
    ]),
    main_dish(
      "Weekend crab soup",
      19,
      [:rice_noodles, :crab, :tomato],
      unlisted: "grandmother's broth",
      days: [:saturday, :sunday],
    ),
    for_children("Chicken with broken rice", 8, [:chicken, :rice, :cucumber], flexible: [
      :chicken, :cucumber,
    ]),
    dessert("Banana in coconut", 6, [:banana, :coconut_milk, :sesame_seeds]),
  ],
}
