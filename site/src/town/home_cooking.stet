// The town's diners, cafés, pubs and bistros.
import ./cuisine { Cuisine, venue }
import ./recipe { dessert, for_children, main_dish, starter }

pub const diner = Cuisine {
  name: "American",
  venues: [
    venue("The Night Heron", "🍳", :round_the_clock, :cheap, "Nobody has ever found the door key."),
    venue("Dot's Counter", "🥞", :early_bird, :cheap, "Everyone gets called honey."),
    venue("Patty & Pickle", "🍔", :late_weekends, :fair, "Paper hats, worn without irony."),
    venue("Starlite", "🥤", :round_the_clock, :fair, "Chrome, vinyl and a working jukebox."),
    venue("Smokestack", "🍖", :all_day, :fair, "Follow your nose from the station."),
  ],
  recipes: [
    starter("Onion rings", 6, [:onion, :batter]),
    main_dish(
      "House burger",
      16,
      [:brioche_bun, :beef_patty, :cheddar, :onion, :pickles, :fries],
      flexible: [:brioche_bun, :beef_patty, :cheddar, :onion, :pickles],
    ),
    main_dish(
      "Fried chicken sandwich",
      16,
      [:brioche_bun, :chicken, :batter, :coleslaw, :fries],
      flexible: [:coleslaw],
    ),
    main_dish("Mac and cheese", 14, [:pasta, :cheddar, :milk, :butter, :breadcrumbs], flexible: [
      :pasta, :breadcrumbs,
    ]),
    main_dish(
      "Black bean chili",
      14,
      [:black_beans, :tomato, :onion, :chili, :rice, :sour_cream],
      flexible: [:sour_cream],
    ),
    main_dish(
      "Smoked brisket",
      23,
      [:brisket, :barbecue_sauce, :coleslaw, :corn],
      flexible: [:barbecue_sauce, :coleslaw],
      meals: [:dinner],
    ),
    main_dish(
      "Cobb salad",
      15,
      [:lettuce, :chicken, :bacon, :egg, :tomato, :vinaigrette],
      flexible: [:bacon, :egg, :tomato],
      meals: [:lunch],
    ),
    main_dish("Pancake stack", 11, [:flour, :egg, :milk, :butter, :maple_syrup], meals: [
      :breakfast, :lunch, :late,
    ]),
    main_dish(
      "Bacon and eggs",
      12,
      [:bacon, :egg, :potato, :sourdough],
      flexible: [:sourdough],
      meals: [:breakfast, :lunch, :late],
    ),
    main_dish(
      "Garden hash",
      12,
      [:potato, :peppers, :onion, :spinach, :egg],
      flexible: [:peppers, :onion, :spinach, :egg],
      meals: [:breakfast, :lunch, :late],
    ),
    main_dish("Blue plate meatloaf", 17, [:beef, :potato], unlisted: "secret recipe"),
    for_children("Grilled cheese", 7, [:sourdough, :cheddar, :butter], flexible: [
      :sourdough, :cheddar, :butter,
    ]),
    dessert("Apple pie", 7, [:pastry, :apple, :sugar]),
  ],
}

pub const cafe = Cuisine {
  name: "Café",
  venues: [
    venue("Sprout", "🌱", :early_bird, :fair, "More houseplants than chairs."),
    venue("The Reading Room", "📚", :daytime, :fair, "Borrow a book with your lunch."),
    venue("Early Doors", "🥯", :daytime, :cheap, "The bakers' own canteen."),
    venue("Greenhouse", "🥗", :all_day, :dear, "Under glass, in the botanic garden."),
    venue("Two Spoons", "🥑", :early_bird, :cheap, "None of the china matches."),
  ],
  recipes: [
    starter("Cup of tomato soup", 6, [:tomato, :vegetable_broth, :basil]),
    main_dish(
      "Avocado toast",
      12,
      [:sourdough, :avocado, :chili, :egg],
      flexible: [:sourdough, :chili, :egg],
      meals: [:breakfast, :lunch],
    ),
    main_dish(
      "Buckwheat porridge",
      9,
      [:buckwheat, :milk, :berries, :almonds, :honey],
      flexible: [:milk, :almonds, :honey],
      meals: [:breakfast],
    ),
    main_dish(
      "Shakshuka",
      14,
      [:egg, :tomato_sauce, :peppers, :onion, :feta, :sourdough],
      flexible: [:feta, :sourdough],
      meals: [:breakfast, :lunch],
    ),
    main_dish(
      "Salmon bagel",
      14,
      [:bagel, :salmon, :cream_cheese, :onion],
      flexible: [:bagel, :cream_cheese, :onion],
      meals: [:breakfast, :lunch],
    ),
    main_dish("Harvest bowl", 16, [:quinoa, :sweet_potato, :kale, :chickpeas, :tahini], flexible: [
      :tahini,
    ]),
    main_dish(
      "Beet and grain salad",
      15,
      [:beets, :barley, :arugula, :goat_cheese, :walnuts],
      flexible: [:barley, :goat_cheese, :walnuts],
    ),
    main_dish("Pastrami sandwich", 16, [:rye_bread, :pastrami, :pickles, :mustard], flexible: [
      :rye_bread, :pickles,
    ]),
    main_dish("Pesto pasta", 15, [:pasta, :pesto, :peas], flexible: [:pasta, :peas]),
    main_dish(
      "Roast chicken plate",
      19,
      [:chicken, :potato, :green_beans, :lemon],
      flexible: [:green_beans],
      meals: [:dinner],
    ),
    main_dish("Soup of the day", 10, [], unlisted: "whatever went in the pot"),
    for_children("Scrambled egg on toast", 6, [:egg, :butter, :sourdough], flexible: [
      :butter, :sourdough,
    ]),
    dessert("Carrot cake", 6, [:flour, :egg, :carrot, :walnuts, :cream_cheese]),
  ],
}

pub const pub = Cuisine {
  name: "Pub",
  venues: [
    venue("The Drowned Anchor", "⚓", :late_weekends, :fair, "Low beams and tall stories."),
    venue("Fox & Ferry", "🦊", :all_day, :fair, "A garden that runs down to the water."),
    venue("The Printer's Devil", "🍺", :night_owl, :cheap, "Ink still stains the floorboards."),
    venue("The Three Herrings", "🐟", :all_day, :cheap, "Dogs and muddy boots welcome."),
    venue("Hare & Hearth", "🥧", :evenings, :dear, "A fire in every room."),
  ],
  recipes: [
    starter("Scotch egg", 8, [:egg, :sausage, :breadcrumbs]),
    main_dish("Fish and chips", 19, [:cod, :beer_batter, :fries, :peas], flexible: [:peas]),
    main_dish("Steak pie", 20, [:pastry, :beef, :gravy, :mushrooms, :potato]),
    main_dish("Bangers and mash", 17, [:sausage, :potato, :butter, :gravy], flexible: [:gravy]),
    main_dish("Shepherd's pie", 18, [:lamb, :potato, :butter, :carrot, :peas, :onion]),
    main_dish("Lentil cottage pie", 16, [:lentils, :potato, :butter, :carrot, :onion], flexible: [
      :butter,
    ]),
    main_dish(
      "Pub burger",
      17,
      [:brioche_bun, :beef_patty, :lettuce, :tomato, :mayonnaise, :fries],
      flexible: [:brioche_bun, :beef_patty, :lettuce, :tomato, :mayonnaise],
    ),
    main_dish("Ham and chips", 15, [:ham, :egg, :fries], flexible: [:egg]),
    main_dish(
      "Ploughman's lunch",
      13,
      [:cheddar, :sourdough, :apple, :pickles, :ham],
      flexible: [:sourdough, :pickles, :ham],
      meals: [:lunch],
    ),
    main_dish(
      "Sunday roast",
      23,
      [:beef, :potato, :carrot, :batter, :gravy],
      flexible: [:batter, :gravy],
      meals: [:lunch, :dinner],
      days: [:sunday],
    ),
    main_dish("Landlord's curry", 16, [:chickpeas, :rice], unlisted: "the landlord's sauce"),
    for_children("Fish fingers", 8, [:cod, :breadcrumbs, :fries, :peas], flexible: [:peas]),
    dessert("Apple crumble", 7, [:apple, :flour, :butter, :sugar]),
  ],
}

pub const french = Cuisine {
  name: "French",
  venues: [
    venue("Chez Odile", "🥖", :two_sittings, :fair, "A zinc bar and a chalkboard."),
    venue("Le Petit Phare", "🦪", :evenings, :dear, "At the foot of the old lighthouse."),
    venue("Brasserie Nord", "🍷", :late_weekends, :dear, "Mirrors, brass and long aprons."),
    venue("The Blue Beret", "🧀", :all_day, :cheap, "French cooking at student prices."),
    venue("Minuit", "🌙", :night_owl, :fair, "Supper for the theater crowd."),
  ],
  recipes: [
    starter("Onion soup", 10, [:onion, :beef_broth, :sourdough, :aged_cheese, :wine]),
    main_dish("Steak frites", 28, [:steak, :fries, :butter], flexible: [:butter]),
    main_dish("Coq au vin", 24, [:chicken, :wine, :bacon, :mushrooms, :onion, :flour], meals: [
      :dinner,
    ]),
    main_dish("Moules frites", 22, [:mussels, :wine, :onion, :cream, :fries], flexible: [:cream]),
    main_dish("Duck confit", 27, [:duck, :potato, :garlic], meals: [:dinner]),
    main_dish(
      "Ratatouille with polenta",
      18,
      [:eggplant, :zucchini, :peppers, :tomato, :onion, :polenta, :butter],
      flexible: [:butter],
    ),
    main_dish(
      "Mushroom galette",
      16,
      [:buckwheat, :mushrooms, :spinach, :aged_cheese, :egg],
      flexible: [:aged_cheese, :egg],
    ),
    main_dish(
      "Warm lentil salad",
      16,
      [:lentils, :beets, :goat_cheese, :walnuts, :vinaigrette],
      flexible: [:goat_cheese, :walnuts],
      meals: [:lunch],
    ),
    main_dish("Croque monsieur", 14, [:sourdough, :ham, :aged_cheese, :milk, :flour], meals: [
      :lunch, :late,
    ]),
    main_dish(
      "Salade niçoise",
      18,
      [:tuna, :anchovies, :egg, :olives, :green_beans, :potato, :vinaigrette],
      flexible: [:anchovies, :egg, :olives],
      meals: [:lunch],
    ),
    main_dish(
      "Friday bouillabaisse",
      29,
      [:cod, :mussels, :shrimp, :saffron, :tomato, :onion, :aioli],
      flexible: [:aioli],
      meals: [:dinner, :late],
      days: [:friday],
    ),
    main_dish("Plat du jour", 21, [], unlisted: "the chef's whim"),
    for_children("Ham and cheese crepe", 9, [:buckwheat, :ham, :cheddar], flexible: [:cheddar]),
    dessert("Chocolate mousse", 9, [:chocolate, :egg, :cream]),
  ],
}
