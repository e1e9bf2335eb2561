// The things that a diner can love, and the ingredients that count as each one.
import json { Json }
import ./ingredient { Ingredient }

pub table Favorite | label: Str | ingredients: [Ingredient] {
  pizza   | "pizza"   | [:pizza_dough, :gluten_free_base]
  pasta   | "pasta"   | [:pasta, :egg_pasta, :gluten_free_pasta]
  noodles | "noodles" | [:egg_noodles, :rice_noodles, :wheat_noodles]
  burgers | "burgers" | [:beef_patty, :bean_patty]
  fries   | "fries"   | [:fries]
  chicken | "chicken" | [:chicken]
  rice    | "rice"    | [:rice]
}

Favorite is Json
