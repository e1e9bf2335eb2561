// The things that a diner can love, and the ingredients that count as each one.
import json { Json }
import ./ingredient { Ingredient }

pub type Favorite = pizza | pasta | noodles | burgers | fries | chicken | rice

Favorite is Json

pub table ingredients_of(favorite: Favorite) -> [Ingredient] {
  :pizza   => [:pizza_dough, :gluten_free_base]
  :pasta   => [:pasta, :egg_pasta, :gluten_free_pasta]
  :noodles => [:egg_noodles, :rice_noodles, :wheat_noodles]
  :burgers => [:beef_patty, :bean_patty]
  :fries   => [:fries]
  :chicken => [:chicken]
  :rice    => [:rice]
}
