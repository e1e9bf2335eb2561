// The dishes that diners have picked. Only their names are kept, so that whether one is still a
// choice, and its swaps and price, are always worked out afresh.
import json { Json }

pub type Picks { by_place: Map<Text, Map<Text, Text>> }

pub Picks is Json

pub fn Picks.new() -> Picks { Picks { by_place: Map() } }

// Dishes' names by diners' names, at the restaurant that has this id.
pub fn Picks.at(self, place: Str) -> Map<Text, Text> { @by_place.get(place) else Map() }

pub fn Picks.set(edit self, place: Str, diner: Str, dish: Str) {
  claim every id: Text {
    every name: Text {
      if id == place and name == diner {
        @at(id).get(name) == dish
      } else {
        @at(id).get(name) == (old self).at(id).get(name)
      }
    }
  }

  @by_place.get_or_insert(place, Map())[diner] = dish
}

pub fn Picks.rename(edit self, before: Str, after: Str) {
  claim every id: Text { @at(id).get(after) == (old self).at(id).get(before) }
  claim every id: Text {
    every name: Text {
      name == before or name == after or @at(id).get(name) == (old self).at(id).get(name)
    }
  }

  for _, edit dishes in @by_place {
    if dishes.swap_remove(before) is some(dish) {
      dishes[after] = dish
    } else {
      _ = dishes.swap_remove(after)
    }
  }
}
