// The dishes that diners have picked, and the extras that they've ticked. Whether a dish is still a
// choice, which extras can still be made, and the price are always worked out afresh.
import json { Json }
import ./menu { Swap }

// `dish` is the dish's name.
pub data Pick { dish: Text, extras: List<Swap> = [] }

Pick is Json

// By a restaurant's id, and then by a diner's name.
pub type Picks { by_place: Map<Text, Map<Text, Pick>> }

pub Picks is Json {
  is_saved = true
  version = 2

  fn upgrade(take old: PicksV1) -> Picks {
    var picks = Picks()
    for restaurant_id, dishes in old.by_place {
      for diner, dish in dishes { picks.put(restaurant_id, diner, Pick { dish }) }
    }

    picks
  }
}

// Picks as they were saved before there were extras.
type PicksV1 { by_place: Map<Text, Map<Text, Text>> }

pub PicksV1 is Json

pub fn Picks.new() -> Picks { Picks { by_place: Map() } }

// That restaurant's picks, by diners' names.
pub fn Picks.at(self, restaurant_id: Str) -> Map<Text, Pick> {
  @by_place.get(restaurant_id) else Map()
}

// What the diner has ticked for this dish, which is nothing unless it's the one that they picked.
fn Picks.extras(self, restaurant_id: Str, diner: Str, dish: Str) -> List<Swap> {
  if @at(restaurant_id).get(diner) is some(pick) and pick.dish == dish { pick.extras } else { [] }
}

fn Picks.put(edit self, restaurant_id: Str, diner: Str, take pick: Pick) {
  @by_place.get_or_insert(restaurant_id, Map())[diner] = pick
}

// Whether this is now the diner's pick at that restaurant, and every other pick is as it was.
spec fn is_only_change(
  before: Picks,
  after: Picks,
  restaurant_id: Str,
  diner: Str,
  pick: Pick,
) -> Bool {
  every id: Text {
    every name: Text {
      if id == restaurant_id and name == diner {
        after.at(id).get(name) == pick
      } else {
        after.at(id).get(name) == before.at(id).get(name)
      }
    }
  }
}

pub fn Picks.set(edit self, restaurant_id: Str, diner: Str, dish: Str) {
  spec earlier = (old self).at(restaurant_id).get(diner) else Pick { dish }
  claim is_only_change(
    old self,
    self,
    restaurant_id,
    diner,
    if earlier.dish == dish { earlier } else { Pick { dish } },
  )

  @put(restaurant_id, diner, Pick { dish, extras: @extras(restaurant_id, diner, dish) })
}

// Ticks or unticks an extra, and picks its dish.
pub fn Picks.set_extra(
  edit self,
  restaurant_id: Str,
  diner: Str,
  dish: Str,
  extra: Swap,
  is_ticked: Bool,
) {
  spec earlier = (old self).at(restaurant_id).get(diner) else Pick { dish }
  claim @at(restaurant_id).get(diner) is some(pick)
    and is_only_change(old self, self, restaurant_id, diner, pick)
    and pick.dish == dish
    and every swap: Swap {
      pick.extras.has(swap)
        == if swap.out == extra.out {
          is_ticked and swap == extra
        } else {
          earlier.dish == dish and earlier.extras.has(swap)
        }
    }

  var extras = @extras(restaurant_id, diner, dish).filter(it => it.out != extra.out)
  if is_ticked { extras.push(extra) }
  @put(restaurant_id, diner, Pick { dish, extras })
}

pub fn Picks.rename(edit self, before: Str, after: Str) {
  claim every id: Text { @at(id).get(after) == (old self).at(id).get(before) }
  claim every id: Text {
    every name: Text {
      name == before or name == after or @at(id).get(name) == (old self).at(id).get(name)
    }
  }

  for _, edit picks in @by_place {
    if picks.swap_remove(before) is some(pick) {
      picks[after] = pick
    } else {
      _ = picks.swap_remove(after)
    }
  }
}
