// Whether a diner can order a dish, what they have to ask for, and what it then costs.
import ./diner { Diner }
import ./favorite { ingredients_of }
import ./ingredient { Ingredient }
import ./menu { Dish, Swap }

// Only this file makes one, so these claims hold for every order that the page shows.
pub type Order { pub readonly dish: Dish, pub readonly swaps: List<Swap>, pub readonly price: Int }
  claim @price == @dish.price + @swaps.sum(swap => swap.surcharge)
  claim every swap in @swaps { @dish.swaps.has(swap) and @dish.ingredients.has(swap.out) }
  // No ingredient has two swaps, and they come in the order of the dish's ingredients.
  claim every later in 0..@swaps.size {
    every earlier in 0..later {
      @swaps[earlier].out != @swaps[later].out
        and (@dish.ingredients.find(@swaps[earlier].out) else 0)
          <= (@dish.ingredients.find(@swaps[later].out) else 0)
    }
  }

// Whether the ingredient comes to the table, once the swaps are made.
pub fn Order.has(self, ingredient: Ingredient) -> Bool {
  spec plate = @dish.ingredients.filter(it => @swaps.all(swap => swap.out != it))
    + @swaps.filter_map(swap => swap.into)
  claim result == plate.has(ingredient)

  (@dish.ingredients.has(ingredient) and not @swaps.any(swap => swap.out == ingredient))
    or @swaps.any(swap => swap.into == ingredient)
}

pub fn Order.is_favorite_of(self, diner: Diner) -> Bool {
  claim result == (any favorite in diner.favorites {
    any ingredient in ingredients_of(favorite) { @has(ingredient) }
  })

  diner.favorites.any(favorite => ingredients_of(favorite).any(it => @has(it)))
}

// Whether the diner turns down an order that's safe for them, as not being a favorite.
pub fn Order.is_turned_down_by(self, diner: Diner) -> Bool {
  claim result
    == (diner.only_eats_favorites and diner.favorites.size > 0 and not @is_favorite_of(diner))

  diner.sticks_to_favorites() and not @is_favorite_of(diner)
}

// Whether the swap takes this ingredient away, and brings nothing else that the diner won't eat.
fn mends(swap: Swap, ingredient: Ingredient, diner: Diner) -> Bool {
  swap.out == ingredient and (if swap.into is some(other) { diner.eats(other) } else { true })
}

fn cheapest_swap(dish: Dish, ingredient: Ingredient, diner: Diner) -> Swap? {
  dish.swaps.filter(swap => mends(swap, ingredient, diner)).min_by(swap => swap.surcharge)
}

// The ingredients that the diner won't eat, and that the kitchen offers no way round.
pub fn obstacles(dish: Dish, diner: Diner) -> List<Ingredient> {
  claim every it: Ingredient {
    result.has(it) == (dish.ingredients.has(it) and not can_get_round(it, dish, diner))
  }

  dish.ingredients.filter(it => not diner.eats(it) and cheapest_swap(dish, it, diner) is none)
}

// The claims use these in place of `mends` and `is_fully_listed`, so that a slip in the code
// doesn't change them too.
spec fn would_do(swap: Swap, ingredient: Ingredient, diner: Diner) -> Bool {
  match swap.into {
    none => swap.out == ingredient
    some(substitute) => swap.out == ingredient and diner.eats(substitute)
  }
}

spec fn is_known_enough(dish: Dish, diner: Diner) -> Bool {
  (dish.unlisted is none and dish.ingredients.size > 0)
    or (diner.diet == :omnivore
      and diner.avoids.is_empty()
      and not diner.avoids_something_else
      and diner.dislikes.is_empty()
      and (diner.favorites.is_empty() or not diner.only_eats_favorites))
}

spec fn can_get_round(ingredient: Ingredient, dish: Dish, diner: Diner) -> Bool {
  diner.eats(ingredient) or dish.swaps.any(swap => would_do(swap, ingredient, diner))
}

// Whether there's any way for the diner to have this dish.
pub spec fn suits(dish: Dish, diner: Diner) -> Bool {
  is_known_enough(dish, diner) and dish.ingredients.all(it => can_get_round(it, dish, diner))
}

// Whether asking for just the order's swaps keeps all that the diner won't eat off their plate.
pub spec fn is_safe(order: Order, diner: Diner) -> Bool {
  is_known_enough(order.dish, diner)
    and order.dish.ingredients.all(it => diner.eats(it) or order.swaps.any(swap => swap.out == it))
    and order.swaps.all(swap => if swap.into is some(other) { diner.eats(other) } else { true })
}

// Just which swaps `order_for` makes, so that two diners' orders can be compared.
spec fn swaps_made(ingredients: [Ingredient], dish: Dish, diner: Diner) -> [Swap] {
  last = ingredients.last() else return []
  earlier = swaps_made(ingredients[..ingredients.size - 1], dish, diner)
  if diner.eats(last) or earlier.any(swap => swap.out == last) { return earlier }
  if cheapest_swap(dish, last, diner) is some(swap) { earlier + [swap] } else { earlier }
}

pub fn order_for(dish: Dish, diner: Diner) -> Order? {
  claim (result is not none) == suits(dish, diner)
  claim if result is some(order) { order.dish == dish and is_safe(order, diner) }

  // Each swap is one that the kitchen offers, that the diner needs, and that costs the least.
  claim if result is some(order) {
    every swap in order.swaps {
      dish.swaps.has(swap)
        and dish.ingredients.has(swap.out)
        and not diner.eats(swap.out)
        and dish.swaps.all(
          other => not would_do(other, swap.out, diner) or swap.surcharge <= other.surcharge
        )
    }
  }

  claim if result is some(order) {
    identical(order.swaps, swaps_made(dish.ingredients, dish, diner))
  }

  if diner.has_restriction() and not dish.is_fully_listed() { return none }

  var swaps = List<Swap>()
  for at, ingredient in dish.ingredients {
    invariant identical(swaps, swaps_made(dish.ingredients[..at], dish, diner))

    if diner.eats(ingredient) or swaps.any(swap => swap.out == ingredient) { continue }
    swaps.push(try cheapest_swap(dish, ingredient, diner))
  }

  Order { dish, price: dish.price + swaps.sum(swap => swap.surcharge), swaps }
}

// Whether the kitchen offers this swap, and it brings nothing that the diner won't eat.
pub spec fn is_fair_extra(extra: Swap, dish: Dish, diner: Diner) -> Bool {
  dish.swaps.has(extra) and dish.ingredients.has(extra.out) and would_do(extra, extra.out, diner)
}

// The order with one more swap, in place of any other for that ingredient. It's none if the kitchen
// doesn't offer the swap, or the diner won't eat what comes of it.
fn Order.with_extra(self, extra: Swap, diner: Diner) -> Order? {
  claim result is none or is_fair_extra(extra, @dish, diner)
  claim diner.sticks_to_favorites() or (result is not none) == is_fair_extra(extra, @dish, diner)
  claim if result is some(order) {
    order.dish == @dish and not order.is_turned_down_by(diner) and every swap: Swap {
      order.swaps.has(swap) == (swap == extra or (@swaps.has(swap) and swap.out != extra.out))
    }
  }

  is_offered = @dish.swaps.has(extra) and @dish.ingredients.has(extra.out)
  if not is_offered or not mends(extra, extra.out, diner) { return none }

  var swaps = @swaps.filter(swap => swap.out != extra.out) + [extra]
  swaps.sort_by(swap => @dish.ingredients.find(swap.out) else panic("it's in the dish"))
  order = Order { dish: @dish, price: @dish.price + swaps.sum(swap => swap.surcharge), swaps }
  if order.is_turned_down_by(diner) { return none }
  order
}

// Extras outlast the needs that they were ticked for, so any that won't do now is passed over.
pub fn Order.with_extras(self, extras: [Swap], diner: Diner) -> Order {
  claim result.dish == @dish
  claim if extras.is_empty() { result == self }
  claim if is_safe(self, diner) { is_safe(result, diner) }
  claim @is_turned_down_by(diner) or not result.is_turned_down_by(diner)

  // No swap is made unasked, and one of the page's own gives way only to an extra.
  claim every swap in result.swaps { @swaps.has(swap) or extras.has(swap) }
  claim every own in @swaps {
    result.swaps.has(own) or result.swaps.any(swap => swap.out == own.out and extras.has(swap))
  }

  // Each extra that would do is made, unless a later one is for the same ingredient.
  claim diner.sticks_to_favorites() or every i, extra in extras {
    if is_fair_extra(extra, @dish, diner) {
      result.swaps.has(extra) or any later in i + 1..extras.size { extras[later].out == extra.out }
    }
  }

  var order = self
  for extra in extras {
    if order.with_extra(extra, diner) is some(changed) { order = changed }
  }

  order
}

// The swaps that get a tick box. `choice` is the dish as the page offers it, and `order` is the
// same with the extras that are ticked.
pub fn other_swaps(choice: Order, order: Order, diner: Diner) -> List<Swap> {
  claim every swap in result {
    not choice.swaps.has(swap) and is_fair_extra(swap, order.dish, diner)
  }

  claim if order.dish == choice.dish and not diner.sticks_to_favorites() {
    result == choice.dish.swaps.filter(
      swap => not choice.swaps.has(swap) and is_fair_extra(swap, choice.dish, diner)
    )
  }

  choice.dish.swaps.filter(
    swap => not choice.swaps.has(swap) and order.with_extra(swap, diner) is not none
  )
}

// No swap is made or changed to get a favorite, even for someone who eats nothing else.
pub proof fn favorites_change_no_order(dish: Dish, diner: Diner) {
  spec plain = Diner { ..diner, favorites: [], only_eats_favorites: false }
  claim (diner.only_eats_favorites and order_for(dish, diner) is none)
    or identical(order_for(dish, diner), order_for(dish, plain))
}
