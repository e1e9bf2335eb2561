// The people who are coming. The page tells them apart by name, so no two share one.
import json { Json }
import unicode
import ./diner { Diner }
import ./favorite { Favorite }
import ./food { Food }

// As many plates as fit round the table that the page draws.
pub const max_diners = 12

pub type Refusal = no_name | name_taken | table_full

pub type Party { pub readonly diners: List<Diner> }
  claim @diners.size <= max_diners
  // allow(slow-guard): There are at most twelve diners.
  claim every later in 0..@diners.size {
    every earlier in 0..later { @diners[earlier].name != @diners[later].name }
  }

pub Party is Json

// The first visit has a party already, to show how the page works.
pub fn Party.example() -> Party {
  Party {
    diners: [
      Diner { name: "Maya", diet: :vegan },
      Diner { name: "Sam", avoids: [:wheat] },
      Diner {
        name: "Theo",
        avoids: [:fish, :shellfish, :chili, :eggplant, :mushrooms, :onion],
        is_child: true,
      },
    ],
  }
}

pub fn Party.position_of(self, name: Str) -> Size? { @diners.find_where(it => it.name == name) }

// The bill shows names in capitals, and a browser shows several spaces as one.
fn name_key(name: Str) -> Text { unicode.name_key(name).words().list().join(" ") }

// A position that's past the end puts the diner last.
pub fn Party.add(edit self, take diner: Diner, position: Size = max_diners) {
  claim if fails { identical(self, old self) } else { @diners.has(old diner) }

  spec seated = old @diners
  spec is_new = every other in seated { name_key(other.name) != name_key(old diner.name) }
  spec at = min(position, seated.size)
  claim succeeds == (is_new and not old diner.name.is_blank() and seated.size < max_diners)
  claim if succeeds { @diners == seated[..at] + [old diner] + seated[at..] }

  if diner.name.is_blank() { fail Refusal.no_name }
  if @diners.any(it => name_key(it.name) == name_key(diner.name)) { fail Refusal.name_taken }
  if @diners.size == max_diners { fail Refusal.table_full }
  @diners.insert(min(position, @diners.size), diner)
}

spec fn has_right_items<T: Equal>(saved: [T], latest: [T], before: [T], after: [T]) -> Bool {
  every item: T {
    saved.has(item) == (if after.has(item) != before.has(item) { after } else { latest }).has(item)
  }
}

// `saved` has each thing that was changed from `before` to `after`, and is otherwise `latest`.
spec fn has_just_the_changes(saved: Diner, latest: Diner, before: Diner, after: Diner) -> Bool {
  is_switched = after.avoids_something_else != before.avoids_something_else
  is_only_switched = after.only_eats_favorites != before.only_eats_favorites

  has_right_items(saved.avoids, latest.avoids, before.avoids, after.avoids)
    and has_right_items(saved.dislikes, latest.dislikes, before.dislikes, after.dislikes)
    and has_right_items(saved.favorites, latest.favorites, before.favorites, after.favorites)
    and saved.avoids_something_else
      == (if is_switched { after } else { latest }).avoids_something_else
    and saved.only_eats_favorites
      == (if is_only_switched { after } else { latest }).only_eats_favorites
    and saved.name == after.name
    and saved.diet == (if after.diet != before.diet { after } else { latest }).diet
    and saved.is_child == (if after.is_child != before.is_child { after } else { latest }).is_child
}

// The result is in the order of `all`.
fn merged<T: Copy + Equal>(all: [T], latest: [T], before: [T], after: [T]) -> List<T> {
  all.filter(it => if before.has(it) {
    after.has(it) and latest.has(it)
  } else {
    after.has(it) or latest.has(it)
  })
}

fn newest<T: Copy + Equal>(latest: T, before: T, after: T) -> T {
  if after == before { latest } else { after }
}

fn with_changes(latest: Diner, before: Diner, after: Diner) -> Diner {
  claim has_just_the_changes(result, latest, before, after)

  Diner {
    name: after.name,
    diet: newest(latest.diet, before.diet, after.diet),
    avoids: merged(Food.all, latest.avoids, before.avoids, after.avoids),
    avoids_something_else: newest(
      latest.avoids_something_else, before.avoids_something_else, after.avoids_something_else,
    ),
    is_child: newest(latest.is_child, before.is_child, after.is_child),
    dislikes: merged(Food.all, latest.dislikes, before.dislikes, after.dislikes),
    favorites: merged(Favorite.all, latest.favorites, before.favorites, after.favorites),
    only_eats_favorites: newest(
      latest.only_eats_favorites, before.only_eats_favorites, after.only_eats_favorites,
    ),
  }
}

// Saves a form that opened with `before` and now has `after`. Another tab may have changed the
// diner meanwhile. If it has removed or renamed them, they're added again.
pub fn Party.update(edit self, before: Diner, after: Diner) {
  claim if fails { identical(self, old self) }

  spec seated = old @diners
  spec was_here = any other in seated { other.name == before.name }
  spec is_free = (was_here and after.name == before.name) or every other in seated {
    other.name == before.name or name_key(other.name) != name_key(after.name)
  }

  claim succeeds
    == (is_free and not after.name.is_blank() and (was_here or seated.size < max_diners))
  claim if succeeds and not was_here { @diners == seated + [after] }
  claim if succeeds and was_here {
    @diners.size == seated.size and every i, other in seated {
      if other.name == before.name {
        has_just_the_changes(@diners[i], other, before, after)
      } else {
        @diners[i] == other
      }
    }
  }

  // Nobody loses a food from their list, unless this form showed it and it was taken off there.
  claim every i, other in seated {
    every food in other.avoids {
      @diners[i].avoids.has(food) or (before.avoids.has(food) and not after.avoids.has(food))
    }
  }

  position = @position_of(before.name) else return @add(after)
  if after.name.is_blank() { fail Refusal.no_name }
  is_taken = @diners.any(it => it.name != before.name and name_key(it.name) == name_key(after.name))
  if after.name != before.name and is_taken { fail Refusal.name_taken }
  @diners[position] = with_changes(@diners[position], before, after)
}

// Returns the position that the diner had.
pub fn Party.remove(edit self, name: Str) -> Size? {
  claim every other in @diners { other.name != name }

  spec seated = old @diners
  claim if result is some(at) {
    seated[at].name == name and @diners == seated[..at] + seated[at + 1..]
  } else {
    @diners == seated
  }

  position = try @position_of(name)
  _ = @diners.remove(position)
  position
}
