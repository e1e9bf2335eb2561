// Each restaurant draws its own menu from its cuisine's recipes. The draw is seeded by its name,
// so the town is the same on every visit.
import random { Rng }
import ../rules/menu { Dish, Restaurant }
import ../rules/week { Sitting }
import ./schedule { Schedule }

pub data Cuisine { name: Text, venues: List<Venue>, recipes: List<Dish> }
pub data Venue { name: Text, emoji: Text, schedule: Schedule, prices: Prices, blurb: Text }

pub table Prices | percent: Int {
  cheap          | 80
  fair           | 100
  dear           | 135
}

pub fn venue(name: Str, emoji: Str, schedule: Schedule, prices: Prices, blurb: Str) -> Venue {
  Venue { name, emoji, schedule, prices, blurb }
}

const districts: List<Text> = [
  "Old Town", "Harborside", "The Tanneries", "College Hill", "Market Square", "Canal End",
]

pub fn Cuisine.restaurants(self) -> List<Restaurant> {
  @venues.map(it => {
    var rng = random.new(it.name.bytes.sum(byte => Int(byte)))
    hours = it.schedule.hours()
    Restaurant {
      id: id_for(it.name),
      name: it.name,
      cuisine: @name,
      emoji: it.emoji,
      district: districts[rng.below(districts.size)],
      blurb: it.blurb,
      menu: draw_menu(@recipes, it.prices, hours, edit rng),
      hours,
    }
  })
}

fn id_for(name: Str) -> Text {
  letters = name.lower_ascii().bytes.filter(byte => byte is 'a'..='z' | ' ').utf8_lossy()
  letters.replace("  ", " ").replace(" ", "-")
}

fn draw_menu(recipes: [Dish], prices: Prices, hours: [Sitting], edit rng: Rng) -> List<Dish> {
  // Some kitchens will change almost anything, and some nothing at all.
  willingness = [0.0, 0.0, 0.5, 0.8, 1.0][rng.below(5)]

  var dishes = recipes.list()
  for _ in 0..2 { _ = dishes.remove(rng.below(dishes.size)) }

  for edit dish in dishes {
    dish.price = dish.price * prices.percent / 100 / 50 * 50 + [0, 0, 50, 95][rng.below(4)]
    dish.swaps.retain(_ => rng.chance(willingness))
    if rng.chance(0.3) { dish.meals.retain(meal => meal != :late) }
    if rng.chance(0.06) and dish.unlisted is none { dish.unlisted = "house seasoning" }
  }

  dishes.filter(dish => hours.any(it => dish.meals.has(it.meal) and dish.days.has(it.day)))
}
