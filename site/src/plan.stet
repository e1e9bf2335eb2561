// The page's state: who's coming and when, and what follows from that.
import ./rules/diner { Diner }
import ./rules/search { search }
import ./rules/week { Time }
import ./town/town

pub live restaurants = town.restaurants()

pub live diners: List<Diner> = [
  Diner { name: "Maya", diet: :vegan },
  Diner { name: "Sam", avoids: [:wheat] },
  Diner {
    name: "Theo",
    avoids: [:fish, :shellfish, :chili, :eggplant, :mushrooms, :onion],
    is_child: true,
  },
]

pub live time = Time { day: :friday, minute: 19 * 60 }
pub live matches = search(@restaurants, @diners, @time)
