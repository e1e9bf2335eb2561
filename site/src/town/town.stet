// The restaurants of Port Marlow, which is as made up as they are.
import ../rules/menu { Restaurant }
import ./mediterranean

const cuisines = [
  mediterranean.italian,
  mediterranean.spanish,
  mediterranean.greek,
  mediterranean.lebanese,
]

pub fn restaurants() -> List<Restaurant> { cuisines.flat_map(it => it.restaurants()) }
