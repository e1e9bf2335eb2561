// The restaurants of Port Marlow, which is as made up as they are.
import ../rules/menu { Restaurant }
import ./east_asian
import ./mediterranean
import ./spice_routes

const cuisines = [
  mediterranean.italian,
  mediterranean.spanish,
  mediterranean.greek,
  mediterranean.lebanese,
  east_asian.japanese,
  east_asian.chinese,
  east_asian.korean,
  east_asian.vietnamese,
  spice_routes.indian,
  spice_routes.thai,
  spice_routes.ethiopian,
  spice_routes.mexican,
]

pub fn restaurants() -> List<Restaurant> { cuisines.flat_map(it => it.restaurants()) }
