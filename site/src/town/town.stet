// The restaurants of Port Marlow, which is as made up as they are.
import ../rules/menu { Restaurant }
import ./east_asian
import ./home_cooking
import ./mediterranean
import ./spice_routes

const cuisines = [
  mediterranean.italian,
  mediterranean.spanish,
  mediterranean.greek,
  mediterranean.lebanese,
  east_asian.japanese,
  east_asian.chinese,
  east_asian.korean,
  east_asian.vietnamese,
  spice_routes.indian,
  spice_routes.thai,
  spice_routes.ethiopian,
  spice_routes.mexican,
  home_cooking.diner,
  home_cooking.cafe,
  home_cooking.pub,
  home_cooking.french,
]

pub fn restaurants() -> List<Restaurant> { cuisines.flat_map(it => it.restaurants()) }
