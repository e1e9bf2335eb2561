import fields
import icons { Icon }
import extra/data_table
import ../plan
import ../rules/diner { Diner }
import ../rules/menu { Dish, Restaurant }
import ../rules/order { obstacles, order_for }
import ../words

// `index` finds the dish in the restaurant's menu.
data MenuRow { index: Int, name: Text, price: Int }

pub MenuRow is fields.Fields

// Every dish, with a column for each diner that says whether they can have it, and if not, why.
pub view FullMenu(restaurant: Restaurant) {
  live rows = List.filled_by(restaurant.menu.size, index => {
    dish = restaurant.menu[index]
    MenuRow { index, name: dish.name, price: dish.price }
  })

  // A diner's column is named by their position at the table.
  live diner_columns = List.filled_by(plan.diners.size, position => {
    data_table.column("{position}", plan.diners[position].name, cell_class: "wrap", has_data: false)
  })

  live columns = [
    data_table.column("name", "Dish", cell_class: "wrap"),
    data_table.column("price", "Price", cell_class: "card-top"),
  ] + @diner_columns
  live table = data_table.table(@rows, row => row.name, @columns)

  <data_table.Table table={@table} label="Menu" class="menu pin-first">
    view cell(row, field) {
      dish = restaurant.menu[row.index]
      match field {
        "name" => <Description dish={dish} restaurant={restaurant}/>
        "price" => <span class="money">{words.dollars(dish.price)}</span>
        else => if field.to_int() is some(position) and plan.diners.get(position) is some(diner) {
          <Verdict dish={dish} diner={diner}/>
        }
      }
    }
  </data_table.Table>
}

view Description(dish: Dish, restaurant: Restaurant) {
  <div class="description">
    <div class="title">
      <b>{dish.name}</b>
      for note in words.dish_notes(dish, restaurant) { <span class="badge">{note}</span> }
      if not dish.is_served(restaurant.hours, plan.time) {
        <span class="badge warning unserved">"not served at this time"</span>
      }
    </div>
    <small class="contents">{words.contents(dish)}</small>
    if not dish.swaps.is_empty() {
      <small class="offers">"On request: {words.requests(dish.swaps)}"</small>
    }
  </div>
}

view Verdict(dish: Dish, diner: Diner) {
  if dish.course == :childrens_main and not diner.is_child {
    <span class="verdict"><Icon name={icons.minus}/>"Children only"</span>
  } else if order_for(dish, diner) is some(order) {
    if order.is_turned_down_by(diner) {
      <span class="verdict"><Icon name={icons.heart_off}/>"Not a favorite"</span>
      return
    }
    <span class="verdict yes" class.swapped={not order.swaps.is_empty()}>
      <Icon name={icons.check}/>
      if order.swaps.is_empty() { "Yes" } else { "With {words.requests(order.swaps)}" }
    </span>
  } else if obstacles(dish, diner).is_empty() {
    // Nothing that's listed is in the way, so it's what isn't listed.
    <span class="verdict"><Icon name={icons.circle_question_mark}/>"Can’t be sure"</span>
  } else {
    <span class="verdict">
      <Icon name={icons.x}/>{words.in_the_way(obstacles(dish, diner), diner)}
    </span>
  }
}
