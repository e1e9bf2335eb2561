import browser
import icons { Icon }
import router
import widgets/dialog
import widgets/tabs
import ../plan
import ../rules/menu { Restaurant }
import ../rules/outing { Outing }
import ../rules/search { Match }
import ../words
import ./full_menu { FullMenu }
import ./hours { Hours }
import ./ordering { Ordering }
import ./round_table { RoundTable }

table Part | label: Str {
  order    | "What to order"
  menu     | "Full menu"
  hours    | "Other times"
}

// The open restaurant is in the address, so that Back closes it. So is the time, for other tabs.
pub fn address_of(id: Str, when: Outing) -> Href {
  "?place={id}&day={when.day.name}&time={when.link_time()}"
}

pub view PlaceLink(restaurant: Restaurant) {
  <a class="name" href={address_of(restaurant.id, plan.when)}>{restaurant.name}</a>
}

pub view OpenPlace() {
  var has_opened = false
  live open = plan.restaurants.first_where(it => router.query("place") == it.id)

  // A dialog gives the focus back to what opened it, but that may have gone, or been an address.
  task catch_focus {
    restart on @open is none

    if @open is not none {
      @has_opened = true
    } else if @has_opened {
      await next_draw()
      if document.active_element?.tag_name == "BODY"
          and document.get_element_by_id("results-title") is some(heading) {
        heading.focus(prevent_scroll: true)
      }
    }
  }

  if @open is some(restaurant) {
    <PlaceSheet key={restaurant.id} restaurant={restaurant}/>
  }
}

view PlaceSheet(restaurant: Restaurant) {
  var opened_for = plan.when
  var part = Part.order

  live found = Match(restaurant, plan.diners, plan.time)
  live linked = Outing.from_link(router.query("day") else "", router.query("time") else "")

  // This task comes first, so that the link's time wins as the restaurant opens.
  task take_linked_time {
    restart on @linked

    if @linked is some(when) { plan.go_at(when) }
  }

  task update_address {
    restart on plan.when

    if @linked != plan.when { router.replace(address_of(restaurant.id, plan.when)) }
  }

  // If the time has changed, so has the list, and there's no spot in it to go back to.
  fn close() {
    if plan.when == @opened_for { router.return_to("/") } else { router.replace("/") }
  }

  <dialog.Sheet
    side={:right}
    class="place"
    class.fitted={@part == :menu}
    aria-label={restaurant.name}
    on.close={close()}
  >
    <header>
      <RoundTable found={@found}/>
      <div>
        <h2>{restaurant.name}</h2>
        <p class="muted">"{restaurant.cuisine} · {restaurant.district} · {restaurant.blurb}"</p>
        <p class="service">
          "{words.day_and_time(plan.when)}: {words.service(restaurant, plan.time)}"
        </p>
      </div>
      <button class="ghost icon" aria-label="Close" on.click={close()}>
        <Icon name={icons.x}/>
      </button>
    </header>
    <tabs.Tabs
      id="parts"
      aria-label="Details"
      items={Part.all}
      selected={@part}
      on.select={@part = value}
    >
      view label(item) { {item.label} }
    </tabs.Tabs>
    <tabs.Panel id="parts" class="part">
      match @part {
        :order => <Ordering found={@found}/>
        :menu => <FullMenu restaurant={restaurant}/>
        :hours => <Hours restaurant={restaurant}/>
      }
    </tabs.Panel>
  </dialog.Sheet>
}
