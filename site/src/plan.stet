// The page's state: who's coming, when and what they've picked, and what follows from that.
import storage
import ./rules/diner { Diner }
import ./rules/menu { Swap }
import ./rules/outing { Outing, Slot, slots_a_day }
import ./rules/party { Party, max_diners }
import ./rules/picks { Picks }
import ./rules/search { qualifies, search }
import ./rules/week { Day, Time }
import ./town/town

pub live restaurants = town.restaurants()

live saved_party = storage.slot("party", Party.example())

pub live diners = @saved_party.value.diners
pub live is_party_unreadable = @saved_party.is_unreadable

const friday_dinner = Outing.around(Time { day: :friday, minute: 19 * 60 })

// Each tab has its own time, so that two can be compared side by side.
live saved_outing = storage.slot("outing", friday_dinner, area: :session)

pub live when = @saved_outing.value
pub live time = @when.time()
pub live matches = search(@restaurants, @diners, @time)
pub live ruled_out = @restaurants.filter(it => not qualifies(it, @diners, @time))

// The chart follows just the day, so that it isn't worked out again while the time is dragged.
live day = @when.day

pub live places_by_slot = List.filled_by(slots_a_day, slot => {
  @restaurants.count(it => qualifies(it, @diners, Outing { day: @day, slot }.time()))
})

live saved_picks = storage.slot("picks", Picks(), area: :session)

pub live picks = @saved_picks.value

pub fn pick(restaurant_id: Str, diner: Str, dish: Str) {
  @saved_picks.change(it => it.set(restaurant_id, diner, dish))
}

pub fn tick(restaurant_id: Str, diner: Str, dish: Str, extra: Swap, is_ticked: Bool) {
  @saved_picks.change(it => it.set_extra(restaurant_id, diner, dish, extra, is_ticked))
}

pub fn go_at(chosen: Outing) { @saved_outing.set(chosen) }

pub fn choose_day(chosen: Day) { go_at(Outing { ..@when, day: chosen }) }

pub fn choose_slot(chosen: Slot) { go_at(Outing { ..@when, slot: chosen }) }

pub fn go_now() {
  minutes = Clock.now().ms().floor_div(60_000) + Window.utc_offset_minutes()
  go_at(Outing.around(Time.after_epoch(minutes)))
}

pub fn add(diner: Diner, position: Size = max_diners) {
  @saved_party.change(it => it.add(diner, position: position))
}

// Saves a diner's form, which opened with `original`. That's none for someone new.
pub fn save_diner(diner: Diner, original: Diner?) {
  before = original else return add(diner)
  @saved_party.change(it => it.update(before, diner))
  if diner.name != before.name {
    @saved_picks.change(it => it.rename(before.name, diner.name))
  }
}

pub fn remove(name: Str) -> Size? { @saved_party.change(it => it.remove(name)) }
