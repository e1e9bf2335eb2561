// How the page puts sums, times and orders into words.
import ./rules/menu { Swap }
import ./rules/outing { Outing, Slot }
import ./rules/week { Minute }

pub fn dollars(cents: Int) -> Text { "${(cents / 100).with_commas()}.{(cents % 100).zero_pad(2)}" }

pub fn clock(minute: Minute) -> Text {
  if minute == 0 { return "midnight" }
  if minute == 12 * 60 { return "noon" }

  hour = (minute / 60 + 11) % 12 + 1
  half = if minute < 12 * 60 { "am" } else { "pm" }
  if minute % 60 == 0 { "{hour} {half}" } else { "{hour}:{(minute % 60).zero_pad(2)} {half}" }
}

pub fn slot(position: Slot) -> Text { clock(Outing { day: :monday, slot: position }.time().minute) }

pub fn day_and_time(when: Outing) -> Text {
  night = if when.is_past_midnight() { " night" } else { "" }
  "{when.day.label}{night} at {slot(when.slot)}"
}

// What to ask the kitchen for.
pub fn request(swap: Swap) -> Text {
  if swap.into is some(other) {
    "{other.label} instead of {swap.out.label}"
  } else {
    "no {swap.out.label}"
  }
}

pub fn surcharge(swap: Swap) -> Text {
  if swap.surcharge == 0 { "free" } else { "+{dollars(swap.surcharge)}" }
}

pub fn requests(swaps: [Swap]) -> Text {
  swaps.map(swap => "{request(swap)} ({surcharge(swap)})").join(", ")
}
