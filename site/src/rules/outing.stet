// When the party goes out, as people say it: one in the morning is still "Friday night".
import json { Json }
import ./week { Day, Time, minutes_a_day }

// An outing's day runs from five in the morning until five the next, in half hours.
const day_starts = 5 * 60
const slot_minutes = 30
pub const slots_a_day = minutes_a_day / slot_minutes

pub type Slot = Int where 0 <= it < slots_a_day
pub data Outing { day: Day, slot: Slot }

Outing is Json

pub fn Outing.time(self) -> Time {
  claim result.minute == (day_starts + @slot * slot_minutes) % minutes_a_day
  claim result.day == (if result.minute < day_starts { @day.next() } else { @day })

  minute = day_starts + @slot * slot_minutes
  if minute < minutes_a_day { return Time { day: @day, minute } }
  Time { day: @day.next(), minute: minute - minutes_a_day }
}

pub fn Outing.is_past_midnight(self) -> Bool { @time().day != @day }

// The half hour that a time falls in.
pub fn Outing.around(time: Time) -> Outing {
  claim result.time().day == time.day
  claim 0 <= time.minute - result.time().minute < slot_minutes

  slot = (time.minute - day_starts).floor_mod(minutes_a_day) / slot_minutes
  Outing { day: if time.minute < day_starts { time.day.previous() } else { time.day }, slot }
}

// As on a 24-hour clock, so "1430" is half past two in the afternoon.
pub fn Outing.link_time(self) -> Text {
  minute = @time().minute
  (minute / 60 * 100 + minute % 60).zero_pad(4)
}

pub fn Outing.from_link(day_name: Str, link_time: Str) -> Outing? {
  // A link gives the outing that it was made for, and any other text gives none.
  claim every day: Day {
    every slot: Slot {
      when = Outing { day, slot }
      (result == when) == (day_name == day.name and link_time == when.link_time())
    }
  }

  day = try Day.from_name(day_name)
  for slot in 0..slots_a_day {
    when = Outing { day, slot }
    if when.link_time() == link_time { return when }
  }

  none
}
