// The week, and the sittings in which a kitchen serves.

pub const minutes_a_day = 24 * 60
const minutes_a_week = 7 * minutes_a_day

pub table Day | label: Str  | short: Str {
  monday      | "Monday"    | "Mon"
  tuesday     | "Tuesday"   | "Tue"
  wednesday   | "Wednesday" | "Wed"
  thursday    | "Thursday"  | "Thu"
  friday      | "Friday"    | "Fri"
  saturday    | "Saturday"  | "Sat"
  sunday      | "Sunday"    | "Sun"
}

pub fn Day.next(self) -> Day {
  claim Int(result) == (Int(self) + 1) % 7

  Day.all[(Int(self) + 1) % 7]
}

pub fn Day.previous(self) -> Day {
  claim result.next() == self

  Day.all[(Int(self) + 6) % 7]
}

// Minutes since midnight.
pub type Minute = Int where 0 <= it < minutes_a_day

// A time as a calendar and a clock give it, so an hour after Friday's midnight is on Saturday.
pub data Time { day: Day, minute: Minute }

// Counts from the start of 1970, which was a Thursday.
pub fn Time.after_epoch(minutes: Int) -> Time {
  claim Int(result.day) * minutes_a_day + result.minute
    == (minutes + 3 * minutes_a_day).floor_mod(minutes_a_week)

  days = Int(Day.thursday) + minutes.floor_div(minutes_a_day)
  Time { day: Day.all[days.floor_mod(7)], minute: minutes.floor_mod(minutes_a_day) }
}

pub table Meal | label: Str {
  breakfast    | "breakfast"
  lunch        | "lunch"
  dinner       | "dinner"
  late         | "late menu"
}

// One spell of service, which belongs to the day that it opens on. If `closes` isn't later than
// `opens`, the sitting runs past midnight, and closes on the next day.
pub data Sitting { meal: Meal, day: Day, opens: Minute, closes: Minute }

// A kitchen serves at the minute that it opens, and not at the minute that it closes.
pub fn Sitting.covers(self, time: Time) -> Bool {
  // On a week that's bent into a circle, a sitting is one unbroken arc of at most a day.
  spec length = (@closes - @opens - 1).floor_mod(minutes_a_day) + 1
  spec elapsed = (Int(time.day) - Int(@day)) * minutes_a_day + time.minute - @opens
  claim result == (elapsed.floor_mod(minutes_a_week) < length)

  if @opens < @closes { return time.day == @day and @opens <= time.minute < @closes }
  if time.day == @day { return time.minute >= @opens }
  time.day == @day.next() and time.minute < @closes
}
