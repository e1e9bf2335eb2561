// The patterns of opening hours that the town's kitchens keep.
import ../rules/week { Day, Meal, Minute, Sitting }

pub type Schedule =
  | two_sittings
  | all_day
  | evenings
  | late_weekends
  | night_owl
  | daytime
  | early_bird
  | round_the_clock

// Times are written as on a 24-hour clock, so 1430 is half past two in the afternoon.
table timetable(schedule: Schedule, day: Day) -> List<(Meal, Int, Int)> {
  :two_sittings    | :monday                           => []
  :two_sittings    | :friday or :saturday              => [(:lunch, 1200, 1430), (:dinner, 1730, 2300)]
  :two_sittings    | _                                 => [(:lunch, 1200, 1430), (:dinner, 1730, 2130)]
  :all_day         | _                                 => [(:lunch, 1130, 1600), (:dinner, 1600, 2200)]
  :evenings        | :monday or :tuesday               => []
  :evenings        | :sunday                           => [(:lunch, 1230, 1600)]
  :evenings        | :friday or :saturday              => [(:dinner, 1830, 0)]
  :evenings        | _                                 => [(:dinner, 1830, 2230)]
  :late_weekends   | :thursday or :friday or :saturday => [(:lunch, 1200, 1500), (:dinner, 1700, 2230), (:late, 2230, 130)]
  :late_weekends   | _                                 => [(:lunch, 1200, 1500), (:dinner, 1700, 2200)]
  :night_owl       | :tuesday                          => []
  :night_owl       | :friday or :saturday              => [(:dinner, 1800, 2330), (:late, 2330, 330)]
  :night_owl       | _                                 => [(:dinner, 1800, 2330), (:late, 2330, 200)]
  :daytime         | _                                 => [(:breakfast, 800, 1130), (:lunch, 1130, 1630)]
  :early_bird      | _                                 => [(:breakfast, 700, 1100), (:lunch, 1100, 1600), (:dinner, 1600, 2030)]
  :round_the_clock | _                                 => [(:breakfast, 500, 1100), (:lunch, 1100, 1600), (:dinner, 1600, 2300), (:late, 2300, 500)]
}

fn minute_of(clock: Int) -> Minute { clock / 100 * 60 + clock % 100 }

pub fn Schedule.hours(self) -> List<Sitting> {
  var hours = List<Sitting>()
  for day in Day.all {
    for (meal, opens, closes) in timetable(self, day) {
      hours.push(Sitting { meal, day, opens: minute_of(opens), closes: minute_of(closes) })
    }
  }

  hours
}
