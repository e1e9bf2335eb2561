import ./samples { at }

test "a sitting includes its opening minute but not its closing one" {
  lunch = Sitting { meal: :lunch, day: :monday, opens: 12 * 60, closes: 15 * 60 }
  expect not lunch.covers(at(:monday, 11, 59))
  expect lunch.covers(at(:monday, 12))
  expect lunch.covers(at(:monday, 14, 59))
  expect not lunch.covers(at(:monday, 15))
  expect not lunch.covers(at(:tuesday, 13))
}

test "Friday's late sitting covers the small hours of Saturday, and not of Friday" {
  late = Sitting { meal: :late, day: :friday, opens: 22 * 60, closes: 2 * 60 }
  expect late.covers(at(:friday, 23, 59))
  expect late.covers(at(:saturday, 0))
  expect late.covers(at(:saturday, 1, 59))
  expect not late.covers(at(:saturday, 2))
  expect not late.covers(at(:friday, 1))
  expect not late.covers(at(:saturday, 23))
}

test "Sunday night runs into Monday" {
  late = Sitting { meal: :late, day: :sunday, opens: 22 * 60, closes: 60 }
  expect late.covers(at(:monday, 0, 30))
}

test "a sitting that closes at midnight has none of the next day" {
  dinner = Sitting { meal: :dinner, day: :friday, opens: 18 * 60, closes: 0 }
  expect dinner.covers(at(:friday, 23, 59))
  expect not dinner.covers(at(:saturday, 0))
}
