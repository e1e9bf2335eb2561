expect [0, 5, 1905, 123_450].map(dollars) == ["$0.00", "$0.05", "$19.05", "$1,234.50"]

test "the clock is never ambiguous around twelve" {
  expect clock(0) == "midnight" and clock(30) == "12:30 am"
  expect clock(720) == "noon" and clock(750) == "12:30 pm"
  expect clock(11 * 60) == "11 am" and clock(23 * 60 + 5) == "11:05 pm"
}

test "each swap is named with its surcharge" {
  swaps = [
    Swap { out: :soy_sauce, into: :tamari, surcharge: 45 },
    Swap { out: :egg, into: none, surcharge: 0 },
  ]
  expect requests(swaps) == "tamari instead of soy sauce (+$0.45), no egg (free)"
}
