import ./samples { at }

test "the small hours belong to the night before" {
  expect Outing { day: :friday, slot: 0 }.time() == at(:friday, 5)
  expect Outing { day: :friday, slot: 37 }.time() == at(:friday, 23, minute: 30)
  expect Outing { day: :friday, slot: 38 }.time() == at(:saturday, 0)
  expect Outing.around(at(:monday, 4, minute: 59)) == Outing { day: :sunday, slot: 47 }
}
