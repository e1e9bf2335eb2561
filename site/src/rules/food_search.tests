import ./spellings { foods_spelled, spellings }

test "a word names just its foods, whatever the capitals and outer spaces" {
  for word in Food.all.flat_map(spellings) {
    expect named(" {word.upper_ascii()}\u{a0}") == foods_spelled(word)
  }
}

test "any part of a word finds its food, whatever the capitals and outer spaces" {
  for food in Food.all {
    for word in spellings(food) {
      for cut in 0..word.size {
        expect matching(word[..cut]).has(food)
        expect matching(" {word[cut..].upper_ascii()}\u{a0}").has(food)
      }
    }
  }
}

expect matching("") == Food.all
expect matching("celery") == []
expect named("") == [] and named("chick") == []
