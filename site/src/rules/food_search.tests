import ./spellings { foods_spelled, spellings }

test "a word names just its foods, whatever the capitals and outer spaces" {
  for word in Food.all.flat_map(spellings) {
    expect named(" {word.upper_ascii()}\u{a0}") == foods_spelled(word)
  }
}

test "any part of a word finds its food, whatever the capitals and outer spaces" {
  for food in Food.all {
    for word in spellings(food) {
      for cut in 0..word.size {
        expect matching(word[..cut]).has(food)
        expect matching(" {word[cut..].upper_ascii()}\u{a0}").has(food)
      }
    }
  }
}

// Any text that finds a food is a part of one of the box's words, so this tries them all.
test "a food is found only by a part of a real word for it" {
  var strays = Set<(Text, Food)>()
  for word in Food.all.flat_map(words_for) {
    for end in 1..=word.size {
      for start in 0..end {
        part = word[start..end].trim()
        for food in matching(part) {
          if not spellings(food).any(it => it.contains(part)) { _ = strays.add((part, food)) }
        }
      }
    }
  }

  expect strays == Set()
}

expect matching("") == Food.all
expect matching("celery") == []
expect named("") == [] and named("chick") == []
