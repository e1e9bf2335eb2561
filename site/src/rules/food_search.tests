import ./ingredient { Ingredient }
import ./spellings { foods_spelled, spellings }

test "a word names just its foods, whatever the capitals and outer spaces" {
  for word in Food.all.flat_map(spellings) {
    expect named(" {word.upper_ascii()}\u{a0}") == foods_spelled(word)
  }
}

// Whether the text is in the phrase, from where one of its words begins.
fn begins_a_word(text: Str, phrase: Str) -> Bool {
  for start in 0..phrase.size {
    if (start == 0 or phrase[start - 1] == ' ') and phrase[start..].starts_with(text) {
      return true
    }
  }

  false
}

// Any text that finds a food, or should, is a part of one of these words, so this tries them all.
test "a food is found just from the start of a real word for it, whatever the capitals and outer spaces" {
  var parts = Set<Text>()
  for word in Food.all.flat_map(food => words_for(food) + spellings(food)) {
    for end in 1..=word.size {
      for start in 0..end { _ = parts.add(word[start..end].trim()) }
    }
  }

  var misread = List<Text>()
  for part in parts {
    meant = Food.all.filter(food => spellings(food).any(word => begins_a_word(part, word)))
    if Set.of(matching(" {part.upper_ascii()}\u{a0}")) != Set.of(meant) { misread.push(part) }
  }

  expect misread == []
}

test "an ingredient's name never offers a food that the ingredient hasn't got" {
  misread = Ingredient.all.filter(it => {
    suggestions(it.label, []).first() is some(first) and first.any(food => not it.foods.has(food))
  })

  expect misread == []
}

expect matching("") == Food.all
expect matching("celery") == []
expect named("") == [] and named("chick") == []

test "an empty search and a blank box are the same, but for a lone accent or a zero-width space" {
  for spaces in ["", " \u{a0}"] {
    expect is_empty_search(spaces) and not would_be_lost(spaces, [])
  }

  expect is_empty_search("\u{301}") and would_be_lost("\u{301}", [])
  expect not is_empty_search("\u{200b}") and not would_be_lost("\u{200b}", [])
}
