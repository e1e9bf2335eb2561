// Which foods someone means by what they type. `listed` is the foods that the box has so far,
// whether those are what a diner can't have or what they dislike.
import text_search
import unicode
import ./food { Food }

// These are singular, and in lower case. A word that's given for two foods names them both.
table other_words(food: Food) -> List<Text> {
  :dairy        => ["milk", "lactose"]
  :peanuts      => ["nut"]
  :tree_nuts    => ["nut", "almond", "cashew", "walnut", "pistachio", "hazelnut", "pecan"]
  :soy          => ["tofu", "tamari"]
  :fish         => ["salmon", "tuna", "cod"]
  :shellfish    => ["shrimp", "prawn", "crab", "lobster", "clam", "mussel", "oyster", "squid"]
  :pork         => ["ham", "bacon"]
  :beef         => ["steak"]
  :poultry      => ["chicken", "duck", "turkey"]
  :chili        => ["chili"]
  :beans        => ["bean or lentil", "bean", "lentil", "chickpea"]
  :leafy_greens => ["spinach", "lettuce", "kale"]
  :squash       => ["zucchini"]
  else          => []
}

fn plurals(word: Str) -> List<Text> {
  if word.ends_with("sh") or word.ends_with("ch") or word.ends_with("ss") { return ["{word}es"] }
  if word is "avocado" | "chili" | "mango" | "potato" | "tomato" { return ["{word}s", "{word}es"] }
  if word.strip_suffix("ry") is some(stem) { return ["{stem}ries"] }
  ["{word}s"]
}

fn singular(word: Str) -> Text {
  if word.ends_with("ss") { return word }
  if word.strip_suffix("ries") is some(stem) { return "{stem}ry" }
  word.strip_suffix("s") else word
}

fn words_for(food: Food) -> List<Text> {
  (other_words(food) + [singular(food.label)]).flat_map(word => plurals(word) + [word])
}

fn normalized(typed: Str) -> Text { text_search.fold(unicode.trim(typed)) }

// Whether there's nothing to look for, so that every food matches. `would_be_lost` asks something
// else with `Str.is_blank`, which is whether nothing shows. They differ only for odd text: a lone
// accent shows but is an empty search, and a zero-width space doesn't show but matches no food.
pub fn is_empty_search(typed: Str) -> Bool { normalized(typed).is_empty() }

// The foods that the text names in full.
pub fn named(typed: Str) -> List<Food> {
  text = normalized(typed)
  Food.all.filter(food => words_for(food).has(text))
}

fn starts_a_word(text: Str, phrase: Str) -> Bool { " {phrase}".contains(" {text}") }

// The foods with a word that the text starts. Those with it in their own name come first.
fn matching(typed: Str) -> List<Food> {
  text = normalized(typed)
  Food.all
    .filter(food => words_for(food).any(word => starts_a_word(text, word)))
    .sorted_by(food => not food.label.contains(text))
}

pub fn is_already_listed(typed: Str, listed: [Food]) -> Bool {
  meant = named(typed)
  not meant.is_empty() and meant.all(food => listed.has(food))
}

// Whether saving would drop something that the person typed, and so meant to have on the list.
pub fn would_be_lost(typed: Str, listed: [Food]) -> Bool {
  claim every food in named(typed) { result or listed.has(food) }
  claim if named(typed).is_empty() { result == not typed.is_blank() }
  claim if result and not named(typed).is_empty() {
    any food in named(typed) { not listed.has(food) }
  }

  if named(typed).is_empty() { not typed.is_blank() } else { not is_already_listed(typed, listed) }
}

// Each suggestion is the foods that picking it adds. After some text, Enter picks the first.
pub fn suggestions(typed: Str, listed: [Food]) -> List<List<Food>> {
  claim every food in named(typed) { listed.has(food) or result.first() == named(typed) }

  // A word that names a food never puts another one under Enter.
  claim named(typed).is_empty() or result.is_empty() or result.first() == named(typed)

  if is_already_listed(typed, listed) { return [] }

  meant = named(typed)
  singles: List<List<Food>> = matching(typed).map(food => [food])
  if meant.is_empty() { singles } else { [meant] + singles.filter(single => single != meant) }
}

pub fn with_added(listed: [Food], added: [Food]) -> List<Food> {
  claim every food: Food { result.has(food) == (listed.has(food) or added.has(food)) }

  Food.all.filter(food => listed.has(food) or added.has(food))
}
