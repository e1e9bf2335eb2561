// The order of the places that qualify.
import ./search { Match }

// Lists compare by the first items that differ. So the diner with the fewest choices decides, a tie
// goes to the one with the next fewest, and so on, and last to the lower bill.
pub spec fn may_precede(first: Match, second: Match) -> Bool {
  first_counts = first.seats.map(seat => seat.choices.size).sorted()
  second_counts = second.seats.map(seat => seat.choices.size).sorted()
  first_counts > second_counts
    or (first_counts == second_counts and first.likely_bill() <= second.likely_bill())
}

fn sort_key(found: Match) -> (List<Int>, Int) {
  (found.seats.map(seat => seat.choices.size).sorted().map(size => -size), found.likely_bill())
}

pub fn best_first(matches: [Match]) -> List<Match> {
  proved require every found in matches { found.seats.size == matches[0].seats.size }
  claim is_permutation(result, matches)
  claim every i in 1..result.size { may_precede(result[i - 1], result[i]) }
  claim every i in 1..result.size { result[i - 1].fewest() >= result[i].fewest() }

  proof keys_can_be_sorted(matches)
  ranked = matches.sorted_by(sort_key)
  prove every i in 1..ranked.size { not sort_key(ranked[i]) < sort_key(ranked[i - 1]) }
  prove every i in 1..ranked.size {
    may_precede(ranked[i - 1], ranked[i]) and ranked[i - 1].fewest() >= ranked[i].fewest()
  } by {
    lower_key_may_precede(ranked[i - 1], ranked[i])
  }

  ranked
}

proof fn lower_key_may_precede(first: Match, second: Match) {
  require first.seats.size == second.seats.size, not sort_key(second) < sort_key(first)
  claim may_precede(first, second) and first.fewest() >= second.fewest()

  first_counts = first.seats.map(seat => seat.choices.size).sorted()
  second_counts = second.seats.map(seat => seat.choices.size).sorted()
  prove sort_key(first).0 == first_counts.map(size => -size)
  prove sort_key(second).0 == second_counts.map(size => -size)
  negating_reverses_order(second_counts, first_counts)
  fewest_comes_first(first)
  fewest_comes_first(second)
}

proof fn fewest_comes_first(found: Match) {
  claim found.fewest() == (found.seats.map(seat => seat.choices.size).sorted().first() else 0)
}

proof fn negating_reverses_order(a: [Size], b: [Size]) {
  require a.size == b.size
  claim (a.map(size => -size) < b.map(size => -size)) == (a > b)
  claim (a.map(size => -size) == b.map(size => -size)) == (a == b)

  if a.size > 0 { negating_reverses_order(a[1..], b[1..]) }
}

// A sort only promises an order if its comparison is a valid one, and the prover has to be shown
// that for a key with a list in it.
proof fn keys_can_be_sorted(matches: [Match]) {
  claim is_strict_weak_order(matches, (a, b) => sort_key(a) < sort_key(b))
}
