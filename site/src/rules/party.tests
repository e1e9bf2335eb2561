const maya = Party.example().diners[0]
const sam = Party.example().diners[1]

fn names(party: Party) -> List<Text> { party.diners.map(diner => diner.name) }

test "a name has to be given, and to be new" {
  var party = Party.example()
  expect party.add(Diner { name: " " }) fails Refusal.no_name
  expect party.add(Diner { name: "Sam" }) fails Refusal.name_taken
  expect party.update(maya, Diner { name: "Sam" }) fails Refusal.name_taken
  party.update(sam, Diner { name: "Sam", diet: :vegan })
  party.update(maya, Diner { name: "May" })
  expect names(party) == ["May", "Sam", "Theo"]
}

test "a change to someone who has gone adds them again" {
  var party = Party.example()
  expect party.remove("Maya") == 0
  party.update(maya, Diner { name: "Maya" })
  expect names(party) == ["Sam", "Theo", "Maya"]
}

test "the table seats twelve" {
  var party = Party.example()
  for number in 4..=12 { party.add(Diner { name: "Guest {number}" }) }
  expect party.add(Diner { name: "Guest 13" }) fails Refusal.table_full
}

test "a name that the bill would show just like another is taken" {
  name = each("zoë ann", "ZOË ANN", "Zoe\u{308} Ann", "Zoë  Ann")
  var party = Party.example()
  party.add(Diner { name: "Zoë Ann" })
  expect party.add(Diner { name }) fails Refusal.name_taken
  expect party.update(sam, Diner { ..sam, name }) fails Refusal.name_taken
  expect party.update(Diner { name: "Zoë Ann" }, Diner { name }) succeeds
  expect party.add(Diner { name: "Zoe Ann" }) succeeds
  expect party.add(Diner { name: "Zoëann" }) succeeds
}

test "a saved party with names that look alike can still be read and changed" {
  var party = json.decode<Party>(`{"diners":[{"name":"Al"},{"name":"al"}]}`)
  party.update(Diner { name: "al" }, Diner { name: "al", avoids: [:egg] })
  expect party.diners == [Diner { name: "Al" }, Diner { name: "al", avoids: [:egg] }]
}

test "each list is merged on its own" {
  var party = Party.example()
  party.update(sam, Diner { ..sam, avoids: [:wheat, :fish], dislikes: [:wheat, :peas] })
  party.update(sam, Diner { ..sam, avoids: [], dislikes: [:fish] })
  expect party.diners[1] == Diner { ..sam, avoids: [:fish], dislikes: [:wheat, :fish, :peas] }
}
