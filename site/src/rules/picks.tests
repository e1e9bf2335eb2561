const wrap = Swap { out: :brioche_bun, into: :lettuce_wrap, surcharge: 0 }
const sourdough = Swap { out: :brioche_bun, into: :sourdough, surcharge: 50 }
const no_onion = Swap { out: :onion, into: none, surcharge: 0 }

fn ticked(extras: [Swap]) -> Picks {
  var picks = Picks()
  for extra in extras { picks.set_extra("cafe", "Ana", "Burger", extra, true) }
  picks
}

test "a tick takes the place of another for its ingredient, and unticking leaves neither" {
  var picks = ticked([wrap, no_onion, sourdough])
  expect picks.at("cafe").get("Ana") == Pick { dish: "Burger", extras: [no_onion, sourdough] }
  picks.set_extra("cafe", "Ana", "Burger", sourdough, false)
  expect picks == ticked([no_onion])
}

test "picking another dish clears the extras, and picking the same one doesn't" {
  var picks = ticked([wrap])
  picks.set("cafe", "Ana", "Burger")
  expect picks == ticked([wrap])
  picks.set("cafe", "Ana", "Hash")
  picks.set("cafe", "Ana", "Burger")
  expect picks.at("cafe").get("Ana") == Pick { dish: "Burger" }
}

test "a tick under another dish picks it, with just that extra" {
  var picks = ticked([wrap])
  picks.set_extra("cafe", "Ana", "Hash", no_onion, true)
  expect picks.at("cafe").get("Ana") == Pick { dish: "Hash", extras: [no_onion] }
}
