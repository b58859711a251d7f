import ./by_name { clause_saying }
import ./example { air, bike, example_shop, overseas, post, town }

test "a clause that's switched off overrules nothing" {
  var shop = example_shop()
  again = Clause { ..clause_saying(shop, "Price Cargo bike"), id: 900 }
  expect overruled_routes(shop, again) == ["Cargo bike to Town"]
  clause_saying(edit shop, "Price Cargo bike").is_on = false
  expect overruled_routes(shop, again).is_empty()
}

test "every route that an earlier clause prices is named, and no other" {
  shop = example_shop()
  later = Clause { id: 900, rule: :rates([air, post, bike], [overseas, town], []) }
  expect overruled_routes(shop, later)
    == ["Air mail to Overseas", "Standard post to Town", "Cargo bike to Town"]
  expect shop.clauses.all(clause => overruled_routes(shop, clause).is_empty())
}
