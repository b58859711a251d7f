import ./example { air, bike, candle, example_shop, mug, overseas, pan, post, town }

fn impacts_of(rule: Rule) -> List<Text> {
  var shop = example_shop()
  checkouts = shop.orders.map(order => check_out(shop, order))
  shop.clauses.push(Clause { id: 900, rule })
  impacts(checkouts, shop).map(it => "{it.effect.name} {it.name}. {it.details.join(". ")}")
}

test "a clause can free an order, strand one, change its price or do nothing" {
  expect impacts_of(:weight_cap([overseas], 5))
    == ["frees Pair of pans. Parcels: 1 → 2. Air mail: not offered → $58.00"]
  expect impacts_of(:surcharge([bike], [candle], 2))
    == ["alters Guest room. Cargo bike: $5.00 → $7.00"]
  expect impacts_of(:weight_cap([town], 1.5))[0]
    .starts_with("strands Guest room. Unshippable units: 0 → 2.")
  expect impacts_of(:ban([bike], [pan])).is_empty()
}

test "an order that would be stranded is listed first" {
  expect impacts_of(:ban([post, air], [mug])).map(it => Text(it.cut('.').0))
    == ["strands Island cottage", "alters Housewarming"]
}

test "a clause is marked just when checking out again without it makes a difference" {
  shop = example_shop()
  for order in shop.orders + [Order { ..shop.orders[0], lines: [] }] {
    now = check_out(shop, order)
    for clause in shop.clauses {
      then = check_out(shop.without(clause.id), order)
      differs = now.shipment != then.shipment or now.quotes.offers != then.quotes.offers
      expect shapes(shop, clause, now) == differs
    }
  }
}

test "moving a unit to another parcel is reported, though there are still as many parcels" {
  expect impacts_of(:apart([pan], [example.book])).any(it => it.contains("Packed differently"))
}

test "a clause that's switched off overrules nothing" {
  var shop = example_shop()
  again = Clause { ..shop.clauses[12], id: 900 }
  expect overruled_routes(shop, again) == ["Cargo bike to Town"]
  shop.clauses[12].is_on = false
  expect overruled_routes(shop, again).is_empty()
}
