import ./by_name { clause_saying }
import ./checkout { check_out }
import ./clauses { Band, Clause, Rule }
import ./example { air, bike, candle, example_shop, mug, overseas, pan, post, town }
import ./outcomes { either_way, parcels_shown }
import ./sketches { Sketch }

fn impacts_of(rule: Rule, take shop: Shop = example_shop()) -> List<Text> {
  checkouts = shop.orders.map(order => check_out(shop, order))
  shop.clauses.push(Clause { id: 900, rule })
  impacts(checkouts, shop, Memory())
    .map(it => "{it.effect.name} {it.name}. {it.details.join(". ")}")
}

test "a clause can free an order, strand one, change its price or do nothing" {
  shop = example_shop()
  cut_off = shop.without(clause_saying(shop, "For Overseas, offer Air mail").id)
  expect impacts_of(:allow([overseas], [air]), shop: cut_off)
    == ["frees Pair of pans. Air mail: not offered → $58.00"]
  expect impacts_of(:surcharge([bike], [candle], 2))
    == ["alters Guest room. Cargo bike: $5.00 → $7.00"]
  expect impacts_of(:weight_cap([town], 1.5))[0]
    .starts_with("strands Guest room. Unshippable units: 0 → 2.")
  expect impacts_of(:ban([bike], [pan])).is_empty()
}

test "a clause that only changes the packing for no service changes nothing that's shown" {
  expect impacts_of(:weight_cap([overseas], 5)).is_empty()
}

test "an order that would be stranded is listed first" {
  expect impacts_of(:ban([post, air], [mug])).map(it => Text(it.cut('.').0))
    == ["strands Island cottage", "alters Housewarming"]
}

// What the buyer and the shop each pay for each option, in cents.
fn prices(checkout: Checkout) -> List<(Id, Int, Int)> {
  checkout.quotes.offers.map(offer => {
    (offer.service.id, offer.price().units, offer.cost().units - offer.price().units)
  })
}

fn check_preview(checkouts: [Checkout], proposed: Shop) {
  found = impacts(checkouts, proposed, Memory())
  for now in checkouts {
    then = check_out(proposed, now.order)
    expected: List<Effect> = match (prices(now).is_empty(), prices(then).is_empty()) {
      (false, true) => [:strands]
      (true, false) => [:frees]
      _ if parcels_shown(now) != parcels_shown(then) or prices(now) != prices(then) => [:alters]
      else => []
    }

    expect found.filter(it => it.order == now.order.id).map(it => it.effect) == expected
  }
}

test "a preview lists just the orders whose parcels, prices or waived amounts would change" (
  sketch: Sketch,
  other: Sketch,
) {
  shop = sketch.shop()
  checkouts = either_way(shop).map(order => check_out(shop, order))
  for i, clause in shop.clauses {
    for edited in [Clause { ..clause, is_on: not clause.is_on }, other.shop().clauses[i]] {
      var proposed = copy shop
      proposed.clauses[i] = edited
      check_preview(checkouts, proposed)
    }
  }
}

test "a preview says what's waived if an option stays free, even by a price of nothing" {
  bands = [Band { up_to: 20, price: 0 }]
  var shop = example_shop()
  shop.orders.retain(it => it.name == "Bistro kitchen")
  checkouts = shop.orders.map(order => check_out(shop, order))
  shop.clauses.retain(it => it.rule is not :free(_, _, _) and it.rule is not :surcharge(_, _, _))
  shop.clauses.insert(0, Clause { id: 900, rule: :rates([post], [example.mainland], bands) })
  expect impacts(checkouts, shop, Memory()).flat_map(it => it.details)
    == ["Standard post: you waive $35.40 → $0.00", "Courier: $50.00 → $47.00"]
}

test "moving a unit to another parcel is reported, though there are still as many parcels" {
  expect impacts_of(:apart([pan], [example.book])).any(it => it.contains("packed differently"))
}

test "a preview says how each option's parcels would change, or with no option, the order's" {
  expect impacts_of(:alone([candle])) == [
    "alters Guest room. Standard post: $14.50 → $26.20, 1 → 4 parcels. "
      + "Courier: $22.00 → $50.50, 1 → 4 parcels. Cargo bike: $5.00 → $20.00, 1 → 4 parcels",
    "alters Hall rug. Parcels: 1 → 2",
  ]
}
