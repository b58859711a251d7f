import ./clauses { Clause }
import ./example { example_shop }
import ./measures { Dimensions }
import ./orders { Line }

fn options(shop: Shop, order: Order) -> Text {
  check_out(shop, order).quotes.offers
    .map(offer => "{offer.service.name} {offer.price()}")
    .join(", ")
}

test "the example's orders cost what they do on paper" {
  shop = example_shop()
  expect shop.orders.map(order => options(shop, order)) == [
    // 14.50 + 5.20 + 1.50 + 5.20, and 22 + 9.50 + 1.50 + 9.50.
    "Standard post 26.40, Courier 42.50",
    "Cargo bike 5.00, Standard post 14.50, Courier 22.00",
    // The goods cost 258. The courier charges 22 + 14 + 11 + 11.
    "Standard post 0.00, Courier 58.00",
    "Standard post 20.50, Air mail 45.00",
    "",
    "",
    "",
  ]
}

test "the strictest weight cap for the destination splits the pans, unless it's switched off" {
  var shop = example_shop()
  pans = copy shop.orders[5]
  shop.clauses.push(Clause { id: 201, rule: :weight_cap([example.town], 1) })
  shop.clauses.push(Clause { id: 202, rule: :weight_cap([example.overseas], 5), is_on: false })
  shop.clauses.push(Clause { id: 203, rule: :weight_cap([example.overseas], 9) })
  expect options(shop, pans) == ""
  for edit clause in shop.clauses { clause.is_on = true }
  expect options(shop, pans) == "Air mail 58.00"
}

test "an empty order has no options" {
  shop = example_shop()
  expect options(shop, Order { ..shop.orders[0], lines: [] }) == ""
}

type Few = Int where 0 <= it <= 5

test "the order of the lines makes no difference" (quantities: [Few; 7]) {
  shop = example_shop()
  var lines = List<Line>()
  for i, quantity in quantities {
    if quantity > 0 { lines.push(Line { product: shop.products[i].id, quantity }) }
  }

  forward = check_out(shop, Order { ..shop.orders[0], lines })
  backward = check_out(shop, Order { ..shop.orders[0], lines: lines.reversed() })
  expect forward.shipment == backward.shipment and forward.quotes == backward.quotes
}

test "three mugs cost the same to send, whichever side was entered as their length" {
  var shop = example_shop()
  shop.products[3].size = each(Dimensions(13, 10, 10), Dimensions(10, 13, 10))
  mugs = Order { ..shop.orders[0], lines: [Line { product: example.mug, quantity: 3 }] }
  expect options(shop, mugs) == "Standard post 5.20, Courier 9.50"
}
