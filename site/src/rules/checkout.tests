import ./by_name { clause_saying, order_named, product_named, service_named }
import ./catalog { Carton }
import ./clauses { Clause }
import ./example { example_shop }
import ./measures { Dimensions, kg }
import ./notes { notes_for }
import ./orders { Line, Quantity }
import ./parcels { Parcel }
import ./reasons { why_refused }

fn options(shop: Shop, order: Order) -> Text {
  check_out(shop, order).quotes.offers
    .map(offer => "{offer.service.name} {offer.price()}")
    .join(", ")
}

test "the example's orders cost what they do on paper" {
  shop = example_shop()
  expect shop.orders.map(order => options(shop, order)) == [
    // 14.50 + 5.20 + 1.50 + 5.20, and 22 + 9.50 + 1.50 + 9.50.
    "Standard post 26.40, Courier 42.50",
    "Cargo bike 5.00, Standard post 14.50, Courier 22.00",
    // The goods cost 258. The courier charges 14 + 14 + 11 + 11.
    "Standard post 0.00, Courier 50.00",
    "Standard post 20.50, Air mail 45.00",
    "",
    "Air mail 58.00",
    "",
  ]
}

test "the strictest weight cap for the destination splits the pans, unless it's switched off" {
  var shop = example_shop()
  pans = Order { ..order_named(shop, "Pair of pans"), destination: example.islands }
  shop.clauses.push(Clause { id: 201, rule: :weight_cap([example.town], 1) })
  shop.clauses.push(Clause { id: 202, rule: :weight_cap([example.islands], 5), is_on: false })
  shop.clauses.push(Clause { id: 203, rule: :weight_cap([example.islands], 9) })
  expect parcels_by(example.post, shop, pans) == ["2 in Medium box of 6.85 kg"]
  for edit clause in shop.clauses { clause.is_on = true }
  expect parcels_by(example.post, shop, pans)
    == ["1 in Medium box of 3.65 kg", "1 in Medium box of 3.65 kg (Weight limit)"]
}

test "an empty order has no options" { expect options(example_shop(), to_mainland([])) == "" }

type Few = Int where 0 <= it <= 5

test "the order of the lines makes no difference" (quantities: [Few; 7]) {
  shop = example_shop()
  var lines = List<Line>()
  for i, quantity in quantities {
    if quantity > 0 { lines.push(Line { product: shop.products[i].id, quantity }) }
  }

  forward = check_out(shop, Order { ..to_mainland([]), lines })
  backward = check_out(shop, Order { ..to_mainland([]), lines: lines.reversed() })
  expect forward.packing == backward.packing and forward.quotes == backward.quotes
}

test "three mugs cost the same to send, whichever side was entered as their length" {
  var shop = example_shop()
  product_named(edit shop, "Stoneware mug").size =
    each(Dimensions(13, 10, 10), Dimensions(10, 13, 10))
  mugs = to_mainland([(example.mug, 3)])
  expect options(shop, mugs) == "Standard post 5.20, Courier 9.50"
}

fn to_mainland(lines: [(Id, Quantity)]) -> Order {
  Order {
    id: 900,
    name: "Test",
    destination: example.mainland,
    lines: lines.map(((product, quantity)) => Line { product, quantity }),
  }
}

fn describe(parcel: Parcel) -> Text {
  "{parcel.units.size} in {parcel.carton.name} of {kg(parcel.weight())}"
}

// How the order is packed for no service.
fn boxes(shop: Shop, order: Order) -> Text {
  check_out(shop, order).packing.parcels.map(describe).join(", ")
}

// One option's parcels, with their notes.
fn parcels_by(service: Id, shop: Shop, order: Order) -> List<Text> {
  checkout = check_out(shop, order)
  offer = checkout.quotes.offers.first_where(it => it.service.id == service) else return []
  noted = notes_for(checkout, offer, shop.rules()).map(note => note.map(it => " ({it})") else "")
  List.filled_by(offer.parcels.size, i => describe(offer.parcels[i]) + noted[i])
}

fn reason_against(service: Id, shop: Shop, order: Order) -> Text? {
  refused = try check_out(shop, order).quotes.refused.first_where(it => it.service.id == service)
  why_refused(refused, shop.name_of(order.destination))
}

test "the example's orders are packed as they are on paper" {
  shop = example_shop()
  expect shop.orders.map(order => boxes(shop, order)) == [
    "3 in Large box of 6.1 kg, 1 in Bottle box of 1.45 kg, 4 in Small box of 2 kg",
    "5 in Large box of 3.6 kg",
    "3 in Medium box of 10.05 kg, 1 in Medium box of 3.65 kg, "
      + "1 in Bottle box of 1.45 kg, 1 in Bottle box of 1.45 kg",
    "2 in Medium box of 4.75 kg, 2 in Bottle box of 1.05 kg",
    "1 in Bottle box of 1.45 kg, 1 in Small box of 1.3 kg",
    "2 in Medium box of 6.85 kg",
    "2 in Bottle box of 0.75 kg",
  ]
}

test "things that fit one box when they're all laid flat share it" {
  (order, packed) = each(
    (to_mainland([(example.pan, 2), (example.pillow, 1)]), "3 in Large box of 8.2 kg"),
    (to_mainland([(example.pillow, 2), (example.book, 1)]), "3 in Large box of 3.8 kg"),
  )
  expect boxes(example_shop(), order) == packed
  expect options(example_shop(), order) == "Standard post 14.50, Courier 22.00"
}

test "a second cookbook doesn't push Housewarming's pillow into another box" {
  shop = example_shop()
  var order = copy order_named(shop, "Housewarming")
  order.add(example.book, 1)
  expect boxes(shop, order)
    == "4 in Large box of 7.2 kg, 1 in Bottle box of 1.45 kg, 4 in Small box of 2 kg"
  expect options(shop, order) == "Standard post 26.40, Courier 42.50"
}

test "six candles stand in the small box, and seven need the medium one" {
  var shop = example_shop()
  product_named(edit shop, "Beeswax candle").size = each(Dimensions(8, 8, 12), Dimensions(12, 8, 8))
  (six, seven) = (to_mainland([(example.candle, 6)]), to_mainland([(example.candle, 7)]))
  expect boxes(shop, six) == "6 in Small box of 2 kg"
  expect options(shop, six) == "Standard post 5.20, Courier 9.50"
  expect boxes(shop, seven) == "7 in Medium box of 2.55 kg"
  expect options(shop, seven) == "Standard post 7.50, Courier 14.00"
}

test "twelve bottles stand in a case that's made for twelve" {
  var shop = example_shop()
  clause_saying(edit shop, "Pack each Olive oil").is_on = false
  size = Dimensions(32, 24, 30)
  shop.cartons.push(Carton { id: 15, name: "Case", size, tare: 0.5, max_load: 20 })
  expect boxes(shop, to_mainland([(example.oil, 12)])) == "12 in Case of 16.1 kg"
  expect boxes(shop, to_mainland([(example.oil, 13)])) == "13 in Large box of 17.8 kg"
}

fn to_islands(lines: [(Id, Quantity)]) -> Order {
  Order { ..to_mainland(lines), destination: example.islands }
}

test "an order that's too heavy for a service in one box goes in two" {
  shop = example_shop()
  expect parcels_by(example.air, shop, order_named(shop, "Pair of pans"))
    == ["1 in Medium box of 3.65 kg", "1 in Medium box of 3.65 kg (Service limit)"]
  order = to_islands([(example.pan, 3), (example.book, 1), (example.pillow, 1)])
  expect options(shop, order) == "Standard post 48.00"
  expect parcels_by(example.post, shop, order)
    == ["4 in Medium box of 11.15 kg", "1 in Large box of 1.8 kg (Service limit)"]
  expect reason_against(example.air, shop, order)
    == "Feather pillow, boxed by itself, is billed as 19.2 kg, above your heaviest band."
}

test "a reason names the first product in packing order that the service won't take" {
  order = to_islands([(example.pillow, 1), (example.oil, 1), (example.pan, 1)])
  expect reason_against(example.air, example_shop(), order)
    == "The order holds Olive oil, which you never send this way."
}

test "a service that won't take the smallest box gets the smallest that it will" {
  var shop = example_shop()
  size = Dimensions(70, 30, 10)
  shop.cartons.push(Carton { id: 15, name: "Long", size, tare: 0.3, max_load: 10 })
  order = to_islands([(example.pan, 1)])
  expect options(shop, order) == "Standard post 12.00, Air mail 29.00"
  expect parcels_by(example.post, shop, order) == ["1 in Long of 3.5 kg"]
  expect parcels_by(example.air, shop, order) == ["1 in Medium box of 3.65 kg"]

  // Now the Medium box is too heavy, but the reason is about the smallest.
  service_named(edit shop, "Air mail").max_weight = 3.6
  expect reason_against(example.air, shop, order)
    == "Cast iron pan, boxed by itself, is 70 cm long, over its 60 cm limit."
}

test "each service splits Bistro kitchen's pans in its own way" {
  var shop = example_shop()
  bistro = copy order_named(shop, "Bistro kitchen")
  by_post = parcels_by(example.post, shop, bistro)
  expect by_post[..2]
    == ["3 in Medium box of 10.05 kg", "1 in Medium box of 3.65 kg (Service limit)"]
  expect parcels_by(example.courier, shop, bistro)[..2]
    == ["2 in Medium box of 6.85 kg", "2 in Medium box of 6.85 kg (Split for price)"]
  clause_saying(edit shop, "Put at most 3").is_on = false
  expect options(shop, bistro) == "Standard post 0.00, Courier 44.00"
  expect parcels_by(example.courier, shop, bistro)[0] == "4 in Large box of 13.7 kg"
  expect parcels_by(example.post, shop, bistro) == by_post
}

test "Housewarming, Guest room and Island cottage gain nothing from a split" {
  shop = example_shop()
  name = each("Housewarming", "Guest room", "Island cottage")
  checkout = check_out(shop, order_named(shop, name))
  expect checkout.quotes.offers.size > 1
  expect checkout.quotes.offers.all(offer => offer.parcels == checkout.packing.parcels)
}

test "five cookbooks go in two boxes where that costs less, even if the buyer doesn't pay" {
  var shop = example_shop()
  order = to_mainland([(example.book, 5)])
  in_two: List<Text> = ["4 in Medium box of 4.85 kg", "1 in Small box of 1.3 kg (Split for price)"]
  expect options(shop, order) == "Standard post 12.70, Courier 14.00"
  expect parcels_by(example.post, shop, order) == in_two
  expect parcels_by(example.courier, shop, order) == ["5 in Medium box of 5.95 kg"]
  clause_saying(edit shop, "Make Standard post").rule =
    :free([example.post], [example.town, example.mainland], 100)
  expect options(shop, order) == "Standard post 0.00, Courier 14.00"
  expect parcels_by(example.post, shop, order) == in_two
}

test "surcharges count, and of two packings with one cost, the heavier band's wins" {
  var shop = example_shop()
  edit prices = clause_saying(edit shop, "Price Standard post to Town and Mainland")
  if each(false, true) and edit prices.rule is :rates(_, _, bands) { bands.reverse() }
  shop.clauses.push(Clause { id: 201, rule: :surcharge([example.post], [example.book], 1.80) })
  order = to_mainland([(example.book, 5)])
  expect options(shop, order) == "Courier 14.00, Standard post 16.30"
  expect parcels_by(example.post, shop, order) == ["5 in Medium box of 5.95 kg"]
}

test "a unit that's in a heavy band by itself may still join a parcel" {
  shop = example_shop()
  order = to_mainland([(example.pan, 2), (example.pillow, 2)])
  expect options(shop, order) == "Standard post 22.00, Courier 44.00"
  expect parcels_by(example.post, shop, order)
    == ["3 in Large box of 5.9 kg", "1 in Medium box of 3.65 kg (Split for price)"]
  expect parcels_by(example.courier, shop, order)
    == ["3 in Large box of 8.2 kg", "1 in Large box of 1.8 kg (Others are full)"]
}

fn ticked(order: Order) -> Order { Order { ..order, wants_one_box: true } }

test "five ticked cookbooks go in one box, though two would cost less" {
  shop = example_shop()
  order = ticked(to_mainland([(example.book, 5)]))
  expect options(shop, order) == "Courier 14.00, Standard post 14.50"
  expect parcels_by(each(example.post, example.courier), shop, order)
    == ["5 in Medium box of 5.95 kg"]
}

test "a service that can't send a ticked order in one box sends it as it would unticked" {
  shop = example_shop()
  books = to_islands([(example.book, 5)])
  expect options(shop, books) == "Standard post 20.50, Air mail 45.00"
  expect options(shop, ticked(books)) == "Standard post 24.00, Air mail 45.00"
  expect parcels_by(example.post, shop, ticked(books)) == ["5 in Medium box of 5.95 kg"]
  expect parcels_by(example.air, shop, ticked(books))
    == ["4 in Medium box of 4.85 kg", "1 in Small box of 1.3 kg (Service limit)"]
  bulky = to_mainland([(example.pan, 2), (example.pillow, 2)])
  expect check_out(shop, ticked(bulky)).quotes == check_out(shop, bulky).quotes
}

test "a tick never breaks a packing clause" {
  var shop = example_shop()
  shop.clauses.push(Clause { id: 201, rule: :weight_cap([example.mainland], 14) })
  (clause, order) = each(
    ("Pack each Olive oil", to_mainland([(example.oil, 1), (example.candle, 1)])),
    ("Keep Cast iron pan apart", to_mainland([(example.pan, 1), (example.mug, 1)])),
    ("Put at most 3", to_mainland([(example.pan, 4)])),
    ("Keep parcels for Mainland", to_mainland([(example.book, 13)])),
  )
  expect parcels_by(example.courier, shop, ticked(order)).size > 1
  expect check_out(shop, ticked(order)).quotes == check_out(shop, order).quotes
  rest = shop.without(clause_saying(shop, clause).id)
  expect parcels_by(example.courier, rest, ticked(order)).size == 1
}

test "the one box is the smallest that the service accepts, and has its surcharge once" {
  var shop = example_shop()
  size = Dimensions(110, 20, 10)
  shop.cartons.push(Carton { id: 15, name: "Long", size, tare: 0.3, max_load: 10 })
  shop.clauses.push(Clause { id: 201, rule: :surcharge([example.post], [example.book], 1) })
  order = ticked(to_mainland([(example.book, 5)]))
  expect parcels_by(example.courier, shop, order) == ["5 in Long of 5.8 kg"]
  expect parcels_by(example.post, shop, order) == ["5 in Medium box of 5.95 kg"]
  expect options(shop, order) == "Courier 14.00, Standard post 15.50"
}
