import json
import ./by_name { carton_named, clause_saying, order_named, service_named }
import ./checkout { check_out }
import ./clauses { Band, Rule }
import ./example { example_shop, mug, oil, pan, post, town }
import ./orders { Line }
import ./shop { read_shop }
import ./sketches { Sketch }

expect example_shop().is_sound()

test "a record replaces the one with its id, or is added at the end" {
  shop = example_shop()
  renamed = after(shop, :destination(Destination { id: town, name: "City" })) else panic("sound")
  added = after(renamed, :destination(Destination { id: 900, name: "Moon" })) else panic("sound")
  expect added.destinations.map(it => it.name)
    == ["City", "Mainland", "Islands", "Overseas", "Moon"]
}

test "removing a product takes it out of orders, and drops the clauses that were only about it" {
  var shop = example_shop()
  clause_saying(edit shop, "Keep Cast iron pan apart").rule = :apart([pan], [mug, oil])
  left = shop.without(oil)
  expect left.clauses.size == 12 and left.clauses.first()?.rule == :apart([pan], [mug])
  expect order_named(left, "Bistro kitchen").lines == [Line { product: pan, quantity: 4 }]
}

test "removing a destination drops the orders that went there" {
  expect example_shop().without(example.overseas).orders.size == 5
}

type ExampleId = Int where 0 <= it <= 120

test "anything can be removed, in any order" (ids: List<ExampleId>) {
  var shop = example_shop()
  for id in ids { shop = shop.without(id) }

  expect shop.is_sound()
}

test "any shop is accepted, and reads back as it was saved" (sketch: Sketch) {
  shop = sketch.shop()
  expect after(example_shop(), :everything(shop)) == shop
  expect read_shop(json.encode(shop)) == shop
}

test "removing something changes nothing for the orders and services that don't involve it" (
  sketch: Sketch,
) {
  shop = sketch.shop()
  for id in shop.ids_of(:product) + shop.ids_of(:service) + shop.ids_of(:destination) {
    left = after(shop, :remove(id)) else panic("a removal is never refused")
    for order in shop.orders.filter(it => it.destination != id) {
      rest = Order { ..order, lines: order.lines.filter(line => line.product != id) }
      (then, now) = (check_out(shop, rest), check_out(left, rest))
      expect left.orders.has(rest) and now.packing == then.packing
      expect now.quotes.offers == then.quotes.offers.filter(offer => offer.service.id != id)
    }
  }
}

test "a clause moves before another, or to the end" {
  shop = example_shop()
  [first, second, third] = shop.clauses[..3] else panic("those are three")
  expect after(shop, :move_clause(first.id, third.id))?.clauses[..3] == [second, first, third]
  expect after(shop, :move_clause(first.id, none))?.clauses == shop.clauses[1..] + [first]
  expect after(shop, :move_clause(999, third.id)) == shop
}

test "a change that would leave the shop unsound is refused" {
  shop = example_shop()
  band = Band { up_to: 1, price: 1 }
  unsound: List<Rule> = [
    :alone([]),
    :alone([999]),
    :alone([town]),
    :alone([pan, pan]),
    :rates([post], [town], []),
    :rates([post], [town], [band, Band { ..band, price: 2 }]),
  ]
  for rule in unsound {
    expect after(shop, :clause(Clause { id: 900, rule })) is none
  }

  expect after(shop, :destination(Destination { id: pan, name: "Moon" })) is none
  order = order_named(shop, "Housewarming")
  expect after(shop, :order(Order { ..order, destination: 999 })) is none
  expect after(shop, :order(Order { ..order, lines: [Line { product: 999, quantity: 1 }] })) is none
}

test "a name is taken only by another thing of the same kind" {
  shop = example_shop()
  (carton, service) = (carton_named(shop, "Bottle box"), service_named(shop, "Standard post"))
  expect repeats_a_name(shop, :carton(Carton { ..carton, name: "small BOX" }))
  expect repeats_a_name(shop, :service(Service { ..service, name: "courier" }))
  expect repeats_a_name(shop, :destination(Destination { id: 900, name: " Town" }))
  expect not repeats_a_name(shop, :destination(Destination { id: 900, name: "Courier" }))
}

test "a quantity stops at 99, and its line goes at none" {
  var order = Order { id: 900, name: "Test", destination: town }
  order.add(pan, 98)
  order.add(pan, 2)
  expect order.lines == [Line { product: pan, quantity: 99 }]
  order.add(pan, -99)
  order.add(mug, -1)
  expect order.lines.is_empty()
}
