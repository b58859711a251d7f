import ./billing { bulk }
import ./catalog { Product }
import ./fixtures { large, mug, oil, pan, pillow, small }
import ./measures { Dimensions }
import ./packing { heaviest_first }

const home = 21
const abroad = 22
const post = Service { id: 31, name: "post", max_weight: 6.1, max_length: 40 }
const van = Service { id: 32, name: "van", max_weight: 30, max_length: 100, divisor: 8000 }

// These are out of order on purpose.
const bands: List<Band> = [
  Band { up_to: 13, price: 12 },
  Band { up_to: 2, price: 4 },
  Band { up_to: 3.1, price: 6 },
]

const allowed = Rule.allow([home], [post.id, van.id])
const priced = Rule.rates([post.id, van.id], [home], bands)

const mugs_apart = Rule.apart([mug.id], [pan.id, pillow.id])

fn shipment_of(units: [Product]) -> Shipment {
  Shipment {
    units: heaviest_first(units),
    limits: Limits { cartons: [small, large], cap: none },
    destination: home,
    goods: 50,
    wants_one_box: false,
  }
}

fn ask(service: Service, shipment: Shipment, rules: [Rule]) -> Offer {
  var stacker = Stacker(), memory = Memory()
  quote(service, shipment, rules, edit stacker, edit memory)
}

fn ask_both(shipment: Shipment, rules: [Rule]) -> Quotes {
  var stacker = Stacker(), memory = Memory()
  quote_all([post, van], shipment, rules, edit stacker, edit memory)
}

fn post_price(units: [Product], first_rules: List<Rule> = []) -> Money {
  ask(post, shipment_of(units), first_rules + [allowed, priced]).price()
}

expect bulk(Dimensions(1, 1, 1), 5000) == 0.001

test "a pan is billed by its weight with its box, and a pillow by its bulk" {
  offer = ask(post, shipment_of([pan, pillow]), [allowed, priced, :alone([pillow.id])])
  expect offer.charges.map(charge => "bulk {charge.bulk}, billed {charge.billed}")
    == ["bulk 1.600, billed 3.100", "bulk 12.800, billed 12.800"]
  expect offer.price() == 18
}

test "a band includes its own top weight, and not a gram more" {
  expect post_price([pan]) == 6
  expect post_price([Product { ..pan, weight: 3.001 }]) == 12
}

test "one unit that a service won't take rules it out for the whole order" {
  rules = [allowed, priced]
  expect post_price([mug, Product { ..pan, weight: 6 }], [mugs_apart]) == 16
  expect post_price([mug, Product { ..pan, weight: 6.001 }]) fails :unit(_, :too_heavy(_))
  expect post_price([mug, pan, oil], [:ban([post.id], [oil.id])]) fails :unit(_, :banned("oil"))
  expect post_price([oil], [:ban([van.id], [oil.id])]) == 4
  bulky = shipment_of([mug, pillow])
  expect ask(Service { ..post, max_length: 39 }, bulky, rules) fails :unit(_, :too_long(40))
  expect ask(Service { ..post, divisor: 4000 }, bulky, rules) fails :unit(_, :above_bands(_))
}

test "a parcel is filled to the service's limit, and not a gram more" {
  flat_rate = Rule.rates([post.id], [home], [Band { up_to: 13, price: 12 }])
  expect post_price([pan, pan], [flat_rate]) == 12
  expect post_price([pan, Product { ..pan, id: 6, weight: 3.001 }], [flat_rate]) == 24
}

test "a service needs both a route and rates for the destination" {
  shipment = shipment_of([mug])
  expect ask(post, shipment, [:allow([abroad], [post.id]), priced]) fails :not_allowed
  expect ask(post, shipment, [:allow([home], [van.id]), priced]) fails :not_allowed
  expect ask(post, shipment, [allowed, :rates([post.id], [abroad], bands)]) fails :no_rates
  expect ask(post, shipment, [allowed, :rates([van.id], [home], bands)]) fails :no_rates
}

test "only the first rates for a route are used" {
  cheap = Rule.rates([post.id], [home], [Band { up_to: 2, price: 1 }])
  expect post_price([mug], [cheap]) == 1
  expect post_price([pan], [cheap]) fails :unit(_, :above_bands(_))
}

test "a surcharge is added once for each parcel that holds the product" {
  expect post_price(
    [mug, mug, mug, pan],
    [mugs_apart, :at_most(2, [mug.id]), :surcharge([post.id], [mug.id], 0.25)],
  ) == 14.50
  expect post_price([mug], [:surcharge([van.id], [mug.id], 0.25)]) == 4
}

test "delivery is free from the threshold up, on its own route only" {
  expect post_price([mug], [:free([post.id], [home], 50), :surcharge([post.id], [mug.id], 1)]) == 0
  expect post_price([mug], [:free([post.id], [home], 50.01)]) == 4
  expect post_price([mug], [:free([van.id], [home], 1), :free([post.id], [abroad], 1)]) == 4
}

test "a clause covers every name in its lists, and not just the first" {
  (carriers, places, goods) = ([van.id, post.id], [abroad, home], [oil.id, mug.id])
  expect post_price([mug], [:free(carriers, places, 1)]) == 0
  expect post_price([mug], [:rates(carriers, places, [Band { up_to: 2, price: 1 }])]) == 1
  expect post_price([pan, mug], [:surcharge(carriers, goods, 1)]) == 11
  expect post_price([pan, mug], [:ban(carriers, goods)]) fails :unit(_, :banned("mug"))
}

test "surcharges add up, and a route is found after hundreds of other clauses" {
  expect post_price([mug], List.filled(300, Rule.surcharge([post.id], [mug.id], 0.01))) == 7
}

test "the cheapest offer is first, and the services that refuse are kept with their reasons" {
  rules = [allowed, priced, :surcharge([post.id], [mug.id], 1)]
  both = ask_both(shipment_of([mug]), rules)
  expect both.offers.map(offer => offer.service.name) == ["van", "post"]
  anvil = Product { ..pan, weight: 9 }
  one = ask_both(shipment_of([anvil]), rules)
  expect one.offers.map(offer => offer.service.name) == ["van"]
  alone = one.offers[0].parcels[0]
  expect one.refused == [Refused { service: post, refusal: :unit(alone, :too_heavy(9.5)) }]
}
