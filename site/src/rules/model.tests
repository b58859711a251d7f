// A slow model of each option's packing, written from the shopkeeper's words. All that it shares
// with the packer is whether things stack into a box.
import ./by_name { order_named }
import ./catalog { Carton, Id, Product, Service }
import ./checkout { Checkout, check_out }
import ./clauses { Band, Clause, Rule }
import ./example { example_shop }
import ./measures { Kilograms, Money }
import ./notes { notes_for }
import ./orders { Line, Order }
import ./shop { Shop }
import ./sketches { Sketch }
import ./stacking { stack_up }

// How much is asked of a box. Each level asks all that the one before does.
type Level = room | cap | service

data Model { shop: Shop, order: Order, service: Service, bands: List<Band> }
data Boxed { carton: Carton, units: List<Product> }
data Outcome { parcels: List<Boxed> = [], notes: List<Text?> = [] }

fn Boxed.grams(self) -> Int { @carton.tare.units + @units.sum(it => it.weight.units) }
fn Boxed.holds(self, products: [Id]) -> Bool { @units.any(it => products.has(it.id)) }

// There's a model for each service that's allowed and priced.
fn models(shop: Shop, order: Order) -> List<Model> {
  var found = List<Model>()
  for service in shop.services {
    var is_allowed = false, priced: List<Band>? = none
    for rule in shop.rules().reversed() {
      match rule {
        :allow(places, carriers) if places.has(order.destination) and carriers.has(service.id) =>
          is_allowed = true
        :rates(carriers, places, bands)
          if places.has(order.destination) and carriers.has(service.id) => priced = bands
        else => {}
      }
    }

    if is_allowed and priced is some(bands) { found.push(Model { shop, order, service, bands }) }
  }

  found
}

fn Model.units(self) -> List<Product> {
  @order.lines
    .flat_map(line => List.filled(line.quantity, @shop.product(line.product)))
    .sorted_by(it => (-it.weight.units, -it.size.volume(), it.id))
}

fn Model.band(self, parcel: Boxed) -> Band? {
  @bands.sorted_by(band => band.up_to).first_where(band => {
    parcel.grams() <= band.up_to.units
      and parcel.carton.size.volume() * 1000 <= band.up_to.units * @service.divisor
  })
}

fn Model.top(self, parcel: Boxed) -> Kilograms { @band(parcel)?.up_to else panic("it's accepted") }

fn Model.accepts(self, parcel: Boxed) -> Bool {
  parcel.grams() <= @service.max_weight.units
    and parcel.carton.size.longest_side() <= @service.max_length
    and @band(parcel) is not none
    and not @shop.rules().any(rule => {
      rule is :ban(carriers, products) and carriers.has(@service.id) and parcel.holds(products)
    })
}

fn Model.box(self, units: [Product], level: Level) -> Boxed? {
  smallest_first = @shop.cartons.sorted_by(it => it.size.volume())
  smallest_first.map(carton => Boxed { carton, units }).first_where(parcel => {
    is_over_cap = @shop.rules().any(rule => {
      rule is :weight_cap(places, limit)
        and places.has(@order.destination)
        and parcel.grams() > limit.units
    })

    units.sum(it => it.weight.units) <= parcel.carton.max_load.units
      and (level == :room or not is_over_cap)
      and (level != :service or @accepts(parcel))
      and not stack_up(parcel.carton.size, units.map(it => it.size)).is_empty()
  })
}

fn Model.has_loner(self, units: [Product]) -> Bool {
  @shop.rules().any(rule => rule is :alone(products) and units.any(it => products.has(it.id)))
}

// The note for what keeps a unit out of a parcel, if anything does. With no band, it's for no
// service.
fn Model.obstacle(self, parcel: Boxed, alone: Boxed, tried: Band?) -> Text? {
  (unit, together) = (alone.units[0], parcel.units + alone.units)
  if @box(together, :room) is none { return "Others are full" }
  if @box(together, :cap) is none { return "Weight limit" }
  joined = @box(together, if tried is none { :cap } else { :service }) else return "Service limit"
  for rule in @shop.rules() {
    :apart(these, those) = rule else continue
    if these.has(unit.id) and parcel.holds(those) or those.has(unit.id) and parcel.holds(these) {
      return "Kept apart"
    }
  }

  for rule in @shop.rules() {
    :at_most(count, products) = rule else continue
    if together.count(it => products.has(it.id)) > count { return "Limit per box" }
  }

  band = try tried
  is_heavier =
    @top(joined) > band.up_to and @top(joined) > @top(parcel) and @top(joined) > @top(alone)
  if is_heavier { "Split for price" } else { none }
}

fn nearness(note: Str) -> Int {
  ["Others are full", "Weight limit", "Service limit"].find(note)
    else (3 + Int(note == "Split for price"))
}

// This is none if some unit can't go by itself.
fn Model.pack(self, tried: Band?) -> Outcome? {
  level: Level = if tried is none { :cap } else { :service }
  var outcome = Outcome {}
  for unit in @units() {
    alone = try @box([unit], level)
    var note: Text? = none, taker: Int? = none
    for i, parcel in outcome.parcels {
      if @has_loner(parcel.units + [unit]) { continue }
      obstacle = @obstacle(parcel, alone, tried) else {
        taker = i
        break
      }

      if nearness(obstacle) > (note.map(it => nearness(it)) else -1) { note = obstacle }
    }

    if taker is some(i) {
      outcome.parcels[i] = @box(outcome.parcels[i].units + [unit], level) else panic("it fits")
    } else {
      outcome.parcels.push(alone)
      outcome.notes.push(if @has_loner([unit]) { "Travels alone" } else { note })
    }
  }

  outcome
}

// In cents.
fn Model.cost(self, parcels: [Boxed]) -> Int {
  var cents = 0
  for parcel in parcels {
    cents += @band(parcel)?.price.units else panic("it's accepted")
    for rule in @shop.rules() {
      :surcharge(carriers, products, amount) = rule else continue
      if carriers.has(@service.id) and parcel.holds(products) { cents += amount.units }
    }
  }

  cents
}

fn Model.cheapest(self) -> Outcome? {
  tries = @bands.filter_map(band => @pack(band).map(outcome => (band, outcome)))
  tries.min_by(((band, outcome)) => (@cost(outcome.parcels), -band.up_to.units))?.1
}

// This is none unless the order is ticked, and the service can send it as one parcel.
fn Model.in_one_box(self) -> Outcome? {
  if not @order.wants_one_box { return none }
  units = @units()
  if units.size > 1 and @has_loner(units) { return none }
  for rule in @shop.rules() {
    if rule is :at_most(count, products) and units.count(it => products.has(it.id)) > count {
      return none
    }

    :apart(these, those) = rule else continue
    for i, one in units {
      for j, other in units {
        if i != j and these.has(one.id) and those.has(other.id) { return none }
      }
    }
  }

  note: Text? = if @has_loner(units) { "Travels alone" } else { none }
  Outcome { parcels: [try @box(units, :service)], notes: [note] }
}

fn Model.compare(self, checkout: Checkout) {
  offer = checkout.quotes.offers.first_where(it => it.service == @service)
  packed_once = @pack(none)
  if packed_once is none or @order.lines.is_empty() {
    expect checkout.quotes.offers.is_empty()
    return
  }

  if @units().first_where(it => @box([it], :service) is none) is some(unit) {
    refused = checkout.quotes.refused.first_where(it => it.service == @service)
    :unit(alone, _) = refused?.refusal else panic("it should have been refused over a unit")
    expect offer is none
      and @box([unit], :cap) == Boxed { carton: alone.carton, units: alone.units }
    return
  }

  found = offer else panic("it should be offered")
  best = @in_one_box() else @cheapest() else panic("it's offered")
  expect found.parcels.map(it => Boxed { carton: it.carton, units: it.units }) == best.parcels
  expect found.cost().units == @cost(best.parcels)
  expect notes_for(checkout, found, @shop.rules()) == best.notes

  // This is what the order cost when it was packed once for every service.
  if packed_once is some(once) and once.parcels.all(it => @accepts(it)) {
    expect found.cost().units <= @cost(once.parcels)
  }
}

fn compare_with_model(shop: Shop, order: Order) {
  for asked in [order, Order { ..order, wants_one_box: true }] {
    (checkout, routes) = (check_out(shop, asked), models(shop, asked))
    expect checkout.quotes.offers.all(offer => routes.any(it => it.service == offer.service))
    for model in routes { model.compare(checkout) }
  }
}

type Few = Int where 0 <= it <= 6

test "the example's options are the model's" (quantities: [Few; 6]) {
  shop = example_shop()
  var order = Order { ..order_named(shop, "Housewarming"), lines: [] }
  for i, quantity in quantities { order.add(shop.products[i].id, quantity) }
  for place in shop.destinations {
    compare_with_model(shop, Order { ..order, destination: place.id })
  }
}

// Puts bands in front of a sketch's own. They're out of order, and a heavier one may be cheaper.
fn with_bands(take shop: Shop, prices: [Few; 5]) -> Shop {
  bands = List.filled_by(5, i => Band {
    up_to: Kilograms.units([5000, 2000, 12_000, 3000, 8000][i]),
    price: Money.units(100 * prices[i] * [2, 1, 4, 1, 3][i]),
  })

  rule = Rule.rates(shop.ids_of(:service)[..2], shop.ids_of(:destination), bands)
  shop.clauses.insert(0, Clause { id: 300, rule })
  shop
}

test "any shop's options are the model's" (sketch: Sketch, prices: [Few; 5]) {
  for shop in [sketch.shop(), with_bands(sketch.shop(), prices)] {
    for order in shop.orders { compare_with_model(shop, order) }
  }
}

fn offered(shop: Shop, order: Order) -> List<Id> {
  check_out(shop, order).quotes.offers.map(offer => offer.service.id).sorted()
}

test "ordering more of the same, or adding a box, never loses an option" (sketch: Sketch) {
  shop = sketch.shop()
  for order in shop.orders {
    now = offered(shop, order)
    more = order.lines.map(line => Line { ..line, quantity: line.quantity + 4 })
    expect offered(shop, Order { ..order, lines: more }) == now
    for carton in shop.cartons {
      expect offered(shop.without(carton.id), order).all(service => now.has(service))
    }
  }
}

test "ticking keeps the services, and an option that isn't one parcel is unchanged" (
  sketch: Sketch,
  prices: [Few; 5],
) {
  shop = with_bands(sketch.shop(), prices)
  for order in shop.orders {
    ticked = Order { ..order, wants_one_box: true }
    (before, after) = (check_out(shop, order), check_out(shop, ticked))
    expect offered(shop, ticked) == offered(shop, order)
    expect after.quotes.refused == before.quotes.refused and after.packing == before.packing
    expect after.quotes.offers.all(it => it.parcels.size == 1 or before.quotes.offers.has(it))
  }
}
