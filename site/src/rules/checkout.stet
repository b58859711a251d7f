// Takes an order from its lines to the options that its buyer would see.
import ./catalog { Id, Product, Service }
import ./clauses { Rule }
import ./measures { Kilograms, Money }
import ./memory { Memory }
import ./no_worse { does_no_worse, no_offer_is_worse }
import ./orders { Line, Order, quantity_of }
import ./packing {
  Job, Packing, accounted_for, contents, could_go_alone, first_fit, heaviest_first,
  is_in_smallest_box, is_lawful, is_made_from, is_packing_of, smallest_first,
}
import ./parcels { Limits }
import ./quotes {
  Offer, Quotes, Shipment, accepts_and_bills, answers_for, can_deliver, earns_free_delivery,
  goes_as_one, has_a_parcel, is_cheapest_first, is_packed_as_asked, is_shippable, is_true_refusal,
  is_well_packed, quote_all,
}
import ./shop { Shop }
import ./stacker { Stacker }

part checkout_proofs

// `packing` is for no service. It names what's unshippable, and is shown if there's no option.
pub type Checkout {
  pub readonly order: Order,
  pub readonly shipment: Shipment,
  pub readonly packing: Packing,
  pub readonly quotes: Quotes,
}
  claim @order.lines.is_empty() or not @packing.unshippable.is_empty() or is_shippable(@shipment)

pub type Standing = empty | stranded | ships(cheapest: Money)

pub fn Checkout.standing(self) -> Standing {
  claim (result is :stranded) == (@quotes.offers.is_empty() and not @order.lines.is_empty())
  claim (result is :empty) == @order.lines.is_empty()
  claim if result is :ships(cheapest) {
    (any offer in @quotes.offers { offer.price() == cheapest })
      and every offer in @quotes.offers { offer.price() >= cheapest }
  }

  if @order.lines.is_empty() { return :empty }
  :ships(@quotes.offers.map(offer => offer.price()).min() else return :stranded)
}

// Whether an option says "Can't go in one box".
pub fn Checkout.misses_one_box(self, offer: Offer) -> Bool {
  @order.wants_one_box and offer.parcels.size > 1
}

// In cents.
spec fn cost_of(lines: [Line], products: [Product]) -> Int {
  lines.sum(line => {
    line.quantity * (products.first_where(it => it.id == line.product)?.price.units else 0)
  })
}

fn units_of(shop: Shop, lines: [Line]) -> List<Product> {
  claim every id: Id {
    result.count(unit => unit.id == id) == quantity_of(lines, id)
  }

  claim result.size >= lines.size
  claim every unit in result { shop.products.has(unit) }
  claim result.sum(unit => unit.price.units) == cost_of(lines, shop.products)

  var units = List<Product>()
  for line in lines {
    units.append(List.filled(line.quantity, shop.product(line.product)))
  }

  units
}

// The strictest weight cap for a destination.
pub fn cap_for(rules: [Rule], destination: Id) -> Kilograms? {
  claim every rule in rules {
    if rule is :weight_cap(destinations, limit) and destinations.has(destination) {
      result is some(cap) and cap <= limit
    }
  }

  claim if result is some(cap) {
    any rule in rules {
      rule is :weight_cap(destinations, limit) and destinations.has(destination) and limit == cap
    }
  }

  var strictest: Kilograms? = none
  for rule in rules {
    if rule is :weight_cap(destinations, limit) and destinations.has(destination) {
      strictest = min(strictest else limit, limit)
    }
  }

  strictest
}

fn shipment_for(shop: Shop, order: Order, rules: [Rule]) -> Shipment {
  proved require identical(rules, shop.rules())
  claim is_shipment_for(result, shop, order)

  units = units_of(shop, order.lines)
  Shipment {
    units: heaviest_first(units),
    limits: Limits {
      cartons: smallest_first(shop.cartons),
      cap: cap_for(rules, order.destination),
    },
    destination: order.destination,
    goods: units.sum(unit => unit.price),
    wants_one_box: order.wants_one_box,
  }
}

// The shipment has the order's units, heaviest first, and the shop's boxes, smallest first. Its
// goods are at the catalog's prices.
spec fn is_shipment_for(shipment: Shipment, shop: Shop, order: Order) -> Bool {
  identical(shipment.units, heaviest_first(units_of(shop, order.lines)))
    and (every id: Id {
      shipment.units.count(unit => unit.id == id) == quantity_of(order.lines, id)
    })
    and identical(shipment.limits.cartons, smallest_first(shop.cartons))
    and shipment.limits.cap == cap_for(shop.rules(), order.destination)
    and shipment.destination == order.destination
    and shipment.goods.units == cost_of(order.lines, shop.products)
    and shipment.wants_one_box == order.wants_one_box
}

spec fn has_each_unit_once(packing: Packing, order: Order) -> Bool {
  every id: Id { accounted_for(packing, id) == quantity_of(order.lines, id) }
}

// Checks out an order with nothing remembered. `check_out_with` says what's promised of the answer.
pub fn check_out(shop: Shop, order: Order) -> Checkout {
  var memory = Memory()
  check_out_with(shop, order, edit memory)
}

// Packs an order, and finds each service's option or its reason to refuse. It reuses the packings
// in `memory`, and adds the new ones. The numbered claims are the three promises in SPEC.md.
pub fn check_out_with(shop: Shop, order: Order, edit memory: Memory) -> Checkout {
  spec in_force = shop.rules()
  spec limits = Limits { cartons: shop.cartons, cap: cap_for(in_force, order.destination) }
  spec sent = result.shipment
  spec offers = result.quotes.offers

  // 1. Every unit ordered is in exactly one parcel, or is named as unshippable.
  claim has_each_unit_once(result.packing, order)
  claim every offer in offers {
    has_each_unit_once(Packing { parcels: offer.parcels }, order)
  }

  // 2. Things that are marked to travel apart never share a box, nor break another clause.
  claim every parcel in result.packing.parcels { is_lawful(parcel, in_force, limits.cap) }
  claim every offer in offers {
    every parcel in offer.parcels { is_lawful(parcel, in_force, limits.cap) }
  }

  // 3. A service is offered only if it accepts every parcel, and those are what it bills.
  claim every offer in offers { accepts_and_bills(offer, sent, in_force) }

  // Every claim here is about this order, and about the catalog's own weights, sizes and prices.
  claim result.order == order and is_shipment_for(sent, shop, order)
  claim every parcel in result.packing.parcels { is_made_from(parcel, shop.products, shop.cartons) }
  claim every offer in offers {
    every parcel in offer.parcels { is_made_from(parcel, shop.products, shop.cartons) }
  }

  // For no service, each unit goes in the first parcel that can take it, in the smallest box. It's
  // only unshippable if no box could take it.
  claim contents(result.packing.parcels) == first_fit(sent.units, sent.limits, in_force, none)
  claim every parcel in result.packing.parcels { is_in_smallest_box(parcel, limits) }
  claim every unit in result.packing.unshippable {
    shop.products.has(unit) and not could_go_alone(unit, limits)
  }

  // Which services are offered depends on each unit by itself, and not on how they're packed.
  claim every service: Service {
    offers.any(offer => offer.service == service)
      == (shop.services.has(service)
        and is_shippable(sent)
        and can_deliver(service, sent, in_force))
  }

  // Nobody is asked to pay for a delivery of nothing, or for one that leaves something behind. For
  // any other, each service has one answer, and each refusal is true.
  claim if result.packing.parcels.is_empty() or not result.packing.unshippable.is_empty() {
    offers.is_empty()
  } else {
    answers_for(result.quotes, shop.services)
  }

  claim every it in result.quotes.refused {
    is_true_refusal(it.refusal, it.service, sent, in_force)
  }

  // Each option has the smallest boxes that its service accepts, and the cheapest band's packing,
  // unless it can be the one parcel that the buyer wants.
  claim every offer in offers {
    is_well_packed(offer, sent, in_force) and is_packed_as_asked(offer, sent, in_force)
  }

  // An option of a ticked order is one parcel or says that it can't be, and never both. No other
  // says so, and nor does one whose service could have sent it in one box.
  claim every offer in offers {
    result.misses_one_box(offer) == (order.wants_one_box and offer.parcels.size != 1)
      and not (result.misses_one_box(offer) and goes_as_one(offer.service, sent, in_force))
  }

  // Packing for a service never loses an option that one packing for all would have had, or makes
  // it cost more.
  claim if not order.lines.is_empty() and result.packing.unshippable.is_empty() {
    does_no_worse(offers, shop.services, result.packing.parcels, sent, in_force)
  }

  // Delivery is free just when the goods reach a clause's threshold, and the cheapest is first.
  claim every offer in offers {
    offer.is_free == earns_free_delivery(offer.service.id, sent, in_force)
  }

  claim is_cheapest_first(offers)

  rules = shop.rules()
  shipment = shipment_for(shop, order, rules)
  var stacker = Stacker()
  packing = memory.pack(Job { units: shipment.units, limits: shipment.limits, rules }, edit stacker)
  proof packing_is_sound(packing, shop, order, shipment)
  if packing.parcels.is_empty() or not packing.unshippable.is_empty() {
    return Checkout { order, shipment, packing, quotes: Quotes {} }
  }

  quotes = quote_all(shop.services, shipment, rules, edit stacker, edit memory)
  proof offers_are_sound(quotes.offers, shop, order, shipment)
  proof no_offer_is_worse(quotes.offers, shop.services, packing.parcels, shipment, rules)
  Checkout { order, shipment, packing, quotes }
}

// Ticking "Send in one box" never wins or loses the buyer a service.
pub proof fn ticking_keeps_the_services(shop: Shop, order: Order, service: Service) {
  claim if check_out(shop, Order { ..order, wants_one_box: true }) returns ticked {
    if check_out(shop, Order { ..order, wants_one_box: false }) returns unticked {
      ticked.quotes.offers.any(it => it.service == service)
        == unticked.quotes.offers.any(it => it.service == service)
    }
  }

  // Neither of the things that decide it reads the tick.
  prove every shipment: Shipment {
    unticked = Shipment { ..shipment, wants_one_box: false }
    is_shippable(shipment) == is_shippable(unticked)
      and can_deliver(service, shipment, shop.rules())
        == can_deliver(service, unticked, shop.rules())
  }
}
