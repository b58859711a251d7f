// Takes an order from its lines to the options that its buyer would see.
import ./catalog { Id, Product, Service }
import ./clauses { Rule }
import ./measures { Kilograms, Money }
import ./memory { Memory }
import ./no_worse {
  is_no_dearer, is_still_offered, costs_no_more, one_box_costs_no_more, would_carry,
}
import ./orders { Line, Order, quantity_of }
import ./packing {
  Job, Packing, accounted_for, contents, could_go_alone, first_fit, heaviest_first,
  is_in_smallest_box, is_lawful, is_made_from, smallest_first,
}
import ./parcels { Limits }
import ./quotes {
  Offer, Quotes, Shipment, answers_for, bills_each_parcel, can_deliver, earns_free_delivery,
  goes_as_one, has_a_parcel, is_cheapest_first, is_packed_as_asked, is_shippable, is_true_refusal,
  is_well_packed, quote_all,
}
import ./shop { Shop }
import ./stacker { Stacker }

// `packing` is for no service. It names what's unshippable, and is shown if there's no option.
pub type Checkout {
  pub readonly order: Order,
  pub readonly shipment: Shipment,
  pub readonly packing: Packing,
  pub readonly quotes: Quotes,
}
  claim @order.lines.is_empty() or not @packing.unshippable.is_empty() or is_shippable(@shipment)

pub type Standing = empty | stranded | ships(cheapest: Money)

pub fn Checkout.standing(self) -> Standing {
  claim (result is :stranded) == (@quotes.offers.is_empty() and not @order.lines.is_empty())
  claim (result is :empty) == @order.lines.is_empty()
  claim if result is :ships(cheapest) {
    (any offer in @quotes.offers { offer.price() == cheapest })
      and every offer in @quotes.offers { offer.price() >= cheapest }
  }

  if @order.lines.is_empty() { return :empty }
  :ships(@quotes.offers.map(offer => offer.price()).min() else return :stranded)
}

// Whether an option says "Can't go in one box".
pub fn Checkout.misses_one_box(self, offer: Offer) -> Bool {
  @order.wants_one_box and offer.parcels.size > 1
}

// In cents.
spec fn cost_of(lines: [Line], products: [Product]) -> Int {
  lines.sum(line => {
    line.quantity * (products.first_where(it => it.id == line.product)?.price.units else 0)
  })
}

fn units_of(shop: Shop, lines: [Line]) -> List<Product> {
  claim every id: Id {
    result.count(unit => unit.id == id) == quantity_of(lines, id)
  }

  claim result.size >= lines.size
  claim every unit in result { shop.products.has(unit) }
  claim result.sum(unit => unit.price.units) == cost_of(lines, shop.products)

  var units = List<Product>()
  for line in lines {
    units.append(List.filled(line.quantity, shop.product(line.product)))
  }

  units
}

// The strictest weight cap for a destination.
pub fn cap_for(rules: [Rule], destination: Id) -> Kilograms? {
  claim every rule in rules {
    if rule is :weight_cap(destinations, limit) and destinations.has(destination) {
      result is some(cap) and cap <= limit
    }
  }

  claim if result is some(cap) {
    any rule in rules {
      rule is :weight_cap(destinations, limit) and destinations.has(destination) and limit == cap
    }
  }

  var strictest: Kilograms? = none
  for rule in rules {
    if rule is :weight_cap(destinations, limit) and destinations.has(destination) {
      strictest = min(strictest else limit, limit)
    }
  }

  strictest
}

pub fn check_out(shop: Shop, order: Order) -> Checkout {
  var memory = Memory()
  check_out_with(shop, order, edit memory)
}

// The same, but it doesn't work out again the packings that are in `memory`.
pub fn check_out_with(shop: Shop, order: Order, edit memory: Memory) -> Checkout {
  spec in_force = shop.rules()
  spec cap = cap_for(in_force, order.destination)
  spec limits = Limits { cartons: shop.cartons, cap }

  claim result.order == order and result.shipment.destination == order.destination

  // Every unit ordered is in exactly one parcel, or is named as unshippable.
  claim every id: Id {
    accounted_for(result.packing, id) == quantity_of(order.lines, id)
  }

  claim every unit in result.packing.unshippable {
    shop.products.has(unit) and not could_go_alone(unit, limits)
  }

  // The weights and sizes that the other claims speak of are the catalog's.
  claim every parcel in result.packing.parcels { is_made_from(parcel, shop.products, shop.cartons) }

  // Units go heaviest first into the first parcel that can take them, in the smallest box.
  claim contents(result.packing.parcels) == first_fit(
    heaviest_first(units_of(shop, order.lines)),
    Limits { cartons: smallest_first(shop.cartons), cap },
    in_force,
    none,
  )
  claim every parcel in result.packing.parcels { is_in_smallest_box(parcel, limits) }

  // Things that are marked to travel apart never share a box.
  claim every parcel in result.packing.parcels { is_lawful(parcel, in_force, cap) }

  // A service is offered only if it accepts every parcel.
  claim every offer in result.quotes.offers {
    can_deliver(offer.service, result.shipment, in_force)
      and bills_each_parcel(offer, result.shipment, in_force)
  }

  // Each option has the smallest boxes that its service accepts, and the cheapest band's packing,
  // unless it can be the one parcel that the buyer wants.
  claim identical(result.shipment.units, heaviest_first(units_of(shop, order.lines)))
  claim identical(result.shipment.limits.cartons, smallest_first(shop.cartons))
    and result.shipment.limits.cap == cap
    and result.shipment.wants_one_box == order.wants_one_box
  claim every offer in result.quotes.offers {
    is_well_packed(offer, result.shipment, in_force)
      and is_packed_as_asked(offer, result.shipment, in_force)
  }

  // In each option too, every unit is in exactly one parcel, and every packing clause is kept.
  claim every offer in result.quotes.offers {
    (every id: Id {
      accounted_for(Packing { parcels: offer.parcels }, id) == quantity_of(order.lines, id)
    })
      and every parcel in offer.parcels {
        is_made_from(parcel, shop.products, shop.cartons) and is_lawful(parcel, in_force, cap)
      }
  }

  // An option of a ticked order is one parcel or says that it can't be, and never both. No other
  // says so, and nor does one whose service could have sent it in one box.
  claim every offer in result.quotes.offers {
    result.misses_one_box(offer) == (order.wants_one_box and offer.parcels.size != 1)
      and not (result.misses_one_box(offer)
        and goes_as_one(offer.service, result.shipment, in_force))
  }

  // Packing for a service never loses an option that one packing for all would have had, or makes
  // it cost more.
  claim if not order.lines.is_empty() and result.packing.unshippable.is_empty() {
    every service in shop.services {
      if would_carry(service, result.packing.parcels, result.shipment, in_force) {
        any offer in result.quotes.offers {
          offer.service == service
            and is_no_dearer(offer, result.packing.parcels, result.shipment, in_force)
        }
      }
    }
  }

  // Delivery is free just when the goods, at the catalog's prices, reach a clause's threshold.
  claim result.shipment.goods.units == cost_of(order.lines, shop.products)
  claim every offer in result.quotes.offers {
    offer.is_free == earns_free_delivery(offer.service.id, result.shipment, in_force)
  }

  claim is_cheapest_first(result.quotes.offers)
  claim every it in result.quotes.refused {
    is_true_refusal(it.refusal, it.service, result.shipment, in_force)
  }

  // Which services are offered depends on each unit by itself, and not on how they're packed.
  claim every service: Service {
    result.quotes.offers.any(offer => offer.service == service)
      == (shop.services.has(service)
        and is_shippable(result.shipment)
        and can_deliver(service, result.shipment, in_force))
  }

  // Nobody is asked to pay for a delivery of nothing, or for one that leaves something behind.
  claim if result.packing.parcels.is_empty() or not result.packing.unshippable.is_empty() {
    result.quotes.offers.is_empty()
  } else {
    answers_for(result.quotes, shop.services) and every service in shop.services {
      if can_deliver(service, result.shipment, in_force) {
        result.quotes.offers.any(offer => offer.service == service)
      }
    }
  }

  rules = shop.rules()
  units = units_of(shop, order.lines)
  shipment = Shipment {
    units: heaviest_first(units),
    limits: Limits {
      cartons: smallest_first(shop.cartons),
      cap: cap_for(rules, order.destination),
    },
    destination: order.destination,
    goods: units.sum(unit => unit.price),
    wants_one_box: order.wants_one_box,
  }

  var stacker = Stacker()
  packing = memory.pack(Job { units: shipment.units, limits: shipment.limits, rules }, edit stacker)
  is_packed = packing.unshippable.is_empty() and not packing.parcels.is_empty()
  prove if packing.unshippable.first() is some(unit) {
    shipment.units.has(unit) and not could_go_alone(unit, shipment.limits)
  }

  prove is_packed == is_shippable(shipment)
  quotes = if is_packed {
    quote_all(shop.services, shipment, rules, edit stacker, edit memory)
  } else {
    Quotes {}
  }

  prove every offer in quotes.offers {
    every parcel in offer.parcels {
      is_made_from(parcel, shipment.units, shipment.limits.cartons)
        and is_lawful(parcel, rules, shipment.limits.cap)
    }
  }

  prove every offer in quotes.offers { offer.parcels.size >= 1 } by {
    has_a_parcel(offer, shipment, rules)
  }

  prove every unit in shipment.units { shop.products.has(unit) }
  prove every carton in shipment.limits.cartons { shop.cartons.has(carton) }
  prove every offer in quotes.offers {
    every parcel in offer.parcels { is_made_from(parcel, shop.products, shop.cartons) }
  }

  prove every service in shop.services {
    if is_packed and would_carry(service, packing.parcels, shipment, rules) {
      can_deliver(service, shipment, rules)
    }
  } by {
    is_still_offered(service, packing.parcels, shipment, rules)
  }

  prove every offer in quotes.offers {
    if would_carry(offer.service, packing.parcels, shipment, rules) {
      is_no_dearer(offer, packing.parcels, shipment, rules)
    }
  } by {
    if goes_as_one(offer.service, shipment, rules) {
      one_box_costs_no_more(offer, packing.parcels, shipment, rules)
    } else {
      costs_no_more(offer, packing.parcels, shipment, rules)
    }
  }

  Checkout { order, shipment, packing, quotes }
}

// Ticking "Send in one box" never wins or loses the buyer a service.
pub proof fn ticking_keeps_the_services(shop: Shop, order: Order, service: Service) {
  claim if check_out(shop, Order { ..order, wants_one_box: true }) returns ticked {
    if check_out(shop, Order { ..order, wants_one_box: false }) returns unticked {
      ticked.quotes.offers.any(it => it.service == service)
        == unticked.quotes.offers.any(it => it.service == service)
    }
  }

  // Neither of the things that decide it reads the tick.
  prove every shipment: Shipment {
    unticked = Shipment { ..shipment, wants_one_box: false }
    is_shippable(shipment) == is_shippable(unticked)
      and can_deliver(service, shipment, shop.rules())
        == can_deliver(service, unticked, shop.rules())
  }
}
