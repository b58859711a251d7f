// Which services can take an order, in which parcels and for how much.
import ./billing {
  Charge, Objection, accepts, charge_for, is_banned, is_charge_for, is_true_objection,
  is_within_limits,
}
import ./catalog { Id, Product, Service }
import ./cheapest { Attempt, bill, is_best, takes_each }
import ./clauses { Band, Rule }
import ./measures { Money }
import ./memory { Memory }
import ./packing { Job, could_go_alone, is_lawful, is_made_from, obeys }
import ./parcels { Limits, Parcel, box_up, could_hold, is_in_first_box, takes }
import ./service_limits { limits_for }
import ./stacker { Stacker }

// An order that's ready to be packed. Its units are heaviest first. `limits` has the shop's boxes,
// smallest first, and the destination's weight limit. `goods` is what the units cost.
pub data Shipment {
  units: List<Product>,
  limits: Limits,
  destination: Id,
  goods: Money,
  wants_one_box: Bool,
}

// There's something to send, and none of it is unshippable.
pub spec fn is_shippable(shipment: Shipment) -> Bool {
  shipment.units.size > 0 and every unit in shipment.units { could_go_alone(unit, shipment.limits) }
}

// `charges` has one for each parcel, in the same order.
pub data Offer { service: Service, parcels: List<Parcel>, charges: List<Charge>, is_free: Bool }

pub fn Offer.cost(self) -> Money {
  claim result.units == @charges.sum(charge => charge.band.price.units + charge.surcharge.units)

  @charges.sum(charge => charge.total())
}

// What the buyer pays.
pub fn Offer.price(self) -> Money {
  claim if @is_free { result == 0 } else { result == @cost() }

  if @is_free { 0 } else { @cost() }
}

// `alone` is a unit that the service won't take, by itself in the smallest box that takes it.
pub type Refusal = not_allowed | no_rates | unit(alone: Parcel, objection: Objection)

pub fn is_allowed(rules: [Rule], service: Id, destination: Id) -> Bool {
  claim result == any rule in rules {
    rule is :allow(places, carriers) and places.has(destination) and carriers.has(service)
  }

  rules.any(rule => {
    rule is :allow(destinations, services)
      and destinations.has(destination)
      and services.has(service)
  })
}

// The bands that one rule gives a route, if it's about that route's rates.
pub fn bands_in(rule: Rule, service: Id, destination: Id) -> List<Band>? {
  match rule {
    :rates(services, destinations, bands)
      if services.has(service) and destinations.has(destination) => bands
    else => none
  }
}

spec fn prices_route(rule: Rule, service: Id, destination: Id) -> Bool {
  rule is :rates(carriers, places, _) and carriers.has(service) and places.has(destination)
}

pub fn bands_for(rules: [Rule], service: Id, destination: Id) -> List<Band>? {
  // A route is never priced from a clause about some other route.
  claim if result is some(found) {
    any rule in rules {
      rule is :rates(services, destinations, bands)
        and services.has(service)
        and destinations.has(destination)
        and bands == found
    }
  }

  // It has prices if any clause gives it some, and they're those of the first that does.
  claim (result is none) == every rule in rules { not prices_route(rule, service, destination) }
  claim every i, rule in rules {
    if prices_route(rule, service, destination)
        and every earlier in 0..i { not prices_route(rules[earlier], service, destination) } {
      rule is :rates(_, _, bands) and result == some(bands)
    }
  }

  first = try rules.first_where(it => bands_in(it, service, destination) is not none)
  bands_in(first, service, destination)
}

fn makes_free(rule: Rule, service: Id, shipment: Shipment) -> Bool {
  rule is :free(services, destinations, threshold)
    and services.has(service)
    and destinations.has(shipment.destination)
    and shipment.goods >= threshold
}

// The service would accept this unit by itself, in some box.
pub spec fn takes_alone(
  service: Service,
  unit: Product,
  shipment: Shipment,
  bands: [Band],
  rules: [Rule],
) -> Bool {
  not is_banned(rules, service.id, unit.id) and any carton in shipment.limits.cartons {
    could_hold(carton, unit, shipment.limits.cap)
      and is_within_limits(carton, [unit], service, bands)
  }
}

pub spec fn can_deliver(service: Service, shipment: Shipment, rules: [Rule]) -> Bool {
  opaque

  is_allowed(rules, service.id, shipment.destination)
    and bands_for(rules, service.id, shipment.destination) is some(bands)
    and every unit in shipment.units { takes_alone(service, unit, shipment, bands, rules) }
}

// The service accepts each parcel, and charges it once, in the band for its own billed weight and
// with its own surcharges.
pub spec fn accepts_and_bills(offer: Offer, shipment: Shipment, rules: [Rule]) -> Bool {
  opaque

  bands_for(rules, offer.service.id, shipment.destination) is some(bands)
    and (every parcel in offer.parcels { accepts(offer.service, parcel, bands, rules) })
    and offer.charges.size == offer.parcels.size
    and every i, charge in offer.charges {
      is_charge_for(charge, offer.service, offer.parcels[i], bands, rules)
    }
}

// Each unit is in exactly one parcel, and every packing clause is kept. Each parcel is in the first
// box that takes it and that the service accepts.
pub spec fn is_well_packed(offer: Offer, shipment: Shipment, rules: [Rule]) -> Bool {
  opaque

  bands_for(rules, offer.service.id, shipment.destination) is some(bands)
    and (every id: Id {
      offer.parcels.sum(it => it.units.count(unit => unit.id == id))
        == shipment.units.count(unit => unit.id == id)
    })
    and every parcel in offer.parcels {
      is_made_from(parcel, shipment.units, shipment.limits.cartons)
        and is_lawful(parcel, rules, shipment.limits.cap)
        and shipment.limits.cartons.first_where(it => {
          takes(it, parcel.units, shipment.limits.cap)
            and is_within_limits(it, parcel.units, offer.service, bands)
        }) == some(parcel.carton)
    }
}

pub proof fn has_a_parcel(offer: Offer, shipment: Shipment, rules: [Rule]) {
  require is_shippable(shipment), is_well_packed(offer, shipment, rules)
  claim offer.parcels.size >= 1

  id = shipment.units[0].id
  prove shipment.units.count(unit => unit.id == id) >= 1
}

// The parcels are those of the band whose packing costs least, or on a tie, of the heavier band.
pub spec fn is_cheapest_packing(offer: Offer, shipment: Shipment, rules: [Rule]) -> Bool {
  opaque

  bands = bands_for(rules, offer.service.id, shipment.destination) else return false
  limits = limits_for(offer.service, bands, shipment.limits)
  any tried in bands {
    attempt = Attempt { tried, parcels: offer.parcels, charges: offer.charges }
    is_best(attempt, offer.service, bands, Job { units: shipment.units, limits, rules })
  }
}

// The buyer wants one box, the clauses let all the units share one, and some box takes them that
// the service accepts.
pub spec fn goes_as_one(service: Service, shipment: Shipment, rules: [Rule]) -> Bool {
  opaque

  shipment.wants_one_box
    and (every rule in rules { obeys(shipment.units, rule) })
    and bands_for(rules, service.id, shipment.destination) is some(bands)
    and any carton in shipment.limits.cartons {
      takes(carton, shipment.units, shipment.limits.cap)
        and is_within_limits(carton, shipment.units, service, bands)
    }
}

// The offer is for one parcel if that's wanted and can be had, and otherwise for the cheapest
// packing.
pub spec fn is_packed_as_asked(offer: Offer, shipment: Shipment, rules: [Rule]) -> Bool {
  if goes_as_one(offer.service, shipment, rules) {
    offer.parcels.size == 1 and identical(offer.parcels[0].units, shipment.units)
  } else {
    is_cheapest_packing(offer, shipment, rules)
  }
}

pub spec fn earns_free_delivery(service: Id, shipment: Shipment, rules: [Rule]) -> Bool {
  any rule in rules {
    rule is :free(carriers, places, threshold)
      and carriers.has(service)
      and places.has(shipment.destination)
      and threshold <= shipment.goods
  }
}

// The shop never pays a buyer to take a delivery, and no parcel is carried for less than its band's
// price unless the delivery is free.
pub proof fn no_parcel_is_underpaid(offer: Offer, shipment: Shipment, rules: [Rule]) {
  require accepts_and_bills(offer, shipment, rules)
  claim offer.price() >= 0
  claim offer.is_free or every charge in offer.charges { offer.price() >= charge.band.price }
}

// The shopkeeper is never sent to mend something that isn't wrong.
pub spec fn is_true_refusal(
  refusal: Refusal,
  service: Service,
  shipment: Shipment,
  rules: [Rule],
) -> Bool {
  opaque

  match refusal {
    :not_allowed => not is_allowed(rules, service.id, shipment.destination)
    :no_rates => bands_for(rules, service.id, shipment.destination) is none
    :unit(alone, objection) => bands_for(rules, service.id, shipment.destination) is some(bands)
      and shipment.units.first_where(it => not takes_alone(service, it, shipment, bands, rules))
        is some(unit)
      and alone.units == [unit]
      and is_in_first_box(alone, shipment.limits)
      and is_true_objection(objection, service, alone, bands, rules)
  }
}

fn quote(
  service: Service,
  shipment: Shipment,
  rules: [Rule],
  edit stacker: Stacker,
  edit memory: Memory,
) -> Offer {
  proved require is_shippable(shipment)
  claim succeeds == can_deliver(service, shipment, rules)
  claim if succeeds {
    result.service == service
      and is_well_packed(result, shipment, rules)
      and is_packed_as_asked(result, shipment, rules)
      and accepts_and_bills(result, shipment, rules)
      and result.is_free == earns_free_delivery(service.id, shipment, rules)
  }

  claim if fails Refusal(why) { is_true_refusal(why, service, shipment, rules) }

  if not is_allowed(rules, service.id, shipment.destination) { fail Refusal.not_allowed }
  bands = bands_for(rules, service.id, shipment.destination) else fail Refusal.no_rates
  job = Job { units: shipment.units, limits: limits_for(service, bands, shipment.limits), rules }
  check_each_unit(service, shipment, bands, rules, job.limits, edit stacker)

  is_free = rules.any(rule => makes_free(rule, service.id, shipment))
  if shipment.wants_one_box and memory.pack_as_one(job, edit stacker) is some(whole) {
    return Offer {
      service,
      parcels: [whole],
      charges: bill([whole], service, bands, rules),
      is_free,
    }
  }

  // The shop pays the carrier even when the buyer doesn't, so free delivery is packed the same way.
  Attempt { parcels, charges, .. } = memory.cheapest(service, bands, job, edit stacker)
  Offer { service, parcels, charges, is_free }
}

// Fails at the first unit that the service won't accept by itself in any box.
fn check_each_unit(
  service: Service,
  shipment: Shipment,
  bands: [Band],
  rules: [Rule],
  limits: Limits,
  edit stacker: Stacker,
) {
  proved require is_shippable(shipment)
  proved require bands_for(rules, service.id, shipment.destination) == some(bands)
  proved require every unit: Product {
    takes_alone(service, unit, shipment, bands, rules)
      == (could_go_alone(unit, limits) and not is_banned(rules, service.id, unit.id))
  }

  claim succeeds == takes_each(service, Job { units: shipment.units, limits, rules })
  claim if fails Refusal(why) { is_true_refusal(why, service, shipment, rules) }

  for done, unit in shipment.units {
    invariant every i in 0..done {
      takes_alone(service, shipment.units[i], shipment, bands, rules)
    }

    alone = box_up([unit], shipment.limits, edit stacker) else panic("it isn't unshippable")
    _ = charge_for(service, alone, bands, rules) catch objection {
      // A box of more volume may still be shorter or lighter.
      has_other_box = box_up([unit], limits, edit stacker) is not none
      if has_other_box and objection is not :banned(_) { continue }

      // This is the first unit that the service won't take.
      prove not takes_alone(service, unit, shipment, bands, rules)
      prove shipment.units.first_where(it => not takes_alone(service, it, shipment, bands, rules))
        == some(unit)

      fail Refusal.unit(alone, objection)
    }
  }
}

pub data Refused { service: Service, refusal: Refusal }
pub data Quotes { offers: List<Offer> = [], refused: List<Refused> = [] }

// Each service is offered or refused just once, and no other is named.
pub spec fn answers_for(quotes: Quotes, services: [Service]) -> Bool {
  every service: Service {
    quotes.offers.count(it => it.service == service)
        + quotes.refused.count(it => it.service == service)
      == services.count(it => it == service)
  }
}

pub spec fn is_cheapest_first(offers: [Offer]) -> Bool {
  every i in 1..offers.size { offers[i - 1].price() <= offers[i].price() }
}

// Asks every service. The cheapest offer comes first.
//
// `memory` has whole packings, and outlasts this change of the shop. `stacker` only lasts for this
// order, and lets the packings that aren't in `memory` share the work of finding what fits.
pub fn quote_all(
  services: [Service],
  shipment: Shipment,
  rules: [Rule],
  edit stacker: Stacker,
  edit memory: Memory,
) -> Quotes {
  proved require is_shippable(shipment)
  claim answers_for(result, services)
  claim is_cheapest_first(result.offers)
  claim every it in result.refused { is_true_refusal(it.refusal, it.service, shipment, rules) }
  claim every offer in result.offers {
    can_deliver(offer.service, shipment, rules)
      and is_well_packed(offer, shipment, rules)
      and is_packed_as_asked(offer, shipment, rules)
      and accepts_and_bills(offer, shipment, rules)
      and offer.is_free == earns_free_delivery(offer.service.id, shipment, rules)
  }

  // No sale is lost because a service that could have gone was left out.
  claim every service in services {
    if can_deliver(service, shipment, rules) {
      result.offers.any(offer => offer.service == service)
    }
  }

  var offers = List<Offer>(), refused = List<Refused>()
  for service in services {
    offers.push(quote(service, shipment, rules, edit stacker, edit memory) catch refusal {
      refused.push(Refused { service, refusal })
      continue
    })
  }

  Quotes { offers: offers.sorted_by(offer => offer.price()), refused }
}
