// Proves that packing for a service is never worse than packing once for all of them. If a service
// accepts every parcel that's packed for no service, then trying its heaviest band gives the very
// same parcels.
import ./billing { accepts, cents_due }
import ./catalog { Product, Service }
import ./cheapest { cents_for_group, cents_in }
import ./clauses { Band, Rule }
import ./packing { can_join, can_share, contents, could_go_alone, first_fit }
import ./parcels { Limits, Parcel, each_could_go_alone, is_in_first_box, more_is_no_easier, takes }
import ./quotes {
  Offer, Shipment, accepts_and_bills, bands_for, can_deliver, goes_as_one, is_allowed,
  is_cheapest_packing, is_packed_as_asked, is_shippable, is_well_packed, takes_alone,
}
import ./service_limits { is_within, keeps_to, limits_for }
import ./splitting { Split, climbs }

// These are the shipment's parcels when it's packed for no service.
spec fn is_packed_once(parcels: [Parcel], shipment: Shipment, rules: [Rule]) -> Bool {
  is_shippable(shipment)
    and contents(parcels) == first_fit(shipment.units, shipment.limits, rules, none)
    and every parcel in parcels { is_in_first_box(parcel, shipment.limits) }
}

// The service is allowed and priced, and accepts each of these parcels.
spec fn would_carry(
  service: Service,
  parcels: [Parcel],
  shipment: Shipment,
  rules: [Rule],
) -> Bool {
  opaque

  is_allowed(rules, service.id, shipment.destination)
    and bands_for(rules, service.id, shipment.destination) is some(bands)
    and every parcel in parcels { accepts(service, parcel, bands, rules) }
}

// The offer costs no more than its service would charge for these parcels.
spec fn is_no_dearer(offer: Offer, parcels: [Parcel], shipment: Shipment, rules: [Rule]) -> Bool {
  opaque

  bands_for(rules, offer.service.id, shipment.destination) is some(bands)
    and cents_in(offer.charges)
      <= parcels.sum(it => cents_due(it.carton, it.units, offer.service, bands, rules))
}

// Each service that would carry these parcels is offered, for no more than it would charge for
// them.
pub spec fn does_no_worse(
  offers: [Offer],
  services: [Service],
  parcels: [Parcel],
  shipment: Shipment,
  rules: [Rule],
) -> Bool {
  every service in services {
    if would_carry(service, parcels, shipment, rules) {
      any offer in offers {
        offer.service == service and is_no_dearer(offer, parcels, shipment, rules)
      }
    }
  }
}

proof fn each_is_in_a_group(queue: [Product], limits: Limits, rules: [Rule]) {
  claim every unit in queue {
    if could_go_alone(unit, limits) {
      any group in first_fit(queue, limits, rules, none) { group.has(unit) }
    }
  }

  if queue.size > 0 { each_is_in_a_group(queue[..queue.size - 1], limits, rules) }
}

proof fn each_is_taken_alone(
  service: Service,
  parcel: Parcel,
  shipment: Shipment,
  bands: [Band],
  rules: [Rule],
) {
  require is_in_first_box(parcel, shipment.limits), accepts(service, parcel, bands, rules)
  claim every unit in parcel.units { takes_alone(service, unit, shipment, bands, rules) }

  each_could_go_alone(parcel.carton, parcel.units, shipment.limits.cap)
}

proof fn is_still_offered(service: Service, parcels: [Parcel], shipment: Shipment, rules: [Rule]) {
  require is_packed_once(parcels, shipment, rules), would_carry(service, parcels, shipment, rules)
  claim can_deliver(service, shipment, rules)

  each_is_in_a_group(shipment.units, shipment.limits, rules)

  if bands_for(rules, service.id, shipment.destination) is some(bands) {
    prove every parcel in parcels {
      every unit in parcel.units { takes_alone(service, unit, shipment, bands, rules) }
    } by {
      each_is_taken_alone(service, parcel, shipment, bands, rules)
    }
  }
}

spec fn has_box(group: [Product], limits: Limits) -> Bool {
  any carton in limits.cartons { takes(carton, group, limits.cap) }
}

spec fn is_heaviest(split: Split) -> Bool {
  every band in split.bands { band.up_to <= split.tried.up_to }
}

proof fn heaviest_forbids_nothing(split: Split, group: [Product], unit: Product, limits: Limits) {
  require is_heaviest(split), keeps_to(limits, split.service, split.bands)
  claim not climbs(split, group, unit, limits)
}

proof fn had_box(group: [Product], unit: Product, limits: Limits) {
  claim if has_box(group + [unit], limits) {
    has_box(group, limits) and could_go_alone(unit, limits)
  }

  if limits.cartons.first_where(it => takes(it, group + [unit], limits.cap)) is some(carton) {
    more_is_no_easier(carton, group, unit, limits.cap)
    each_could_go_alone(carton, group + [unit], limits.cap)
  }
}

proof fn joins_alike(
  group: [Product],
  unit: Product,
  wider: Limits,
  rules: [Rule],
  limits: Limits,
  split: Split,
) {
  require is_within(limits, wider), is_heaviest(split), keeps_to(limits, split.service, split.bands)
  claim can_join(group, unit, limits, rules, split)
    == (can_join(group, unit, wider, rules, none) and has_box(group + [unit], limits))

  heaviest_forbids_nothing(split, group, unit, limits)
}

proof fn same_groups(queue: [Product], wider: Limits, rules: [Rule], limits: Limits, split: Split) {
  spec groups = first_fit(queue, wider, rules, none)

  require is_within(limits, wider), is_heaviest(split), keeps_to(limits, split.service, split.bands)
  require every group in groups { has_box(group, limits) }

  claim first_fit(queue, limits, rules, split) == groups

  if queue.last() is some(unit) {
    earlier = first_fit(queue[..queue.size - 1], wider, rules, none)
    had_box([], unit, limits)
    if earlier.find_where(group => can_join(group, unit, wider, rules, none)) is some(at) {
      had_box(earlier[at], unit, limits)
    }

    same_groups(queue[..queue.size - 1], wider, rules, limits, split)
    prove every group in earlier {
      can_join(group, unit, limits, rules, split)
        == (can_join(group, unit, wider, rules, none) and has_box(group + [unit], limits))
    } by {
      joins_alike(group, unit, wider, rules, limits, split)
    }
  }
}

proof fn same_charges(parcels: [Parcel], split: Split, limits: Limits, rules: [Rule]) {
  require every parcel in parcels { is_in_first_box(parcel, limits) }
  claim contents(parcels)
      .sum(group => cents_for_group(group, split.service, split.bands, limits, rules))
    == parcels.sum(it => cents_due(it.carton, it.units, split.service, split.bands, rules))
}

proof fn costs_no_more(offer: Offer, parcels: [Parcel], shipment: Shipment, rules: [Rule]) {
  require is_packed_once(parcels, shipment, rules),
    would_carry(offer.service, parcels, shipment, rules)
  require is_cheapest_packing(offer, shipment, rules)
  claim is_no_dearer(offer, parcels, shipment, rules)

  if bands_for(rules, offer.service.id, shipment.destination) is some(bands)
      and bands.max_by(it => it.up_to) is some(tried) {
    limits = limits_for(offer.service, bands, shipment.limits)
    split = Split { service: offer.service, bands, tried }

    // Each parcel keeps its box, so the heaviest band's packing has the same groups and charges.
    prove every parcel in parcels { is_in_first_box(parcel, limits) }
    same_groups(shipment.units, shipment.limits, rules, limits, split)
    same_charges(parcels, split, limits, rules)
  }
}

proof fn all_join_the_first(queue: [Product], limits: Limits, rules: [Rule]) {
  require queue.size >= 1, can_share(queue, limits, rules)
  claim first_fit(queue, limits, rules, none) == [queue]

  (earlier, unit) = (queue[..queue.size - 1], queue[queue.size - 1])
  if limits.cartons.first_where(it => takes(it, queue, limits.cap)) is some(carton) {
    more_is_no_easier(carton, earlier, unit, limits.cap)
    each_could_go_alone(carton, queue, limits.cap)
  }

  if queue.size > 1 { all_join_the_first(earlier, limits, rules) }
}

// An order that can go in one box is in one when it's packed for no service too. So if the service
// accepts that parcel, it's the very one that a ticked order gets.
proof fn one_box_costs_no_more(offer: Offer, parcels: [Parcel], shipment: Shipment, rules: [Rule]) {
  require is_packed_once(parcels, shipment, rules),
    would_carry(offer.service, parcels, shipment, rules)
  require goes_as_one(offer.service, shipment, rules), is_packed_as_asked(offer, shipment, rules)
  require is_well_packed(offer, shipment, rules), accepts_and_bills(offer, shipment, rules)
  claim is_no_dearer(offer, parcels, shipment, rules)

  all_join_the_first(shipment.units, shipment.limits, rules)
}

// This is what the lemmas above come to, given what `quote_all` claims of its offers.
pub proof fn no_offer_is_worse(
  offers: [Offer],
  services: [Service],
  parcels: [Parcel],
  shipment: Shipment,
  rules: [Rule],
) {
  require is_packed_once(parcels, shipment, rules)
  require every service in services {
    if can_deliver(service, shipment, rules) { offers.any(offer => offer.service == service) }
  }

  require every offer in offers {
    is_well_packed(offer, shipment, rules)
      and is_packed_as_asked(offer, shipment, rules)
      and accepts_and_bills(offer, shipment, rules)
  }

  claim does_no_worse(offers, services, parcels, shipment, rules)

  prove every service in services {
    if would_carry(service, parcels, shipment, rules) { can_deliver(service, shipment, rules) }
  } by {
    is_still_offered(service, parcels, shipment, rules)
  }

  prove every offer in offers {
    if would_carry(offer.service, parcels, shipment, rules) {
      is_no_dearer(offer, parcels, shipment, rules)
    }
  } by {
    if goes_as_one(offer.service, shipment, rules) {
      one_box_costs_no_more(offer, parcels, shipment, rules)
    } else {
      costs_no_more(offer, parcels, shipment, rules)
    }
  }
}
