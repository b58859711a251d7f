// Whether a service takes one parcel, and what it charges for it.
import ./catalog { Carton, Divisor, Id, Product, Service }
import ./clauses { Band, Rule }
import ./measures { Dimensions, Kilograms, Money }
import ./parcels { Parcel }

// The weight that a service puts on a box for its size, rounded up to the gram.
pub fn bulk(size: Dimensions, divisor: Divisor) -> Kilograms {
  spec volume = size.length * size.width * size.height
  claim (result.units - 1) * divisor < volume * 1000 <= result.units * divisor

  Kilograms.units((size.volume() * 1000).ceil_div(divisor))
}

pub fn billed_weight(parcel: Parcel, service: Service) -> Kilograms {
  spec by_bulk = bulk(parcel.carton.size, service.divisor)
  claim result >= parcel.weight() and result >= by_bulk
  claim result == parcel.weight() or result == by_bulk

  max(parcel.weight(), bulk(parcel.carton.size, service.divisor))
}

// The lightest band that reaches this weight, whatever order the bands were entered in.
pub spec fn is_band_for(band: Band, bands: [Band], weight: Kilograms) -> Bool {
  bands.has(band)
    and weight <= band.up_to
    and every other in bands { other.up_to < weight or band.up_to <= other.up_to }
}

fn band_for(bands: [Band], weight: Kilograms) -> Band? {
  claim (result is none) == every band in bands { band.up_to < weight }
  claim if result is some(band) { is_band_for(band, bands, weight) }

  bands.filter(band => weight <= band.up_to).min_by(band => band.up_to)
}

pub fn is_banned(rules: [Rule], service: Id, product: Id) -> Bool {
  rules.any(
    rule => rule is :ban(services, products) and services.has(service) and products.has(product)
  )
}

fn surcharge(rule: Rule, service: Id, parcel: Parcel) -> Money {
  match rule {
    :surcharge(services, products, amount)
      if services.has(service) and parcel.holds_any(products) => amount
    else => 0
  }
}

// The service would accept these units in this box, unless a clause keeps one of them off it.
pub spec fn is_within_limits(
  carton: Carton,
  units: [Product],
  service: Service,
  bands: [Band],
) -> Bool {
  weight = carton.tare.units + units.sum(unit => unit.weight.units)
  weight <= service.max_weight.units
    and carton.size.length <= service.max_length
    and carton.size.width <= service.max_length
    and carton.size.height <= service.max_length
    and any band in bands {
      weight <= band.up_to.units and bulk(carton.size, service.divisor) <= band.up_to
    }
}

pub spec fn accepts(service: Service, parcel: Parcel, bands: [Band], rules: [Rule]) -> Bool {
  is_within_limits(parcel.carton, parcel.units, service, bands) and every rule in rules {
    if rule is :ban(services, products) and services.has(service.id) {
      every unit in parcel.units { not products.has(unit.id) }
    }
  }
}

pub data Charge { bulk: Kilograms, billed: Kilograms, band: Band, surcharge: Money }

pub fn Charge.total(self) -> Money { @band.price + @surcharge }

// In cents. Each clause counts once, however many of its products the parcel holds.
pub spec fn surcharges_due(service: Id, units: [Product], rules: [Rule]) -> Int {
  rules.sum(rule => match rule {
    :surcharge(services, products, amount)
      if services.has(service) and units.any(unit => products.has(unit.id)) => amount.units
    else => 0
  })
}

// What a service bills these units as in this box, in grams.
pub spec fn grams_billed(carton: Carton, units: [Product], service: Service) -> Int {
  max(
    carton.tare.units + units.sum(unit => unit.weight.units),
    bulk(carton.size, service.divisor).units,
  )
}

// What it charges for them, if it accepts them.
pub spec fn cents_due(
  carton: Carton,
  units: [Product],
  service: Service,
  bands: [Band],
  rules: [Rule],
) -> Int {
  opaque

  billed = grams_billed(carton, units, service)
  lightest = bands.filter(band => billed <= band.up_to.units).min_by(band => band.up_to)
  (lightest?.price.units else 0) + surcharges_due(service.id, units, rules)
}

// Every figure on one parcel's bill.
pub spec fn is_charge_for(
  charge: Charge,
  service: Service,
  parcel: Parcel,
  bands: [Band],
  rules: [Rule],
) -> Bool {
  charge.bulk == bulk(parcel.carton.size, service.divisor)
    and charge.billed == billed_weight(parcel, service)
    and is_band_for(charge.band, bands, charge.billed)
    and charge.surcharge.units == surcharges_due(service.id, parcel.units, rules)
    and charge.band.price.units + charge.surcharge.units
      == cents_due(parcel.carton, parcel.units, service, bands, rules)
}

pub type Objection =
  | banned(product: Text)
  | too_heavy(weight: Kilograms)
  | too_long(length: Int)
  | above_bands(billed: Kilograms)

pub spec fn is_true_objection(
  objection: Objection,
  service: Service,
  parcel: Parcel,
  bands: [Band],
  rules: [Rule],
) -> Bool {
  size = parcel.carton.size
  match objection {
    :banned(name) => any unit in parcel.units {
      unit.name == name and is_banned(rules, service.id, unit.id)
    }
    :too_heavy(weight) => weight == parcel.weight() and weight > service.max_weight
    :too_long(length) =>
      length == max(max(size.length, size.width), size.height) and length > service.max_length
    :above_bands(billed) => billed == billed_weight(parcel, service)
      and every band in bands { billed > band.up_to }
  }
}

pub fn charge_for(service: Service, parcel: Parcel, bands: [Band], rules: [Rule]) -> Charge {
  claim succeeds == accepts(service, parcel, bands, rules)
  claim if succeeds { is_charge_for(result, service, parcel, bands, rules) }
  claim if fails Objection(why) { is_true_objection(why, service, parcel, bands, rules) }

  if parcel.units.first_where(unit => is_banned(rules, service.id, unit.id)) is some(found) {
    fail Objection.banned(found.name)
  }

  (weight, length) = (parcel.weight(), parcel.carton.size.longest_side())
  if weight > service.max_weight { fail Objection.too_heavy(weight) }
  if length > service.max_length { fail Objection.too_long(length) }
  billed = billed_weight(parcel, service)
  Charge {
    bulk: bulk(parcel.carton.size, service.divisor),
    billed,
    band: band_for(bands, billed) else fail Objection.above_bands(billed),
    surcharge: rules.sum(rule => surcharge(rule, service.id, parcel)),
  }
}
