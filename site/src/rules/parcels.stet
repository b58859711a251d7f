// One packed box, and what may share it.
import ./catalog { Carton, Id, Product }
import ./clauses { Rule }
import ./measures { Kilograms }
import ./spots { Spot, fits_when_turned, is_stacked }
import ./stacker { Stacker }
import ./stacking { each_fits_alone, stack_up, stacks_of }

// What a packing has to stay within: the boxes that it may use, in the order that they're tried,
// and the most that a parcel may weigh with its box.
pub data Limits { cartons: List<Carton>, cap: Kilograms? }

// `units` has a product once for each unit of it.
pub type Parcel { pub readonly carton: Carton, pub readonly units: List<Product> }
  claim @units.size >= 1
  claim grams(@units) <= @carton.max_load.units
  claim not stacks_of(@carton.size, @units.map(unit => unit.size)).is_empty()

// Works out where each of the units lies in the parcel's picture.
pub fn Parcel.spots(self) -> List<Spot> {
  claim is_stacked(@carton.size, @units.map(unit => unit.size), result)

  stack_up(@carton.size, @units.map(unit => unit.size))[0].spots
}

pub fn grams(units: [Product]) -> Int { units.sum(unit => unit.weight.units) }

// What the parcel weighs on a scale, with its box.
pub fn Parcel.weight(self) -> Kilograms {
  // Every weight limit and bill rests on this, so it's stated without `grams`.
  claim result.units == @carton.tare.units + @units.sum(unit => unit.weight.units)

  // A carrier is never told less than the box and any one thing in it weigh.
  claim every unit in @units { result.units >= @carton.tare.units + unit.weight.units }

  Kilograms.units(@carton.tare.units + grams(@units))
}

pub fn Parcel.holds_any(self, products: [Id]) -> Bool { @units.any(unit => products.has(unit.id)) }

// Whether a rule keeps `unit` out of a box that already holds `units`.
pub fn forbids(rule: Rule, units: [Product], unit: Product) -> Bool {
  match rule {
    :alone(products) => products.has(unit.id) or units.any(other => products.has(other.id))
    :apart(these, those) => units.any(other => {
      these.has(unit.id) and those.has(other.id) or those.has(unit.id) and these.has(other.id)
    })
    :at_most(count, products) =>
      products.has(unit.id) and units.count(other => products.has(other.id)) >= count
    else => false
  }
}

// `load` is in grams, and `cap` is the most that the parcel may weigh with its box.
fn can_carry(carton: Carton, load: Int, cap: Kilograms?) -> Bool {
  if load > carton.max_load.units { return false }
  limit = cap else return true
  carton.tare.units + load <= limit.units
}

pub spec fn is_under(parcel: Parcel, cap: Kilograms?) -> Bool {
  if cap is some(limit) {
    parcel.carton.tare.units + grams(parcel.units) <= limit.units
  } else {
    true
  }
}

// The box is strong enough for the units, is light enough for the cap and has room for them.
pub spec fn takes(carton: Carton, units: [Product], cap: Kilograms?) -> Bool {
  load = units.sum(unit => unit.weight.units)
  load <= carton.max_load.units
    and (if cap is some(limit) { carton.tare.units + load <= limit.units } else { true })
    and not stacks_of(carton.size, units.map(unit => unit.size)).is_empty()
}

pub spec fn is_in_first_box(parcel: Parcel, limits: Limits) -> Bool {
  limits.cartons.first_where(carton => takes(carton, parcel.units, limits.cap))
    == some(parcel.carton)
}

pub proof fn more_is_no_easier(carton: Carton, units: [Product], unit: Product, cap: Kilograms?) {
  claim if takes(carton, units + [unit], cap) { takes(carton, units, cap) }
}

// The box is large and strong enough for one unit, and light enough for the cap. Unlike `takes`,
// this doesn't depend on how things are stacked.
pub spec fn could_hold(carton: Carton, unit: Product, cap: Kilograms?) -> Bool {
  fits_when_turned(unit.size, carton.size)
    and unit.weight <= carton.max_load
    and if cap is some(limit) { unit.weight.units + carton.tare.units <= limit.units } else { true }
}

pub proof fn each_could_go_alone(carton: Carton, units: [Product], cap: Kilograms?) {
  claim if takes(carton, units, cap) {
    every unit in units { could_hold(carton, unit, cap) }
  }

  each_fits_alone(carton.size, units.map(unit => unit.size))
}

// Puts the units in the first of the boxes that takes them all.
pub fn box_up(units: [Product], limits: Limits, edit stacker: Stacker) -> Parcel? {
  require units.size >= 1
  claim if result is some(parcel) {
    identical(parcel.units, units)
      and limits.cartons.has(parcel.carton)
      and is_under(parcel, limits.cap)
  }

  claim if result is some(parcel) { is_in_first_box(parcel, limits) }
  claim (result is none) == every carton in limits.cartons { not takes(carton, units, limits.cap) }
  claim if units.size == 1 {
    match result {
      some(parcel) => could_hold(parcel.carton, units[0], limits.cap)
      none => every carton in limits.cartons { not could_hold(carton, units[0], limits.cap) }
    }
  }

  prove every carton in limits.cartons {
    if takes(carton, units, limits.cap) { could_hold(carton, units[0], limits.cap) }
  } by {
    each_could_go_alone(carton, units, limits.cap)
  }

  (load, sizes) = (grams(units), units.map(unit => unit.size))
  for carton in limits.cartons {
    if can_carry(carton, load, limits.cap) and stacker.has_room(carton.size, sizes) {
      return Parcel { carton, units }
    }
  }

  none
}

// The parcel with one more unit in it. If its box is full, everything moves to the next one that
// has room.
pub fn Parcel.with_unit(self, unit: Product, limits: Limits, edit stacker: Stacker) -> Parcel? {
  claim if result is some(parcel) {
    identical(parcel.units, @units + [unit])
      and limits.cartons.has(parcel.carton)
      and is_under(parcel, limits.cap)
  }

  // Nothing is missed by skipping the boxes that the parcel has outgrown.
  claim if is_in_first_box(self, limits) {
    match result {
      some(parcel) => is_in_first_box(parcel, limits)
      none => every carton in limits.cartons { not takes(carton, @units + [unit], limits.cap) }
    }
  }

  prove every carton in limits.cartons {
    if takes(carton, @units + [unit], limits.cap) { takes(carton, @units, limits.cap) }
  } by {
    more_is_no_easier(carton, @units, unit, limits.cap)
  }

  not_outgrown = limits.cartons[(try limits.cartons.find(@carton))..]
  box_up(@units + [unit], Limits { cartons: not_outgrown, cap: limits.cap }, edit stacker)
}
