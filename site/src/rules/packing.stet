// Splits an order's units into parcels.
import ./catalog { Carton, Id, Product }
import ./clauses { Rule }
import ./measures { Kilograms }
import ./parcels { Limits, Parcel, box_up, could_hold, forbids, is_in_first_box, is_under, takes }
import ./splitting { Split, climbs }
import ./stacker { Stacker }

// What a packing is given. The units are in the order that they're to be packed.
pub data Job { units: List<Product>, limits: Limits, rules: List<Rule> }

pub data Packing { parcels: List<Parcel> = [], unshippable: List<Product> = [] }

// How many units of a product are in a parcel or named as unshippable.
pub spec fn accounted_for(packing: Packing, product: Id) -> Int {
  packing.parcels.sum(parcel => parcel.units.count(unit => unit.id == product))
    + packing.unshippable.count(unit => unit.id == product)
}

// What each clause about sharing promises of a finished box. The packer doesn't use this. It asks
// `forbids` about one unit at a time, and is proved to end up here.
pub spec fn obeys(units: [Product], rule: Rule) -> Bool {
  match rule {
    :alone(products) => every unit in units {
      if products.has(unit.id) { units.size == 1 }
    }
    :apart(these, those) => every i, one in units {
      every j, other in units { i == j or not (these.has(one.id) and those.has(other.id)) }
    }
    :at_most(count, products) => units.count(unit => products.has(unit.id)) <= count
    else => true
  }
}

pub spec fn is_lawful(parcel: Parcel, rules: [Rule], cap: Kilograms?) -> Bool {
  is_under(parcel, cap) and every rule in rules { obeys(parcel.units, rule) }
}

// The box and all that's in it are ones that were given, with nothing about them changed.
pub spec fn is_made_from(parcel: Parcel, products: [Product], cartons: [Carton]) -> Bool {
  cartons.has(parcel.carton) and every unit in parcel.units { products.has(unit) }
}

proof fn adding_obeys(units: [Product], unit: Product, rule: Rule) {
  claim obeys([unit], rule)
  claim if obeys(units, rule) and not forbids(rule, units, unit) { obeys(units + [unit], rule) }

  // No clause splits an order that it didn't have to.
  claim if units.size > 0 and forbids(rule, units, unit) { not obeys(units + [unit], rule) }
}

pub spec fn could_go_alone(unit: Product, limits: Limits) -> Bool {
  any carton in limits.cartons { could_hold(carton, unit, limits.cap) }
}

// No box of less volume takes what the parcel holds.
pub spec fn is_in_smallest_box(parcel: Parcel, limits: Limits) -> Bool {
  every carton in limits.cartons {
    if takes(carton, parcel.units, limits.cap) {
      parcel.carton.size.volume() <= carton.size.volume()
    }
  }
}

// Of two units that weigh the same, the bulkier goes first. Any tie that's left goes by id, so that
// it doesn't matter which the buyer picked first.
spec fn may_go_before(one: Product, other: Product) -> Bool {
  if one.weight != other.weight { return one.weight > other.weight }
  if one.size.volume() != other.size.volume() { return one.size.volume() > other.size.volume() }
  one.id <= other.id
}

pub fn packing_rank(unit: Product) -> (Int, Int, Id) {
  (-unit.weight.units, -unit.size.volume(), unit.id)
}

pub fn heaviest_first(units: [Product]) -> List<Product> {
  claim is_permutation(result, units)
  claim every i in 1..result.size { may_go_before(result[i - 1], result[i]) }

  units.sorted_by(unit => packing_rank(unit))
}

pub spec fn is_smallest_first(cartons: [Carton]) -> Bool {
  every i, carton in cartons {
    every earlier in 0..i { cartons[earlier].size.volume() <= carton.size.volume() }
  }
}

pub fn smallest_first(cartons: [Carton]) -> List<Carton> {
  claim is_permutation(result, cartons) and is_smallest_first(result)

  cartons.sorted_by(carton => carton.size.volume())
}

pub spec fn can_share(units: [Product], limits: Limits, rules: [Rule]) -> Bool {
  (every rule in rules { obeys(units, rule) })
    and any carton in limits.cartons { takes(carton, units, limits.cap) }
}

pub spec fn can_join(
  group: [Product],
  unit: Product,
  limits: Limits,
  rules: [Rule],
  split: Split?,
) -> Bool {
  can_share(group + [unit], limits, rules)
    and not (split is some(it) and climbs(it, group, unit, limits))
}

// What each parcel holds, if each unit in turn joins the first that it can, or else starts another.
pub spec fn first_fit(
  queue: [Product],
  limits: Limits,
  rules: [Rule],
  split: Split?,
) -> [[Product]] {
  unit = queue.last() else return []
  groups = first_fit(queue[..queue.size - 1], limits, rules, split)
  if not could_go_alone(unit, limits) { return groups }
  match groups.find_where(group => can_join(group, unit, limits, rules, split)) {
    some(at) => groups.with_item_at(at, groups[at] + [unit])
    none => groups + [[unit]]
  }
}

pub spec fn contents(parcels: [Parcel]) -> [[Product]] { parcels.map(parcel => parcel.units[..]) }

// All that `pack` promises when it packs for no service.
pub spec fn is_packing_of(packing: Packing, job: Job) -> Bool {
  (every product: Id {
    accounted_for(packing, product) == job.units.count(unit => unit.id == product)
  })
    and contents(packing.parcels) == first_fit(job.units, job.limits, job.rules, none)
    and (every parcel in packing.parcels {
      is_made_from(parcel, job.units, job.limits.cartons)
        and is_lawful(parcel, job.rules, job.limits.cap)
        and is_in_first_box(parcel, job.limits)
    })
    and (every unit in packing.unshippable {
      job.units.has(unit) and not could_go_alone(unit, job.limits)
    })
    and if packing.unshippable.is_empty() {
      every unit in job.units { could_go_alone(unit, job.limits) }
    } else {
      true
    }
}

// Takes the units in turn, and puts each in the first parcel that may and can take it, or else in a
// new one. Each parcel gets the first of the boxes that its units stack into.
pub fn pack(job: Job, split: Split?, edit stacker: Stacker) -> Packing {
  // No unit is lost, and none is packed twice.
  claim every product: Id {
    accounted_for(result, product) == job.units.count(unit => unit.id == product)
  }

  claim contents(result.parcels) == first_fit(job.units, job.limits, job.rules, split)
  claim every parcel in result.parcels { is_made_from(parcel, job.units, job.limits.cartons) }
  claim every parcel in result.parcels { is_lawful(parcel, job.rules, job.limits.cap) }
  claim every parcel in result.parcels { is_in_first_box(parcel, job.limits) }

  // No sale is turned away over a unit that some box could have taken.
  claim every unit in result.unshippable {
    job.units.has(unit) and not could_go_alone(unit, job.limits)
  }

  claim if result.unshippable.is_empty() {
    every unit in job.units { could_go_alone(unit, job.limits) }
  }

  var packing = Packing {}, first_open: Size = 0
  for done, next in job.units {
    // Each unit so far is in just one place.
    invariant every product: Id {
      accounted_for(packing, product) == job.units[..done].count(unit => unit.id == product)
    }

    // This is why a growing parcel can skip the boxes before its own.
    invariant every parcel in packing.parcels { is_in_first_box(parcel, job.limits) }

    // The parcels so far are those of plain first fit, which skips nothing.
    invariant contents(packing.parcels)
      == first_fit(job.units[..done], job.limits, job.rules, split)
    invariant first_open <= packing.parcels.size
    invariant every i in 0..first_open {
      held = packing.parcels[i].units
      done > 0 and not can_join(held, job.units[done - 1], job.limits, job.rules, split)
    }

    // The parcels that turned the last unit away would do the same to another like it.
    if done > 0 and job.units[done - 1] != next { first_open = 0 }
    match box_up([next], job.limits, edit stacker) {
      some(alone) => first_open = packing.place(alone, first_open, job, split, edit stacker)
      none => packing.unshippable.push(next)
    }
  }

  packing
}

// The parcel has all the units, in the first box that takes them. It's none if they can't share
// one.
pub spec fn is_whole_of(whole: Parcel?, job: Job) -> Bool {
  parcel = whole else return not can_share(job.units, job.limits, job.rules)
  can_share(job.units, job.limits, job.rules)
    and identical(parcel.units, job.units)
    and job.limits.cartons.has(parcel.carton)
    and is_lawful(parcel, job.rules, job.limits.cap)
    and is_in_first_box(parcel, job.limits)
}

// Puts all the units in the first box that takes them, if the clauses let them share it.
pub fn pack_as_one(job: Job, edit stacker: Stacker) -> Parcel? {
  require job.units.size >= 1
  claim is_whole_of(result, job)

  units = job.units
  parcel = try box_up(units, job.limits, edit stacker)
  for i in 1..units.size {
    invariant every rule in job.rules { obeys(units[..i], rule) }

    prove every rule in job.rules {
      if forbids(rule, units[..i], units[i]) {
        not obeys(units, rule)
      } else {
        obeys(units[..i + 1], rule)
      }
    } by {
      adding_obeys(units[..i], units[i], rule)
    }

    if job.rules.any(rule => forbids(rule, units[..i], units[i])) { return none }
  }

  parcel
}

// Finds a parcel for one of the job's units, which is in `alone`. It tries those from `first` on,
// and returns the position at which it stopped.
fn Packing.place(
  edit self,
  alone: Parcel,
  first: Size,
  job: Job,
  split: Split?,
  edit stacker: Stacker,
) -> Size {
  spec unit = alone.units[0]
  proved require alone.units.size == 1 and is_in_first_box(alone, job.limits)
  proved require first <= @parcels.size
  proved require every i in 0..first {
    not can_join(@parcels[i].units, unit, job.limits, job.rules, split)
  }

  proved require every parcel in @parcels {
    is_lawful(parcel, job.rules, job.limits.cap) and is_in_first_box(parcel, job.limits)
  }

  spec was = contents(old @parcels)
  claim result <= was.size
  claim every i in 0..result { not can_join(was[i], unit, job.limits, job.rules, split) }
  claim if result < was.size {
    can_join(was[result], unit, job.limits, job.rules, split)
      and contents(@parcels) == was.with_item_at(result, was[result] + [unit])
  } else {
    contents(@parcels) == was + [[unit]]
  }

  claim every product: Id {
    accounted_for(self, product) == accounted_for(old self, product) + Int(unit.id == product)
  }

  claim every parcel in @parcels {
    is_lawful(parcel, job.rules, job.limits.cap) and is_in_first_box(parcel, job.limits)
  }

  claim every products: List<Product> {
    if products.has(unit)
        and (old @parcels).all(it => is_made_from(it, products, job.limits.cartons)) {
      every parcel in @parcels { is_made_from(parcel, products, job.limits.cartons) }
    }
  }

  claim identical(@unshippable, old @unshippable)

  (next, end) = (alone.units[0], @parcels.size)
  for i in first..end {
    prove every rule in job.rules {
      obeys(@parcels[i].units + [unit], rule) == not forbids(rule, @parcels[i].units, unit)
    } by {
      adding_obeys(@parcels[i].units, unit, rule)
    }

    if job.rules.any(rule => forbids(rule, @parcels[i].units, next)) { continue }
    joined = @parcels[i].with_unit(next, job.limits, edit stacker) else continue
    if split is some(it) and it.forbids(@parcels[i], alone, joined) { continue }
    @parcels[i] = joined
    return i
  }

  @parcels.push(alone)
  end
}
