// Packs an order once for each of a route's bands, and keeps the packing that costs least.
import ./billing { Charge, accepts, cents_due, charge_for, is_banned, is_charge_for }
import ./catalog { Id, Product, Service }
import ./clauses { Band, Rule }
import ./packing { Job, contents, could_go_alone, first_fit, is_lawful, is_made_from, pack }
import ./parcels { Limits, Parcel, is_in_first_box, takes }
import ./repeats { no_packing_is_missed, worth_trying }
import ./service_limits { keeps_to }
import ./splitting { Split }
import ./stacker { Stacker }

// What came of trying one band. `charges` has one for each parcel, in the same order.
pub data Attempt { tried: Band, parcels: List<Parcel>, charges: List<Charge> }

// What each parcel holds when one band is tried.
pub spec fn groups_for(split: Split, job: Job) -> [[Product]] {
  first_fit(job.units, job.limits, job.rules, split)
}

pub spec fn cents_for_group(
  group: [Product],
  service: Service,
  bands: [Band],
  limits: Limits,
  rules: [Rule],
) -> Int {
  carton = limits.cartons.first_where(it => takes(it, group, limits.cap)) else return 0
  cents_due(carton, group, service, bands, rules)
}

// What those parcels' charges add up to.
pub spec fn cents_for(split: Split, job: Job) -> Int {
  opaque

  groups_for(split, job)
    .sum(group => cents_for_group(group, split.service, split.bands, job.limits, job.rules))
}

pub spec fn cents_in(charges: [Charge]) -> Int {
  charges.sum(charge => charge.band.price.units + charge.surcharge.units)
}

// Each unit is in just one parcel, and each parcel keeps the clauses and is in its first box.
pub spec fn holds_just(parcels: [Parcel], job: Job) -> Bool {
  (every id: Id {
    parcels.sum(it => it.units.count(unit => unit.id == id))
      == job.units.count(unit => unit.id == id)
  })
    and every parcel in parcels {
      is_made_from(parcel, job.units, job.limits.cartons)
        and is_lawful(parcel, job.rules, job.limits.cap)
        and is_in_first_box(parcel, job.limits)
    }
}

// The service accepts each parcel, and charges it once, in the band for its own billed weight and
// with its own surcharges.
pub spec fn is_bill_for(
  charges: [Charge],
  parcels: [Parcel],
  service: Service,
  bands: [Band],
  rules: [Rule],
) -> Bool {
  charges.size == parcels.size and every i, parcel in parcels {
    accepts(service, parcel, bands, rules)
      and is_charge_for(charges[i], service, parcel, bands, rules)
  }
}

pub spec fn is_attempt_at(attempt: Attempt, split: Split, job: Job) -> Bool {
  opaque

  holds_just(attempt.parcels, job)
    and is_bill_for(attempt.charges, attempt.parcels, split.service, split.bands, job.rules)
    and contents(attempt.parcels) == groups_for(split, job)
}

// The service would take each of the units by itself.
pub spec fn takes_each(service: Service, job: Job) -> Bool {
  every unit in job.units {
    could_go_alone(unit, job.limits) and not is_banned(job.rules, service.id, unit.id)
  }
}

fn attempt(split: Split, job: Job, edit stacker: Stacker) -> Attempt {
  proved require keeps_to(job.limits, split.service, split.bands) and takes_each(split.service, job)
  claim result.tried == split.tried and is_attempt_at(result, split, job)
  claim cents_in(result.charges) == cents_for(split, job)

  parcels = pack(job, copy split, edit stacker).parcels
  charges = bill(parcels, split.service, split.bands, job.rules)
  Attempt { tried: split.tried, parcels, charges }
}

pub fn bill(parcels: [Parcel], service: Service, bands: [Band], rules: [Rule]) -> List<Charge> {
  proved require every parcel in parcels { accepts(service, parcel, bands, rules) }
  claim is_bill_for(result, parcels, service, bands, rules)
  claim cents_in(result) == parcels.sum(it => cents_due(it.carton, it.units, service, bands, rules))

  var charges = List<Charge>()
  for parcel in parcels {
    charges.push(charge_for(service, parcel, bands, rules) catch _ { panic("each is accepted") })
  }

  charges
}

// No band's packing costs less than the attempt, and no heavier band's costs the same.
pub spec fn is_best(attempt: Attempt, service: Service, bands: [Band], job: Job) -> Bool {
  opaque

  bands.has(attempt.tried)
    and is_attempt_at(attempt, Split { service, bands, tried: attempt.tried }, job)
    and every tried in bands {
      other = cents_for(Split { service, bands, tried }, job)
      cents_in(attempt.charges) < other
        or cents_in(attempt.charges) == other and attempt.tried.up_to >= tried.up_to
    }
}

pub fn cheapest(service: Service, bands: [Band], job: Job, edit stacker: Stacker) -> Attempt {
  proved require keeps_to(job.limits, service, bands) and takes_each(service, job)
  proved require not bands.is_empty()
  claim is_best(result, service, bands, job)

  tries = worth_trying(service, bands, job.limits)
  var attempts = List<Attempt>()
  for done, tried in tries {
    invariant attempts.size == done

    // Each attempt is its own band's packing, at its true cost.
    invariant every i, it in attempts {
      split = Split { service, bands, tried: tries[i] }
      it.tried == tries[i]
        and is_attempt_at(it, split, job)
        and cents_in(it.charges) == cents_for(split, job)
    }

    attempts.push(attempt(Split { service, bands: copy bands, tried }, job, edit stacker))
  }

  prove every band in bands {
    any tried in tries {
      band.up_to <= tried.up_to
        and cents_for(Split { service, bands, tried: band }, job)
          == cents_for(Split { service, bands, tried }, job)
    }
  } by {
    no_packing_is_missed(Split { service, bands, tried: band }, job)
  }

  attempts.min_by(it => it.rank()) else panic("there's a band")
}

fn Attempt.rank(self) -> (Int, Int) {
  claim result == (cents_in(@charges), -@tried.up_to.units)

  (@charges.sum(charge => charge.total()).units, -@tried.up_to.units)
}
