// Which rules bear on a packing. It's proved here that the rest make no difference to it.
import ./billing { accepts, cents_due, surcharges_due }
import ./catalog { Id, Product, Service }
import ./cheapest { Attempt, cents_for, cents_for_group, groups_for, is_attempt_at, is_best }
import ./clauses { Band, Rule }
import ./packing { Job, Packing, can_join, first_fit, is_lawful, is_packing_of, obeys }
import ./parcels { Limits, Parcel }
import ./splitting { Split }

fn names_any(products: [Id], units: [Product]) -> Bool { units.any(unit => products.has(unit.id)) }

fn bears_on(rule: Rule, units: [Product], service: Id?) -> Bool {
  match rule {
    :alone(products) | :at_most(_, products) => names_any(products, units)
    :apart(these, those) => names_any(these, units) and names_any(those, units)
    :ban(services, products) | :surcharge(services, products, _) =>
      service is some(id) and services.has(id) and names_any(products, units)
    // The packer is given what these come to, such as a cap or some bands, and never reads them.
    :weight_cap(_, _) | :allow(_, _) | :rates(_, _, _) | :free(_, _, _) => false
  }
}

// The rules that can change how these units are packed, or what the service charges for a parcel.
fn rules_for(units: [Product], service: Id?, rules: [Rule]) -> List<Rule> {
  rules.filter(rule => bears_on(rule, units, service))
}

// The job with only those rules.
pub fn pared_down(job: Job, service: Id?) -> Job {
  Job { ..job, rules: rules_for(job.units, service, job.rules) }
}

pub spec fn is_among(group: [Product], units: [Product]) -> Bool {
  every unit in group { units.has(unit) }
}

pub proof fn obeys_the_rest(group: [Product], units: [Product], service: Id?, rules: [Rule]) {
  require is_among(group, units)
  claim (every rule in rules_for(units, service, rules) { obeys(group, rule) })
    == every rule in rules { obeys(group, rule) }
}

proof fn groups_alike(
  queue: [Product],
  units: [Product],
  service: Id?,
  limits: Limits,
  rules: [Rule],
  split: Split?,
) {
  spec groups = first_fit(queue, limits, rules, split)
  spec fewer = rules_for(units, service, rules)

  require is_among(queue, units)

  claim first_fit(queue, limits, fewer, split) == groups
  claim every group in groups { is_among(group, units) }

  if queue.last() is some(unit) {
    groups_alike(queue[..queue.size - 1], units, service, limits, rules, split)
    prove every group in first_fit(queue[..queue.size - 1], limits, rules, split) {
      can_join(group, unit, limits, fewer, split) == can_join(group, unit, limits, rules, split)
    } by {
      obeys_the_rest(group + [unit], units, service, rules)
    }
  }
}

proof fn surcharges_alike(group: [Product], units: [Product], service: Id, rules: [Rule]) {
  require is_among(group, units)
  claim surcharges_due(service, group, rules_for(units, service, rules))
    == surcharges_due(service, group, rules)

  if rules.size > 0 {
    surcharges_alike(group, units, service, rules[..rules.size - 1])
  }
}

proof fn costs_alike(split: Split, job: Job) {
  spec pared = pared_down(job, split.service.id)
  claim cents_for(split, pared) == cents_for(split, job)

  groups_alike(job.units, job.units, split.service.id, job.limits, job.rules, split)
  prove every group in groups_for(split, job) {
    cents_for_group(group, split.service, split.bands, job.limits, pared.rules)
      == cents_for_group(group, split.service, split.bands, job.limits, job.rules)
  } by {
    surcharges_alike(group, job.units, split.service.id, job.rules)
  }
}

spec fn fares_alike(
  parcel: Parcel,
  service: Service,
  bands: [Band],
  fewer: [Rule],
  rules: [Rule],
) -> Bool {
  held = parcel.units
  (every rule in fewer { obeys(held, rule) }) == (every rule in rules { obeys(held, rule) })
    and accepts(service, parcel, bands, fewer) == accepts(service, parcel, bands, rules)
    and surcharges_due(service.id, held, fewer) == surcharges_due(service.id, held, rules)
    and cents_due(parcel.carton, held, service, bands, fewer)
      == cents_due(parcel.carton, held, service, bands, rules)
}

proof fn parcel_fares_alike(
  parcel: Parcel,
  units: [Product],
  service: Service,
  bands: [Band],
  rules: [Rule],
) {
  require is_among(parcel.units, units)
  claim fares_alike(parcel, service, bands, rules_for(units, service.id, rules), rules)

  obeys_the_rest(parcel.units, units, service.id, rules)
  surcharges_alike(parcel.units, units, service.id, rules)
}

proof fn is_attempt_under_all(attempt: Attempt, split: Split, job: Job) {
  spec pared = pared_down(job, split.service.id)
  claim if is_attempt_at(attempt, split, pared) { is_attempt_at(attempt, split, job) }

  groups_alike(job.units, job.units, split.service.id, job.limits, job.rules, split)
  prove every parcel in attempt.parcels {
    if is_among(parcel.units, job.units) {
      fares_alike(parcel, split.service, split.bands, pared.rules, job.rules)
    }
  } by {
    parcel_fares_alike(parcel, job.units, split.service, split.bands, job.rules)
  }
}

pub proof fn is_packing_under_all(packing: Packing, job: Job) {
  require is_packing_of(packing, pared_down(job, none))
  claim is_packing_of(packing, job)

  groups_alike(job.units, job.units, none, job.limits, job.rules, none)

  // A parcel holds only these units, so it obeys the rules that were left out too.
  prove every parcel in packing.parcels { is_lawful(parcel, job.rules, job.limits.cap) } by {
    obeys_the_rest(parcel.units, job.units, none, job.rules)
  }
}

pub proof fn is_best_under_all(best: Attempt, service: Service, bands: [Band], job: Job) {
  require is_best(best, service, bands, pared_down(job, service.id))
  claim is_best(best, service, bands, job)

  is_attempt_under_all(best, Split { service, bands, tried: best.tried }, job)
  prove every tried in bands {
    split = Split { service, bands, tried }
    cents_for(split, pared_down(job, service.id)) == cents_for(split, job)
  } by {
    costs_alike(Split { service, bands, tried }, job)
  }
}
