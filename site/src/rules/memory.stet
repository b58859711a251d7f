// Remembers packings from one change of the shop to the next, since a large order takes seconds to
// pack. Each is kept under all that it depends on, so none can go out of date.
import ./bearing { is_best_under_all, is_packing_under_all, obeys_the_rest, rules_for }
import ./catalog { Product, Service }
import ./cheapest { Attempt, cheapest, is_best, takes_each }
import ./clauses { Band, Rule }
import ./packing { Packing, is_packing_of, is_whole_of, pack, pack_as_one }
import ./parcels { Limits, Parcel }
import ./service_limits { keeps_to }
import ./stacker { Stacker }

data Job { units: List<Product>, limits: Limits, rules: List<Rule> }

data ServiceJob {
  service: Service,
  bands: List<Band>,
  units: List<Product>,
  limits: Limits,
  rules: List<Rule>,
}

type Answers {
  packings: Map<Job, Packing> = Map(),
  wholes: Map<Job, Parcel?> = Map(),
  attempts: Map<ServiceJob, Attempt> = Map(),
}
  claim every job, packing in @packings { is_packing_of(packing, job.units, job.limits, job.rules) }
  claim every job, whole in @wholes { is_whole_of(whole, job.units, job.limits, job.rules) }
  claim every job, best in @attempts {
    is_best(best, job.service, job.bands, job.units, job.limits, job.rules)
  }

pub type Memory { older: Answers = Answers {}, used: Answers = Answers {} }

pub fn Memory.new() -> Memory { Memory {} }

// The memory to start the next change with. It forgets whatever this one hasn't used.
pub fn Memory.next(self) -> Memory { Memory { older: @used } }

// Packs the units for no service.
pub fn Memory.pack(
  edit self,
  units: [Product],
  limits: Limits,
  rules: [Rule],
  edit stacker: Stacker,
) -> Packing {
  claim is_packing_of(result, units, limits, rules)

  job = Job { units, limits, rules: rules_for(units, none, rules) }
  packing = copy (@used.packings.get(job)
    else @older.packings.get(job)
    else pack(units, limits, job.rules, none, edit stacker))
  proof is_packing_under_all(packing, units, limits, rules)
  @used.packings[job] = packing
  packing
}

pub fn Memory.pack_as_one(
  edit self,
  units: [Product],
  limits: Limits,
  rules: [Rule],
  edit stacker: Stacker,
) -> Parcel? {
  require units.size >= 1
  claim is_whole_of(result, units, limits, rules)

  job = Job { units, limits, rules: rules_for(units, none, rules) }
  whole = copy (@used.wholes.get(job)
    else @older.wholes.get(job)
    else pack_as_one(units, limits, job.rules, edit stacker))
  proof obeys_the_rest(units, units, none, rules)
  @used.wholes[job] = whole
  whole
}

pub fn Memory.cheapest(
  edit self,
  service: Service,
  bands: [Band],
  units: [Product],
  limits: Limits,
  rules: [Rule],
  edit stacker: Stacker,
) -> Attempt {
  proved require keeps_to(limits, service, bands) and takes_each(service, units, limits, rules)
  proved require not bands.is_empty()
  claim is_best(result, service, bands, units, limits, rules)

  job = ServiceJob { service, bands, units, limits, rules: rules_for(units, service.id, rules) }
  best = copy (@used.attempts.get(job)
    else @older.attempts.get(job)
    else cheapest(service, bands, units, limits, job.rules, edit stacker))
  proof is_best_under_all(best, service, bands, units, limits, rules)
  @used.attempts[job] = best
  best
}
