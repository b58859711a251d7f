// Remembers packings from one change of the shop to the next, since a large order takes seconds to
// pack. Each is kept under all that it depends on, so none can go out of date.
import ./bearing { is_best_under_all, is_packing_under_all, obeys_the_rest, pared_down }
import ./catalog { Service }
import ./cheapest { Attempt, cheapest, is_best, takes_each }
import ./clauses { Band }
import ./packing { Job, Packing, is_packing_of, is_whole_of, pack, pack_as_one }
import ./parcels { Parcel }
import ./service_limits { keeps_to }
import ./stacker { Stacker }

data ServiceJob { service: Service, bands: List<Band>, job: Job }

type Answers {
  packings: Map<Job, Packing> = Map(),
  wholes: Map<Job, Parcel?> = Map(),
  attempts: Map<ServiceJob, Attempt> = Map(),
}
  claim every job, packing in @packings { is_packing_of(packing, job) }
  claim every job, whole in @wholes { is_whole_of(whole, job) }
  claim every asked, best in @attempts { is_best(best, asked.service, asked.bands, asked.job) }

pub type Memory { older: Answers = Answers {}, used: Answers = Answers {} }

pub fn Memory.new() -> Memory { Memory {} }

// The memory to start the next change with. It forgets whatever this one hasn't used.
pub fn Memory.next(self) -> Memory { Memory { older: @used } }

// Looks for an answer among those that this change has used, and then the last one's, before it
// works it out.
fn recall<K: Key + Copy + Owned, V: Copy + Owned>(
  edit used: Map<K, V>,
  older: Map<K, V>,
  take key: K,
  work_out: fn(K) -> V,
) -> V {
  answer = copy (used.get(key) else older.get(key) else work_out(key))
  used[key] = answer
  answer
}

// Packs the units for no service.
pub fn Memory.pack(edit self, job: Job, edit stacker: Stacker) -> Packing {
  claim is_packing_of(result, job)

  key = pared_down(job, none)
  packing = recall(edit @used.packings, @older.packings, key, it => pack(it, none, edit stacker))
  proof is_packing_under_all(packing, job)
  packing
}

pub fn Memory.pack_as_one(edit self, job: Job, edit stacker: Stacker) -> Parcel? {
  require job.units.size >= 1
  claim is_whole_of(result, job)

  key = pared_down(job, none)
  proof obeys_the_rest(job.units, job.units, none, job.rules)
  recall(edit @used.wholes, @older.wholes, key, it => pack_as_one(it, edit stacker))
}

pub fn Memory.cheapest(
  edit self,
  service: Service,
  bands: [Band],
  job: Job,
  edit stacker: Stacker,
) -> Attempt {
  proved require keeps_to(job.limits, service, bands) and takes_each(service, job)
  proved require not bands.is_empty()
  claim is_best(result, service, bands, job)

  key = ServiceJob { service, bands, job: pared_down(job, service.id) }
  best = recall(edit @used.attempts, @older.attempts, key, it => {
    cheapest(service, bands, it.job, edit stacker)
  })

  proof is_best_under_all(best, service, bands, job)
  best
}
