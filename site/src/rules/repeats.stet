// Finds the bands that needn't be tried, because a heavier one gives the very same packing and wins
// the tie.
import ./billing { bulk }
import ./catalog { Product, Service }
import ./clauses { Band, Rule }
import ./packing { Job, can_join, first_fit }
import ./parcels { Limits }
import ./splitting { Split, billed_grams, climbs }

// No parcel within the limits can be billed in a band after `tried`, up to and including `heavier`.
fn is_repeated_by(tried: Band, heavier: Band, service: Service, limits: Limits) -> Bool {
  tried.up_to < heavier.up_to and limits.cartons.all(carton => {
    least = bulk(carton.size, service.divisor)
    full = carton.tare + carton.max_load
    most = max(least, min(limits.cap else full, full))
    most <= tried.up_to or heavier.up_to < least
  })
}

pub fn worth_trying(service: Service, bands: [Band], limits: Limits) -> List<Band> {
  bands.filter(tried => not bands.any(heavier => is_repeated_by(tried, heavier, service, limits)))
}

proof fn climbs_alike(
  split: Split,
  heavier: Band,
  group: [Product],
  unit: Product,
  limits: Limits,
) {
  require split.bands.has(heavier), is_repeated_by(split.tried, heavier, split.service, limits)
  claim climbs(split, group, unit, limits)
    == climbs(Split { ..split, tried: heavier }, group, unit, limits)

  billed = billed_grams(group + [unit], limits, split.service)

  // So a unit that takes a parcel past the one band takes it past the other.
  prove billed <= split.tried.up_to.units or heavier.up_to.units < billed
}

proof fn packs_alike(split: Split, heavier: Band, queue: [Product], limits: Limits, rules: [Rule]) {
  spec other = Split { ..split, tried: heavier }

  require split.bands.has(heavier), is_repeated_by(split.tried, heavier, split.service, limits)

  claim first_fit(queue, limits, rules, split) == first_fit(queue, limits, rules, other)

  if queue.last() is some(unit) {
    packs_alike(split, heavier, queue[..queue.size - 1], limits, rules)
    prove every group in first_fit(queue[..queue.size - 1], limits, rules, split) {
      can_join(group, unit, limits, rules, split) == can_join(group, unit, limits, rules, other)
    } by {
      // The band being tried only matters to whether the parcel climbs.
      climbs_alike(split, heavier, group, unit, limits)
    }
  }
}

// Whatever any band gives, one that's worth trying gives too, and that one is no lighter.
pub proof fn no_packing_is_missed(split: Split, job: Job) {
  require split.bands.has(split.tried)
  claim any tried in worth_trying(split.service, split.bands, job.limits) {
    split.tried.up_to <= tried.up_to
      and first_fit(job.units, job.limits, job.rules, split)
        == first_fit(job.units, job.limits, job.rules, Split { ..split, tried })
  }

  decreases 1_000_000 - split.tried.up_to.units

  if split.bands.first_where(it => is_repeated_by(split.tried, it, split.service, job.limits))
      is some(heavier) {
    packs_alike(split, heavier, job.units, job.limits, job.rules)
    no_packing_is_missed(Split { ..split, tried: heavier }, job)
  }
}
