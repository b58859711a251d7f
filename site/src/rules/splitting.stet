// Keeps parcels out of the heavier bands, to see whether more of them would cost less.
import ./billing { billed_weight, grams_billed, is_band_for }
import ./catalog { Product, Service }
import ./clauses { Band }
import ./parcels { Limits, Parcel, takes }

// One try at packing for a service. `tried` is one of the route's `bands`.
pub data Split { service: Service, bands: List<Band>, tried: Band }

// What a service bills these units as, in grams, when they're in the first box that takes them.
pub spec fn billed_grams(units: [Product], limits: Limits, service: Service) -> Int {
  carton = limits.cartons.first_where(it => takes(it, units, limits.cap)) else return 0
  grams_billed(carton, units, service)
}

// With the unit, the group would be above some band that reaches all three of these: the band being
// tried, the group so far, and the unit by itself.
pub spec fn climbs(split: Split, group: [Product], unit: Product, limits: Limits) -> Bool {
  any band in split.bands {
    split.tried.up_to <= band.up_to
      and billed_grams(group, limits, split.service) <= band.up_to.units
      and billed_grams([unit], limits, split.service) <= band.up_to.units
      and band.up_to.units < billed_grams(group + [unit], limits, split.service)
  }
}

// Whether a unit is kept from joining a parcel. `alone` is the unit packed by itself, and `joined`
// is what the parcel would become.
pub fn Split.forbids(self, parcel: Parcel, alone: Parcel, joined: Parcel) -> Bool {
  // This is the rule in the shopkeeper's words, where each parcel has a band.
  claim every was: Band, own: Band, would_be: Band {
    if @bands.has(@tried)
        and is_band_for(was, @bands, billed_weight(parcel, @service))
        and is_band_for(own, @bands, billed_weight(alone, @service))
        and is_band_for(would_be, @bands, billed_weight(joined, @service)) {
      result
        == (would_be.up_to > @tried.up_to
          and would_be.up_to > was.up_to
          and would_be.up_to > own.up_to)
    }
  }

  so_far = max(billed_weight(parcel, @service), billed_weight(alone, @service))
  (reached, wanted) = (max(so_far, @tried.up_to), billed_weight(joined, @service))

  // A weight is in a heavier band than another if some band ends between them.
  @bands.any(band => reached <= band.up_to < wanted)
}
