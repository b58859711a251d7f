// Keeps parcels out of the heavier bands, to see whether more of them would cost less.
import ./billing { billed_weight, bulk, is_band_for }
import ./catalog { Carton, Product, Service }
import ./clauses { Band }
import ./parcels { Parcel, takes }

// One try at packing for a service. `tried` is one of the route's `bands`.
pub data Split { service: Service, bands: List<Band>, tried: Band }

// Whether a unit is kept from joining a parcel. `alone` is the unit packed by itself, and `joined`
// is what the parcel would become.
pub fn Split.forbids(self, parcel: Parcel, alone: Parcel, joined: Parcel) -> Bool {
  so_far = max(billed_weight(parcel, @service), billed_weight(alone, @service))
  (reached, wanted) = (max(so_far, @tried.up_to), billed_weight(joined, @service))

  // A weight is in a heavier band than another if some band ends between them.
  @bands.any(band => reached <= band.up_to < wanted)
}
