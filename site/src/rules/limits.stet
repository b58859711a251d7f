// What a service's limits mean for the packer.
import ./billing { bulk }
import ./catalog { Carton, Product, Service }
import ./clauses { Band }
import ./measures { Kilograms }
import ./parcels { takes }

// The service would accept these units in this box, unless a clause keeps one of them off it.
pub spec fn is_within_limits(
  carton: Carton,
  units: [Product],
  service: Service,
  bands: [Band],
) -> Bool {
  weight = carton.tare.units + units.sum(unit => unit.weight.units)
  weight <= service.max_weight.units
    and carton.size.length <= service.max_length
    and carton.size.width <= service.max_length
    and carton.size.height <= service.max_length
    and any band in bands {
      weight <= band.up_to.units and bulk(carton.size, service.divisor) <= band.up_to
    }
}

// The boxes that may be used, and the most that a parcel may weigh.
pub data Limits { cartons: List<Carton>, cap: Kilograms }

// A box's length and bulk don't depend on what's in it, so a service's limits come down to fewer
// boxes and a lower cap.
pub fn limits_for(service: Service, bands: [Band], cartons: [Carton], cap: Kilograms?) -> Limits {
  claim every units: List<Product> {
    result.cartons.first_where(it => takes(it, units, result.cap)) == cartons.first_where(
      it => takes(it, units, cap) and is_within_limits(it, units, service, bands)
    )
  }

  heaviest: Kilograms = bands.map(band => Kilograms(band.up_to)).max() else 0
  most = min(service.max_weight, heaviest)
  Limits {
    cartons: cartons.filter(carton => {
      carton.size.longest_side() <= service.max_length
        and bulk(carton.size, service.divisor) <= heaviest
    }),
    cap: min(cap else most, most),
  }
}
