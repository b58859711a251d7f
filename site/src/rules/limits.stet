// What a service's limits mean for the packer.
import ./billing { bulk, is_within_limits }
import ./catalog { Carton, Product, Service }
import ./clauses { Band }
import ./measures { Kilograms }
import ./parcels { could_hold, takes }

// The boxes that may be used, and the most that a parcel may weigh.
pub data Limits { cartons: List<Carton>, cap: Kilograms }

// The limits allow nothing that these boxes and this cap don't.
pub spec fn is_within(limits: Limits, cartons: [Carton], cap: Kilograms?) -> Bool {
  (every carton in limits.cartons { cartons.has(carton) }) and limits.cap <= (cap else limits.cap)
}

// Whatever is packed within the limits, it's short and light enough for the service, and has a
// band.
pub spec fn keeps_to(limits: Limits, service: Service, bands: [Band]) -> Bool {
  limits.cap <= service.max_weight and every carton in limits.cartons {
    carton.size.longest_side() <= service.max_length and any band in bands {
      limits.cap <= band.up_to and bulk(carton.size, service.divisor) <= band.up_to
    }
  }
}

// A box's length and bulk don't depend on what's in it, so a service's limits come down to fewer
// boxes and a lower cap.
pub fn limits_for(service: Service, bands: [Band], cartons: [Carton], cap: Kilograms?) -> Limits {
  claim every units: List<Product> {
    result.cartons.first_where(it => takes(it, units, result.cap)) == cartons.first_where(
      it => takes(it, units, cap) and is_within_limits(it, units, service, bands)
    )
  }

  claim every carton: Carton, unit: Product {
    (result.cartons.has(carton) and could_hold(carton, unit, result.cap))
      == (cartons.has(carton)
        and could_hold(carton, unit, cap)
        and is_within_limits(carton, [unit], service, bands))
  }

  claim is_within(result, cartons, cap) and keeps_to(result, service, bands)

  heaviest: Kilograms = bands.map(band => Kilograms(band.up_to)).max() else 0
  most = min(service.max_weight, heaviest)
  Limits {
    cartons: cartons.filter(carton => {
      carton.size.longest_side() <= service.max_length
        and bulk(carton.size, service.divisor) <= heaviest
    }),
    cap: min(cap else most, most),
  }
}
