// What a service's limits mean for the packer.
import ./billing { bulk, is_within_limits }
import ./catalog { Carton, Product, Service }
import ./clauses { Band }
import ./measures { Kilograms }
import ./parcels { Limits, could_hold, takes }

// The narrower limits allow nothing that the wider ones don't.
pub spec fn is_within(narrower: Limits, wider: Limits) -> Bool {
  (every carton in narrower.cartons { wider.cartons.has(carton) })
    and narrower.cap is some(cap)
    and cap <= (wider.cap else cap)
}

// Whatever is packed within the limits, it's short and light enough for the service, and has a
// band.
pub spec fn keeps_to(limits: Limits, service: Service, bands: [Band]) -> Bool {
  cap = limits.cap else return false
  cap <= service.max_weight and every carton in limits.cartons {
    carton.size.longest_side() <= service.max_length and any band in bands {
      cap <= band.up_to and bulk(carton.size, service.divisor) <= band.up_to
    }
  }
}

// A box's length and bulk don't depend on what's in it, so a service narrows the shop's limits to
// fewer boxes and a lower cap.
pub fn limits_for(service: Service, bands: [Band], wider: Limits) -> Limits {
  claim every units: List<Product> {
    result.cartons.first_where(it => takes(it, units, result.cap)) == wider.cartons.first_where(
      it => takes(it, units, wider.cap) and is_within_limits(it, units, service, bands)
    )
  }

  claim every carton: Carton, unit: Product {
    (result.cartons.has(carton) and could_hold(carton, unit, result.cap))
      == (wider.cartons.has(carton)
        and could_hold(carton, unit, wider.cap)
        and is_within_limits(carton, [unit], service, bands))
  }

  claim is_within(result, wider) and keeps_to(result, service, bands)

  heaviest: Kilograms = bands.map(band => Kilograms(band.up_to)).max() else 0
  most = min(service.max_weight, heaviest)
  Limits {
    cartons: wider.cartons.filter(carton => {
      carton.size.longest_side() <= service.max_length
        and bulk(carton.size, service.divisor) <= heaviest
    }),
    cap: min(wider.cap else most, most),
  }
}
