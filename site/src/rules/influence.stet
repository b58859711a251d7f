// What difference a clause makes.
import ./checkout { Checkout, check_out }
import ./clauses { Clause }
import ./quotes { bands_in }
import ./shop { Shop }

// Whether the parcels or the buyer's options differ.
fn differ(a: Checkout, b: Checkout) -> Bool {
  a.shipment != b.shipment or a.quotes.offers != b.quotes.offers
}

// Whether an order would come out differently without this one clause.
pub fn shapes(shop: Shop, clause: Clause, checkout: Checkout) -> Bool {
  clause.is_on and differ(checkout, check_out(shop.without(clause.id), checkout.order))
}

// The routes for which a clause's prices are never used, because an earlier clause has some.
pub fn overruled_routes(shop: Shop, clause: Clause) -> List<Text> {
  :rates(services, destinations, _) = clause.rule else return []
  position = shop.clauses.find_where(it => it.id == clause.id) else shop.clauses.size
  earlier = shop.clauses[..position].filter(it => it.is_on)
  var routes = List<Text>()
  for service in services {
    for destination in destinations {
      if earlier.any(it => bands_in(it.rule, service, destination) is not none) {
        routes.push("{shop.name_of(service)} to {shop.name_of(destination)}")
      }
    }
  }

  routes
}
