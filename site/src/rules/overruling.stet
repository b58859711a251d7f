// Only the first clause that prices a route is used. This finds where a later one loses out.
import ./clauses { Clause }
import ./quotes { bands_in }
import ./shop { Shop }

// The routes for which a clause's prices are never used, because an earlier clause has some.
pub fn overruled_routes(shop: Shop, clause: Clause) -> List<Text> {
  :rates(services, destinations, _) = clause.rule else return []
  position = shop.clauses.find_where(it => it.id == clause.id) else shop.clauses.size
  earlier = shop.clauses[..position].filter(it => it.is_on)
  var routes = List<Text>()
  for service in services {
    for destination in destinations {
      if earlier.any(it => bands_in(it.rule, service, destination) is not none) {
        routes.push("{shop.name_of(service)} to {shop.name_of(destination)}")
      }
    }
  }

  routes
}
