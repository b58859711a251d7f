// Which clauses make a difference to an order. The rulebook marks those.
import ./catalog { Id }
import ./checkout { Checkout, check_out_with }
import ./clauses { Clause, Rule }
import ./memory { Memory }
import ./orders { Order }
import ./previews { packing_changes }
import ./quotes { quote_all }
import ./sentences { topic_of }
import ./shop { Shop }
import ./stacker { Stacker }

// The clauses without which one of an order's options would be different, or if it has none, the
// parcels that are shown in their place.
pub fn shaping_clauses(shop: Shop, checkout: Checkout, edit memory: Memory) -> List<Id> {
  // `memory` may lack the order's packing without each clause. Those that are worked out again try
  // much the same loads, so they share a stacker, which is too large to keep afterward.
  var stacker = Stacker()
  shop.clauses
    .filter(clause => shapes(shop, clause, checkout, edit stacker, edit memory))
    .map(it => it.id)
}

fn shapes(
  shop: Shop,
  clause: Clause,
  checkout: Checkout,
  edit stacker: Stacker,
  edit memory: Memory,
) -> Bool {
  if not (clause.is_on and is_about(clause.rule, checkout.order)) { return false }
  rest = shop.without(clause.id)
  if topic_of(clause.rule) == :packing {
    then = check_out_with(rest, checkout.order, edit memory)
    return then.quotes.offers != checkout.quotes.offers
      or not packing_changes(checkout, then).is_empty()
  }

  // Packing is the slow part, so it's only done again for the services that the clause names.
  named =
    shop.services.filter(service => clause.rule.mentions().any(((_, ids)) => ids.has(service.id)))
  checkout.packing.unshippable.is_empty()
    and quote_all(named, checkout.shipment, rest.rules(), edit stacker, edit memory).offers
      != checkout.quotes.offers.filter(offer => named.has(offer.service))
}

fn is_about(rule: Rule, order: Order) -> Bool {
  not order.lines.is_empty() and rule.mentions().all(((subject, ids)) => match subject {
    :product => order.lines.any(line => ids.has(line.product))
    :destination => ids.has(order.destination)
    :service => true
  })
}
