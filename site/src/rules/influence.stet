// What difference a clause makes, and what a change would do.
import ./catalog { Id }
import ./checkout { Checkout, check_out_with }
import ./clauses { Clause, Rule }
import ./memory { Memory }
import ./orders { Order }
import ./quotes { Offer, bands_in, quote_all }
import ./reasons { price_label }
import ./sentences { listed, topic_of }
import ./shop { Shop }
import ./stacker { Stacker }

// The clauses without which one of an order's options would be different, or if it has none, the
// parcels that are shown in their place.
pub fn shaping_clauses(shop: Shop, checkout: Checkout, edit memory: Memory) -> List<Id> {
  var stacker = Stacker()
  shop.clauses
    .filter(clause => shapes(shop, clause, checkout, edit stacker, edit memory))
    .map(it => it.id)
}

fn shapes(
  shop: Shop,
  clause: Clause,
  checkout: Checkout,
  edit stacker: Stacker,
  edit memory: Memory,
) -> Bool {
  if not (clause.is_on and is_about(clause.rule, checkout.order)) { return false }
  rest = shop.without(clause.id)
  if topic_of(clause.rule) == :packing {
    then = check_out_with(rest, checkout.order, edit memory)
    return then.quotes.offers != checkout.quotes.offers
      or not packing_changes(checkout, then).is_empty()
  }

  // Packing is the slow part, so it's only done again for the services that the clause names.
  named =
    shop.services.filter(service => clause.rule.mentions().any(((_, ids)) => ids.has(service.id)))
  checkout.packing.unshippable.is_empty()
    and quote_all(named, checkout.shipment, rest.rules(), edit stacker, edit memory).offers
      != checkout.quotes.offers.filter(offer => named.has(offer.service))
}

fn is_about(rule: Rule, order: Order) -> Bool {
  not order.lines.is_empty() and rule.mentions().all(((subject, ids)) => match subject {
    :product => order.lines.any(line => ids.has(line.product))
    :destination => ids.has(order.destination)
    :service => true
  })
}

// The routes for which a clause's prices are never used, because an earlier clause has some.
pub fn overruled_routes(shop: Shop, clause: Clause) -> List<Text> {
  :rates(services, destinations, _) = clause.rule else return []
  position = shop.clauses.find_where(it => it.id == clause.id) else shop.clauses.size
  earlier = shop.clauses[..position].filter(it => it.is_on)
  var routes = List<Text>()
  for service in services {
    for destination in destinations {
      if earlier.any(it => bands_in(it.rule, service, destination) is not none) {
        routes.push("{shop.name_of(service)} to {shop.name_of(destination)}")
      }
    }
  }

  routes
}

pub type Effect = strands | frees | alters

// What would change for one sample order.
pub data Impact { key order: Id, name: Text, effect: Effect, details: List<Text> }

// The orders that would come out differently if the shop's clauses were those of `proposed`.
pub fn impacts(checkouts: [Checkout], proposed: Shop, take memory: Memory) -> List<Impact> {
  var found = List<Impact>()
  for now in checkouts {
    then = check_out_with(proposed, now.order, edit memory)
    details = packing_changes(now, then) + option_changes(proposed, now, then)
    if details.is_empty() { continue }
    effect: Effect = match (now.standing(), then.standing()) {
      (:ships(_), :stranded) => :strands
      (:stranded, :ships(_)) => :frees
      else => :alters
    }

    found.push(Impact { order: now.order.id, name: now.order.name, effect, details })
  }

  found.sorted_by(impact => Int(impact.effect))
}

fn packing_changes(now: Checkout, then: Checkout) -> List<Text> {
  if now.packing.unshippable.size != then.packing.unshippable.size {
    return ["Unshippable units: {now.packing.unshippable.size} → {then.packing.unshippable.size}"]
  }

  // The packing for no service is only shown while there's no option.
  if not (now.quotes.offers.is_empty() and then.quotes.offers.is_empty()) { return [] }
  (before, after) = (now.packing.parcels.size, then.packing.parcels.size)
  if before != after { return ["Parcels: {before} → {after}"] }
  if now.packing == then.packing { [] } else { ["Packed differently"] }
}

fn option_changes(shop: Shop, now: Checkout, then: Checkout) -> List<Text> {
  shop.services.filter_map(service => {
    (before, after) = (offer_by(now, service.id), offer_by(then, service.id))
    (was, will_be) = (option_label(shop, before), option_label(shop, after))
    var changes = List<Text>()
    if was != will_be { changes.push("{was} → {will_be}") }
    if before is some(one) and after is some(other) {
      if was == will_be and one.cost() != other.cost() {
        changes.push("you waive {shop.money(one.cost())} → {shop.money(other.cost())}")
      }

      if one.parcels != other.parcels {
        changes.push(repacking(one.parcels.size, other.parcels.size))
      }
    }

    if changes.is_empty() { none } else { some("{service.name}: {changes.join(", ")}") }
  })
}

fn offer_by(checkout: Checkout, service: Id) -> read Offer? {
  checkout.quotes.offers.first_where(it => it.service.id == service)
}

fn option_label(shop: Shop, offer: read Offer?) -> Text {
  price_label(shop, offer?.price() else return "not offered")
}

fn repacking(before: Int, after: Int) -> Text {
  if before == after { return "packed differently" }
  "{before} → {after.with_noun("parcel", "parcels")}"
}

// Says what else would go if something were removed from the shop.
pub fn losses(shop: Shop, id: Id) -> Text? {
  left = shop.without(id)
  effects = [
    ("removes", shop.clauses.size - left.clauses.size, "clause"),
    ("shortens", Int(left.clauses.count(it => not shop.clauses.has(it))), "clause"),
    ("removes", shop.orders.size - left.orders.size, "sample order"),
    ("changes", Int(left.orders.count(it => not shop.orders.has(it))), "sample order"),
  ]
  var phrases = List<Text>()
  for (verb, count, noun) in effects {
    if count > 0 { phrases.push("{verb} {count.with_noun(noun, "{noun}s")}") }
  }

  if phrases.is_empty() { none } else { "That also {listed(phrases, "and")}." }
}
