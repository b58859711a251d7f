// What a change to the clauses would do to each sample order.
import ./catalog { Id }
import ./checkout { Checkout, check_out_with }
import ./memory { Memory }
import ./quotes { Offer }
import ./reasons { price_label }
import ./shop { Shop }

pub type Effect = strands | frees | alters

// What would change for one sample order.
pub data Impact { key order: Id, name: Text, effect: Effect, details: List<Text> }

// The orders that would come out differently if the shop's clauses were those of `proposed`.
pub fn impacts(checkouts: [Checkout], proposed: Shop, take memory: Memory) -> List<Impact> {
  var found = List<Impact>()
  for now in checkouts {
    then = check_out_with(proposed, now.order, edit memory)
    details = packing_changes(now, then) + option_changes(proposed, now, then)
    if details.is_empty() { continue }
    effect: Effect = match (now.standing(), then.standing()) {
      (:ships(_), :stranded) => :strands
      (:stranded, :ships(_)) => :frees
      else => :alters
    }

    found.push(Impact { order: now.order.id, name: now.order.name, effect, details })
  }

  found.sorted_by(impact => Int(impact.effect))
}

pub fn packing_changes(now: Checkout, then: Checkout) -> List<Text> {
  if now.packing.unshippable.size != then.packing.unshippable.size {
    return ["Unshippable units: {now.packing.unshippable.size} → {then.packing.unshippable.size}"]
  }

  // The packing for no service is only shown while there's no option.
  if not (now.quotes.offers.is_empty() and then.quotes.offers.is_empty()) { return [] }
  (before, after) = (now.packing.parcels.size, then.packing.parcels.size)
  if before != after { return ["Parcels: {before} → {after}"] }
  if now.packing == then.packing { [] } else { ["Packed differently"] }
}

fn option_changes(shop: Shop, now: Checkout, then: Checkout) -> List<Text> {
  shop.services.filter_map(service => {
    (before, after) = (offer_by(now, service.id), offer_by(then, service.id))
    (was, will_be) = (option_label(shop, before), option_label(shop, after))
    var changes = List<Text>()
    if was != will_be { changes.push("{was} → {will_be}") }
    if before is some(one) and after is some(other) {
      stays_free = one.price() == 0 and other.price() == 0
      if stays_free and one.cost() != other.cost() {
        changes.push("you waive {shop.money(one.cost())} → {shop.money(other.cost())}")
      }

      if one.parcels != other.parcels {
        changes.push(repacking(one.parcels.size, other.parcels.size))
      }
    }

    if changes.is_empty() { none } else { some("{service.name}: {changes.join(", ")}") }
  })
}

fn offer_by(checkout: Checkout, service: Id) -> read Offer? {
  checkout.quotes.offers.first_where(it => it.service.id == service)
}

fn option_label(shop: Shop, offer: read Offer?) -> Text {
  price_label(shop, offer?.price() else return "not offered")
}

fn repacking(before: Int, after: Int) -> Text {
  if before == after { return "packed differently" }
  "{before} → {after.with_noun("parcel", "parcels")}"
}
