// Says in words why an order came out as it did.
import ./catalog { Carton, Product }
import ./checkout { Checkout, Standing, cap_for }
import ./clauses { Rule }
import ./measures { Kilograms, Money, kg }
import ./packing { packing_rank }
import ./parcels { Parcel, box_up, forbids }
import ./quotes { Refused }
import ./shop { Shop }
import ./stacking { fits_when_turned }

pub fn price_label(shop: Shop, price: Money) -> Text {
  if price == 0 { "Free" } else { shop.money(price) }
}

pub fn describe_standing(shop: Shop, standing: Standing) -> Text {
  match standing {
    :empty => "Empty"
    :stranded => "No way to ship"
    :ships(price) => if price == 0 { "Ships free" } else { "From {shop.money(price)}" }
  }
}

pub fn why_unshippable(shop: Shop, checkout: Checkout, unit: Product) -> Text {
  if shop.cartons.is_empty() { return "The shop has no boxes yet." }
  roomy = shop.cartons.filter(carton => fits_when_turned(unit.size, carton.size))
  if roomy.is_empty() { return "At {unit.size.label()}, it doesn't fit in any box." }
  is_carried = roomy.any(carton => unit.weight <= carton.max_load)
  if is_carried and cap_for(shop.rules(), checkout.order.destination) is some(cap) {
    return "With its box, it's over your {kg(cap)} limit for {shop.name_of(checkout.order.destination)}."
  }

  "At {kg(unit.weight)}, it's too heavy for every box that it fits in."
}

pub fn why_refused(refused: Refused, destination: Str) -> Text {
  service = refused.service
  match refused.refusal {
    :not_allowed => "No clause offers it for {destination}."
    :no_rates => "No clause gives its prices to {destination}."
    :parcel(index, objection) => "Parcel {index + 1} " + match objection {
      :banned(product) => "holds {product}, which you never send this way."
      :too_heavy(weight) => "weighs {kg(weight)}, over its {kg(service.max_weight)} limit."
      :too_long(length) => "is {length} cm long, over its {service.max_length} cm limit."
      :above_bands(billed) => "is billed as {kg(billed)}, above your heaviest band."
    }
  }
}

// Why a parcel's first unit didn't join the parcels before it. A clause about sharing is only
// blamed if it kept the unit out of a parcel that could have taken it.
pub fn why_separate(
  parcels: [Parcel],
  index: Int,
  cartons: [Carton],
  rules: [Rule],
  cap: Kilograms?,
) -> Text? {
  unit = parcels[index].units[0]
  if rules.any(rule => rule is :alone(products) and products.has(unit.id)) {
    return "Travels alone"
  }

  var note: Text? = none
  for parcel in parcels[..index] {
    if rules.any(rule => rule is :alone(products) and parcel.holds_any(products)) { continue }

    held_then = parcel.units.filter(other => packing_rank(other) <= packing_rank(unit))
    together = held_then + [unit]
    if box_up(together, cartons, none) is none {
      note = note else "Others are full"
    } else if box_up(together, cartons, cap) is none {
      note = "Weight limit"
    } else {
      is_apart = rules.any(rule => rule is :apart(_, _) and forbids(rule, held_then, unit))
      return if is_apart { "Kept apart" } else { "Limit per box" }
    }
  }

  note
}

pub data Tally { product: Product, count: Int }

// Counts the units of each product, in the order that they first appear.
pub fn tally(units: [Product]) -> List<Tally> {
  // The page lists a parcel from this, so no unit may be lost or counted twice on the way.
  claim every row in result { row.count == units.count(unit => unit.id == row.product.id) }
  claim every unit in units { result.any(row => row.product.id == unit.id) }
  claim every i, row in result {
    units.has(row.product)
      and every earlier in 0..i { result[earlier].product.id != row.product.id }
  }

  var counts = Map<Int, Tally>()
  for done, unit in units {
    invariant every id, row in counts {
      row.product.id == id
        and units.has(row.product)
        and row.count == units[..done].count(it => it.id == id)
    }

    invariant every it in units[..done] { counts.has(it.id) }

    counts.get_or_insert(unit.id, Tally { product: unit, count: 0 }).count += 1
  }

  counts.values()
}
