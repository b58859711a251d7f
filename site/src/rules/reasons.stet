// Says in words why an order came out as it did.
import ./catalog { Carton, Product }
import ./checkout { Checkout, Standing, cap_for }
import ./clauses { Rule }
import ./limits { Limits, limits_for }
import ./measures { Kilograms, Money, kg }
import ./packing { packing_rank }
import ./parcels { Parcel, box_up, forbids }
import ./quotes { Offer, Refused, bands_for }
import ./shop { Shop }
import ./spots { fits_when_turned }
import ./stacker { Stacker }

pub fn price_label(shop: Shop, price: Money) -> Text {
  if price == 0 { "Free" } else { shop.money(price) }
}

pub fn describe_standing(shop: Shop, standing: Standing) -> Text {
  match standing {
    :empty => "Empty"
    :stranded => "No way to ship"
    :ships(price) => if price == 0 { "Ships free" } else { "From {shop.money(price)}" }
  }
}

pub fn why_unshippable(shop: Shop, checkout: Checkout, unit: Product) -> Text {
  if shop.cartons.is_empty() { return "The shop has no boxes yet." }
  roomy = shop.cartons.filter(carton => fits_when_turned(unit.size, carton.size))
  if roomy.is_empty() { return "At {unit.size.label()}, it doesn't fit in any box." }
  is_carried = roomy.any(carton => unit.weight <= carton.max_load)
  if is_carried and cap_for(shop.rules(), checkout.order.destination) is some(cap) {
    return "With its box, it's over your {kg(cap)} limit for {shop.name_of(checkout.order.destination)}."
  }

  "At {kg(unit.weight)}, it's too heavy for every box that it fits in."
}

pub fn why_refused(refused: Refused, destination: Str) -> Text {
  service = refused.service
  match refused.refusal {
    :not_allowed => "No clause offers it for {destination}."
    :no_rates => "No clause gives its prices to {destination}."
    :unit(alone, objection) => {
      boxed = "{alone.units[0].name}, boxed by itself,"
      match objection {
        :banned(product) => "The order holds {product}, which you never send this way."
        :too_heavy(weight) =>
          "{boxed} weighs {kg(weight)}, over its {kg(service.max_weight)} limit."
        :too_long(length) => "{boxed} is {length} cm long, over its {service.max_length} cm limit."
        :above_bands(billed) => "{boxed} is billed as {kg(billed)}, above your heaviest band."
      }
    }
  }
}

// What can keep a unit out of a parcel. The higher its rank, the nearer the unit came to joining,
// so a clause about sharing is only blamed if it kept the unit out of a parcel that could have
// taken it.
table Obstacle | rank: Int | note: Str {
  room         | 0         | "Others are full"
  cap          | 1         | "Weight limit"
  service      | 2         | "Service limit"
  apart        | 3         | "Kept apart"
  count        | 3         | "Limit per box"
  band         | 4         | "Split for price"
}

// The note for each of an offer's parcels, or with no offer, for each that's packed for no service.
pub fn notes(checkout: Checkout, offer: Offer?, rules: [Rule]) -> List<Text?> {
  shipment = checkout.shipment
  parcels = offer?.parcels else checkout.packing.parcels
  limits = offer.map(it => {
    bands = bands_for(rules, it.service.id, shipment.destination) else panic("it has prices")
    limits_for(it.service, bands, shipment.cartons, shipment.cap)
  })

  var stacker = Stacker()
  List.filled_by(
    parcels.size,
    i => why_separate(parcels, i, shipment.cartons, rules, shipment.cap, limits, edit stacker),
  )
}

// Why a parcel's first unit didn't join the parcels before it. The answer comes from the first of
// those that came nearest to taking it.
fn why_separate(
  parcels: [Parcel],
  index: Int,
  cartons: [Carton],
  rules: [Rule],
  cap: Kilograms?,
  limits: Limits?,
  edit stacker: Stacker,
) -> Text? {
  unit = parcels[index].units[0]
  if rules.any(rule => rule is :alone(products) and products.has(unit.id)) {
    return "Travels alone"
  }

  var obstacles = List<Obstacle>()
  for parcel in parcels[..index] {
    if rules.any(rule => rule is :alone(products) and parcel.holds_any(products)) { continue }

    held_then = parcel.units.filter(other => packing_rank(other) <= packing_rank(unit))
    together = held_then + [unit]
    obstacles.push(
      if box_up(together, cartons, none, edit stacker) is none {
        :room
      } else if box_up(together, cartons, cap, edit stacker) is none {
        :cap
      } else if limits is some(it) and box_up(together, it.cartons, it.cap, edit stacker) is none {
        :service
      } else if rules.any(rule => rule is :apart(_, _) and forbids(rule, held_then, unit)) {
        :apart
      } else if rules.any(rule => forbids(rule, held_then, unit)) {
        :count
      } else {
        :band
      }
    )
  }

  obstacles.min_by(it => -it.rank).map(it => Text(it.note))
}

pub data Tally { product: Product, count: Int }

// Counts the units of each product, in the order that they first appear.
pub fn tally(units: [Product]) -> List<Tally> {
  // The page lists a parcel from this, so no unit may be lost or counted twice on the way.
  claim every row in result { row.count == units.count(unit => unit.id == row.product.id) }
  claim every unit in units { result.any(row => row.product.id == unit.id) }
  claim every i, row in result {
    units.has(row.product)
      and every earlier in 0..i { result[earlier].product.id != row.product.id }
  }

  var counts = Map<Int, Tally>()
  for done, unit in units {
    invariant every id, row in counts {
      row.product.id == id
        and units.has(row.product)
        and row.count == units[..done].count(it => it.id == id)
    }

    invariant every it in units[..done] { counts.has(it.id) }

    counts.get_or_insert(unit.id, Tally { product: unit, count: 0 }).count += 1
  }

  counts.values()
}
