// Finds each parcel's note, which says why it's separate. The packer keeps no record of that, so
// this tries the parcel's first unit in the earlier ones again.
import ./checkout { Checkout }
import ./clauses { Rule }
import ./packing { packing_rank }
import ./parcels { Limits, Parcel, box_up, forbids }
import ./quotes { Offer, bands_for }
import ./service_limits { limits_for }
import ./stacker { Stacker }

// What can keep a unit out of a parcel. The higher its rank, the nearer the unit came to joining,
// so a clause about sharing is only blamed if it kept the unit out of a parcel that could have
// taken it.
table Obstacle | rank: Int | note: Str {
  room         | 0         | "Others are full"
  cap          | 1         | "Weight limit"
  service      | 2         | "Service limit"
  apart        | 3         | "Kept apart"
  count        | 3         | "Limit per box"
  band         | 4         | "Split for price"
}

// The note for each of an offer's parcels, or with no offer, for each that's packed for no service.
pub fn notes_for(checkout: Checkout, offer: Offer?, rules: [Rule]) -> List<Text?> {
  shipment = checkout.shipment
  parcels = offer?.parcels else checkout.packing.parcels
  by_service = offer.map(it => {
    bands = bands_for(rules, it.service.id, shipment.destination) else panic("it has prices")
    limits_for(it.service, bands, shipment.limits)
  })

  var stacker = Stacker()
  List.filled_by(
    parcels.size,
    i => why_separate(parcels, i, shipment.limits, rules, by_service, edit stacker),
  )
}

// Why a parcel's first unit didn't join the parcels before it. The answer comes from the first of
// those that came nearest to taking it. `limits` are the shop's own, and `by_service` has those of
// an option.
fn why_separate(
  parcels: [Parcel],
  index: Int,
  limits: Limits,
  rules: [Rule],
  by_service: Limits?,
  edit stacker: Stacker,
) -> Text? {
  unit = parcels[index].units[0]
  if rules.any(rule => rule is :alone(products) and products.has(unit.id)) {
    return "Travels alone"
  }

  uncapped = Limits { ..limits, cap: none }
  var obstacles = List<Obstacle>()
  for parcel in parcels[..index] {
    if rules.any(rule => rule is :alone(products) and parcel.holds_any(products)) { continue }

    held_then = parcel.units.filter(other => packing_rank(other) <= packing_rank(unit))
    together = held_then + [unit]
    obstacles.push(
      if box_up(together, uncapped, edit stacker) is none {
        :room
      } else if box_up(together, limits, edit stacker) is none {
        :cap
      } else if by_service is some(it) and box_up(together, it, edit stacker) is none {
        :service
      } else if rules.any(rule => rule is :apart(_, _) and forbids(rule, held_then, unit)) {
        :apart
      } else if rules.any(rule => forbids(rule, held_then, unit)) {
        :count
      } else {
        :band
      }
    )
  }

  obstacles.min_by(it => -it.rank).map(it => Text(it.note))
}
