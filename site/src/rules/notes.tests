import ./catalog { Product }
import ./checkout { cap_for, check_out }
import ./fixtures { boxed, large, mug, oil, pack_up, pan, pillow, small }
import ./measures { Dimensions }
import ./packing { heaviest_first }
import ./shop { Shop }
import ./sketches { Sketch }

fn reasons_for(units: [Product], rules: [Rule]) -> List<Text> {
  var stacker = Stacker()
  parcels = pack_up(units, [small, large], rules, none).parcels
  List.filled_by(
    parcels.size,
    i => why_separate(
      parcels,
      i,
      Limits { cartons: [small, large], cap: none },
      rules,
      none,
      edit stacker,
    ) else "",
  )
}

expect reasons_for([oil, mug], [:alone([oil.id])]) == ["Travels alone", ""]
expect reasons_for([pan, mug], [:apart([pan.id], [mug.id])]) == ["", "Kept apart"]
expect reasons_for([mug, mug], [:at_most(1, [mug.id])]) == ["", "Limit per box"]
expect reasons_for([pillow, pillow, pillow], []) == ["", "Others are full"]

test "a clause isn't blamed for a parcel that there was no room for anyway" {
  // The pillow doesn't fit on the pot. The mug does, but only goes in afterward.
  pot = Product { ..pan, size: Dimensions(40, 40, 30) }
  expect reasons_for([pot, pillow, mug], [:apart([pillow.id], [mug.id])]) == ["", "Others are full"]
  expect reasons_for([pot, pillow], [:apart([pot.id], [pillow.id])]) == ["", "Others are full"]
}

// The parcels that there were just before this one was started, found by packing ever more units.
fn parcels_before(index: Int, shop: Shop, checkout: Checkout) -> List<Parcel> {
  queue = heaviest_first(checkout.packing.parcels.flat_map(parcel => parcel.units))
  cap = cap_for(shop.rules(), checkout.order.destination)
  stages = List.filled_by(
    queue.size,
    n => pack_up(queue[..n], checkout.shipment.limits.cartons, shop.rules(), cap).parcels,
  )
  stages.last_where(stage => stage.size == index) else panic("parcels are started one at a time")
}

fn is_true_note(note: Str, index: Int, shop: Shop, checkout: Checkout) -> Bool {
  (rules, unit) = (shop.rules(), checkout.packing.parcels[index].units[0])
  loners = rules.filter(rule => rule is :alone(_))
  if loners.any(rule => forbids(rule, [], unit)) { return note == "Travels alone" }

  cap = cap_for(rules, checkout.order.destination)
  open = parcels_before(index, shop, checkout)
    .filter(it => not loners.any(rule => forbids(rule, it.units, unit)))
  roomy = open.filter(it => boxed(it.units + [unit], shop.cartons, none) is not none)
  light = open.filter(it => boxed(it.units + [unit], shop.cartons, cap) is not none)
  to_blame = rules.filter(rule => light.any(it => forbids(rule, it.units, unit)))
  match note {
    "" => open.is_empty()
    "Others are full" => roomy.is_empty() and not open.is_empty()
    "Weight limit" => light.size < roomy.size
    "Kept apart" => to_blame.any(rule => rule is :apart(_, _))
    "Limit per box" => to_blame.any(rule => rule is :at_most(_, _))
    else => false
  }
}

test "each parcel's note was true when the parcel was started" (sketch: Sketch) {
  shop = sketch.shop()
  for order in shop.orders {
    checkout = check_out(shop, order)
    for i, note in notes_for(checkout, none, shop.rules()) {
      expect is_true_note(note else "", i, shop, checkout)
    }
  }
}
