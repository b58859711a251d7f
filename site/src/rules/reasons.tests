import ./by_name { order_named, service_named }
import ./checkout { check_out }
import ./clauses { Clause }
import ./example { example_shop }
import ./fixtures { boxed, large, mug, oar, oil, pack_up, pan, pillow, small }
import ./measures { Dimensions }
import ./packing { heaviest_first }
import ./quotes { Refusal }
import ./sketches { Sketch }

fn reasons_for(units: [Product], rules: [Rule]) -> List<Text> {
  var stacker = Stacker()
  parcels = pack_up(units, [small, large], rules, none).parcels
  List.filled_by(
    parcels.size,
    i => why_separate(parcels, i, [small, large], rules, none, none, edit stacker) else "",
  )
}

expect reasons_for([oil, mug], [:alone([oil.id])]) == ["Travels alone", ""]
expect reasons_for([pan, mug], [:apart([pan.id], [mug.id])]) == ["", "Kept apart"]
expect reasons_for([mug, mug], [:at_most(1, [mug.id])]) == ["", "Limit per box"]
expect reasons_for([pillow, pillow, pillow], []) == ["", "Others are full"]

test "a clause isn't blamed for a parcel that there was no room for anyway" {
  // The pillow doesn't fit on the pot. The mug does, but only goes in afterward.
  pot = Product { ..pan, size: Dimensions(40, 40, 30) }
  expect reasons_for([pot, pillow, mug], [:apart([pillow.id], [mug.id])]) == ["", "Others are full"]
  expect reasons_for([pot, pillow], [:apart([pot.id], [pillow.id])]) == ["", "Others are full"]
}

// The parcels that there were just before this one was started, found by packing ever more units.
fn parcels_before(index: Int, shop: Shop, checkout: Checkout) -> List<Parcel> {
  queue = heaviest_first(checkout.packing.parcels.flat_map(parcel => parcel.units))
  cap = cap_for(shop.rules(), checkout.order.destination)
  stages = List.filled_by(
    queue.size,
    n => pack_up(queue[..n], checkout.shipment.cartons, shop.rules(), cap).parcels,
  )
  stages.last_where(stage => stage.size == index) else panic("parcels are started one at a time")
}

fn is_true_note(note: Str, index: Int, shop: Shop, checkout: Checkout) -> Bool {
  (rules, unit) = (shop.rules(), checkout.packing.parcels[index].units[0])
  loners = rules.filter(rule => rule is :alone(_))
  if loners.any(rule => forbids(rule, [], unit)) { return note == "Travels alone" }

  cap = cap_for(rules, checkout.order.destination)
  open = parcels_before(index, shop, checkout)
    .filter(it => not loners.any(rule => forbids(rule, it.units, unit)))
  roomy = open.filter(it => boxed(it.units + [unit], shop.cartons, none) is not none)
  light = open.filter(it => boxed(it.units + [unit], shop.cartons, cap) is not none)
  to_blame = rules.filter(rule => light.any(it => forbids(rule, it.units, unit)))
  match note {
    "" => open.is_empty()
    "Others are full" => roomy.is_empty() and not open.is_empty()
    "Weight limit" => light.size < roomy.size
    "Kept apart" => to_blame.any(rule => rule is :apart(_, _))
    "Limit per box" => to_blame.any(rule => rule is :at_most(_, _))
    else => false
  }
}

test "each parcel's note was true when the parcel was started" (sketch: Sketch) {
  shop = sketch.shop()
  for order in shop.orders {
    checkout = check_out(shop, order)
    for i, note in notes(checkout, none, shop.rules()) {
      expect is_true_note(note else "", i, shop, checkout)
    }
  }
}

test "a refusal names the product and the limit that it's over" {
  air = copy service_named(example_shop(), "Air mail")
  alone = boxed([pan], [small], none) else panic("it fits")
  refusals: List<Refusal> = [
    :no_rates,
    :unit(alone, :too_long(61)),
    :unit(alone, :too_heavy(5.5)),
    :unit(alone, :above_bands(19.2)),
  ]
  expect refusals.map(refusal => why_refused(Refused { service: air, refusal }, "Mull")) == [
    "No clause gives its prices to Mull.",
    "pan, boxed by itself, is 61 cm long, over its 60 cm limit.",
    "pan, boxed by itself, weighs 5.5 kg, over its 5 kg limit.",
    "pan, boxed by itself, is billed as 19.2 kg, above your heaviest band.",
  ]
}

test "an unshippable unit is blamed on what stopped it" {
  var shop = Shop { ..example_shop(), cartons: [small, large] }
  shop.clauses.push(Clause { id: 201, rule: :weight_cap([example.mainland], 3) })
  checkout = check_out(shop, order_named(shop, "Housewarming"))
  expect [oar, Product { ..pan, weight: 11 }, pan].map(
    unit => why_unshippable(shop, checkout, unit)
  )
    == [
      "At 41 × 5 × 5 cm, it doesn't fit in any box.",
      "At 11 kg, it's too heavy for every box that it fits in.",
      "With its box, it's over your 3 kg limit for Mainland.",
    ]
  expect why_unshippable(Shop { ..shop, cartons: [] }, checkout, mug)
    == "The shop has no boxes yet."
}
