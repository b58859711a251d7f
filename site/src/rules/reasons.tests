import ./checkout { check_out }
import ./clauses { Clause }
import ./example { example_shop }
import ./fixtures { large, mug, oar, oil, pan, pillow, small }
import ./measures { Dimensions }
import ./packing { pack }
import ./quotes { Refusal }

fn reasons_for(units: [Product], rules: [Rule]) -> List<Text> {
  parcels = pack(units, [small, large], rules, none).parcels
  List.filled_by(parcels.size, i => why_separate(parcels, i, rules) else "")
}

expect reasons_for([oil, mug], [:alone([oil.id])]) == ["Travels alone", ""]
expect reasons_for([pan, mug], [:apart([pan.id], [mug.id])]) == ["", "Kept apart"]
expect reasons_for([mug, mug], [:at_most(1, [mug.id])]) == ["", "Limit per box"]
expect reasons_for([pillow, pillow, pillow], []) == ["", "Others are full"]

test "a clause isn't blamed for a parcel that there was no room for anyway" {
  // The pillow doesn't fit on the pot. The mug does, but only goes in afterward.
  pot = Product { ..pan, size: Dimensions(40, 40, 30) }
  expect reasons_for([pot, pillow, mug], [:apart([pillow.id], [mug.id])]) == ["", "Others are full"]
  expect reasons_for([pot, pillow], [:apart([pot.id], [pillow.id])]) == ["", "Others are full"]
}

test "a refusal names the parcel and the limit that it's over" {
  air = example_shop().services[2]
  refusals: List<Refusal> = [:no_rates, :parcel(1, :too_long(61)), :parcel(0, :above_bands(19.2))]
  expect refusals.map(refusal => why_refused(Refused { service: air, refusal }, "Mull")) == [
    "No clause gives its prices to Mull.",
    "Parcel 2 is 61 cm long, over its 60 cm limit.",
    "Parcel 1 is billed as 19.2 kg, above your heaviest band.",
  ]
}

test "an unshippable unit is blamed on what stopped it" {
  var shop = Shop { ..example_shop(), cartons: [small, large] }
  shop.clauses.push(Clause { id: 201, rule: :weight_cap([example.mainland], 3) })
  checkout = check_out(shop, shop.orders[0])
  expect [oar, Product { ..pan, weight: 11 }, pan].map(
    unit => why_unshippable(shop, checkout, unit)
  )
    == [
      "At 41 × 5 × 5 cm, it doesn't fit in any box.",
      "At 11 kg, it's too heavy for every box that it fits in.",
      "With its box, it's over your 3 kg limit for Mainland.",
    ]
  expect why_unshippable(Shop { ..shop, cartons: [] }, checkout, mug)
    == "The shop has no boxes yet."
}
