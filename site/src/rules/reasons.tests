import ./by_name { order_named, service_named }
import ./checkout { check_out }
import ./clauses { Clause }
import ./example { example_shop }
import ./fixtures { boxed, large, mug, oar, pan, small }
import ./quotes { Refusal }

test "a refusal names the product and the limit that it's over" {
  air = copy service_named(example_shop(), "Air mail")
  alone = boxed([pan], [small], none) else panic("it fits")
  refusals: List<Refusal> = [
    :no_rates,
    :unit(alone, :too_long(61)),
    :unit(alone, :too_heavy(5.5)),
    :unit(alone, :above_bands(19.2)),
  ]
  expect refusals.map(refusal => why_refused(Refused { service: air, refusal }, "Mull")) == [
    "No clause gives its prices to Mull.",
    "pan, boxed by itself, is 61 cm long, over its 60 cm limit.",
    "pan, boxed by itself, weighs 5.5 kg, over its 5 kg limit.",
    "pan, boxed by itself, is billed as 19.2 kg, above your heaviest band.",
  ]
}

test "an unshippable unit is blamed on what stopped it" {
  var shop = Shop { ..example_shop(), cartons: [small, large] }
  shop.clauses.push(Clause { id: 201, rule: :weight_cap([example.mainland], 3) })
  checkout = check_out(shop, order_named(shop, "Housewarming"))
  expect [oar, Product { ..pan, weight: 11 }, pan].map(
    unit => why_unshippable(shop, checkout, unit)
  )
    == [
      "At 41 × 5 × 5 cm, it doesn't fit in any box.",
      "At 11 kg, it's too heavy for every box that it fits in.",
      "With its box, it's over your 3 kg limit for Mainland.",
    ]
  expect why_unshippable(Shop { ..shop, cartons: [] }, checkout, mug)
    == "The shop has no boxes yet."
}
