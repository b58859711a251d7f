import ./by_name { service_named }
import ./example { example_shop }
import ./measures { Kilograms }
import ./service_limits { limits_for }

test "bands are skipped only between what one box can weigh and the next is billed as" {
  shop = example_shop()
  bands = List.filled_by(30, i => Band { up_to: Kilograms.units(1000 * (i + 1)), price: 1 })
  courier = service_named(shop, "Courier")
  kept = worth_trying(courier, bands, limits_for(courier, bands, Limits {
    cartons: shop.cartons,
    cap: none,
  }))

  // A full Medium box weighs 12.45 kg, and a Large one is billed as 19.2 to 20.9.
  expect kept.map(band => band.up_to.units / 1000)
    == [1, 2, 3, 4, 5, 6, 7, 8, 9, 10, 11, 12, 19, 20, 30]
}
