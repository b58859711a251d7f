import json
import random
import test_tabs { css, open_tab }
import ./helpers { open_order, open_with, options, pick, pick_option, save_elsewhere, standing }
import ./rules/by_name { carton_named, clause_saying, order_named, service_named }
import ./rules/catalog { Product }
import ./rules/clauses { Band }
import ./rules/example { example_shop }
import ./rules/measures { Dimensions, Kilograms, Money }
import ./rules/orders { Line, Order, max_quantity }
import ./rules/sentences { topic_of }
import ./rules/shop { Shop }

with test_tabs

test "README.md's first clause goes as it says" {
  set_time_limit(60s)
  tab = open_tab("/")
  for button in ["Add a packing clause", "Keep apart"] { tab.click(button) }
  pick(tab, "Keep", "Feather pillow")
  pick(tab, "apart from", "Beeswax candle")
  expect tab.texts(css(".impact > *")) == [
    "Guest room",
    "Standard post: $14.50 → $19.70, 1 → 2 parcels · Courier: $22.00 → $31.50, 1 → 2 parcels · "
      + "Cargo bike: $5.00 → $10.00, 1 → 2 parcels",
  ]

  tab.click("Save")
  open_order(tab, "Guest room")
  expect options(tab) == ["Cargo bike $10.00", "Standard post $19.70", "Courier $31.50"]
  expect tab.texts(css(".shaping .sentence")).has("Keep Feather pillow apart from Beeswax candle")

  pick_option(tab, "Standard post")
  expect tab.texts(css(".parcel h4, .contents li, .note"))
    == ["Large box", "2 × Feather pillow", "Kept apart", "Bottle box", "3 × Beeswax candle"]
  expect tab.texts(css(".parcel dd"))
    == ["2.7 kg", "16 kg", "$14.50", "1.05 kg", "0.816 kg", "$5.20"]
  expect tab.texts(css(".band dt")) == ["Up to 20 kg", "Up to 2 kg"]

  tab.click("Undo the last change")
  expect standing(tab, "Guest room") == "From $5.00"
}

test "the other screens say so when the shop is empty" {
  tab = open_tab("/")
  for button in ["More", "Start an empty shop", "Coverage"] { tab.click(button) }
  expect tab.is_visible("There are no products in your catalog yet.")
  tab.click("Catalog")
  expect tab.has_text(css("section[aria-label=Boxes]"), "There are none yet.")
}

test "every screen fits a phone" {
  tab = open_tab("/")
  tab.resize(360, 740)
  for screen in ["Coverage", "Catalog", "Workbench"] {
    tab.click(screen)
    expect not tab.overflows_horizontally(css("html"))
  }
}

test "random use doesn't break the page" {
  set_time_limit(120s)
  open_tab("/").run_random_steps(80)
}

// The example shop, with the most of every product in Housewarming.
fn bulk_buy() -> Shop {
  var shop = example_shop()
  lines = shop.products.map(it => Line { product: it.id, quantity: max_quantity })
  order_named(edit shop, "Housewarming").lines = lines
  shop
}

test "the example's largest order has every unit drawn or named" {
  set_time_limit(60s)
  tab = open_with(bulk_buy())
  expect tab.count(css(".block")) == 6 * 99
  expect tab.has_text(css(".unshippable"), "99 × Wool rug")
}

test "hundreds of tiny things share one box" {
  set_time_limit(60s)
  var shop = bulk_buy()
  for edit product in shop.products {
    (product.size, product.weight) = (Dimensions(product.id, 1 + product.id % 3, 3), 0.005)
  }

  shop.clauses.retain(it => topic_of(it.rule) != :packing)
  tab = open_with(shop)
  expect tab.texts(css(".packed h3")) == ["693 units in 1 parcel by Standard post"]
  tab.click("Send in one box")
  expect tab.texts(css(".parcel-count")) == ["1 parcel", "1 parcel"]
}

test "the heaviest, largest and dearest things that can be entered are billed exactly" {
  set_time_limit(60s)
  var shop = bulk_buy()
  largest = Dimensions(500, 500, 500)
  for edit it in shop.products { (it.size, it.weight, it.price) = (largest, 1000, 100_000) }
  for edit it in shop.cartons { (it.size, it.max_load, it.tare) = (largest, 1000, 0) }
  for edit it in shop.services {
    (it.max_weight, it.max_length, it.divisor) = (1000, 500, 1000)
  }

  clause_saying(edit shop, "Price Standard post to Town and Mainland").rule =
    :rates([example.post], [example.mainland], [Band { up_to: 1000, price: 99_999.99 }])
  order_named(edit shop, "Housewarming").lines.retain(it => it.product == example.pillow)
  tab = open_with(shop)
  expect tab.texts(css(".why"))[0]
    == "Feather pillow, boxed by itself, is billed as 125000 kg, above your heaviest band."

  // This is the largest box that any band can reach.
  for edit it in shop.products { it.size.height = 400 }
  carton_named(edit shop, "Bottle box").size.height = 400
  service_named(edit shop, "Standard post").divisor = 100_000
  save_elsewhere(tab, json.encode(shop))
  expect tab.texts(css(".totals dd")) == ["$9,900,000.00", "Free", "$9,900,000.00"]
  expect tab.texts(css(".waived")) == ["A clause makes this free, so you waive $9,899,999.01."]
}

// A hundred products and thirty orders, with every service going everywhere in ten bands.
fn busy_shop() -> Shop {
  var shop = example_shop(), rng = random.new(7)
  for id in 1000..1093 {
    size = Dimensions(4 + rng.below(26), 4 + rng.below(16), 2 + rng.below(12))
    weight = Kilograms.units(50 + rng.below(1500))
    shop.products.push(Product { id, name: "Thing {id}", weight, size, price: 9 })
  }

  (services, places) = (shop.ids_of(:service), shop.ids_of(:destination))
  bands = [1, 2, 3, 4, 6, 8, 12, 16, 24, 30].map(kilos => {
    Band { up_to: Kilograms.units(kilos * 1000), price: Money.units(300 + kilos * (90 + kilos)) }
  })

  clause_saying(edit shop, "For Town, offer Cargo bike").rule = :allow(places, services)
  clause_saying(edit shop, "Price Standard post to Town and Mainland").rule =
    :rates(services, places, bands)
  for id in 2000..2023 {
    var order = Order { id, name: "Order {id}", destination: places[id % 4] }
    for _ in 0..5 { order.add(1000 + rng.below(93), 1 + rng.below(4)) }
    shop.orders.push(order)
  }

  shop
}

// To time each step, run `stet profile site/src/app.tests --only busy`.
test "a busy shop is changed, and its coverage drawn" {
  set_time_limit(120s)
  tab = open_with(busy_shop())
  tab.click(css(".tile strong", text: "Order 2000"))
  expect tab.count(css(".option")) == 4
  tab.click("Use: Keep Cast iron pan apart from Stoneware mug")
  expect tab.texts(css(".score span")) == ["29 can ship", "1 with no way to ship"]
  tab.click("Send in one box")
  expect tab.count(css(".option")) == 4
  tab.click("Coverage")
  expect tab.texts(css("h2")) == ["Gaps: 4 of 400"]
  tab.type("Units in each order", "24")
  expect tab.texts(css("h2")) == ["Gaps: 4 of 400"]
}
