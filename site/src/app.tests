import json
import test_tabs { BrowserTab, css, open_tab }
import ./rules/clauses { Band }
import ./rules/example { example_shop }
import ./rules/measures { Dimensions }
import ./rules/orders { Line, max_quantity }
import ./rules/shop { Shop }

with test_tabs

test "the other screens say so when the shop is empty" {
  tab = open_tab("/")
  for button in ["More", "Start an empty shop", "Coverage"] { tab.click(button) }
  expect tab.is_visible("There are no products in your catalog yet.")
  tab.click("Catalog")
  expect tab.has_text(css("section[aria-label=Boxes]"), "There are none yet.")
}

test "every screen fits a phone" {
  tab = open_tab("/")
  tab.resize(360, 740)
  for screen in ["Coverage", "Catalog", "Workbench"] {
    tab.click(screen)
    expect not tab.overflows_horizontally(css("html"))
  }
}

test "random use doesn't break the page" {
  set_time_limit(120s)
  open_tab("/").run_random_steps(80)
}

// The example shop, with the most of every product in its first order.
fn bulk_buy() -> Shop {
  var shop = example_shop()
  shop.orders[0].lines = shop.products.map(it => Line { product: it.id, quantity: max_quantity })
  shop
}

fn open_with(shop: Shop) -> BrowserTab {
  tab = open_tab("/")
  tab.store(:local, "shop", json.encode(shop))
  tab
}

test "the example's largest order has every unit drawn or named" {
  set_time_limit(60s)
  tab = open_with(bulk_buy())
  expect tab.count(css(".block")) == 6 * 99
  expect tab.has_text(css(".unshippable"), "99 × Wool rug")
}

test "hundreds of tiny things share one box" {
  set_time_limit(60s)
  var shop = bulk_buy()
  for edit product in shop.products {
    (product.size, product.weight) = (Dimensions(product.id, 1 + product.id % 3, 3), 0.005)
  }

  shop.clauses.remove_range(0, 3)
  expect open_with(shop).texts(css(".packed h3")) == ["693 units in 1 parcel by Standard post"]
}

test "the heaviest, largest and dearest things that can be entered are billed exactly" {
  set_time_limit(60s)
  var shop = bulk_buy()
  largest = Dimensions(500, 500, 500)
  for edit it in shop.products { (it.size, it.weight, it.price) = (largest, 1000, 100_000) }
  for edit it in shop.cartons { (it.size, it.max_load, it.tare) = (largest, 1000, 0) }
  for edit it in shop.services {
    (it.max_weight, it.max_length, it.divisor) = (1000, 500, 1000)
  }

  shop.clauses[8].rule =
    :rates([example.post], [example.mainland], [Band { up_to: 1000, price: 99_999.99 }])
  shop.orders[0].lines.truncate(1)
  tab = open_with(shop)
  expect tab.texts(css(".why"))[0]
    == "Feather pillow, boxed by itself, is billed as 125000 kg, above your heaviest band."

  // This is the largest box that any band can reach.
  for edit it in shop.products { it.size.height = 400 }
  shop.cartons[0].size.height = 400
  shop.services[0].divisor = 100_000
  tab.store(:local, "shop", json.encode(shop))
  expect tab.texts(css(".totals dd")) == ["$9,900,000.00", "Free", "$9,900,000.00"]
  expect tab.texts(css(".waived")) == ["A clause makes this free, so you waive $9,899,999.01."]
}
