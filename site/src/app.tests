import json
import test_tabs { BrowserTab, css, open_tab }
import ./rules/example { example_shop }
import ./rules/measures { Dimensions }
import ./rules/orders { Line, max_quantity }
import ./rules/shop { Shop }

with test_tabs

test "the other screens say so when the shop is empty" {
  tab = open_tab("/")
  for button in ["More", "Start an empty shop", "Coverage"] { tab.click(button) }
  expect tab.is_visible("There are no products in your catalog yet.")
  tab.click("Catalog")
  expect tab.has_text(css("section[aria-label=Boxes]"), "There are none yet.")
}

test "every screen fits a phone" {
  tab = open_tab("/")
  tab.resize(360, 740)
  for screen in ["Coverage", "Catalog", "Workbench"] {
    tab.click(screen)
    expect not tab.overflows_horizontally(css("html"))
  }
}

test "random use doesn't break the page" {
  set_time_limit(120s)
  open_tab("/").run_random_steps(80)
}

// The example shop, with the most of every product in its first order.
fn bulk_buy() -> Shop {
  var shop = example_shop()
  shop.orders[0].lines = shop.products.map(it => Line { product: it.id, quantity: max_quantity })
  shop
}

fn open_with(shop: Shop) -> BrowserTab {
  tab = open_tab("/")
  tab.store(:local, "shop", json.encode(shop))
  tab
}

test "the example's largest order has every unit drawn or named" {
  set_time_limit(60s)
  tab = open_with(bulk_buy())
  expect tab.count(css(".block")) == 6 * 99
  expect tab.has_text(css(".unshippable"), "99 × Wool rug")
}

test "hundreds of tiny things share one box" {
  set_time_limit(60s)
  var shop = bulk_buy()
  for edit product in shop.products {
    (product.size, product.weight) = (Dimensions(product.id, 1 + product.id % 3, 3), 0.005)
  }

  shop.clauses.remove_range(0, 3)
  expect open_with(shop).texts(css(".packed h3")) == ["693 units in 1 parcel"]
}
