import test_tabs { css, open_tab }
import ../helpers { open_order, standing, standings, start_gift }

with test_tabs

test "each product is priced to each destination, in the chosen quantity" {
  tab = open_tab("/")
  tab.click("Coverage")

  // The rug goes nowhere, and neither a pillow nor the oil goes overseas.
  expect tab.texts(css("h2")) == ["Gaps: 6 of 28"]
  expect tab.texts(css(".trial"))[..4]
    == ["From $5.00", "From $14.50", "From $24.00", "No way to ship"]
  expect tab.is_visible("1 × Cast iron pan to Overseas: From $29.00")
  tab.type("Units in each order", "2")
  expect tab.texts(css("h2")) == ["Gaps: 6 of 28"]
  expect tab.is_visible("2 × Cast iron pan to Overseas: From $58.00")
}

test "a gap becomes a sample order, just once, and the workbench explains it" {
  tab = open_tab("/")
  for _ in 0..2 {
    tab.click("Coverage")
    tab.click("1 × Feather pillow to Overseas: No way to ship")
    expect standings(tab).size == 8 and tab.value("Order name") == "1 × Feather pillow"
  }

  expect tab.texts(css(".why"))[0]
    == "Feather pillow, boxed by itself, is billed as 19.2 kg, above your heaviest band."
}

test "ordering more never opens a gap, and each price is that of the cheapest packing" {
  tab = open_tab("/")
  tab.click("Coverage")
  for units in 1..=24 {
    tab.type("Units in each order", "{units}")
    expect tab.texts(css("h2")) == ["Gaps: 6 of 28"]
    if units == 5 {
      expect tab.is_visible("5 × Cookbook to Mainland: From $12.70")
    }
  }
}

test "a cell is priced unticked, and picking it leaves a ticked order like it alone" {
  tab = open_tab("/")
  start_gift(tab, "Mainland")
  tab.click("Coverage")
  tab.type("Units in each order", "5")
  tab.click("5 × Cookbook to Mainland: From $12.70")
  expect tab.value("Order name") == "5 × Cookbook" and not tab.is_checked("Send in one box")
  expect standing(tab, "Order 8") == "From $14.00"
    and standing(tab, "5 × Cookbook") == "From $12.70"
  expect standings(tab).size == 9
  open_order(tab, "Order 8")
  expect tab.is_checked("Send in one box")
}
