import test_tabs { BrowserTab, css, open_tab }
import ../helpers { open_order, options, pick_option, standing, start_gift, start_order }

with test_tabs

test "the cheapest option is picked, and each parcel shows how it's billed" {
  tab = open_tab("/")
  expect options(tab) == ["Standard post $26.40", "Courier $42.50"]
  expect tab.texts(css(".totals dd")) == ["$204.00", "$26.40", "$230.40"]
  expect tab.texts(css(".parcel:nth-child(1) dt")) == ["Weight", "Bulk, billed", "Up to 20 kg"]
  expect tab.texts(css(".parcel:nth-child(1) dd")) == ["6.1 kg", "16 kg", "$14.50"]
  expect tab.texts(css(".parcel:nth-child(2) dt"))
    == ["Weight, billed", "Bulk", "Up to 2 kg", "Surcharge"]
  expect tab.texts(css(".parcel:nth-child(2) dd")) == ["1.45 kg", "0.816 kg", "$5.20", "$1.50"]
  expect tab.attribute(css(".parcel:first-child .measure:first-child"), "style")?.contains("38%")
    == true
}

test "picking another service bills the parcels its way" {
  tab = open_tab("/")
  expect tab.texts(css(".parcel-count")) == ["3 parcels", "3 parcels"]
  pick_option(tab, "Courier")
  expect tab.texts(css(".packed h3")) == ["8 units in 3 parcels by Courier"]
  expect tab.texts(css(".parcel:nth-child(1) dd")) == ["6.1 kg", "19.2 kg", "$22.00"]
  expect tab.texts(css(".totals dd")) == ["$204.00", "$42.50", "$246.50"]
}

test "free delivery says what the shop gives up" {
  tab = open_tab("/")
  open_order(tab, "Bistro kitchen")
  expect tab.texts(css(".totals dd")) == ["$258.00", "Free", "$258.00"]

  // That's 14.50 + 7.50 + 6.70 + 6.70.
  expect tab.texts(css(".waived")) == ["A clause makes this free, so you waive $35.40."]
}

test "a stranded order has no options, and each service's reason" {
  tab = open_tab("/")
  open_order(tab, "Gift abroad")
  expect options(tab).is_empty() and tab.is_visible("No service can take all of it to Overseas.")
  expect tab.texts(css(".why")) == [
    "The order holds Olive oil, which you never send this way.",
    "No clause offers it for Overseas.",
    "No clause offers it for Overseas.",
    "No clause offers it for Overseas.",
  ]
  expect tab.texts(css(".packed h3")) == ["2 units in 2 parcels"]
  expect tab.texts(css(".parcel h4")) == ["Bottle box", "Small box"]
  open_order(tab, "Hall rug")
  expect options(tab).is_empty()
  expect tab.is_visible("Nothing is offered while part of an order is unshippable.")
}

test "an order that's too heavy for a service in one parcel is offered in two" {
  tab = open_tab("/")
  open_order(tab, "Pair of pans")
  expect options(tab) == ["Air mail $58.00"] and tab.texts(css(".parcel-count")) == ["2 parcels"]
  expect tab.texts(css(".parcel h4")) == ["Medium box", "Medium box"]
  expect tab.texts(css(".parcel:nth-child(2) dd")) == ["3.65 kg", "5.76 kg", "$29.00"]
  expect tab.texts(css(".parcel .note")) == ["Service limit"]
}

test "picking an option shows its own parcels, pictures and bills" {
  tab = open_tab("/")
  start_order(tab, 5, "Cookbook", "Mainland")
  expect options(tab) == ["Standard post $12.70", "Courier $14.00"]
  expect tab.texts(css(".parcel-count")) == ["2 parcels", "1 parcel"]
  expect tab.texts(css(".packed h3")) == ["5 units in 2 parcels by Standard post"]
  expect tab.texts(css(".parcel h4")) == ["Medium box", "Small box"]
  expect tab.texts(css(".parcel dd"))
    == ["4.85 kg", "4.8 kg", "$7.50", "1.3 kg", "1.438 kg", "$5.20"]
  expect tab.texts(css(".parcel .note")) == ["Split for price"]
  expect tab.count(css(".parcel:first-child .block")) == 4

  pick_option(tab, "Courier")
  expect tab.texts(css(".packed h3")) == ["5 units in 1 parcel by Courier"]
  expect tab.texts(css(".parcel dd")) == ["5.95 kg", "5.76 kg", "$14.00"]
  expect tab.count(css(".parcel:first-child .block")) == 5 and tab.count(css(".note")) == 0
}

// The services whose options say that the order can't go in one box.
fn without_one_box(tab: BrowserTab) -> List<Text> {
  (names, texts) = (tab.texts(css(".option .service")), tab.texts(css(".option")))
  names.filter(name => texts.any(it => it.starts_with(name) and it.contains("Can't go in one box")))
}

test "a ticked order goes in one box by each service, and one Undo unticks it" {
  tab = open_tab("/")
  start_gift(tab, "Mainland")
  expect options(tab) == ["Courier $14.00", "Standard post $14.50"]
  expect standing(tab, "Order 8") == "From $14.00" and without_one_box(tab).is_empty()
  for service in ["Courier", "Standard post"] {
    pick_option(tab, service)
    expect tab.texts(css(".parcel h4")) == ["Medium box"]
    expect tab.texts(css(".parcel dd"))[0] == "5.95 kg"
  }

  tab.click("Undo the last change")
  expect not tab.is_checked("Send in one box")
  expect options(tab) == ["Standard post $12.70", "Courier $14.00"]
  expect tab.texts(css(".parcel-count")) == ["2 parcels", "1 parcel"]
}

test "only the service that can't send one box says so, and only while the order is ticked" {
  tab = open_tab("/")
  start_gift(tab, "Islands")
  expect options(tab) == ["Standard post $24.00", "Air mail $45.00"]
  expect tab.texts(css(".parcel h4")) == ["Medium box"] and without_one_box(tab) == ["Air mail"]
  pick_option(tab, "Air mail")
  expect tab.texts(css(".contents li")) == ["4 × Cookbook", "1 × Cookbook"]
  expect tab.texts(css(".parcel .note")) == ["Service limit"]

  tab.click("Send in one box")
  expect options(tab) == ["Standard post $20.50", "Air mail $45.00"]
  expect tab.texts(css(".parcel-count")) == ["2 parcels", "2 parcels"]
  expect tab.texts(css(".parcel .note")) == ["Service limit"] and without_one_box(tab).is_empty()
}

test "an order that's too much for any one box keeps its parcels, and each option says so" {
  tab = open_tab("/")
  start_order(tab, 2, "Cast iron pan", "Mainland")
  for button in ["Add to order", "Feather pillow", "One more Feather pillow"] { tab.click(button) }
  pick_option(tab, each("Standard post", "Courier"))
  unticked = tab.texts(css(".parcel"))
  tab.click("Send in one box")
  expect options(tab) == ["Standard post $22.00", "Courier $44.00"]
  expect unticked.size == 2 and tab.texts(css(".parcel")) == unticked
  expect without_one_box(tab) == ["Standard post", "Courier"]
}

test "a tick changes nothing for an order that's in one box already, or that can't ship" {
  tab = open_tab("/")
  open_order(tab, "Guest room")
  tab.click("Send in one box")
  expect options(tab) == ["Cargo bike $5.00", "Standard post $14.50", "Courier $22.00"]
  expect without_one_box(tab).is_empty()
  for service in ["Cargo bike", "Standard post", "Courier"] {
    pick_option(tab, service)
    expect tab.texts(css(".parcel h4")) == ["Large box"]
    expect tab.texts(css(".parcel dd"))[0] == "3.6 kg"
  }

  open_order(tab, "Hall rug")
  expect not tab.is_checked("Send in one box")
  tab.click("Send in one box")
  expect standing(tab, "Hall rug") == "No way to ship" and options(tab).is_empty()
  expect tab.has_text(css(".unshippable"), "1 × Wool rug")
}
