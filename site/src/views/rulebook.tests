import test_tabs { css, open_tab }
import ../helpers { open_order, options, standing }

with test_tabs

test "the clauses read as sentences under their headings" {
  tab = open_tab("/")
  expect tab.texts(css(".topic-packing .sentence")) == [
    "Pack each Olive oil in a box of its own",
    "Keep Cast iron pan apart from Stoneware mug",
    "Put at most 3 of Cast iron pan in a box",
  ]
  expect tab.texts(css(".topic-pricing .sentence")).last()
    == "Make Standard post to Town and Mainland free on orders of $250.00 or more"
  expect tab.texts(css(".bands > span"))[..2] == ["to 1 kg $3.90", "to 2 kg $5.20"]
}

test "the clauses that shape the order on the bench are marked" {
  tab = open_tab("/")
  expect tab.texts(css(".shaping .sentence")) == [
    "Pack each Olive oil in a box of its own",
    "Keep Cast iron pan apart from Stoneware mug",
    "For Town and Mainland, offer Standard post and Courier",
    "Price Standard post to Town and Mainland",
    "Price Courier to Town and Mainland",
    "Add $1.50 to each parcel with Olive oil sent by Standard post or Courier",
  ]
  open_order(tab, "Gift abroad")
  expect tab.texts(css(".shaping .sentence"))
    == ["Pack each Olive oil in a box of its own", "Never send Olive oil by Air mail"]
}

test "switching a clause off repacks the order, and switching it on puts it back" {
  tab = open_tab("/")
  tab.click("Use: Keep Cast iron pan apart from Stoneware mug")

  // The mugs now go in the Large box, which is billed by its bulk anyway.
  expect tab.count(css(".parcel")) == 2
    and options(tab) == ["Standard post $21.20", "Courier $33.00"]
  tab.click("Use: Keep Cast iron pan apart from Stoneware mug")
  expect tab.count(css(".parcel")) == 3
}

test "removing a clause can free a stranded order" {
  tab = open_tab("/")
  tab.click("Remove: Never send Olive oil by Air mail")
  expect standing(tab, "Gift abroad") == "From $32.00"
}

test "each clause's switch is named by the sentence beside it" {
  tab = open_tab("/")
  for text in tab.texts(css(".sentence")) { expect tab.is_checked("Use: {text}") }
}

test "a clause is marked though it only changes an option that isn't the cheapest" {
  tab = open_tab("/")
  open_order(tab, "Bistro kitchen")
  expect tab.texts(css(".shaping .sentence")).has("Put at most 3 of Cast iron pan in a box")
  expect options(tab) == ["Standard post Free", "Courier $50.00"]
  tab.click("Use: Put at most 3 of Cast iron pan in a box")
  expect options(tab) == ["Standard post Free", "Courier $44.00"]
}

test "when the picked option loses its prices, the next one's parcels are shown" {
  tab = open_tab("/")
  open_order(tab, "Bistro kitchen")
  tab.click("Use: Price Standard post to Town and Mainland")
  expect tab.texts(css(".packed h3")) == ["6 units in 4 parcels by Courier"]
  expect tab.texts(css(".note"))[0] == "Split for price"
  tab.click("Use: Price Courier to Town and Mainland")
  expect tab.texts(css(".packed h3")) == ["6 units in 4 parcels"]
  expect tab.texts(css(".note"))[0] == "Limit per box"
}
