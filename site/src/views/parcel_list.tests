import test_tabs { css, open_tab }
import ../helpers { open_order, options, pick }

with test_tabs

test "each unit of the first order is drawn once, where it was packed" {
  tab = open_tab("/")
  expect tab.count(css(".parcel-picture")) == 3
  expect tab.count(css(".block")) == 8 and tab.count(css(".block.picture-mug")) == 4

  // The pillow lies on the pan, so it's painted later.
  expect tab.count(css(".block.picture-pan ~ .block.picture-feather")) == 1

  // The pan is 42 × 28 × 6 cm, and goes in first, so it lies in the back corner.
  expect tab.attribute(css(".block.picture-pan .top"), "points")
    == "0.0,-6.0 36.4,15.0 12.1,29.0 -24.2,8.0"
}

test "a parcel whose units only fit when they're turned alike is drawn that way" {
  tab = open_tab("/")
  tab.click("One more Cookbook")
  expect tab.texts(css(".parcel h4")) == ["Large box", "Bottle box", "Small box"]
  expect tab.texts(css(".parcel:first-child .contents li"))
    == ["1 × Cast iron pan", "2 × Cookbook", "1 × Feather pillow"]
  expect options(tab) == ["Standard post $26.40", "Courier $42.50"]

  // Both books lie flat on the pan, so the 58 × 38 cm top of the pillow is 6 + 4 + 16 cm up.
  expect tab.attribute(css(".block.picture-feather .top"), "points")
    == "0.0,-26.0 50.2,3.0 17.3,22.0 -32.9,-7.0"
}

test "each parcel lists its box, its contents and why it's separate" {
  tab = open_tab("/")
  expect tab.texts(css(".packed h3")) == ["8 units in 3 parcels by Standard post"]
  expect tab.texts(css(".parcel-number")) == ["Parcel 1", "Parcel 2", "Parcel 3"]
  expect tab.texts(css(".parcel h4")) == ["Large box", "Bottle box", "Small box"]
  expect tab.texts(css(".parcel:first-child .contents li"))
    == ["1 × Cast iron pan", "1 × Cookbook", "1 × Feather pillow"]
  expect tab.texts(css(".parcel .note")) == ["Travels alone", "Kept apart"]
}

test "a parcel that a weight limit splits off doesn't call the other one full" {
  tab = open_tab("/")
  open_order(tab, "Pair of pans")
  for button in ["Add a packing clause", "Limit a parcel's weight"] { tab.click(button) }
  pick(tab, "Keep parcels for", "Overseas")
  tab.type("Weight", "5")
  tab.click("Save")
  expect tab.texts(css(".parcel .note")) == ["Weight limit"]
}

test "pointing at a product fades the rest of its box" {
  tab = open_tab("/")
  tab.hover(css(".contents li", text: "1 × Cast iron pan"))
  expect tab.count(css(".faded")) == 2 and tab.count(css(".faded.picture-pan")) == 0
  tab.hover(css("h1"))
  expect tab.count(css(".faded")) == 0
}

test "the keyboard can show where a product lies too" {
  tab = open_tab("/")
  tab.focus("Add to order")
  for picture in ["pan", "book", "feather"] {
    tab.press("tab")
    expect tab.count(css(".faded")) == 2 and tab.count(css(".faded.picture-{picture}")) == 0
  }

  // The other two boxes hold one product each, so there's nothing to stop for in them.
  tab.press("tab")
  expect tab.count(css(".faded")) == 0 and tab.is_focused(css(".option:first-child input"))
}

test "a unit that fits no box is named, and the rest are still packed" {
  tab = open_tab("/")
  open_order(tab, "Hall rug")
  expect tab.texts(css(".packed h3")) == ["2 units in 1 parcel, and 1 unshippable"]
  expect tab.texts(css(".unshippable p"))
    == ["Unshippable: 1 × Wool rug. At 110 × 22 × 22 cm, it doesn't fit in any box."]
}
