import test_tabs { css, open_tab }

with test_tabs

test "each unit of the first order is drawn once, where it was packed" {
  tab = open_tab("/")
  expect tab.count(css(".parcel-picture")) == 3
  expect tab.count(css(".block")) == 9 and tab.count(css(".block.picture-mug")) == 4

  // The pan is 42 × 28 × 6 cm, and goes in first, so it lies in the back corner.
  expect tab.attribute(css(".block.picture-pan .top"), "points")
    == "0.0,-6.0 36.4,15.0 12.1,29.0 -24.2,8.0"
}
