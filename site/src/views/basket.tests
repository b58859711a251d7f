import test_tabs { css, open_tab }
import ../helpers {
  open_order, options, order_names, pick_option, quantities, quantity, saved_text, standing,
  standings, start_order,
}

with test_tabs

test "a new order is named, filled, sent elsewhere and emptied" {
  tab = open_tab("/")
  tab.click("New sample order")
  expect standings(tab).last() == "Empty" and tab.is_focused("Order name")
  expect tab.texts(css(".score span")) == ["5 can ship", "2 with no way to ship"]
  tab.type("Order name", " Birthday ")
  tab.click("Add to order")
  tab.click("Stoneware mug")
  expect options(tab) == ["Standard post $3.90", "Cargo bike $5.00", "Courier $9.50"]
  tab.click("One more Stoneware mug")
  tab.type("Deliver to", "Islands")
  expect options(tab) == ["Standard post $8.50", "Air mail $16.00"]
  expect tab.texts(css(".tile[aria-pressed=true] > *")) == ["Birthday", "Islands", "From $8.50"]
  tab.double_click("One fewer Stoneware mug")
  expect tab.is_visible("Add something to this order to see it packed and priced.")
}

test "a blank name is turned down, and a half-typed one stays with its own order" {
  tab = open_tab("/")
  tab.type("Order name", "  ")
  tab.press("enter")
  expect tab.value("Order name") == "Housewarming" and tab.is_disabled("Undo the last change")
  tab.type("Order name", "Moving in")
  open_order(tab, "Guest room")
  expect order_names(tab)[..2] == ["Moving in", "Guest room"]
}

test "the cheapest option stands in when the picked one is withdrawn" {
  tab = open_tab("/")
  open_order(tab, "Island cottage")
  pick_option(tab, "Air mail")
  for button in ["Add to order", "Olive oil"] { tab.click(button) }
  expect options(tab) == ["Standard post $30.50"] and tab.is_checked(css(".option input"))
  expect tab.texts(css(".totals dd")) == ["$134.00", "$30.50", "$164.50"]
}

test "a duplicate changes apart from its original" {
  tab = open_tab("/")
  tab.click("Duplicate this order")
  tab.click("One more Cast iron pan")
  expect tab.value("Order name") == "Housewarming (copy)"
  expect standing(tab, "Housewarming") == "From $26.40"
    and standing(tab, "Housewarming (copy)") == "Ships free"
}

test "changes are undone and redone, by button or by key" {
  tab = open_tab("/")
  tab.click("One more Cookbook")
  tab.click("One fewer Olive oil")
  tab.click("Undo the last change")
  tab.press("ctrl+z")
  expect quantities(tab) == ["1", "1", "1", "4", "1"]
  tab.press("ctrl+shift+z")
  tab.click("Redo")
  expect quantities(tab) == ["1", "1", "4", "2"] and tab.is_disabled("Redo")
}

test "a double click removes one order, and the toast brings it back" {
  tab = open_tab("/")
  tab.double_click("Remove this order")
  expect standings(tab).size == 6 and tab.is_visible("Removed Housewarming.")
  tab.click("Undo")
  expect tab.value("Order name") == "Housewarming"
}

test "a toast's Undo goes once something else has changed" {
  tab = open_tab("/")
  tab.click("Remove this order")
  expect tab.is_visible("Undo")
  tab.click("One more Feather pillow")
  expect not tab.is_visible("Undo")
}

test "the menu offers only the products that aren't in the order yet" {
  tab = open_tab("/")
  tab.click("Add to order")
  expect tab.texts(css("[role=menuitem]")) == ["Beeswax candle", "Wool rug"]
}

test "a typed quantity is one change, and anything but 1 to 99 is refused" {
  tab = open_tab("/")
  tab.type("Quantity of Stoneware mug", "24")
  tab.press("enter")
  saved = saved_text(tab)
  expect quantities(tab) == ["1", "1", "1", "24", "1"]
    and tab.count(css(".block.picture-mug")) == 24
  key = each("enter", "tab")
  for bad in ["0", "100", "2.5", ""] {
    tab.type("Quantity of Stoneware mug", bad)
    tab.press(key)
    expect quantity(tab, "Stoneware mug") == "24" and saved_text(tab) == saved
    expect tab.has_text(css("body"), "Enter a whole number from 1 to 99.")
  }

  tab.click("Undo the last change")
  expect quantity(tab, "Stoneware mug") == "4" and tab.is_disabled("Undo the last change")
}

test "the keys undo and redo an entered quantity while its field still has the focus" {
  set_time_limit(60s)
  tab = open_tab("/")
  tab.type("Quantity of Cookbook", "99")
  for key in ["enter", "ctrl+z"] { tab.press(key) }
  expect quantity(tab, "Cookbook") == "1" and tab.is_disabled("Undo the last change")
  tab.press("ctrl+shift+z")
  expect quantity(tab, "Cookbook") == "99" and tab.is_disabled("One more Cookbook")

  // A number that was undone can be entered again.
  tab.press("ctrl+z")
  tab.type("Quantity of Cookbook", "99")
  tab.press("enter")
  expect tab.count(css(".block.picture-book")) == 99
}

test "a step starts from the quantity that was just typed" {
  tab = open_tab("/")
  tab.type("Quantity of Cookbook", "7")
  tab.click("One more Cookbook")
  expect quantity(tab, "Cookbook") == "8"
}

test "24 mugs go overseas as ten, ten and four, and one Undo brings back the one mug" {
  tab = open_tab("/")
  start_order(tab, 24, "Stoneware mug", "Overseas")
  expect options(tab) == ["Air mail $74.00"]
  expect tab.texts(css(".contents li")) == [10, 10, 4].map(count => "{count} × Stoneware mug")
  tab.click("Undo the last change")
  expect quantities(tab) == ["1"] and options(tab) == ["Air mail $11.00"]
}

test "the keys undo and redo a tick while it has the focus, and the tick outlasts other changes" {
  tab = open_tab("/")
  tab.click("Send in one box")
  tab.press("ctrl+z")
  expect not tab.is_checked("Send in one box") and tab.is_disabled("Undo the last change")
  tab.press("ctrl+shift+z")
  tab.click("One more Cookbook")
  tab.type("Deliver to", "Town")
  expect tab.is_checked("Send in one box")
}

test "a tick keeps a name or a quantity that was just typed" {
  tab = open_tab("/")
  field = each("Order name", "Quantity of Cookbook")
  tab.type(field, "7")
  tab.click("Send in one box")
  tab.reload()
  expect tab.value(field) == "7" and tab.is_checked("Send in one box")
}
