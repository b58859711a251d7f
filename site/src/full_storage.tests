// What one tab does when its changes can't be saved. two_tabs.tests has the choice that it offers
// if another tab saves meanwhile.
import random
import test_tabs { css, open_tab }
import ./helpers { asks_at_reload, quantities, quantity, saved_quantities, try_press, warns }
import ./rules/by_name { order_named }
import ./rules/example { book }
import ./rules/orders { quantity_of }
import ./rules/shop { read_shop }

with test_tabs

test "with the storage full, changes still add up and can be downloaded" {
  tab = open_tab("/")
  tab.set_storage_full(true)
  for button in ["One more Cookbook", "One more Cookbook", "Download"] { tab.click(button) }
  expect quantity(tab, "Cookbook") == "3" and tab.has_text(css(".unsaved"), "couldn't be saved")
  opened = read_shop(tab.downloads()[0].text()) else panic("a download can be read")
  expect quantity_of(order_named(opened, "Housewarming").lines, book) == 3
}

test "the warning stays on every screen until the changes are saved" {
  set_time_limit(60s)
  tab = open_tab("/")
  tab.set_storage_full(true)
  tab.click("Duplicate this order")
  for button in ["Coverage", "Catalog", "Workbench", "New sample order", "New sample order"] {
    tab.click(button)
    expect warns(tab)
  }

  tab.set_storage_full(false)
  tab.click("New sample order")
  expect not warns(tab) and not tab.is_visible("Keep mine")
  tab.reload()
  expect tab.count(css(".standing")) == 11
}

test "the browser asks before it drops changes that couldn't be saved" {
  tab = open_tab("/")
  tab.set_storage_full(true)
  tab.click("One more Cookbook")
  is_still_full = each(true, false)
  tab.set_storage_full(is_still_full)
  tab.click("One more Cookbook")
  expect asks_at_reload(tab) == is_still_full
}

type Step = press(Text) | fill_storage(Bool)

const edits: List<Text> = [
  "One more Cookbook",
  "One more Olive oil",
  "Undo the last change",
  "Redo",
]

test "whatever is done, the warning shows just when a reload would lose something" {
  set_time_limit(120s)
  var steps = (edits + edits + ["Undo the last change"]).map(button => Step.press(button))
  steps.extend([:fill_storage(false), :fill_storage(true), :fill_storage(true)])
  var rng = random.new(each(0..4))
  rng.shuffle(edit steps)

  tab = open_tab("/")
  tab.set_storage_full(true)
  for step in steps {
    match step {
      :press(button) => _ = try_press(tab, button)
      :fill_storage(is_full) => tab.set_storage_full(is_full)
    }

    expect warns(tab) == (quantities(tab) != saved_quantities(tab))
  }
}
