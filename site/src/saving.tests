import random
import test_tabs { BrowserTab, css, open_tab }
import ./helpers { quantities }
import ./rules/example { example_shop }
import ./rules/shop { read_shop }

with test_tabs

const warning = "Your changes couldn't be saved on this device."

// Whether the page says that it can't save, other than in a notice, which could be dismissed.
fn warns(tab: BrowserTab) -> Bool {
  tab.is_visible(warning) and tab.count(css("#notices button")) == 0
}

test "the warning stays on every screen until the changes are saved" {
  set_time_limit(60s)
  tab = open_tab("/")
  tab.set_storage_full(true)
  tab.click("Duplicate this order")
  for button in ["Coverage", "Catalog", "Workbench", "New sample order", "New sample order"] {
    tab.click(button)
    expect warns(tab)
  }

  tab.set_storage_full(false)
  tab.click("New sample order")
  expect not warns(tab) and not tab.is_visible("Keep mine")
  tab.reload()
  expect tab.count(css(".standing")) == 11
}

// The first order's quantities, as a reload would show them.
fn saved(tab: BrowserTab) -> List<Text> {
  shop = read_shop(tab.stored(:local, "shop") else "") else example_shop()
  shop.orders[0].lines.map(line => "{line.quantity}")
}

// A press is skipped if its button is missing or disabled.
type Step = press(Text) | fill_storage(Bool)

fn try_press(tab: BrowserTab, button: Str) -> Bool {
  can_press = tab.is_visible(button) and tab.is_enabled(button)
  if can_press { tab.click(button) }
  can_press
}

const edits: List<Text> = [
  "One more Cookbook",
  "One more Olive oil",
  "Undo the last change",
  "Redo",
]

test "whatever is done, the warning shows just when a reload would lose something" {
  set_time_limit(120s)
  var steps = (edits + edits + ["Undo the last change"]).map(button => Step.press(button))
  steps.extend([:fill_storage(false), :fill_storage(true), :fill_storage(true)])
  var rng = random.new(each(0..4))
  rng.shuffle(edit steps)

  tab = open_tab("/")
  tab.set_storage_full(true)
  for step in steps {
    match step {
      :press(button) => _ = try_press(tab, button)
      :fill_storage(is_full) => tab.set_storage_full(is_full)
    }

    expect warns(tab) == (quantities(tab) != saved(tab))
  }
}
