import json
import random
import test_tabs { BrowserTab, css, open_tab }
import ./helpers { quantities }
import ./rules/example { example_shop }
import ./rules/shop { read_shop }

with test_tabs

const warning = "Your changes couldn't be saved on this device."

// Whether the page says that it can't save, other than in a notice, which could be dismissed.
fn warns(tab: BrowserTab) -> Bool {
  tab.is_visible(warning) and tab.count(css("#notices button")) == 0
}

test "the warning stays on every screen until the changes are saved" {
  set_time_limit(60s)
  tab = open_tab("/")
  tab.set_storage_full(true)
  tab.click("Duplicate this order")
  for button in ["Coverage", "Catalog", "Workbench", "New sample order", "New sample order"] {
    tab.click(button)
    expect warns(tab)
  }

  tab.set_storage_full(false)
  tab.click("New sample order")
  expect not warns(tab) and not tab.is_visible("Keep mine")
  tab.reload()
  expect tab.count(css(".standing")) == 11
}

// The first order's quantities, as a reload would show them.
fn saved(tab: BrowserTab) -> List<Text> {
  opened = read_shop(tab.stored(:local, "shop") else "") else example_shop()
  opened.orders[0].lines.map(line => "{line.quantity}")
}

// A press is skipped if its button is missing or disabled.
type Step = press(Text) | fill_storage(Bool)

fn try_press(tab: BrowserTab, button: Str) -> Bool {
  can_press = tab.is_visible(button) and tab.is_enabled(button)
  if can_press { tab.click(button) }
  can_press
}

const edits: List<Text> = [
  "One more Cookbook",
  "One more Olive oil",
  "Undo the last change",
  "Redo",
]

test "whatever is done, the warning shows just when a reload would lose something" {
  set_time_limit(120s)
  var steps = (edits + edits + ["Undo the last change"]).map(button => Step.press(button))
  steps.extend([:fill_storage(false), :fill_storage(true), :fill_storage(true)])
  var rng = random.new(each(0..4))
  rng.shuffle(edit steps)

  tab = open_tab("/")
  tab.set_storage_full(true)
  for step in steps {
    match step {
      :press(button) => _ = try_press(tab, button)
      :fill_storage(is_full) => tab.set_storage_full(is_full)
    }

    expect warns(tab) == (quantities(tab) != saved(tab))
  }
}

const post_prices = "Edit: Price Standard post to Town and Mainland"
const choices = ["Use the saved shop", "Keep mine"]

fn offers_choice(tab: BrowserTab) -> Bool { choices.all(button => tab.is_visible(button)) }

// The first band's price, and the name of the last order.
fn glance(tab: BrowserTab) -> (Text, Text) {
  last = tab.texts(css(".tile strong")).last() else panic("there are orders")
  (tab.texts(css(".bands > span"))[0], last)
}

const mine: (Text, Text) = ("to 1 kg $3.90", "Housewarming (copy)")
const theirs: (Text, Text) = ("to 1 kg $4.44", "Order 8")

// The first tab has a copy of an order that it couldn't save, and the second has saved since.
fn clash() -> (BrowserTab, BrowserTab) {
  first = open_tab("/")
  first.click("One more Cookbook")
  second = open_tab("/")
  first.set_storage_full(true)
  first.click("Duplicate this order")
  first.set_storage_full(false)
  second.click(post_prices)
  second.type("Price of band 1", "4.44")
  for button in ["Save", "New sample order"] { second.click(button) }
  (first, second)
}

test "a tab whose save failed doesn't erase what another has saved since" {
  set_time_limit(60s)
  (first, second) = clash()
  text = second.stored(:local, "shop")
  expect glance(first) == mine
  first.click(each("One more Cookbook", "Undo the last change"))
  expect glance(second) == theirs and second.stored(:local, "shop") == text
  expect offers_choice(first) and warns(first) and not offers_choice(second)
}

test "using the saved shop drops this tab's changes and its Undo, and needs no room" {
  set_time_limit(60s)
  (first, second) = clash()
  first.set_storage_full(each(false, true))
  first.click("Use the saved shop")
  expect glance(first) == theirs and not warns(first) and not offers_choice(first)
  expect first.is_disabled("Undo the last change") and second.is_enabled("Undo the last change")
  first.set_storage_full(false)
  second.click("Undo the last change")
  expect glance(first).1 == "Hall rug"
}

test "keeping mine saves it in place of the other tab's, once there's room" {
  set_time_limit(60s)
  (first, second) = clash()
  if each(false, true) {
    first.set_storage_full(true)
    first.click("Keep mine")
    expect first.is_visible("There's still no room to save your shop.")
    expect offers_choice(first) and glance(first) == mine and glance(second) == theirs
    first.set_storage_full(false)
  }

  first.click("Keep mine")
  for tab in [first, second] {
    expect glance(tab) == mine and not tab.is_visible(warning)
    tab.reload()
    expect glance(tab) == mine
  }
}

test "until the choice is made, it's on every screen, and Download gives what's showing" {
  (first, _) = clash()
  for button in ["One more Cookbook", "Coverage", "Catalog", "Download"] {
    first.click(button)
    expect offers_choice(first)
  }

  opened = read_shop(first.downloads()[0].text()) else panic("a download can be read")
  expect opened.orders[7].name == mine.1 and opened.orders[7].lines[4].quantity == 3
}

test "a save that a tab with unsaved changes hasn't heard of isn't erased either" {
  set_time_limit(60s)
  tab = open_tab("/")
  tab.set_storage_full(true)
  for button in [edits[0], edits[0], "Undo the last change"] { tab.click(button) }
  tab.set_storage_full(false)
  attic = json.encode(example_shop()).replace("Guest room", "Attic")
  tab.store(:local, "shop", attic, is_heard: false)
  tab.click(each(edits[0], "Undo the last change", "Redo"))
  expect tab.stored(:local, "shop") == attic and offers_choice(tab)
}

test "there's no choice once the saved shop has been cleared or damaged" {
  set_time_limit(60s)
  (first, _) = clash()
  first.store(:local, "shop", each(none, some("nonsense")))
  expect glance(first) == mine and warns(first) and not offers_choice(first)
  first.click("One more Cookbook")
  first.reload()
  expect glance(first) == mine
}

// Each tab has its own product to step, and `is_full` says whether there's room as it does.
data Turn { tab: Int, button: Text, is_full: Bool }

fn drawn_turns(seed: Int) -> List<Turn> {
  var rng = random.new(seed)
  List.filled_by(30, _ => {
    tab = rng.below(2)
    own = edits[tab]
    buttons = [own, own, own, "Undo the last change", "Redo", choices[0], choices[1]]
    Turn { tab, button: buttons[rng.below(buttons.size)], is_full: rng.below(5) < 2 }
  })
}

test "whatever is done in two tabs, neither loses its work unless that's chosen" {
  set_time_limit(120s)
  tabs = [open_tab("/"), open_tab("/")]
  var must_choose = [false, false]
  for turn in drawn_turns(each(0..4)) {
    (tab, other) = (tabs[turn.tab], tabs[1 - turn.tab])
    (was_saved, was_here, was_there) = (saved(tab), quantities(tab), quantities(other))
    tab.set_storage_full(turn.is_full)
    if not try_press(tab, turn.button) { continue }

    if choices.has(turn.button) {
      expect quantities(tab) == if turn.button == "Keep mine" { was_here } else { was_saved }
      must_choose[turn.tab] = turn.button == "Keep mine" and turn.is_full
    }

    may_save = not (turn.is_full or must_choose[turn.tab])
    expect saved(tab) == if may_save { quantities(tab) } else { was_saved }

    if saved(tab) != was_saved {
      had_unsaved = must_choose[1 - turn.tab] or was_there != was_saved
      must_choose[1 - turn.tab] = had_unsaved and was_there != saved(tab)
      expect quantities(other) == if had_unsaved { was_there } else { saved(tab) }
    }

    for i, it in tabs {
      expect offers_choice(it) == must_choose[i]
      expect warns(it) == (must_choose[i] or quantities(it) != saved(it))
    }
  }
}
