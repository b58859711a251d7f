// What a tab does when another has saved the shop.
import json
import random
import test_tabs { BrowserTab, css, open_tab }
import ./helpers {
  order_names, quantities, quantity, save_elsewhere, saved_quantities, saved_text, try_press,
  unsaved_warning, warns,
}
import ./rules/by_name { order_named }
import ./rules/example { book, example_shop }
import ./rules/orders { quantity_of }
import ./rules/shop { read_shop }

with test_tabs

// Another tab changes some words in the saved shop, and this one hasn't heard of it yet. Returns
// what's saved.
fn edit_unheard(tab: BrowserTab, was: Str, now: Str) -> Text {
  edited = (saved_text(tab) else json.encode(example_shop())).replace(was, now)
  save_elsewhere(tab, edited, is_heard: false)
  edited
}

fn rename_unheard(tab: BrowserTab, order: Str) -> Text { edit_unheard(tab, order, "Attic") }

test "two tabs keep each other's changes, and neither can undo the other's" {
  (first, second) = (open_tab("/"), open_tab("/"))
  first.click("One more Cookbook")
  second.click("One more Stoneware mug")
  expect quantities(first) == ["1", "1", "1", "5", "2"]
  expect first.is_disabled("Undo the last change")
}

test "Undo doesn't erase a save that this tab hasn't heard of yet" {
  tab = open_tab("/")
  tab.click("One more Cookbook")
  renamed = rename_unheard(tab, "Guest room")
  tab.click("Undo the last change")
  expect saved_text(tab) == renamed
}

test "neither Redo nor a change erases a save that this tab hasn't heard of yet" {
  tab = open_tab("/")
  for button in ["One more Cookbook", "Undo the last change"] { tab.click(button) }
  _ = rename_unheard(tab, "Guest room")
  (pressed, books) = each(("Redo", "1"), ("One more Cookbook", "2"))
  tab.click(pressed)
  tab.reload()
  expect order_names(tab)[..2] == ["Housewarming", "Attic"] and quantity(tab, "Cookbook") == books
}

test "a tick shows in another tab, and doesn't replace a change that this tab hasn't heard of" {
  (first, second) = (open_tab("/"), open_tab("/"))
  first.click("Send in one box")
  expect second.is_checked("Send in one box")
  renamed = rename_unheard(first, "Housewarming")
  first.click("Send in one box")
  expect saved_text(first) == renamed and first.is_checked("Send in one box")
}

test "no control saves over a change to the same thing that this tab hasn't shown yet" {
  set_time_limit(120s)

  // The other tab's edit to the saved text, and the presses here. It lands before the last press.
  edit_and_presses: (Text, Text, List<Text>) = each(
    ("Housewarming", "Attic", ["One more Cookbook"]),
    ("Housewarming", "Attic", ["Add to order", "Wool rug"]),
    (`"alone":[3]`, `"alone":[5]`, ["Use: Pack each Olive oil in a box of its own"]),
    (`"alone":[3]`, `"alone":[5]`, ["Edit: Pack each Olive oil in a box of its own", "Save"]),
    ("Cookbook", "Atlas", ["Catalog", "Edit Cookbook", "Save"]),
    ("Small box", "Tin", ["Catalog", "Edit Small box", "Save"]),
    ("Courier", "Van", ["Catalog", "Edit Courier", "Save"]),
    ("Islands", "Mull", ["Catalog", "Edit Islands", "Save"]),
    ("Islands", "Mull", ["More", "Start an empty shop"]),
  )
  (was, now, presses) = edit_and_presses
  tab = open_tab("/")
  for press in presses[..presses.size - 1] { tab.click(press) }
  edited = edit_unheard(tab, was, now)
  tab.click(presses[presses.size - 1])
  expect saved_text(tab) == edited
  expect tab.is_visible("Another tab has just changed that. Have a look, and try again.")
}

test "a clause isn't saved if another tab has removed what it names" {
  (first, second) = (open_tab("/"), open_tab("/"))
  first.click("Edit: Never send Olive oil by Air mail")
  for item in ["More", "Start an empty shop"] { second.click(item) }
  first.click("Save")
  expect first.is_visible("This names something that's no longer in the shop.")
  expect second.count(css(".clause")) == 0
}

test "a form that was left open asks before it replaces another tab's prices" {
  (first, second) = (open_tab("/"), open_tab("/"))
  for tab in [first, second] { tab.click("Edit: Price Standard post to Town and Mainland") }
  second.type("Price of band 1", "4.44")
  second.click("Save")
  first.type("Price of band 2", "5.55")
  first.click("Save")
  expect second.texts(css(".bands > span"))[..2] == ["to 1 kg $4.44", "to 2 kg $5.20"]

  first.click("Go back")
  expect first.value("Price of band 2") == "5.55" and first.is_disabled("Undo the last change")
  for button in ["Save", "Save mine"] { first.click(button) }
  expect second.texts(css(".bands > span"))[..2] == ["to 1 kg $3.90", "to 2 kg $5.55"]
}

test "a catalog form that was left open doesn't ask, so the later Save wins" {
  (first, second) = (open_tab("/"), open_tab("/"))
  for (tab, price) in [(first, "30"), (second, "35")] {
    for button in ["Catalog", "Edit Cookbook"] { tab.click(button) }
    tab.type("Price ($)", price)
  }

  for tab in [second, first] { tab.click("Save") }
  for tab in [first, second] {
    expect tab.count(css("dialog")) == 0
    tab.click("Workbench")
    expect tab.texts(css(".totals dd")) == ["$206.00", "$26.40", "$232.40"]
  }
}

test "another tab's change ends the offer to bring back a replaced shop" {
  first = open_tab("/")
  first.click("One more Cookbook")
  second = open_tab("/")
  for item in ["More", "Start an empty shop", "Replace"] { first.click(item) }
  expect first.is_visible("Undo")
  for item in ["More", "Currency sign", "Pounds"] { second.click(item) }
  expect not first.is_visible("Undo") and first.is_disabled("Undo the last change")
  expect order_names(first).is_empty()
}

const post_prices = "Edit: Price Standard post to Town and Mainland"
const choices = ["Use the saved shop", "Keep mine"]

fn offers_choice(tab: BrowserTab) -> Bool { choices.all(button => tab.is_visible(button)) }

// The first band's price, and the name of the last order.
fn glance(tab: BrowserTab) -> (Text, Text) {
  last = order_names(tab).last() else panic("there are orders")
  (tab.texts(css(".bands > span"))[0], last)
}

const mine: (Text, Text) = ("to 1 kg $3.90", "Housewarming (copy)")
const theirs: (Text, Text) = ("to 1 kg $4.44", "Order 8")

// The first tab has a copy of an order that it couldn't save, and the second has saved since.
fn clash() -> (BrowserTab, BrowserTab) {
  first = open_tab("/")
  first.click("One more Cookbook")
  second = open_tab("/")
  first.set_storage_full(true)
  first.click("Duplicate this order")
  first.set_storage_full(false)
  second.click(post_prices)
  second.type("Price of band 1", "4.44")
  for button in ["Save", "New sample order"] { second.click(button) }
  (first, second)
}

test "a tab whose save failed doesn't erase what another has saved since" {
  set_time_limit(60s)
  (first, second) = clash()
  text = saved_text(second)
  expect glance(first) == mine
  first.click(each("One more Cookbook", "Undo the last change"))
  expect glance(second) == theirs and saved_text(second) == text
  expect offers_choice(first) and warns(first) and not offers_choice(second)
}

test "using the saved shop drops this tab's changes and its Undo, and needs no room" {
  set_time_limit(60s)
  (first, second) = clash()
  first.set_storage_full(each(false, true))
  first.click("Use the saved shop")
  expect glance(first) == theirs and not warns(first) and not offers_choice(first)
  expect first.is_disabled("Undo the last change") and second.is_enabled("Undo the last change")
  first.set_storage_full(false)
  second.click("Undo the last change")
  expect glance(first).1 == "Hall rug"
}

test "keeping mine saves it in place of the other tab's, once there's room" {
  set_time_limit(60s)
  (first, second) = clash()
  if each(false, true) {
    first.set_storage_full(true)
    first.click("Keep mine")
    expect first.is_visible("There's still no room to save your shop.")
    expect offers_choice(first) and glance(first) == mine and glance(second) == theirs
    first.set_storage_full(false)
  }

  first.click("Keep mine")
  for tab in [first, second] {
    expect glance(tab) == mine and not tab.is_visible(unsaved_warning)
    tab.reload()
    expect glance(tab) == mine
  }
}

test "until the choice is made, it's on every screen, and Download gives what's showing" {
  (first, _) = clash()
  for button in ["One more Cookbook", "Coverage", "Catalog", "Download"] {
    first.click(button)
    expect offers_choice(first)
  }

  opened = read_shop(first.downloads()[0].text()) else panic("a download can be read")
  expect quantity_of(order_named(opened, "Housewarming (copy)").lines, book) == 3
}

test "a save that a tab with unsaved changes hasn't heard of isn't erased either" {
  set_time_limit(60s)
  tab = open_tab("/")
  tab.set_storage_full(true)
  for button in ["One more Cookbook", "One more Cookbook", "Undo the last change"] {
    tab.click(button)
  }

  tab.set_storage_full(false)
  renamed = rename_unheard(tab, "Guest room")
  tab.click(each("One more Cookbook", "Undo the last change", "Redo"))
  expect saved_text(tab) == renamed and offers_choice(tab)
}

test "the choice ends when the other tab saves the very shop that this one shows" {
  set_time_limit(60s)
  (first, second) = (open_tab("/"), open_tab("/"))
  first.set_storage_full(true)
  first.click("One more Cookbook")
  first.set_storage_full(false)
  for button in ["One more Olive oil", "Undo the last change"] {
    second.click(button)
    expect offers_choice(first)
  }

  second.click("One more Cookbook")
  expect quantity(first, "Cookbook") == "2" and first.is_disabled("Undo the last change")
  expect not first.is_visible(unsaved_warning) and not offers_choice(first)
}

test "there's no choice once the saved shop has been cleared or damaged" {
  set_time_limit(60s)
  (first, _) = clash()
  save_elsewhere(first, each(none, some("nonsense")))
  expect glance(first) == mine and warns(first) and not offers_choice(first)
  first.click("One more Cookbook")
  first.reload()
  expect glance(first) == mine
}

// Each tab has its own product to step, and `is_full` says whether there's room as it does.
data Turn { tab: Int, button: Text, is_full: Bool }

fn drawn_turns(seed: Int) -> List<Turn> {
  var rng = random.new(seed)
  List.filled_by(30, _ => {
    tab = rng.below(2)
    own = ["One more Cookbook", "One more Olive oil"][tab]
    buttons = [own, own, own, "Undo the last change", "Redo", choices[0], choices[1]]
    Turn { tab, button: buttons[rng.below(buttons.size)], is_full: rng.below(5) < 2 }
  })
}

test "whatever is done in two tabs, neither loses its work unless that's chosen" {
  set_time_limit(120s)
  tabs = [open_tab("/"), open_tab("/")]
  var must_choose = [false, false]
  for turn in drawn_turns(each(0..4)) {
    (tab, other) = (tabs[turn.tab], tabs[1 - turn.tab])
    (was_saved, was_here, was_there) = (saved_quantities(tab), quantities(tab), quantities(other))
    tab.set_storage_full(turn.is_full)
    if not try_press(tab, turn.button) { continue }

    if choices.has(turn.button) {
      expect quantities(tab) == if turn.button == "Keep mine" { was_here } else { was_saved }
      must_choose[turn.tab] = turn.button == "Keep mine" and turn.is_full
    }

    may_save = not (turn.is_full or must_choose[turn.tab])
    expect saved_quantities(tab) == if may_save { quantities(tab) } else { was_saved }

    if saved_quantities(tab) != was_saved {
      had_unsaved = must_choose[1 - turn.tab] or was_there != was_saved
      must_choose[1 - turn.tab] = had_unsaved and was_there != saved_quantities(tab)
      expect quantities(other) == if had_unsaved { was_there } else { saved_quantities(tab) }
    }

    for i, it in tabs {
      expect offers_choice(it) == must_choose[i]
      expect warns(it) == (must_choose[i] or quantities(it) != saved_quantities(it))
    }
  }
}
