// What outlasts a reload, and what the browser asks about first. When saving goes wrong, see
// full_storage.tests, two_tabs.tests and damaged_saves.tests.
import json
import test_tabs { css, open_tab }
import ./helpers {
  asks_at_reload, choose_file, load_from, order_names, save_elsewhere, saved_text, standing,
  ticked_orders,
}
import ./rules/example { example_shop }

with test_tabs

test "changes outlast a reload" {
  tab = open_tab("/")
  tab.click("One fewer Olive oil")
  for item in ["More", "Currency sign", "Pounds"] { tab.click(item) }
  tab.reload()
  expect standing(tab, "Housewarming") == "From £19.70"
}

test "a save or a file from before there were ticks opens with every order unticked" {
  older =
    json.encode(example_shop()).replace(`,"wants_one_box":false`, "").replace("Guest room", "Attic")
  expect not older.contains("one_box")
  tab = open_tab("/")
  if each(false, true) {
    choose_file(tab, "older.json", older)
  } else {
    save_elsewhere(tab, older)
    tab.reload()
  }

  expect order_names(tab)[..2] == ["Housewarming", "Attic"] and ticked_orders(tab).is_empty()
}

test "a saved shop with an unknown key loads, and its download opens again" {
  attic = json.encode(example_shop()).replace("Guest room", "Attic")
  tab = load_from(json.merged(attic, `{"note": "mine"}`))
  expect tab.count(css(".alert")) == 0 and order_names(tab)[..2] == ["Housewarming", "Attic"]
  for item in ["Download", "More", "Start an empty shop", "Replace"] { tab.click(item) }
  choose_file(tab, "mine.json", tab.downloads()[0].text())
  expect saved_text(tab) == attic
}

test "the browser asks before it drops an open form" {
  tab = open_tab("/")
  tab.click("Edit: Price Standard post to Town and Mainland")
  tab.type("Price of band 1", "4.44")
  button = each("Add a band", "Save", "Cancel")
  tab.click(button)
  expect asks_at_reload(tab) == (button == "Add a band")
}

test "the browser asks before it drops an order's half-entered name or quantity" {
  tab = open_tab("/")
  (field, typed) = each(("Order name", "Moving in"), ("Quantity of Cookbook", "12"))
  tab.type(field, typed)
  is_entered = each(false, true)
  if is_entered { tab.press("enter") }
  expect asks_at_reload(tab) == not is_entered
}
