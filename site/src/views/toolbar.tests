import test_tabs { css, open_tab }
import ../helpers {
  choose_file, quantity, saved_text, standing, standings, start_gift, ticked_orders,
}

with test_tabs

test "opening the shop that's already open offers no Undo of some earlier step" {
  tab = open_tab("/")
  for item in ["One more Cookbook", "One fewer Cookbook", "More", "Go back to the example"] {
    tab.click(item)
  }

  expect tab.is_visible("That shop is already open.") and not tab.is_visible("Undo")
}

test "a downloaded shop opens again" {
  tab = open_tab("/")
  tab.click("One fewer Olive oil")
  for item in ["Download", "More", "Start an empty shop", "Replace"] { tab.click(item) }
  expect standings(tab).is_empty()
  choose_file(tab, "mine.json", tab.downloads()[0].text())
  expect standing(tab, "Housewarming") == "From $19.70"
  for item in ["More", "Go back to the example", "Replace"] { tab.click(item) }
  expect standing(tab, "Housewarming") == "From $26.40"
  tab.click("Undo")
  expect standing(tab, "Housewarming") == "From $19.70"
}

test "a tick is duplicated, saved and downloaded" {
  set_time_limit(60s)
  tab = open_tab("/")
  start_gift(tab, "Mainland")
  tab.click("Duplicate this order")
  gifts: List<Text> = ["Order 8", "Order 8 (copy)"]
  expect ticked_orders(tab) == gifts
  tab.reload()
  expect ticked_orders(tab) == gifts
  for item in ["Download", "More", "Start an empty shop", "Replace"] { tab.click(item) }
  choose_file(tab, "mine.json", tab.downloads()[0].text())
  expect ticked_orders(tab) == gifts and gifts.all(it => standing(tab, it) == "From $14.00")
  expect standings(tab).size == 9
}

test "a shop that has been worked on isn't replaced without a yes" {
  tab = open_tab("/")
  for button in ["Download", "One more Cookbook"] { tab.click(button) }
  saved = saved_text(tab)
  way = each("Go back to the example", "Start an empty shop", "Open")
  if way == "Open" {
    choose_file(tab, "old.json", tab.downloads()[0].text())
  } else {
    for item in ["More", way] { tab.click(item) }
  }

  expect saved_text(tab) == saved
  tab.click("Cancel")
  tab.reload()
  expect quantity(tab, "Cookbook") == "2"
}

test "a file that isn't a sound shop changes nothing" {
  tab = open_tab("/")
  tab.click("One fewer Olive oil")
  saved = saved_text(tab) else panic("it was saved")
  choose_file(tab, "bad.json", each(`{}`, saved.replace(`"product":7`, `"product":999`)))
  expect tab.is_visible("That isn't a shop that this page can read, so nothing was changed.")
  expect saved_text(tab) == saved
}

test "a file with a misspelled key is refused, and the notice names the key" {
  (right, wrong) = each(("divisor", "diviser"), ("lines", "line"))
  tab = open_tab("/")
  tab.click("Download")
  before = standings(tab)
  text = tab.downloads()[0].text()
  (start, some(rest)) = text.cut_text(right) else panic("the file has that key")
  choose_file(tab, "edited.json", "{start}{wrong}{rest}")
  expect standings(tab) == before and saved_text(tab) is none
  expect tab.is_visible(refusal_naming(wrong))
}

fn refusal_naming(name: Str) -> Text {
  "That file has a key that this page doesn't know, “{name}”, so nothing was changed."
}

test "a file's ids stay apart, even where JavaScript's numbers would run them together" {
  tab = open_tab("/")
  tab.click("One fewer Olive oil")
  saved = saved_text(tab) else panic("it was saved")
  edited =
    saved.replace(`"id":41`, `"id":9007199254740992`).replace(`"id":42`, `"id":9007199254740993`)
  choose_file(tab, "edited.json", edited)
  tab.click("Replace")
  expect tab.is_visible("Opened the file.")
  tab.click("Remove this order")
  expect standings(tab).size == 6
}
