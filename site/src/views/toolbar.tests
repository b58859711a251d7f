import json
import test_tabs { BrowserTab, css, open_tab }
import ../helpers { quantities, standings, start_gift }
import ../rules/shop { read_shop }

with test_tabs

fn choose_file(tab: BrowserTab, name: Str, text: Str) {
  tab.add_file(name, "application/json", text.bytes)
  tab.type(css("input[type=file]"), name)
}

test "changes outlast a reload" {
  tab = open_tab("/")
  tab.click("One fewer Olive oil")
  for item in ["More", "Currency sign", "Pounds"] { tab.click(item) }
  tab.reload()
  expect standings(tab)[0] == "From £19.70"
}

test "two tabs keep each other's changes, and neither can undo the other's" {
  (first, second) = (open_tab("/"), open_tab("/"))
  first.click("One more Cookbook")
  second.click("One more Stoneware mug")
  expect quantities(first) == ["1", "1", "1", "5", "2"]
  expect first.is_disabled("Undo the last change")
}

test "Undo doesn't erase a save that this tab hasn't heard of yet" {
  tab = open_tab("/")
  tab.click("One more Cookbook")
  renamed = tab.stored(:local, "shop")?.replace("Guest room", "Attic")
  tab.store(:local, "shop", renamed, is_heard: false)
  tab.click("Undo the last change")
  expect tab.stored(:local, "shop") == renamed
}

test "neither Redo nor a change erases a save that this tab hasn't heard of yet" {
  tab = open_tab("/")
  for button in ["One more Cookbook", "Undo the last change"] { tab.click(button) }
  renamed = tab.stored(:local, "shop")?.replace("Guest room", "Attic")
  tab.store(:local, "shop", renamed, is_heard: false)
  (pressed, books) = each(("Redo", "1"), ("One more Cookbook", "2"))
  tab.click(pressed)
  tab.reload()
  expect tab.texts(css(".tile strong"))[1] == "Attic" and quantities(tab)[4] == books
}

test "opening the shop that's already open offers no Undo of some earlier step" {
  tab = open_tab("/")
  for item in ["One more Cookbook", "One fewer Cookbook", "More", "Go back to the example"] {
    tab.click(item)
  }

  expect tab.is_visible("That shop is already open.") and not tab.is_visible("Undo")
}

test "a downloaded shop opens again" {
  tab = open_tab("/")
  tab.click("One fewer Olive oil")
  for item in ["Download", "More", "Start an empty shop", "Replace"] { tab.click(item) }
  expect standings(tab).is_empty()
  choose_file(tab, "mine.json", tab.downloads()[0].text())
  expect standings(tab)[0] == "From $19.70"
  for item in ["More", "Go back to the example", "Replace"] { tab.click(item) }
  expect standings(tab)[0] == "From $26.40"
  tab.click("Undo")
  expect standings(tab)[0] == "From $19.70"
}

// The positions of the orders that are ticked.
fn ticked_orders(tab: BrowserTab) -> List<Int> {
  var ticked = List<Int>()
  for i in 0..standings(tab).size {
    tab.click(css(".tile:nth-child({i + 1})"))
    if tab.is_checked("Send in one box") { ticked.push(i) }
  }

  ticked
}

test "a tick is duplicated, saved and downloaded" {
  set_time_limit(60s)
  tab = open_tab("/")
  start_gift(tab, "Mainland")
  tab.click("Duplicate this order")
  expect ticked_orders(tab) == [7, 8]
  tab.reload()
  expect ticked_orders(tab) == [7, 8]
  for item in ["Download", "More", "Start an empty shop", "Replace"] { tab.click(item) }
  choose_file(tab, "mine.json", tab.downloads()[0].text())
  expect ticked_orders(tab) == [7, 8] and standings(tab)[7..] == ["From $14.00", "From $14.00"]
}

test "a save or a file from before there were ticks opens with every order unticked" {
  older =
    json.encode(example_shop()).replace(`,"wants_one_box":false`, "").replace("Guest room", "Attic")
  expect not older.contains("one_box")
  tab = open_tab("/")
  if each(false, true) {
    choose_file(tab, "older.json", older)
  } else {
    tab.store(:local, "shop", older)
    tab.reload()
  }

  expect tab.texts(css(".tile strong"))[1] == "Attic" and ticked_orders(tab).is_empty()
}

test "a shop that has been worked on isn't replaced without a yes" {
  tab = open_tab("/")
  for button in ["Download", "One more Cookbook"] { tab.click(button) }
  saved = tab.stored(:local, "shop")
  way = each("Go back to the example", "Start an empty shop", "Open")
  if way == "Open" {
    choose_file(tab, "old.json", tab.downloads()[0].text())
  } else {
    for item in ["More", way] { tab.click(item) }
  }

  expect tab.stored(:local, "shop") == saved
  tab.click("Cancel")
  tab.reload()
  expect quantities(tab)[4] == "2"
}

test "a file that isn't a sound shop changes nothing" {
  tab = open_tab("/")
  tab.click("One fewer Olive oil")
  saved = tab.stored(:local, "shop") else panic("it was saved")
  choose_file(tab, "bad.json", each(`{}`, saved.replace(`"product":7`, `"product":999`)))
  expect tab.is_visible("That isn't a shop that this page can read, so nothing was changed.")
  expect tab.stored(:local, "shop") == saved
}

test "a file with a misspelled key is refused, and the notice names the key" {
  (right, wrong) = each(("divisor", "diviser"), ("lines", "line"))
  tab = open_tab("/")
  tab.click("Download")
  before = standings(tab)
  text = tab.downloads()[0].text()
  (start, some(rest)) = text.cut_text(right) else panic("the file has that key")
  choose_file(tab, "edited.json", "{start}{wrong}{rest}")
  expect standings(tab) == before and tab.stored(:local, "shop") is none
  expect tab.is_visible(refusal_naming(wrong))
}

fn refusal_naming(name: Str) -> Text {
  "That file has a key that this page doesn't know, “{name}”, so nothing was changed."
}

test "a saved shop with an unknown key loads, and its download opens again" {
  attic = json.encode(example_shop()).replace("Guest room", "Attic")
  tab = open_tab("/")
  tab.store(:local, "shop", json.merged(attic, `{"note": "mine"}`))
  tab.reload()
  expect tab.count(css(".alert")) == 0 and tab.texts(css(".tile strong"))[1] == "Attic"
  for item in ["Download", "More", "Start an empty shop", "Replace"] { tab.click(item) }
  choose_file(tab, "mine.json", tab.downloads()[0].text())
  expect tab.stored(:local, "shop") == attic
}

test "a damaged save is reported" {
  tab = open_tab("/")
  tab.store(:local, "shop", "nonsense")
  tab.reload()
  expect tab.has_text(css(".alert"), "couldn't be read") and standings(tab).size == 7
}

test "a save that names something missing, or is out of range, counts as damaged" {
  set_time_limit(120s)
  tab = open_tab("/")
  tab.click("One fewer Olive oil")
  (good, bad) = each(
    (`"product":7`, `"product":999`),
    (`"id":12`, `"id":11`),
    (`"id":102`, `"id":101`),
    (`"id":42`, `"id":41`),
    (`"quantity":4`, `"quantity":100`),
    (`"length":110`, `"length":501`),
    (`"divisor":6000`, `"divisor":0`),
  )
  tab.store(:local, "shop", tab.stored(:local, "shop")?.replace(good, bad))
  tab.reload()
  expect tab.has_text(css(".alert"), "couldn't be read") and standings(tab)[0] == "From $26.40"
}

test "a file's ids stay apart, even where JavaScript's numbers would run them together" {
  tab = open_tab("/")
  tab.click("One fewer Olive oil")
  saved = tab.stored(:local, "shop") else panic("it was saved")
  edited =
    saved.replace(`"id":41`, `"id":9007199254740992`).replace(`"id":42`, `"id":9007199254740993`)
  choose_file(tab, "edited.json", edited)
  tab.click("Replace")
  expect tab.is_visible("Opened the file.")
  tab.click("Remove this order")
  expect standings(tab).size == 6
}

test "with the storage full, changes still add up and can be downloaded" {
  tab = open_tab("/")
  tab.set_storage_full(true)
  for button in ["One more Cookbook", "One more Cookbook", "Download"] { tab.click(button) }
  expect quantities(tab)[4] == "3" and tab.has_text(css(".unsaved"), "couldn't be saved")
  expect read_shop(tab.downloads()[0].text())?.orders[0].lines[4].quantity == 3
}
