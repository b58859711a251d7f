import test_tabs { BrowserTab, css, open_tab }
import ../helpers { quantities }

with test_tabs

fn open_with(saved: [(Str, Str)]) -> BrowserTab {
  tab = open_tab("/")
  for (key, text) in saved { tab.store(:local, key, text) }
  tab.reload()
  tab
}

const unread = "A shop that was saved in this browser couldn't be read"
const kept = "That save is kept until you discard it, so you can repair it and open it again."

test "the warning only calls the shop the example until it's changed" {
  tab = open_with([("shop", "nonsense")])
  expect tab.texts(css(".alert p")) == ["{unread}, so this is the example. {kept}"]
  tab.set_storage_full(each(false, true))
  tab.click("One more Cookbook")
  expect tab.texts(css(".alert p")) == ["{unread}. {kept}"]
}

test "saves that were already set aside each have a warning, and are discarded one by one" {
  tab = open_with([("shop.unread", "one"), ("shop.unread.2", "two"), ("shop.replaced", "fine")])
  expect tab.texts(css(".alert p"))
    == ["Damaged save 1. {unread}. {kept}", "Damaged save 2. {unread}. {kept}"]
  tab.click(css(".alert:first-of-type button", text: "Discard it"))
  for button in ["Discard", "Download the damaged save"] { tab.click(button) }
  expect tab.downloads()[0].text() == "two" and tab.stored(:local, "shop.unread") is none
}

test "a save can be discarded before any change has set it aside" {
  tab = open_with([("shop", "nonsense")])
  for button in ["Discard it", "Discard"] { tab.click(button) }
  if each(false, true) { tab.click("One more Cookbook") }
  tab.reload()
  expect tab.count(css(".alert")) == 0
}

test "discarding a save that was damaged while the page was open keeps the shop that's showing" {
  tab = open_tab("/")
  tab.click("One more Cookbook")
  tab.store(:local, "shop", "nonsense")
  expect tab.texts(css(".alert p")) == ["{unread}. {kept}"]
  for button in ["Discard it", "Discard"] { tab.click(button) }
  if each(false, true) { tab.reload() }
  expect quantities(tab)[4] == "2" and tab.count(css(".alert")) == 0
}

test "a yes discards only the save that was asked about, whatever another tab has saved since" {
  tab = open_with([("shop", "nonsense")])
  tab.click("Discard it")
  open_tab("/").click("One more Cookbook")
  if each(false, true) { tab.store(:local, "shop", "newer nonsense", is_heard: false) }
  theirs = tab.stored(:local, "shop")
  tab.click("Discard")
  expect tab.stored_keys(:local) == ["shop"] and tab.stored(:local, "shop") == theirs
}

test "a save that's too large to set aside isn't saved over, and discarding it loses no change" {
  set_time_limit(120s)

  // Asking about layout moves this to Chromium, whose storage has no room for a second copy.
  large = "x".repeat(3_000_000)
  tab = open_with([("shop", large)])
  tab.resize(360, 740)
  expect not tab.overflows_horizontally(css("html"))
  for button in ["One more Cookbook", "Download the damaged save"] { tab.click(button) }
  expect tab.stored(:local, "shop") == large and tab.downloads()[0].text() == large
  for button in ["Discard it", "Discard"] { tab.click(button) }
  tab.reload()
  expect quantities(tab)[4] == "2" and tab.count(css(".alert")) == 0
}
