// What the page does with a saved shop that it can't read.
import random
import test_tabs { BrowserTab, css, open_tab }
import ./helpers { load_from, quantity, save_elsewhere, saved_text, standing, standings }
import ./rules/shop { read_shop }

with test_tabs

const unread = "A shop that was saved in this browser couldn't be read"
const kept = "That save is kept until you discard it, so you can repair it and open it again."

test "a damaged save is reported" {
  tab = load_from("nonsense")
  expect tab.has_text(css(".alert"), "couldn't be read") and standings(tab).size == 7
}

test "a save that names something missing, or is out of range, counts as damaged" {
  set_time_limit(120s)
  tab = open_tab("/")
  tab.click("One fewer Olive oil")
  (good, bad) = each(
    (`"product":7`, `"product":999`),
    (`"id":12`, `"id":11`),
    (`"id":102`, `"id":101`),
    (`"id":42`, `"id":41`),
    (`"quantity":4`, `"quantity":100`),
    (`"length":110`, `"length":501`),
    (`"divisor":6000`, `"divisor":0`),
  )
  save_elsewhere(tab, saved_text(tab)?.replace(good, bad))
  tab.reload()
  expect tab.has_text(css(".alert"), "couldn't be read")
    and standing(tab, "Housewarming") == "From $26.40"
}

test "the warning only calls the shop the example until it's changed" {
  tab = load_from("nonsense")
  expect tab.texts(css(".alert p")) == ["{unread}, so this is the example. {kept}"]
  tab.set_storage_full(each(false, true))
  tab.click("One more Cookbook")
  expect tab.texts(css(".alert p")) == ["{unread}. {kept}"]
}

test "saves that were already set aside each have a warning, and are discarded one by one" {
  tab = open_tab("/")
  for (key, text) in [("shop.unread", "one"), ("shop.unread.2", "two"), ("shop.replaced", "fine")] {
    tab.store(:local, key, text)
  }

  tab.reload()
  expect tab.texts(css(".alert p"))
    == ["Damaged save 1. {unread}. {kept}", "Damaged save 2. {unread}. {kept}"]
  tab.click(css(".alert:first-of-type button", text: "Discard it"))
  for button in ["Discard", "Download the damaged save"] { tab.click(button) }
  expect tab.downloads()[0].text() == "two" and tab.stored(:local, "shop.unread") is none
}

test "a save can be discarded before any change has set it aside" {
  tab = load_from("nonsense")
  for button in ["Discard it", "Discard"] { tab.click(button) }
  if each(false, true) { tab.click("One more Cookbook") }
  tab.reload()
  expect tab.count(css(".alert")) == 0
}

test "discarding a save that was damaged while the page was open keeps the shop that's showing" {
  tab = open_tab("/")
  tab.click("One more Cookbook")
  save_elsewhere(tab, "nonsense")
  expect tab.texts(css(".alert p")) == ["{unread}. {kept}"]
  for button in ["Discard it", "Discard"] { tab.click(button) }
  if each(false, true) { tab.reload() }
  expect quantity(tab, "Cookbook") == "2" and tab.count(css(".alert")) == 0
}

test "a yes discards only the save that was asked about, whatever another tab has saved since" {
  tab = load_from("nonsense")
  tab.click("Discard it")
  open_tab("/").click("One more Cookbook")
  if each(false, true) { save_elsewhere(tab, "newer nonsense", is_heard: false) }
  theirs = saved_text(tab)
  tab.click("Discard")
  expect tab.stored_keys(:local) == ["shop"] and saved_text(tab) == theirs
}

test "a save that's too large to set aside isn't saved over, and discarding it loses no change" {
  set_time_limit(120s)

  // Asking about layout moves this to Chromium, whose storage has no room for a second copy.
  large = "x".repeat(3_000_000)
  tab = load_from(large)
  tab.resize(360, 740)
  expect not tab.overflows_horizontally(css("html"))
  for button in ["One more Cookbook", "Download the damaged save"] { tab.click(button) }
  expect saved_text(tab) == large and tab.downloads()[0].text() == large
  for button in ["Discard it", "Discard"] { tab.click(button) }
  tab.reload()
  expect quantity(tab, "Cookbook") == "2" and tab.count(css(".alert")) == 0
}

const cut_short = `{"products": [`

test "a damaged save can be downloaded after a change and a reload, until it's discarded" {
  tab = load_from(cut_short)
  tab.click("One more Cookbook")
  tab.reload()
  expect quantity(tab, "Cookbook") == "2" and tab.count(css(".alert")) == 1
  tab.click("Download the damaged save")
  expect tab.downloads().map(file => file.text()) == [cut_short]
  for button in ["Discard it", "Cancel"] { tab.click(button) }
  expect tab.count(css(".alert")) == 1
  for button in ["Discard it", "Discard"] { tab.click(button) }
  expect tab.count(css(".alert")) == 0
  tab.reload()
  expect quantity(tab, "Cookbook") == "2" and tab.count(css(".alert")) == 0
}

// What comes of pressing every warning's download button.
fn downloadable(tab: BrowserTab) -> List<Text> {
  var texts = List<Text>()
  for i in 0..tab.count(css(".alert")) {
    tab.click(css(".alert:nth-of-type({i + 1}) button", text: "Download the damaged save"))
    texts.push(tab.downloads().last()?.text() else panic("nothing was downloaded"))
  }

  texts
}

table Damage | text: Str {
  truncated  | cut_short
  blank      | ""
  unusual    | " é\r\n\u{1F4E6}\n"
}

type Step =
  | damage(Damage, is_heard: Bool)
  | change
  | undo
  | reload
  | fill_storage(Bool)
  | discard(is_sure: Bool)
  | switch_tabs

// A page is slow to open, so there are a few long sessions in place of many short ones.
fn shuffled_steps(seed: Int) -> List<Step> {
  var steps = List<Step>(), rng = random.new(seed)
  for flag in [false, true] {
    steps.extend(Damage.all.map(damage => Step.damage(damage, flag)))
    steps.extend([:change, :change, :change, :undo, :reload, :switch_tabs])
    steps.extend([:fill_storage(flag), :discard(flag), :discard(true)])
  }

  rng.shuffle(edit steps)
  steps
}

test "whatever is done in two tabs, every damaged save can be had until it's discarded" {
  set_time_limit(120s)
  var tab = open_tab("/"), other = open_tab("/")
  var owed: List<Text> = ["first"]
  save_elsewhere(tab, "first")
  for step in shuffled_steps(each(0..8)) {
    match step {
      :damage(damage, is_heard) => {
        // This write isn't the page's, so the page can't keep what it replaces.
        if saved_text(tab) is some(text) and read_shop(text) is none { continue }
        tab.set_storage_full(false)
        save_elsewhere(tab, damage.text, is_heard: is_heard)
        if not owed.has(damage.text) { owed.push(damage.text) }
        if not is_heard { tab.click("One more Cookbook") }
      }
      :change => tab.click("One more Cookbook")
      :undo => if tab.is_enabled("Undo the last change") { tab.click("Undo the last change") }
      :reload => tab.reload()
      :fill_storage(is_full) => tab.set_storage_full(is_full)
      :discard(is_sure) => {
        text = downloadable(tab).first() else continue
        tab.click(css(".alert:first-of-type button", text: "Discard it"))
        tab.click(if is_sure { "Discard" } else { "Cancel" })
        if is_sure { owed.retain(it => it != text) }
      }
      :switch_tabs => (tab, other) = (other, tab)
    }

    expect tab.count(css(".alert")) == owed.size
  }

  expect downloadable(tab).sorted() == owed.sorted()
  expect downloadable(other).sorted() == owed.sorted()
}
