import json
import random
import test_tabs { BrowserTab, css, open_tab }
import ./helpers { quantities }
import ./rules/shop { read_shop }

with test_tabs

test "no control saves over a change to the same thing that this tab hasn't shown yet" {
  set_time_limit(120s)

  // The other tab's edit to the saved text, and the presses here. It lands before the last press.
  edit_and_presses: (Text, Text, List<Text>) = each(
    ("Housewarming", "Attic", ["One more Cookbook"]),
    ("Housewarming", "Attic", ["Add to order", "Wool rug"]),
    (`"alone":[3]`, `"alone":[5]`, ["Use: Pack each Olive oil in a box of its own"]),
    (`"alone":[3]`, `"alone":[5]`, ["Edit: Pack each Olive oil in a box of its own", "Save"]),
    ("Cookbook", "Atlas", ["Catalog", "Edit Cookbook", "Save"]),
    ("Small box", "Tin", ["Catalog", "Edit Small box", "Save"]),
    ("Courier", "Van", ["Catalog", "Edit Courier", "Save"]),
    ("Islands", "Mull", ["Catalog", "Edit Islands", "Save"]),
    ("Islands", "Mull", ["More", "Start an empty shop"]),
  )
  (was, now, presses) = edit_and_presses
  theirs = json.encode(example_shop()).replace(was, now)
  tab = open_tab("/")
  for i, press in presses {
    if i == presses.size - 1 { tab.store(:local, "shop", theirs, is_heard: false) }
    tab.click(press)
  }

  expect tab.stored(:local, "shop") == theirs
  expect tab.is_visible("Another tab has just changed that. Have a look, and try again.")
}

fn asks_at_reload(tab: BrowserTab) -> Bool {
  tab.reload()
  tab.browser_messages() == ["Leave site?"]
}

test "the browser asks before it drops changes that couldn't be saved" {
  tab = open_tab("/")
  tab.set_storage_full(true)
  tab.click("One more Cookbook")
  is_still_full = each(true, false)
  tab.set_storage_full(is_still_full)
  tab.click("One more Cookbook")
  expect asks_at_reload(tab) == is_still_full
}

test "the browser asks before it drops an open form" {
  tab = open_tab("/")
  tab.click("Edit: Price Standard post to Town and Mainland")
  tab.type("Price of band 1", "4.44")
  button = each("Add a band", "Save", "Cancel")
  tab.click(button)
  expect asks_at_reload(tab) == (button == "Add a band")
}

test "the browser asks before it drops an order's half-entered name or quantity" {
  tab = open_tab("/")
  (field, typed) = each(("Order name", "Moving in"), ("Quantity of Cookbook", "12"))
  tab.type(field, typed)
  is_entered = each(false, true)
  if is_entered { tab.press("enter") }
  expect asks_at_reload(tab) == not is_entered
}

const cut_short = `{"products": [`

test "a damaged save can be downloaded after a change and a reload, until it's discarded" {
  tab = open_tab("/")
  tab.store(:local, "shop", cut_short)
  tab.reload()
  tab.click("One more Cookbook")
  tab.reload()
  expect quantities(tab)[4] == "2" and tab.count(css(".alert")) == 1
  tab.click("Download the damaged save")
  expect tab.downloads().map(file => file.text()) == [cut_short]
  for button in ["Discard it", "Cancel"] { tab.click(button) }
  expect tab.count(css(".alert")) == 1
  for button in ["Discard it", "Discard"] { tab.click(button) }
  expect tab.count(css(".alert")) == 0
  tab.reload()
  expect quantities(tab)[4] == "2" and tab.count(css(".alert")) == 0
}

// What comes of pressing every warning's download button.
fn downloadable(tab: BrowserTab) -> List<Text> {
  var texts = List<Text>()
  for i in 0..tab.count(css(".alert")) {
    tab.click(css(".alert:nth-of-type({i + 1}) button", text: "Download the damaged save"))
    texts.push(tab.downloads().last()?.text() else panic("nothing was downloaded"))
  }

  texts
}

table Damage | text: Str {
  truncated  | cut_short
  blank      | ""
  unusual    | " é\r\n\u{1F4E6}\n"
}

type Step =
  | damage(Damage, is_heard: Bool)
  | change
  | undo
  | reload
  | fill_storage(Bool)
  | discard(is_sure: Bool)
  | switch_tabs

// A page is slow to open, so there are a few long sessions in place of many short ones.
fn shuffled_steps(seed: Int) -> List<Step> {
  var steps = List<Step>(), rng = random.new(seed)
  for flag in [false, true] {
    steps.extend(Damage.all.map(damage => Step.damage(damage, flag)))
    steps.extend([:change, :change, :change, :undo, :reload, :switch_tabs])
    steps.extend([:fill_storage(flag), :discard(flag), :discard(true)])
  }

  rng.shuffle(edit steps)
  steps
}

test "whatever is done in two tabs, every damaged save can be had until it's discarded" {
  set_time_limit(120s)
  var tab = open_tab("/"), other = open_tab("/")
  var owed: List<Text> = ["first"]
  tab.store(:local, "shop", "first")
  for step in shuffled_steps(each(0..8)) {
    match step {
      :damage(damage, is_heard) => {
        // This write isn't the page's, so the page can't keep what it replaces.
        if tab.stored(:local, "shop") is some(text) and read_shop(text) is none { continue }
        tab.set_storage_full(false)
        tab.store(:local, "shop", damage.text, is_heard: is_heard)
        if not owed.has(damage.text) { owed.push(damage.text) }
        if not is_heard { tab.click("One more Cookbook") }
      }
      :change => tab.click("One more Cookbook")
      :undo => if tab.is_enabled("Undo the last change") { tab.click("Undo the last change") }
      :reload => tab.reload()
      :fill_storage(is_full) => tab.set_storage_full(is_full)
      :discard(is_sure) => {
        text = downloadable(tab).first() else continue
        tab.click(css(".alert:first-of-type button", text: "Discard it"))
        tab.click(if is_sure { "Discard" } else { "Cancel" })
        if is_sure { owed.retain(it => it != text) }
      }
      :switch_tabs => (tab, other) = (other, tab)
    }

    expect tab.count(css(".alert")) == owed.size
  }

  expect downloadable(tab).sorted() == owed.sorted()
  expect downloadable(other).sorted() == owed.sorted()
}
