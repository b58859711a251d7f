// Steps that several files' page tests share.
import json
import test_tabs { BrowserTab, css, open_tab, role }
import ./rules/by_name { order_named }
import ./rules/example { example_shop }
import ./rules/shop { Shop, read_shop }

// This isn't taken from saving.stet, since old saves would be lost if that key were changed.
const shop_key = "shop"

pub fn saved_text(tab: BrowserTab) -> Text? { tab.stored(:local, shop_key) }

// Writes over the saved shop, as another tab would.
pub fn save_elsewhere(tab: BrowserTab, text: Str?, is_heard: Bool = true) {
  tab.store(:local, shop_key, text, is_heard: is_heard)
}

// Opens a tab, and hands it a shop from another.
pub fn open_with(shop: Shop) -> BrowserTab {
  tab = open_tab("/")
  save_elsewhere(tab, json.encode(shop))
  tab
}

// Opens a tab that finds this text already saved as the page loads.
pub fn load_from(text: Str) -> BrowserTab {
  tab = open_tab("/")
  save_elsewhere(tab, text)
  tab.reload()
  tab
}

pub fn open_order(tab: BrowserTab, name: Str) { tab.click(css(".tile strong", text: name)) }

// Starts a sample order with some units of one product.
pub fn start_order(tab: BrowserTab, units: Int, product: Str, destination: Str) {
  for button in ["New sample order", "Add to order", product] { tab.click(button) }
  tab.type("Deliver to", destination)
  tab.type("Quantity of {product}", "{units}")
  tab.press("enter")
}

// Starts an order for five cookbooks, and ticks "Send in one box".
pub fn start_gift(tab: BrowserTab, destination: Str) {
  start_order(tab, 5, "Cookbook", destination)
  tab.click("Send in one box")
}

// What each sample order's tile says about it.
pub fn standings(tab: BrowserTab) -> List<Text> { tab.texts(css(".standing")) }

pub fn order_names(tab: BrowserTab) -> List<Text> { tab.texts(css(".tile strong")) }

pub fn standing(tab: BrowserTab, order: Str) -> Text {
  standings(tab)[order_names(tab).find_where(it => it == order) else panic("no such order")]
}

pub fn quantity(tab: BrowserTab, product: Str) -> Text { tab.value("Quantity of {product}") }

// What's in the quantity field of each of the order's lines.
pub fn quantities(tab: BrowserTab) -> List<Text> {
  List.filled_by(
    tab.count(css(".quantity")),
    i => tab.value(css(".stepper:nth-child({i + 1}) input")),
  )
}

// The checkout's options, as in "Courier $9.50".
pub fn options(tab: BrowserTab) -> List<Text> {
  (names, prices) = (tab.texts(css(".option .service")), tab.texts(css(".option .price")))
  List.filled_by(names.size, i => "{names[i]} {prices[i]}")
}

pub fn pick_option(tab: BrowserTab, service: Str) {
  at = tab.texts(css(".option .service")).find_where(it => it == service)
    else panic("no such option")
  tab.click(css(".option:nth-child({at + 1}) input"))
}

pub fn fill_in(tab: BrowserTab, entries: [(Str, Str)]) {
  for (label, text) in entries { tab.type(role(:field, label), text) }
}

pub fn enter_size(tab: BrowserTab, length: Str, width: Str, height: Str) {
  fill_in(tab, [("Length (cm)", length), ("Width (cm)", width), ("Height (cm)", height)])
}

// Chooses a name for one of a clause's blanks.
pub fn pick(tab: BrowserTab, blank: Str, name: Str) {
  tab.type(blank, name)
  tab.click(role(:option, name))
}

pub fn choose_file(tab: BrowserTab, name: Str, text: Str) {
  tab.add_file(name, "application/json", text.bytes)
  tab.type(css("input[type=file]"), name)
}

// Whether the page says that it can't save, other than in a notice, which could be dismissed.
pub fn warns(tab: BrowserTab) -> Bool {
  tab.is_visible(unsaved_warning) and tab.count(css("#notices button")) == 0
}

pub const unsaved_warning = "Your changes couldn't be saved on this device."

// Housewarming's quantities, as a reload would show them.
pub fn saved_quantities(tab: BrowserTab) -> List<Text> {
  opened = read_shop(saved_text(tab) else "") else example_shop()
  order_named(opened, "Housewarming").lines.map(line => "{line.quantity}")
}

// The press is skipped if the button is missing or disabled.
pub fn try_press(tab: BrowserTab, button: Str) -> Bool {
  can_press = tab.is_visible(button) and tab.is_enabled(button)
  if can_press { tab.click(button) }
  can_press
}

// The names of the orders that are ticked.
pub fn ticked_orders(tab: BrowserTab) -> List<Text> {
  var ticked = List<Text>()
  for name in order_names(tab) {
    open_order(tab, name)
    if tab.is_checked("Send in one box") { ticked.push(name) }
  }

  ticked
}

pub fn asks_at_reload(tab: BrowserTab) -> Bool {
  tab.reload()
  tab.browser_messages() == ["Leave site?"]
}
