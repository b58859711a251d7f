// Steps that several files' page tests share.
import test_tabs { BrowserTab, css, role }

pub fn open_order(tab: BrowserTab, name: Str) { tab.click(css(".tile strong", text: name)) }

// Starts a sample order with some units of one product.
pub fn start_order(tab: BrowserTab, quantity: Int, product: Str, destination: Str) {
  for button in ["New sample order", "Add to order", product] { tab.click(button) }
  tab.type("Deliver to", destination)
  tab.type("Quantity of {product}", "{quantity}")
  tab.press("enter")
}

// Starts an order for five cookbooks, and ticks "Send in one box".
pub fn start_gift(tab: BrowserTab, destination: Str) {
  start_order(tab, 5, "Cookbook", destination)
  tab.click("Send in one box")
}

// What each sample order's tile says about it.
pub fn standings(tab: BrowserTab) -> List<Text> { tab.texts(css(".standing")) }

// What's in the quantity field of each of the order's lines.
pub fn quantities(tab: BrowserTab) -> List<Text> {
  List.filled_by(
    tab.count(css(".quantity")),
    i => tab.value(css(".stepper:nth-child({i + 1}) input")),
  )
}

// The checkout's options, as in "Courier $9.50".
pub fn options(tab: BrowserTab) -> List<Text> {
  (names, prices) = (tab.texts(css(".option .service")), tab.texts(css(".option .price")))
  List.filled_by(names.size, i => "{names[i]} {prices[i]}")
}

pub fn fill_in(tab: BrowserTab, entries: [(Str, Str)]) {
  for (label, text) in entries { tab.type(role(:field, label), text) }
}

pub fn enter_size(tab: BrowserTab, length: Str, width: Str, height: Str) {
  fill_in(tab, [("Length (cm)", length), ("Width (cm)", width), ("Height (cm)", height)])
}

// Chooses a name for one of a clause's blanks.
pub fn pick(tab: BrowserTab, blank: Str, name: Str) {
  tab.type(blank, name)
  tab.click(role(:option, name))
}
