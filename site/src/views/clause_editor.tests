import test_tabs { BrowserTab, css, open_blank_tab, open_tab, role }
import ../helpers { open_order, open_with, options, pick, standing, start_gift, start_order }
import ../rules/blanks { Kind }
import ../rules/example { example_shop, mainland, pan, town }
import ../rules/orders { Line, Order }
import ../rules/sentences { sentence }

with test_tabs

fn start(tab: BrowserTab, topic: Str, kind: Str) {
  tab.click("Add a {topic} clause")
  tab.click(role(:menuitem, kind))
}

fn has_clause(tab: BrowserTab, text: Str) -> Bool { tab.texts(css(".sentence")).has(text) }

test "a weight limit is previewed, and then strands the pair of pans" {
  tab = open_tab("/")
  start(tab, "packing", "Limit a parcel's weight")
  pick(tab, "Keep parcels for", "Overseas")
  tab.type("Weight", "3")
  expect tab.texts(css(".impact > *")) == [
    "Pair of pans",
    "Left with no way to ship",
    "Unshippable units: 0 → 2 · Air mail: $58.00 → not offered",
  ]
  expect standing(tab, "Pair of pans") == "From $58.00"
  tab.click("Save")
  expect standing(tab, "Pair of pans") == "No way to ship"
  expect has_clause(tab, "Keep parcels for Overseas to 3 kg or less")
}

test "a preview says which order a change would free" {
  tab = open_tab("/")
  tab.click("Use: For Overseas, offer Air mail")
  start(tab, "routes", "Offer a service")
  pick(tab, "For", "Overseas")
  pick(tab, "offer", "Air mail")
  expect tab.texts(css(".impact > *"))
    == ["Pair of pans", "Can now ship", "Air mail: not offered → $58.00"]
}

test "a surcharge that ends the saving from a split is previewed, and then repacks the order" {
  tab = open_tab("/")
  start_order(tab, 5, "Cookbook", "Mainland")
  start(tab, "pricing", "Surcharge")
  tab.type("Amount", "1.80")
  pick(tab, "to each parcel with", "Cookbook")
  pick(tab, "sent by", "Standard post")
  expect tab.texts(css(".impact:last-child > *"))
    == ["Order 8", "Standard post: $12.70 → $16.30, 2 → 1 parcel"]
  tab.click("Save")
  expect options(tab) == ["Courier $14.00", "Standard post $16.30"]
    and standing(tab, "Order 8") == "From $14.00"
  expect tab.texts(css(".parcel-count")) == ["1 parcel", "1 parcel"]
}

test "free delivery is previewed and waived at a ticked order's price" {
  tab = open_tab("/")
  start_gift(tab, "Mainland")
  tab.click("Edit: Make Standard post to Town and Mainland free on orders of $250.00 or more")
  tab.type("Amount", "100")
  expect tab.texts(css(".impact:last-child > *")) == ["Order 8", "Standard post: $14.50 → Free"]
  tab.click("Save")
  expect options(tab) == ["Standard post Free", "Courier $14.00"]
  expect tab.texts(css(".packed h3")) == ["5 units in 1 parcel by Standard post"]
  expect tab.texts(css(".waived")) == ["A clause makes this free, so you waive $14.50."]
}

test "a clause that would strand an order says so, and Cancel leaves no trace" {
  tab = open_tab("/")
  start(tab, "routes", "Keep a product off a service")
  pick(tab, "Never send", "Stoneware mug")
  pick(tab, "by", "Standard post")
  pick(tab, "by", "Air mail")
  expect tab.texts(css(".impact > *"))[..2] == ["Island cottage", "Left with no way to ship"]
  tab.click("Cancel")
  expect tab.is_disabled("Undo the last change")
  start(tab, "routes", "Keep a product off a service")
  expect tab.count(css("dialog .chip")) == 0
}

test "each blank goes to its own place in the sentence" {
  tab = open_tab("/")
  start(tab, "packing", "Travel alone")
  pick(tab, "Give a box of its own to each", "Cookbook")
  tab.click("Save")
  expect has_clause(tab, "Pack each Cookbook in a box of its own")

  start(tab, "packing", "Keep apart")
  pick(tab, "Keep", "Feather pillow")
  pick(tab, "apart from", "Beeswax candle")
  tab.click("Save")
  expect has_clause(tab, "Keep Feather pillow apart from Beeswax candle")

  start(tab, "pricing", "Surcharge")
  tab.type("Amount", "2")
  pick(tab, "to each parcel with", "Cookbook")
  pick(tab, "sent by", "Standard post")
  tab.click("Save")
  expect has_clause(tab, "Add $2.00 to each parcel with Cookbook sent by Standard post")

  start(tab, "pricing", "Free delivery")
  pick(tab, "Make", "Courier")
  pick(tab, "to", "Islands")
  tab.type("Amount", "1500")
  tab.click("Save")
  expect has_clause(tab, "Make Courier to Islands free on orders of $1,500.00 or more")
}

test "a half-filled clause, or one with a bad number, isn't saved" {
  tab = open_tab("/")
  start(tab, "packing", "Limit per box")
  tab.type("In one box, put at most", "2")
  tab.click("Save")
  expect tab.texts(css(".preview .danger")) == ["Choose a product."]
  pick(tab, "of these, counted together", "Stoneware mug")
  for bad in ["0", "two"] {
    tab.type("In one box, put at most", bad)
    tab.click("Save")
    expect tab.count(css(".clause")) == 15
  }

  tab.type("In one box, put at most", "2")
  tab.click("Save")
  expect tab.count(css(".parcel")) == 4
}

test "bands are changed, added and removed" {
  tab = open_tab("/")
  tab.click("Edit: Price Standard post to Town and Mainland")
  tab.click("Remove band 2")
  tab.type("Price of band 2", "6")
  tab.click("Add a band")
  tab.type("Weight of band 4", "16")
  tab.type("Price of band 4", "10")
  tab.click("Save")
  expect tab.texts(css(".bands > span"))[..4]
    == ["to 1 kg $3.90", "to 5 kg $6.00", "to 16 kg $10.00", "to 20 kg $14.50"]
  expect options(tab)[0] == "Standard post $23.50"
}

test "editing a clause that's switched off leaves it off" {
  tab = open_tab("/")
  tab.click("Use: For Town, offer Cargo bike")
  tab.click("Edit: For Town, offer Cargo bike")
  pick(tab, "For", "Islands")
  expect tab.is_visible("This clause is switched off.")
  tab.click("Save")
  expect not tab.is_checked("Use: For Town and Islands, offer Cargo bike")
}

test "a missing service is offered and priced from the checkout" {
  tab = open_tab("/")
  for button in ["Offer Cargo bike", "Save", "Price Cargo bike"] { tab.click(button) }
  tab.type("Weight of band 1", "10")
  tab.type("Price of band 1", "4")
  tab.click("Save")
  expect options(tab)[0] == "Cargo bike $12.00"
}

test "prices that an earlier clause overrules are flagged, and apply once they're moved up" {
  tab = open_tab("/")
  open_order(tab, "Guest room")
  tab.click("Edit: Price Standard post to Islands")
  pick(tab, "to", "Town")
  tab.click("Save")
  expect tab.has_text(css(".overruled"), "already prices Standard post to Town.")
  expect options(tab).has("Standard post $14.50")
  tab.focus(css(".topic-pricing li:nth-child(2) > button"))
  for key in ["space", "up", "space"] { tab.press(key) }
  expect options(tab).has("Standard post $24.00")
}

test "Escape closes an open list before it closes the form, and a double Save adds one clause" {
  tab = open_tab("/")
  start(tab, "packing", "Keep apart")
  pick(tab, "Keep", "Cookbook")
  tab.click("apart from")
  tab.press("escape")
  pick(tab, "apart from", "Wool rug")
  tab.double_click("Save")
  expect tab.count(css(".clause")) == 16
}

test "weights keep their meaning where a comma is the decimal mark" {
  tab = open_blank_tab()
  tab.set_language("de")
  tab.visit("/")
  tab.click("Edit: Price Standard post to Town and Mainland")
  tab.type("Weight of band 2", "2,5")
  tab.click("Save")
  expect tab.texts(css(".bands small"))[..3] == ["to 1 kg", "to 2.5 kg", "to 5 kg"]
}

fn band_weights(tab: BrowserTab) -> List<Text> {
  List.filled_by(tab.count(css(".band-row")), i => tab.value("Weight of band {i + 1}"))
}

test "a clause's weights are shown without trailing zeros, and each stays with its band" {
  tab = open_tab("/")
  tab.click("Edit: Price Standard post to Town and Mainland")
  expect band_weights(tab) == ["1", "2", "5", "20"]
  tab.click("Save")
  expect tab.count(css("dialog")) == 0 and tab.is_disabled("Undo the last change")

  tab.click("Edit: Price Standard post to Town and Mainland")
  tab.type("Weight of band 1", "0.200")
  tab.type("Weight of band 4", "1000")
  for button in ["Remove band 2", "Add a band"] { tab.click(button) }
  expect band_weights(tab) == ["0.200", "5", "1000", ""]
  for button in ["Save", "Edit: Price Standard post to Town and Mainland"] { tab.click(button) }
  expect band_weights(tab) == ["0.2", "5", "1000"]
}

test "a weight limit is shown without trailing zeros" {
  tab = open_tab("/")
  start(tab, "packing", "Limit a parcel's weight")
  pick(tab, "Keep parcels for", "Overseas")
  tab.type("Weight", "4.50")
  for button in ["Save", "Edit: Keep parcels for Overseas to 4.5 kg or less"] { tab.click(button) }
  expect tab.value("Weight") == "4.5"
}

test "a band's weight that isn't one stops the form, even in a row that has no price" {
  tab = open_tab("/")
  for button in ["Edit: Price Standard post to Islands", "Add a band"] { tab.click(button) }
  for bad in ["heavy", "0", "2.0005", "1001", "1,000"] {
    tab.type("Weight of band 4", bad)
    tab.click("Save")
    expect tab.count(css("dialog")) == 1 and tab.value("Weight of band 4") == bad
  }
}

fn advice(tab: BrowserTab) -> List<Text> { tab.texts(css(".preview > :not(h3)")) }

test "a name that's typed but not picked stops the form, until it's picked or cleared" {
  set_time_limit(60s)
  (clause, blank) = ("Pack each Olive oil in a box of its own", "Give a box of its own to each")
  tab = open_tab("/")
  tab.click("Edit: {clause}")
  tab.type(blank, "Cookbook")
  tab.click("Save")
  expect advice(tab) == ["Pick “Cookbook” from the list, or clear it."]
  expect standing(tab, "Housewarming") == "From $26.40"

  left: Text? = each(none, some(""), some(" \u{A0} "))
  if left is some(text) { tab.type(blank, text) } else { pick(tab, blank, "Cookbook") }
  tab.click("Save")
  expect tab.count(css("dialog")) == 0 and has_clause(tab, clause) == (left is not none)
  expect (standing(tab, "Housewarming"), tab.count(css(".parcel")))
    == if left is none { ("From $31.60", 4) } else { ("From $26.40", 3) }
}

// The labels of the open form's blanks that offer names, from top to bottom.
fn name_blanks(tab: BrowserTab) -> List<Text> {
  labels = tab.texts(css(".blank:has([role=combobox]) > span:first-child"))
  expect labels.size == tab.count(css("dialog [role=combobox]")) and not labels.is_empty()
  labels
}

test "no form, new or finished, is saved while any blank holds text, and it quotes the first" {
  set_time_limit(120s)
  var shop = example_shop()
  shop.clauses.push(Clause { id: 900, rule: :weight_cap([town], 50) })
  tab = open_with(shop)

  kind = each(Kind.all)
  rule = shop.rules().first_where(it => Blanks.of(it).kind == kind) else panic("there's one")
  for is_new in [false, true] {
    if is_new {
      start(tab, kind.topic.name, kind.title)
    } else {
      tab.click("Edit: {sentence(shop, rule)}")
    }

    labels = name_blanks(tab)
    for i, label in reverse labels { tab.type(label, " text {i} ") }

    for i, label in labels {
      tab.click("Save")
      expect advice(tab) == ["Pick “text {i}” from the list, or clear it."]
      tab.type(label, "")
    }

    tab.click("Save")
    expect tab.count(css("dialog")) == Int(is_new)
  }
}

test "a preview lists an order that stays free, if what's waived would change" {
  var shop = example_shop()
  lines = [Line { product: pan, quantity: 5 }]
  shop.orders = [Order { id: 900, name: "Pans", destination: mainland, lines }]
  tab = open_with(shop)
  tab.click("Edit: Price Standard post to Town and Mainland")
  tab.type("Price of band 3", "75")
  tab.type("Price of band 4", "145")
  expect tab.texts(css(".impact > *")) == ["Pans", "Standard post: you waive $29.00 → $290.00"]
  tab.click("Save")
  expect tab.texts(css(".waived")) == ["A clause makes this free, so you waive $290.00."]
}

test "one preview has both what buyers would pay and what would be waived" {
  tab = open_tab("/")
  tab.click("Edit: Price Standard post to Town and Mainland")
  tab.type("Price of band 4", "20")
  expect tab.texts(css(".impact > *")) == [
    "Housewarming",
    "Standard post: $26.40 → $31.90",
    "Guest room",
    "Standard post: $14.50 → $20.00",
    "Bistro kitchen",
    "Standard post: you waive $35.40 → $40.90",
  ]
}

test "a lower limit per box lists only the order that it would repack" {
  tab = open_tab("/")
  tab.click("Edit: Put at most 3 of Cast iron pan in a box")
  tab.type("In one box, put at most", "1")
  expect tab.texts(css(".impact > *")) == [
    "Bistro kitchen",
    "Standard post: you waive $35.40 → $43.40, 4 → 6 parcels · Courier: $50.00 → $78.00, 4 → 6 parcels",
  ]
}

test "a preview of free delivery turns on the very cent of an order's goods" {
  tab = open_tab("/")
  tab.click("Edit: Make Standard post to Town and Mainland free on orders of $250.00 or more")
  tab.type("Amount", "258")
  expect advice(tab) == ["None of your sample orders."]
  tab.type("Amount", "258.01")
  expect tab.texts(css(".impact > *")) == ["Bistro kitchen", "Standard post: Free → $35.40"]
  tab.type("Amount", "204")
  expect tab.texts(css(".impact > *")) == ["Housewarming", "Standard post: $26.40 → Free"]
}

test "names that weren't picked are quoted from the top, whichever was typed first" {
  set_time_limit(60s)
  tab = open_tab("/")
  tab.click("Edit: For Town, offer Cargo bike")
  tab.type("offer", "Courier")
  tab.type("For", "Islands")
  tab.click("Save")
  for (blank, name) in [("For", "Islands"), ("offer", "Courier")] {
    expect advice(tab) == ["Pick “{name}” from the list, or clear it."]
    tab.type(blank, name)
    tab.press("enter")
  }

  expect advice(tab) == ["None of your sample orders."]
  tab.click("Save")
  expect has_clause(tab, "For Town and Islands, offer Cargo bike and Courier")
}

test "Escape drops a changed form without asking" {
  tab = open_tab("/")
  tab.click("Edit: Price Standard post to Town and Mainland")
  tab.type("Price of band 1", "4.44")
  tab.press("escape")
  expect tab.count(css("dialog")) == 0 and tab.is_disabled("Undo the last change")
  tab.click("Edit: Price Standard post to Town and Mainland")
  expect tab.value("Price of band 1") == "3.90"
}
