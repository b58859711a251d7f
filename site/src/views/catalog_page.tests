import test_tabs { BrowserTab, css, open_tab, role }
import ../helpers { standing }

with test_tabs

fn first_row(tab: BrowserTab, title: Str, cells: Int) -> Text {
  tab.texts(css("section[aria-label={title}] tbody tr > *"))
    .filter(it => it != "")[..cells]
    .join(" | ")
}

test "each table shows its own figures" {
  tab = open_tab("/")
  tab.click("Catalog")
  expect first_row(tab, "Products", 4) == "Feather pillow | 58 × 38 × 16 cm | 0.9 kg | $38.00"
  expect first_row(tab, "Boxes", 4) == "Bottle box | 12 × 12 × 34 cm | 0.15 kg | 3 kg"
  expect first_row(tab, "Services", 5) == "Standard post | 3 to 5 days | 12 kg | 100 cm | 6,000 cm³"
}

test "removing something that clauses name asks first, and says what goes with it" {
  tab = open_tab("/")
  for button in ["Catalog", "Remove Overseas"] { tab.click(button) }
  expect tab.is_visible(
    "That also removes 1 clause, shortens 1 clause and removes 2 sample orders."
  )
  tab.click("Cancel")
  expect tab.is_disabled("Undo the last change")
  tab.click("Remove Olive oil")
  expect tab.is_visible("That also removes 3 clauses and changes 3 sample orders.")
  for button in ["Remove", "Workbench"] { tab.click(button) }
  expect tab.count(css(".clause")) == 12 and standing(tab, "Gift abroad") == "From $16.00"
  tab.click("Undo")
  expect tab.count(css(".clause")) == 15
}

test "without the large box, pillows are unshippable" {
  tab = open_tab("/")
  for button in ["Catalog", "Remove Large box", "Workbench"] { tab.click(button) }
  expect tab.has_text(css(".unshippable"), "1 × Feather pillow")
  expect tab.texts(css(".score span")) == ["3 can ship", "4 with no way to ship"]
}

test "on a phone, a row's Edit and Remove don't overlap" {
  tab = open_tab("/")
  tab.resize(390, 800)
  tab.click("Catalog")
  expect not tab.bounding_box("Edit Olive oil").overlaps(tab.bounding_box("Remove Olive oil"))
}

test "each table's button adds its own kind of thing" {
  tab = open_tab("/")
  tab.click("Catalog")
  for noun in ["product", "box", "service", "destination"] {
    tab.click("Add a {noun}")
    expect tab.is_visible("About this {noun}") and tab.value(role(:field, "Name")) == ""
    tab.click("Cancel")
  }
}
