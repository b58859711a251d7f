import test_tabs { css, open_blank_tab, open_tab }
import ../helpers { enter_size, fill_in, open_order, options }

with test_tabs

test "a long box lets the rug ship" {
  tab = open_tab("/")
  open_order(tab, "Hall rug")
  tab.click("Add a box")
  fill_in(tab, [("Name", "Tube"), ("Empty weight (kg)", "1"), ("Carries up to (kg)", "10")])
  enter_size(tab, "120", "25", "24")
  tab.click("Save")
  expect tab.count(css(".unshippable")) == 0 and options(tab) == ["Courier $22.00"]
  expect tab.texts(css(".parcel dd")) == ["7.6 kg", "14.4 kg", "$22.00"]
  expect tab.texts(css(".why"))[0]
    == "Wool rug, boxed by itself, is 120 cm long, over its 100 cm limit."
}

test "a form that's opened and saved changes nothing" {
  tab = open_tab("/")
  tab.click("Catalog")
  for name in ["Feather pillow", "Small box", "Cargo bike", "Islands"] {
    tab.click("Edit {name}")
    tab.click("Save")
  }

  expect tab.count(css("dialog")) == 0 and tab.is_disabled("Undo the last change")
}

test "a form shows its weights without trailing zeros, and saving leaves them as they were" {
  tab = open_tab("/")
  tab.click("Catalog")
  for (name, label, shown) in [
    ("Small box", "Empty weight (kg)", "0.2"),
    ("Small box", "Carries up to (kg)", "5"),
    ("Stoneware mug", "Weight (kg)", "0.45"),
    ("Courier", "Heaviest parcel (kg)", "30"),
  ] {
    tab.click("Edit {name}")
    expect tab.value(label) == shown
    tab.click("Save")
  }

  expect tab.count(css("dialog")) == 0 and tab.is_disabled("Undo the last change")
  tab.click("Add a box")
  expect tab.value("Empty weight (kg)") == ""
}

test "a weight with three places is saved untouched where a point groups thousands" {
  tab = open_blank_tab()
  tab.set_language("de")
  tab.visit("/")
  for button in ["Catalog", "Edit Cookbook"] { tab.click(button) }
  tab.type("Weight (kg)", "1,1250")
  for button in ["Save", "Edit Cookbook"] { tab.click(button) }
  expect tab.value("Weight (kg)") == "1.125"
  tab.click("Save")
  expect tab.count(css("dialog")) == 0 and tab.is_visible("1.125 kg")
}

test "a changed product shows in its clauses, its parcels and the total" {
  tab = open_tab("/")
  for button in ["Catalog", "Edit Olive oil", "plant"] { tab.click(button) }
  fill_in(tab, [("Name", "Cactus"), ("Weight (kg)", "0.5"), ("Price ($)", "20")])
  for button in ["Save", "Workbench"] { tab.click(button) }
  expect tab.texts(css(".sentence"))[0] == "Pack each Cactus in a box of its own"
  expect tab.count(css(".block.picture-plant")) == 1
  expect tab.texts(css(".totals dd")) == ["$205.00", "$25.10", "$230.10"]
}

test "a weight of nothing, a blank name and a name that's taken are each turned down" {
  tab = open_tab("/")
  for button in ["Catalog", "Edit Olive oil"] { tab.click(button) }
  for (name, weight, message) in [
    ("Oil", "0", "Enter a weight above 0, up to 1,000 kg."),
    (" ", "1", "Enter a name."),
    (" cookBOOK ", "1", "That name is taken."),
  ] {
    fill_in(tab, [("Name", name), ("Weight (kg)", weight)])
    tab.click("Save")
    expect tab.texts(css(".field-error")) == [message]
  }

  tab.press("escape")
  expect tab.is_disabled("Undo the last change")
}

test "a changed box shows in its parcel and the prices, and one Undo brings the old one back" {
  tab = open_tab("/")
  for button in ["Catalog", "Edit Small box"] { tab.click(button) }
  fill_in(tab, [("Name", "Mug box"), ("Empty weight (kg)", "0.25")])
  for button in ["Save", "Workbench"] { tab.click(button) }
  expect options(tab) == ["Standard post $28.70", "Courier $47.00"]
  expect tab.texts(css(".parcel h4")) == ["Large box", "Bottle box", "Mug box"]
  expect tab.texts(css(".parcel:last-child dd")).first() == "2.05 kg"
  tab.click("Undo the last change")
  expect options(tab) == ["Standard post $26.40", "Courier $42.50"]
  expect tab.texts(css(".parcel h4")) == ["Large box", "Bottle box", "Small box"]
}
