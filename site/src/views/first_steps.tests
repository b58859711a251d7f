import test_tabs { css, open_tab }
import ../helpers { enter_size, fill_in, options, pick }

test "a shop is built from nothing by following the steps" with test_tabs {
  tab = open_tab("/")
  for button in ["More", "Start an empty shop"] { tab.click(button) }
  expect tab.is_disabled("Try a sample order") and tab.is_visible("No service has a price yet.")

  tab.click("Add something that you sell")
  fill_in(tab, [("Name", "Jam"), ("Weight (kg)", "0.4"), ("Price ($)", "6")])
  enter_size(tab, "7", "7", "9")
  for button in ["Save", "Add a size of box"] { tab.click(button) }
  fill_in(tab, [("Name", "Cube"), ("Empty weight (kg)", "0"), ("Carries up to (kg)", "2")])
  enter_size(tab, "10", "10", "10")
  for button in ["Save", "Add a delivery service"] { tab.click(button) }
  fill_in(tab, [("Name", "Van"), ("Heaviest parcel (kg)", "20"), ("Longest side (cm)", "90")])
  for button in ["Save", "Add a destination"] { tab.click(button) }
  fill_in(tab, [("Name", "Valley")])
  for button in ["Save", "Offer the service there"] { tab.click(button) }
  pick(tab, "For", "Valley")
  pick(tab, "offer", "Van")
  for button in ["Save", "Price its weight bands"] { tab.click(button) }
  pick(tab, "Price", "Van")
  pick(tab, "to", "Valley")
  fill_in(tab, [("Weight of band 1", "1"), ("Price of band 1", "3.25")])
  tab.click("Save")
  expect tab.count(css("li.success")) == 6

  for button in ["Try a sample order", "Add to order", "Jam", "One more Jam"] { tab.click(button) }
  expect options(tab) == ["Van $6.50"]
}
