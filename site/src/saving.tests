import test_tabs { BrowserTab, css, open_tab }

with test_tabs

const warning = "Your changes couldn't be saved on this device."

// Whether the page still says that it can't save, once everything that can be dismissed has been.
fn warns(tab: BrowserTab) -> Bool {
  while tab.count(css("#notices button")) > 0 { tab.click(css("#notices button")) }

  tab.is_visible(warning)
}

test "the warning stays on every screen until the changes are saved" {
  set_time_limit(60s)
  tab = open_tab("/")
  tab.set_storage_full(true)
  tab.click("Duplicate this order")
  for button in ["Coverage", "Catalog", "Workbench", "New sample order", "New sample order"] {
    tab.click(button)
    expect warns(tab)
  }

  tab.set_storage_full(false)
  tab.click("New sample order")
  expect not warns(tab) and not tab.is_visible("Keep mine")
  tab.reload()
  expect tab.count(css(".standing")) == 11
}
