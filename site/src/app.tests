import test_tabs { css, open_tab }

with test_tabs

test "the other screens say so when the shop is empty" {
  tab = open_tab("/")
  for button in ["More", "Start an empty shop", "Coverage"] { tab.click(button) }
  expect tab.is_visible("There are no products in your catalog yet.")
  tab.click("Catalog")
  expect tab.has_text(css("section[aria-label=Boxes]"), "There are none yet.")
}

test "every screen fits a phone" {
  tab = open_tab("/")
  tab.resize(360, 740)
  for screen in ["Coverage", "Catalog", "Workbench"] {
    tab.click(screen)
    expect not tab.overflows_horizontally(css("html"))
  }
}

test "random use doesn't break the page" {
  set_time_limit(120s)
  open_tab("/").run_random_steps(80)
}
