import test_tabs { css, open_tab }
import ../helpers { standings }

test "every order has its cheapest price, or is marked as having no way to ship" with test_tabs {
  tab = open_tab("/")
  expect standings(tab)[..4] == ["From $26.40", "From $5.00", "Ships free", "From $20.50"]
  expect tab.texts(css(".stranded strong")) == ["Gift abroad", "Hall rug"]
  expect tab.texts(css(".score span")) == ["5 can ship", "2 with no way to ship"]
}
