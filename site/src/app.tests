import test_tabs { css, open_tab }

test "each tray's assemblies are drawn" with test_tabs {
  tab = open_tab("/")
  expect tab.count(css(".sketch")) == 2 and tab.count(css(".pottery")) == 16
  tab.click("The Kiln")
  expect tab.count(css(".sketch")) == 12
}
