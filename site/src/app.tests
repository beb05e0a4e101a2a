import test_tabs { css, open_tab }

with test_tabs

test "the first gallery is drawn with its pillars" {
  tab = open_tab("/")
  expect tab.count(css(".pillar")) == 4
}
