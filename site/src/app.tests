import test_tabs { css, open_tab }
import ./driver { drawn }

with test_tabs

test "the first gallery is drawn with its pillars" {
  tab = open_tab("/")
  expect drawn(tab, ".pillar") == "C3 E3 B5 F5"
}
