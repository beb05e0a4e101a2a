import test_tabs { css }
import ../driver { drawn, open_vestibule, status, tap }

with test_tabs

test "a mark is checked against the clues as it's turned" {
  tab = open_vestibule()
  tap(tab, "A4 D3 G6 A1")
  tab.click("Ring the bell")
  tab.click("2. Ghosts")
  tap(tab, "F4")
  expect status(tab)
    == "1 of 1 marked. 2 watched tiles are unexplained. 1 safe tile is in a mark's sight."
  expect drawn(tab, ".misfit:has(.badge-unexplained)") == "D3 A4"
  expect drawn(tab, ".misfit:has(.badge-contradicted)") == "G6"
  expect drawn(tab, ".suspected") == "F4 E5 G5 D6 E6"

  tap(tab, "F4")
  expect drawn(tab, ".mark:has(.looks-west)") == "F4" and drawn(tab, ".beam") == "F4"
  expect tab.attribute(css(".mark .arrow"), "transform") == "rotate(270)"
  expect status(tab) == "1 of 1 marked. Every clue fits so far."
  expect tab.count(css(".misfit circle")) == 0
}

test "the compass aims and erases a mark, and there are never more marks than ghosts" {
  tab = open_vestibule()
  tab.click("2. Ghosts")
  expect tab.is_disabled("Look north") and tab.is_disabled("Erase the mark")
  tap(tab, "A1 C3 B2")
  tab.click("Look north")
  expect drawn(tab, ".mark") == "B2" and drawn(tab, ".suspected") == "A1 B1 C1 B2"
  corners = (tab.attribute(css(".beam"), "points") else "").words().list()
  expect Set.of(corners) == Set.of("0.0,0.0 -150.0,-150.0 150.0,-150.0".words().list())
  tab.click("Erase the mark")
  expect drawn(tab, ".mark") == "" and drawn(tab, ".beam") == ""
  expect status(tab) == "0 of 1 marked. Ring the bell for clues to test your marks against."
}
