import test_tabs { css }
import ../driver {
  drawn, mark, open_bare_vestibule, open_muted_rung_vestibule, status, tap, test_tiles,
}

with test_tabs

test "a mark is checked against the clues as it's turned" {
  tab = open_bare_vestibule()
  tap(tab, "A4 D3 G6 A1")
  tab.click("Ring the bell")
  tab.click("2. Ghosts")
  tap(tab, "F4")
  expect status(tab)
    == "1 of 1 marked. 2 watched tiles are unexplained. 1 safe tile is in a mark's sight."
  expect drawn(tab, ".misfit:has(.badge-unexplained)") == "D3 A4"
  expect drawn(tab, ".misfit:has(.badge-contradicted)") == "G6"
  expect drawn(tab, ".suspected") == "F4 E5 G5 D6 E6"

  tap(tab, "F4")
  expect drawn(tab, ".mark:has(.looks-west)") == "F4" and drawn(tab, ".beam") == "F4"
  expect tab.attribute(css(".mark .arrow"), "transform") == "rotate(270)"
  expect status(tab) == "1 of 1 marked. Your marks fit, but so would others."
  expect tab.count(css(".misfit circle")) == 0
}

test "the compass aims and erases a mark, and there are never more marks than ghosts" {
  tab = open_bare_vestibule()
  tab.click("2. Ghosts")
  expect tab.is_disabled("Look north") and tab.is_disabled("Erase the mark")
  tap(tab, "A1 C3 B2")
  tab.click("Look north")
  expect drawn(tab, ".mark") == "B2" and drawn(tab, ".suspected") == "A1 B1 C1 B2"
  corners = (tab.attribute(css(".beam"), "points") else "").words().list()
  expect Set.of(corners) == Set.of("0.0,0.0 -150.0,-150.0 150.0,-150.0".words().list())
  tab.click("Erase the mark")
  expect drawn(tab, ".mark") == "" and drawn(tab, ".beam") == ""
  expect status(tab) == "0 of 1 marked. Ring the bell for clues to test your marks against."
}

test "marks that fit the clues are one of several answers, unless they see the entrance or door" {
  (name, gaze, words) = each(
    ("F4", "west", "Your marks fit, but so would others."),
    ("B1", "south", "Your marks fit, but so would others."),
    ("C2", "south", "Your marks fit the clues, but see the entrance, which no ghost does."),
    ("C5", "north", "Your marks fit the clues, but see the door, which no ghost does."),
  )

  tab = open_muted_rung_vestibule()
  mark(tab, name, gaze)
  expect status(tab) == "1 of 1 marked. {words}"
}

test "marks that see both the entrance and the door are told of both" {
  tab = driver.open_muted_link("vestibule")
  test_tiles(tab, "B4")
  mark(tab, "A4", "east")
  expect status(tab)
    == "1 of 1 marked. Your marks fit the clues, but see the entrance and the door, which no ghost does."
}

test "marks are certain once they're the only answer, and no other marks are" {
  tab = open_muted_rung_vestibule()
  mark(tab, "F4", "west")
  test_tiles(tab, "F4")
  tab.click("2. Ghosts")
  expect status(tab) == "1 of 1 marked. Your marks are certain."
  tap(tab, "E4")
  expect status(tab) == "1 of 1 marked. 1 watched tile is unexplained."
}

test "until every ghost is marked, the clues only fit so far" {
  tab = driver.open_muted_link("orangery")
  test_tiles(tab, "I4")
  mark(tab, each("A1", "E1"), "north")
  expect status(tab) == "1 of 2 marked. Every clue fits so far."
}
