import test_tabs { BrowserTab, css, wait }
import ../driver {
  drawn, drawn_path, free_figure, frozen_figure, open_bare_vestibule, plan_vestibule_1, status, tap,
}

with test_tabs

fn led_position(tab: BrowserTab) -> Text {
  (tab.attribute(css(".led"), "style") else "").replace(" ", "").replace(";", " ").trim()
}

test "an unwatched path leads out, shows the ghost and opens the next room" {
  set_time_limit(120s)
  tab = open_bare_vestibule()
  plan_vestibule_1(tab, "G6 G1 D1")
  expect status(tab)
    == "If your marks are right, nobody will see a thing. If not, 9 tiles of this path may be watched."
  tab.click("Set off for the door")
  wait(1s)
  expect status(tab) == "Hold your breath…" and tab.count(css(".real")) == 0
  expect led_position(tab) == "--x:600px --y:400px"
  expect tab.count(css(".led {free_figure}")) == 1

  wait(3s)
  expect status(tab) == "A flawless escape" and tab.count(css(".won")) == 3
  expect drawn(tab, ".true-ghost:has(.found)") == "F4" and tab.count(css(".stare")) == 0
  expect tab.count(css(".led.escaped {free_figure}")) == 1
  tab.click("On to The Cloister")
  expect tab.texts(css(".placard dd")) == ["Exactly 1", "8 ways", "0 / par 4"]
  expect tab.count(css(".real")) == 0 and tab.is_visible("Ring the bell")
}

test "the statue freezes on the first watched tile, and the board then takes no moves" {
  set_time_limit(120s)
  tab = open_bare_vestibule()
  plan_vestibule_1(tab, "E4 D4 D1")
  expect status(tab) == "By your own clues and marks, 4 tiles of this path are watched."
  expect drawn(tab, ".risky") == "D3 D4 E4 E5"
  tab.click("Set off for the door")
  tap(tab, "E6")
  wait(1s)
  tap(tab, "E6")
  expect tab.is_visible("Your statue froze on E5.") and tab.count(css(".won")) == 0
  expect led_position(tab) == "--x:400px --y:400px" and tab.count(css(".led .frozen")) == 1
  expect tab.count(css(".led:not(.escaped) {frozen_figure}")) == 1
  expect ["x1", "y1", "x2", "y2"].filter_map(name => tab.attribute(css(".stare"), name))
    == ["500", "300", "400", "400"]
  expect drawn_path(tab) == "E6 E5"
  expect driver.drawn_line(tab, ".safe-route") == driver.safe_way

  tab.click("Try a new gallery in this room")
  expect tab.is_visible("The Vestibule") and drawn(tab, ".mark") == ""
}

test "an escape with a wrong mark earns one star, and shows where the ghost was" {
  set_time_limit(120s)
  tab = open_bare_vestibule()
  tap(tab, "A1")
  tab.click("Ring the bell")
  driver.draw_path(tab, "G6 G1 D1")
  expect status(tab) == "Mark 1 more ghost before you set off."
  expect tab.is_disabled("Set off for the door")
  tab.click("2. Ghosts")
  tap(tab, "A6")
  tab.click("3. Escape")
  tab.click("Set off for the door")
  wait(4s)
  expect tab.texts(css(".ending ul li:not(.won)"))
    == ["…with every ghost found (0 of 1)", "…in 4 bells or fewer (you rang 1)"]
  expect drawn(tab, ".true-ghost:has(.looks-west)") == "F4" and drawn(tab, ".beam.real") == "F4"
  expect tab.count(css(".found")) == 0
}

test "a path is drawn, cut back and cleared" {
  set_time_limit(120s)
  tab = open_bare_vestibule()
  plan_vestibule_1(tab, "G6 G3 G5")
  expect drawn_path(tab) == "E6 F6 G6 G5"
  expect status(tab) == "Draw a path from the gilded statue to the door at D1."
  expect tab.is_disabled("Set off for the door")
  tab.click("Clear the path")
  expect drawn_path(tab) == "E6"
}

test "a path is only sure to be safe once no answer sees any of it" {
  tab = driver.open_muted_rung_vestibule()
  plan_vestibule_1(tab, "G6 G1 D1")
  expect status(tab)
    == "If your marks are right, nobody will see a thing. If not, 2 tiles of this path may be watched."
  driver.test_tiles(tab, "F4")
  tab.click("3. Escape")
  expect status(tab) == "This path is sure to be safe."
  tab.click("Set off for the door")
  wait(4s)
  expect tab.count(css(".won")) == 3 and tab.is_visible("The clues had left one answer.")
}

test "a path can be sure to be safe while the ghost is still a guess" {
  tab = driver.open_muted_link("cloister")
  driver.test_tiles(tab, "F1 A3 G4 D5 F7, A1 C3 E3 B4 A5")
  driver.mark(tab, "A6", "northwest")
  expect status(tab) == "1 of 1 marked. Your marks fit, but so would others."
  driver.draw_path(tab, "D7 D1 C1")
  expect status(tab) == "This path is sure to be safe."
  tab.click("Set off for the door")
  wait(6s)
  expect tab.count(css(".won")) == 1 and drawn(tab, ".true-ghost") == "A5"
  expect tab.is_visible("The clues had left several answers.")
}
