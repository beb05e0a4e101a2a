import test_tabs { css, open_tab, wait }
import ../driver { door, drawn, leave_by, listed_ghosts, mark, status, tap }
import ../rules/game { Game }
import ../rules/helpers

with test_tabs

// This gallery's ghosts are on E5 and F3, and both look west.
test "two ghosts are found, but one bell over par costs the third star" {
  set_time_limit(120s)
  tab = open_tab("/?room=orangery&gallery=1")
  for name in "A1 B1 C1 D1 E1 F1 G1 H1".words() {
    tap(tab, name)
    tab.click("Ring the bell")
  }

  expect drawn(tab, ".clue.watched") == "A1 B1 C1 D1"

  // The second tap on E5 only chooses that mark again, and the third turns it.
  tab.click("2. Ghosts")
  tap(tab, "E5 F3 F3 E5 E5")
  expect status(tab) == "2 of 2 marked. Your marks fit, but so would others."
  driver.draw_path(tab, "I7 I1 E1")
  tab.click("Set off for the door")
  wait(6s)
  expect status(tab) == "Out, and never seen" and drawn(tab, ".true-ghost") == "F3 E5"
  expect tab.texts(css(".won")) == ["Reach the door unseen", "…with every ghost found (2 of 2)"]
}

test "the last room has as many ghosts as it states, and winning it ends the tour" {
  set_time_limit(120s)
  truth = helpers.peek(Game(:hall_of_eyes, 1))
  tab = open_tab("/?room=hall_of_eyes&gallery=1")
  tab.click("2. Ghosts")
  for ghost in truth.ghosts {
    tap(tab, ghost.tile.name())
    tab.click("Look {ghost.gaze.name}")
  }

  tab.click("3. Escape")
  for tile in truth.safe_route { tap(tab, tile.name()) }
  tab.click("Set off for the door")
  wait(15s)
  expect tab.is_visible("Exactly 5") and tab.count(css(".true-ghost")) == 5
  for ghost in truth.ghosts {
    expect drawn(tab, ".true-ghost:has(.looks-{ghost.gaze.name})").contains(ghost.tile.name())
  }

  expect tab.count(css(".won")) == 3
  expect tab.is_visible("That was the last room, and your statue is out under the stars.")
}

test "the ending says where each ghost was, what the player made of it, and which saw the statue" {
  tab = open_tab("/?room=orangery&gallery=1")
  tab.click("2. Ghosts")
  tap(tab, "E5 E5 F3")
  driver.draw_path(tab, "D6 C6 C4 D4 D1 E1")
  expect drawn(tab, ".risky:has(.risk-ring)") == "C4 D4 C6 D6 D7"
  expect tab.texts(css(".legend li:has(.risk-ring)"))
    == ["Risky: a clue or mark says this step is watched."]
  tab.click("Set off for the door")
  expect listed_ghosts(tab).is_empty()
  wait(6s)
  expect status(tab)
    == "Seen! Your statue froze on D6. It was seen by the ghost on E5. The dashed gold line was a safe way out."
  expect listed_ghosts(tab)
    == ["F3, looking west: you marked it looking south", "E5, looking west: found"]
  expect drawn(tab, ".true-ghost:has(.misjudged .looks-south)") == "F3"
  expect drawn(tab, ".true-ghost:has(.found-ring)") == "E5" and tab.count(css(".misjudged")) == 1
}

test "every ghost that saw the statue is named" {
  (seed, sentence) = each(
    (30, "It was seen by the ghosts on H2 and F5."),
    (31, "It was seen by the ghosts on G7, F8 and I8."),
  )

  tab = open_tab("/?room=hall_of_eyes&gallery={seed}")
  for name in "A1 B1 C1 D1 E1".words() { mark(tab, name, "south") }
  leave_by(tab, door(tab))
  expect tab.is_visible(sentence)
}

test "five ghosts are listed row by row and left to right, and fit a narrow phone" {
  set_time_limit(120s)
  tab = open_tab("/?room=hall_of_eyes&gallery=1")
  tab.resize(320, 640)
  for name in ["H8", "C5", "G4", "E6"] { mark(tab, name, "northeast") }
  mark(tab, "A1", "south")
  leave_by(tab, door(tab))
  expect listed_ghosts(tab) == [
    "C4, looking southwest: not marked",
    "G4, looking northeast: found",
    "C5, looking north: you marked it looking northeast",
    "E6, looking southwest: you marked it looking northeast",
    "H8, looking south: you marked it looking northeast",
  ]

  expect not tab.overflows_horizontally(css("html, .controls, .ending, .ending li"))
  expect tab.bounding_boxes(css(".ending ol li"))
    .all(row => row.x >= 0.0 and row.x + row.width <= 320.0)
}

test "a safe way out with a misjudged ghost earns one star, under a headline that says why" {
  tab = driver.open_muted_link("vestibule")
  mark(tab, "F4", "south")
  leave_by(tab, "G6 G1 D1")
  expect driver.status(tab) == "Out, but not every ghost was found" and tab.count(css(".won")) == 1
}
