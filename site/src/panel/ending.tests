import test_tabs { css, open_tab, wait }
import ../driver { drawn, status, tap }
import ../rules/game { Game }
import ../rules/helpers

with test_tabs

// This gallery's ghosts are on E5 and F3, and both look west.
test "two ghosts are found, but one bell over par costs the third star" {
  set_time_limit(120s)
  tab = open_tab("/?room=orangery&gallery=1")
  for name in "A1 B1 C1 D1 E1 F1 G1 H1".words() {
    tap(tab, name)
    tab.click("Ring the bell")
  }

  expect drawn(tab, ".clue.watched") == "A1 B1 C1 D1"

  // The second tap on E5 only chooses that mark again, and the third turns it.
  tab.click("2. Ghosts")
  tap(tab, "E5 F3 F3 E5 E5")
  expect status(tab) == "2 of 2 marked. Every clue fits so far."
  tab.click("3. Escape")
  tap(tab, "I7 I1 E1")
  tab.click("Set off for the door")
  wait(6s)
  expect status(tab) == "Out, and never seen" and drawn(tab, ".true-ghost") == "F3 E5"
  expect tab.texts(css(".won")) == ["Reach the door unseen", "…with every ghost found (2 of 2)"]
}

test "the last room has as many ghosts as it states, and winning it ends the tour" {
  set_time_limit(120s)
  answer = helpers.peek(Game(:hall_of_eyes, 1))
  tab = open_tab("/?room=hall_of_eyes&gallery=1")
  tab.click("2. Ghosts")
  for ghost in answer.ghosts {
    tap(tab, ghost.tile.name())
    tab.click("Look {ghost.gaze.name}")
  }

  tab.click("3. Escape")
  for tile in answer.safe_route { tap(tab, tile.name()) }
  tab.click("Set off for the door")
  wait(15s)
  expect tab.is_visible("Exactly 5") and tab.count(css(".true-ghost")) == 5
  for ghost in answer.ghosts {
    expect drawn(tab, ".true-ghost:has(.looks-{ghost.gaze.name})").contains(ghost.tile.name())
  }

  expect tab.count(css(".won")) == 3
  expect tab.is_visible("That was the last room, and your statue is out under the stars.")
}
