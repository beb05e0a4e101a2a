// Two tabs that share a game, and a tab that has fallen behind.
import test_tabs { css, open_blank_tab, open_tab, wait }
import ../driver { click_through, drawn, open_bare_vestibule, plan_vestibule_1, ring_elsewhere }

with test_tabs

test "two tabs play one game, and neither undoes the other's moves" {
  first = open_bare_vestibule()
  second = open_tab("/")
  driver.tap(first, "A1")
  driver.tap(second, "B1")
  driver.tap(first, "C1")
  expect drawn(first, ".statue") == "A1 B1 C1" and drawn(second, ".statue") == "A1 B1 C1"
}

test "a move in another tab doesn't take away the tool that's in use" {
  first = open_bare_vestibule()
  second = open_tab("/")
  first.click("2. Ghosts")
  driver.tap(second, "A1")
  driver.tap(first, "B1")
  expect drawn(first, ".mark") == "B1"
}

test "a tab keeps its tool for as long as it's in the same gallery" {
  first = open_bare_vestibule()
  second = open_tab("/")
  in_use = "{Int(each(Tool.all)) + 1}"
  first.press(in_use)
  for choice in Tool.all {
    second.press("{Int(choice) + 1}")
    driver.tap(second, "A1")
    expect driver.tool_in_use(first).starts_with(in_use)
  }

  click_through(
    second,
    "Mute, then 1. Statues, then Ring the bell, then New gallery, then Leave it",
  )
  expect first.is_visible("Ring the bell")
}

test "a tab that slept through a bell doesn't erase its clues" {
  sleeper = open_bare_vestibule()
  _ = ring_elsewhere(sleeper, 1)
  driver.tap(sleeper, "A1")
  sleeper.reload()
  expect drawn(sleeper, ".clue") == "A2 G2"
}

test "whatever is pressed in a tab that has fallen behind, it catches up and loses nothing" {
  set_time_limit(240s)
  (before, after) = each(
    ("1. Statues", "A1"),
    ("1. Statues", "Gather"),
    ("1. Statues", "Ring the bell"),
    ("2. Ghosts", "Erase the mark"),
    ("3. Escape", "Clear the path"),
    ("3. Escape", "Set off for the door"),
    ("1. Statues", "New gallery, then Leave it, then Keep it"),
    ("Rooms", "The Vestibule, 1 ghost, 0 of 3 stars"),
    ("Set off for the door, then Rooms", "The Vestibule, 1 ghost, 3 of 3 stars"),
    ("Set off for the door", "Try a new gallery in this room, then Keep it"),
    (
      "Set off for the door, then On to The Cloister, then Rooms",
      "The Vestibule, 1 ghost, 3 of 3 stars",
    ),
  )

  sleeper = open_tab("/")
  sleeper.click("Mute")
  plan_vestibule_1(sleeper, "G6 G1 D1")
  click_through(sleeper, before)
  newer = ring_elsewhere(sleeper, each(1, 2))
  click_through(sleeper, after)
  expect driver.saved_game(sleeper) == newer
  expect drawn(sleeper, ".clue") == "A2 G2" and sleeper.count(css(".real")) == 0
}

test "missing a save in another room doesn't hold up a move, or lose that room's game" {
  sleeper = open_bare_vestibule()
  sleeper.click("Mute")
  plan_vestibule_1(sleeper, "G6 G1 D1")
  other = open_blank_tab(browser: "other")
  driver.pass_on(sleeper, other)
  other.visit("/?room=cloister&gallery=1")
  driver.tap(other, "A1")
  driver.pass_on(other, sleeper, is_heard: false)
  sleeper.click("Set off for the door")
  wait(1s)
  expect driver.status(sleeper) == "Hold your breath…"
  wait(3s)
  sleeper.click("On to The Cloister")
  expect drawn(sleeper, ".statue") == "A1"
}

test "agreeing to leave a game doesn't throw away one that was begun after the question" {
  first = open_tab("/")
  first.click("Mute")
  first.click("Ring the bell")
  first.click("New gallery")
  second = open_tab("/?room=vestibule&gallery=2")
  second.click("Leave it")
  driver.tap(second, "A2 G2")
  second.click("Ring the bell")
  click_through(first, "Leave it")
  expect drawn(second, ".clue") == "A2 G2"
  first.click("Leave it")
  expect drawn(second, ".clue") == ""
}

test "a walk stops if another tab starts a new gallery" {
  first = open_bare_vestibule()
  second = open_tab("/")
  plan_vestibule_1(first, "G6 G1 D1")
  first.click("Set off for the door")
  wait(1s)
  second.click("Try a new gallery in this room")
  wait(4s)
  expect first.is_visible("Ring the bell") and first.count(css(".real")) == 0
}
