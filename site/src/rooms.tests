import test_tabs { BrowserTab, css, wait }
import ./driver { drawn, open_vestibule, plan_escape, status, tap }

with test_tabs

test "each room keeps its own game" {
  tab = open_vestibule()
  tap(tab, "B2")
  tab.click("Rooms")
  tab.click("The Crypt, 4 ghosts, 0 of 3 stars")
  tab.reload()
  expect tab.texts(css(".placard dd")) == ["Exactly 4", "8 ways", "0 / par 9"]
  expect drawn(tab, ".statue") == ""
  tab.click("Rooms")
  tab.click("The Vestibule, 1 ghost, 0 of 3 stars")
  expect drawn(tab, ".statue") == "B2"
}

test "stars are kept if the player leaves during the walk, and when they play the room again" {
  tab = open_vestibule()
  plan_escape(tab, "G6 G1 D1")
  tab.click("Set off for the door")
  wait(1s)
  tab.click("Rooms")
  tab.click("The Vestibule, 1 ghost, 0 of 3 stars")
  wait(4s)
  expect tab.is_visible("Ring the bell") and tab.count(css(".real")) == 0

  tap(tab, "A1")
  tab.click("Rooms")
  expect tab.count(css(".earned")) == 3 and tab.has_text(css("dialog"), "You have 3 of 24 stars.")
  expect tab.is_visible("The Vestibule, 1 ghost, 3 of 3 stars")
}

test "a walk's stars show once it's over, and those won before it show throughout" {
  tab = open_vestibule()
  tab.click("Mute")
  plan_escape(tab, "G6 G1 D1")
  tab.click("2. Ghosts")
  tab.click("Look north")
  tab.click("3. Escape")
  tab.click("Set off for the door")

  // Going by another gallery gives a second try at this one.
  for seed in [2, 1] { tab.visit("/?room=vestibule&gallery={seed}") }
  plan_escape(tab, "G6 G1 D1")
  tab.click("Set off for the door")
  tab.click("Rooms")
  expect tab.count(css(".earned")) == 1 and tab.has_text(css("dialog"), "You have 1 of 24 stars.")
  wait(4s)
  expect tab.count(css(".earned")) == 3 and tab.has_text(css("dialog"), "You have 3 of 24 stars.")
}

fn choose(tab: BrowserTab, title: Str) {
  tab.click("Rooms")
  tab.click(css(".door", showing: title))
}

test "a player who leaves during the walk comes back to its ending" {
  tab = open_vestibule()
  plan_escape(tab, "G6 G1 D1")
  tab.click("Set off for the door")
  wait(1s)
  choose(tab, "The Crypt")
  choose(tab, "The Vestibule")
  expect status(tab) == "A flawless escape" and drawn(tab, ".true-ghost") == "F4"
  expect driver.saved_game(tab)?.seed == 1
}
