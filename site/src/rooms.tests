import test_tabs { BrowserTab, css, open_tab, wait }
import ./driver {
  choose, door, drawn, leave_by, mark, open_bare_vestibule, plan_vestibule_1, status, tap,
}

with test_tabs

test "each room keeps its own game" {
  tab = open_bare_vestibule()
  tap(tab, "B2")
  tab.click("Rooms")
  tab.click("The Crypt, 4 ghosts, 0 of 3 stars")
  tab.reload()
  expect tab.texts(css(".placard dd")) == ["Exactly 4", "8 ways", "0 / par 9"]
  expect drawn(tab, ".statue") == ""
  tab.click("Rooms")
  tab.click("The Vestibule, 1 ghost, 0 of 3 stars")
  expect drawn(tab, ".statue") == "B2"
}

test "stars are kept if the player leaves during the walk, and when they play the room again" {
  tab = open_bare_vestibule()
  plan_vestibule_1(tab, "G6 G1 D1")
  tab.click("Set off for the door")
  wait(1s)
  tab.click("Rooms")
  tab.click("The Crypt, 4 ghosts, 0 of 3 stars")
  choose(tab, "The Vestibule")
  tab.click("Try a new gallery in this room")
  wait(4s)
  expect tab.is_visible("Ring the bell") and tab.count(css(".real")) == 0

  tap(tab, "A1")
  tab.click("Rooms")
  expect tab.count(css(".earned")) == 3 and tab.has_text(css("dialog"), "You have 3 of 24 stars.")
  expect tab.is_visible("The Vestibule, 1 ghost, 3 of 3 stars")
}

test "a walk's stars show once it's over, and those won before it show throughout" {
  tab = open_bare_vestibule()
  tab.click("Mute")
  plan_vestibule_1(tab, "G6 G1 D1")
  tab.click("2. Ghosts")
  tab.click("Look north")
  tab.click("3. Escape")
  tab.click("Set off for the door")

  // Going by another gallery gives a second try at this one.
  for seed in [2, 1] { tab.visit("/?room=vestibule&gallery={seed}") }
  plan_vestibule_1(tab, "G6 G1 D1")
  tab.click("Set off for the door")
  tab.click("Rooms")
  expect tab.count(css(".earned")) == 1 and tab.has_text(css("dialog"), "You have 1 of 24 stars.")
  wait(4s)
  expect tab.count(css(".earned")) == 3 and tab.has_text(css("dialog"), "You have 3 of 24 stars.")
}

test "a player who leaves during the walk comes back to its ending" {
  tab = open_bare_vestibule()
  plan_vestibule_1(tab, "G6 G1 D1")
  tab.click("Set off for the door")
  wait(1s)
  choose(tab, "The Crypt")
  choose(tab, "The Vestibule")
  expect status(tab) == "A flawless escape" and drawn(tab, ".true-ghost") == "F4"
  expect driver.saved_game(tab)?.seed == 1
  expect driver.listed_ghosts(tab) == ["F4, looking west: found"]
}

type Point = untouched | under_way | walking | escaped | caught

fn play_until(point: Point) -> BrowserTab {
  tab = open_tab("/")
  tab.click("Mute")
  tab.click("Gather")
  if point == :untouched { return tab }
  plan_vestibule_1(tab, if point == :caught { "E4 D4 D1" } else { "G6 G1 D1" })
  if point == :under_way { return tab }
  tab.click("Set off for the door")
  wait(if point == :walking { 1s } else { 4s })
  tab
}

test "whatever point a game has reached, a tour of the rooms comes back to it" {
  set_time_limit(120s)
  tab = play_until(each(Point.all))
  left = driver.saved_game(tab) else panic("the game was saved")
  choose(tab, "The Cloister")
  if each(false, true) { tab.reload() }
  choose(tab, "The Orangery")
  choose(tab, "The Vestibule")
  expect driver.saved_game(tab) == left and tab.texts(css(".placard h2")) == ["The Vestibule"]
  expect tab.count(css(".ending")) == (if left.has_set_off { 1 } else { 0 })
}

test "whatever point a game has reached, choosing its own room only closes the list" {
  set_time_limit(120s)
  tab = play_until(each(Point.all))

  // Another tab has played since, so even saving the same game again would show.
  _ = open_tab("/?room=cloister&gallery=1")
  before = (tab.screen(), driver.stored(tab))
  choose(tab, "The Vestibule")
  expect (tab.screen(), driver.stored(tab)) == before
}

test "a walk goes on if its own room is chosen, and keeps its ghosts hidden to the end" {
  tab = play_until(:walking)
  choose(tab, "The Vestibule")
  wait(2200ms)
  expect status(tab) == "Hold your breath…" and tab.count(css(".real, .ending")) == 0
  wait(200ms)
  expect status(tab) == "A flawless escape" and drawn(tab, ".true-ghost") == "F4"
}

test "an ending that's chosen from the list takes the focus, even from another ending" {
  tab = play_until(:escaped)
  choose(tab, "The Cloister")
  if each(false, true) {
    mark(tab, "A1", "south")
    leave_by(tab, door(tab))
  }

  choose(tab, "The Vestibule")
  expect tab.is_focused(css("h3", text: "A flawless escape"))
}

test "going on from an ending deals a new gallery if the next room's game is over" {
  tab = play_until(:untouched)
  choose(tab, "The Cloister")
  mark(tab, "A1", "south")
  leave_by(tab, door(tab))
  choose(tab, "The Vestibule")
  mark(tab, "A1", "south")
  leave_by(tab, "G6 G1 D1")
  expect status(tab) == "Out, but not every ghost was found"
  expect driver.listed_ghosts(tab) == ["F4, looking west: not marked"]
  tab.click("On to The Cloister")
  next = driver.saved_game(tab) else panic("the game was saved")
  expect next.room == :cloister and next.seed != 1 and tab.is_visible("Ring the bell")
}

test "choosing a room keeps a game that couldn't be saved" {
  tab = open_bare_vestibule()
  tab.set_storage_full(true)
  tap(tab, "A1")
  for title in ["The Vestibule", "The Cloister", "The Vestibule"] { choose(tab, title) }
  expect drawn(tab, ".statue") == "A1"
}

test "a newcomer who looks at another room first comes back to the statues that were set out" {
  tab = open_tab("/")
  for title in ["The Vestibule", "The Crypt", "The Vestibule"] { choose(tab, title) }
  expect drawn(tab, ".statue") == "F2 D3 B4"
}
