import test_tabs { css, open_blank_tab, open_tab, wait }
import ./driver { drawn, open_vestibule, plan_escape }

with test_tabs

test "a reload keeps the statues, clues, marks and path" {
  tab = open_tab("/")
  tab.click("Ring the bell")
  plan_escape(tab, "G6")
  tab.reload()
  expect drawn(tab, ".statue") == "F1 D3 B4" and drawn(tab, ".clue") == "F2 D3 B4"
  expect drawn(tab, ".mark:has(.looks-west)") == "F4" and drawn(tab, ".trail-end") == "G6"
  expect tab.is_visible("1 / par 4")
}

test "a reload during the walk doesn't give a second try" {
  tab = open_vestibule()
  plan_escape(tab, "E4 D4 D1")
  tab.click("Set off for the door")
  tab.reload()
  expect tab.is_visible("Your statue froze on E5.")
}

test "two tabs play one game, and neither undoes the other's moves" {
  first = open_vestibule()
  second = open_tab("/")
  driver.tap(first, "A1")
  driver.tap(second, "B1")
  driver.tap(first, "C1")
  expect drawn(first, ".statue") == "A1 B1 C1" and drawn(second, ".statue") == "A1 B1 C1"
}

// A tab that's frozen, or waiting behind the Back button, doesn't hear what another one saves.
test "a tab that slept through a bell doesn't erase its clues" {
  sleeper = open_vestibule()
  other = open_tab("/", browser: "other")
  other.click("Ring the bell")
  sleeper.store(:local, "progress", other.stored(:local, "progress"), is_heard: false)
  driver.tap(sleeper, "A1")
  sleeper.reload()
  expect drawn(sleeper, ".clue") == "F2 D3 B4"
}

test "a walk stops if another tab starts a new gallery" {
  first = open_vestibule()
  second = open_tab("/")
  plan_escape(first, "G6 G1 D1")
  first.click("Set off for the door")
  wait(1s)
  second.click("Try a new gallery in this room")
  wait(4s)
  expect first.is_visible("Ring the bell") and first.count(css(".real")) == 0
}

const first_version_save: Str = embed "first_version_save.json"

test "a game that the page's first version saved still opens" {
  tab = open_blank_tab()
  tab.store(:local, "progress", first_version_save)
  tab.visit("/")
  expect drawn(tab, ".statue") == "F1 D3 B4" and drawn(tab, ".clue.watched") == "D3 B4"
}

test "a saved game that breaks the rules is set aside" {
  (honest, forged) = each((`"west"`, `"north"`), (`"is_watched":true`, `"is_watched":false`))
  tab = open_tab("/")
  tab.click("Ring the bell")
  text = tab.stored(:local, "progress") else panic("the bell was saved")
  tab.store(:local, "progress", text.replace(honest, forged))
  tab.reload()
  expect drawn(tab, ".clue") == "" and tab.is_visible("0 / par 4")
}

test "the game goes on when nothing can be saved" {
  tab = open_vestibule()
  tab.set_storage_full(true)
  driver.tap(tab, "A1 B1")
  expect drawn(tab, ".statue") == "A1 B1"
}
