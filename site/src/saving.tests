// The save as the page writes it today, damage to it, and storage that's full. Tests that are only
// about earlier versions' saves go in old_save.tests.
import json
import test_tabs { BrowserTab, css, open_blank_tab, open_tab, wait }
import ./driver {
  beside_par, choose, click_through, damage_report, drawn, hint_words, open_bare_vestibule,
  open_with_old_save, plan_vestibule_1, play_three_rooms, ring_elsewhere, status,
}

with test_tabs

test "a reload keeps the statues, clues, marks and path" {
  tab = open_tab("/")
  tab.click("Ring the bell")
  plan_vestibule_1(tab, "G6")
  tab.reload()
  expect drawn(tab, ".statue") == "F1 D3 B4" and drawn(tab, ".clue") == "F2 D3 B4"
  expect drawn(tab, ".mark:has(.looks-west)") == "F4" and drawn(tab, ".trail-end") == "G6"
  expect tab.is_visible("1 / par 4")
}

test "a reload during the walk doesn't give a second try" {
  tab = open_bare_vestibule()
  plan_vestibule_1(tab, "E4 D4 D1")
  tab.click("Set off for the door")
  tab.reload()
  expect tab.is_visible("Your statue froze on E5.")
}

// A key and its text on each line, as a released page stored them.
const save_in_parts: Str = embed "save_in_parts.txt"

fn released_parts() -> Map<Text, Text?> {
  var parts = Map<Text, Text?>()
  for line in save_in_parts.lines() {
    (key, some(text)) = line.cut(' ') else panic("a line has a key and a text")
    parts[key] = Text(text)
  }

  parts
}

test "visits, moves and a win each store just their own parts, in the released form" {
  tab = open_tab("/")
  choose(tab, "The Crypt")
  expect tab.stored_keys(:local).sorted()
    == ["progress/crypt/offered", "progress/latest-room", "progress/vestibule/offered"]

  driver.tap(tab, "A1")
  choose(tab, "The Vestibule")
  driver.mark(tab, "F4", "west")
  driver.leave_by(tab, "G6 G1 D1")
  expect tab.stored(:local, "progress/vestibule/won-3") == `{"won":["vestibule",3]}`
  expect driver.stored(tab) == released_parts()
}

test "the parts that a released page stored open as they were left" {
  tab = open_blank_tab()
  for key, text in released_parts() { tab.store(:local, key, text) }
  tab.visit("/")
  expect status(tab) == "A flawless escape" and tab.count(css(".won")) == 3
  expect tab.count(css(".toast")) == 0
  tab.click("Rooms")
  expect tab.is_visible("The Vestibule, 1 ghost, 3 of 3 stars")
  tab.click("The Crypt, 4 ghosts, 0 of 3 stars")
  expect drawn(tab, ".statue") == "A1"
}

test "a damaged part of a save is set aside, and costs nothing else" {
  set_time_limit(120s)
  (key, opens_on, stars) = each(
    ("progress/cloister/played", "The Vestibule", 3),
    ("progress/vestibule/played", "The Cloister", 3),
    ("progress/vestibule/won-3", "The Cloister", 0),
    ("progress/latest-room", "The Vestibule", 3),
  )

  tab = play_three_rooms()
  text = tab.stored(:local, key) else panic("that part was saved")
  misplaced = tab.stored(:local, "progress/orangery/played") else panic("that game was saved")
  damaged: Text = each(text[..text.size - 5], misplaced[..])
  tab.store(:local, key, damaged)
  tab.reload()
  expect tab.texts(css(".placard h2")) == [opens_on] and tab.is_visible(damage_report)
  tab.visit("/?room=orangery&gallery=1")
  expect drawn(tab, ".clue") == "A1" and tab.is_visible(damage_report)

  driver.tap(tab, "B1")
  tab.reload()
  expect not tab.is_visible(damage_report) and tab.stored(:local, "unread/{key}") == damaged
  tab.click("Rooms")
  expect tab.has_text(css("dialog"), "You have {stars} of 24 stars.")
}

// Returns a tab that has the same progress, either as it's saved now or in the old single piece.
fn in_each_form(tab: BrowserTab) -> BrowserTab {
  if each(true, false) { return tab }
  open_with_old_save(json.encode(driver.saved_progress(tab)), browser: "older")
}

test "a saved game that breaks the rules is set aside" {
  (honest, forged) = each((`"west"`, `"north"`), (`"is_watched":true`, `"is_watched":false`))
  tab = in_each_form(driver.open_muted_rung_vestibule())
  driver.forge(tab, honest, forged)
  tab.reload()
  expect drawn(tab, ".clue") == "" and tab.is_visible("0 / par 4")
}

test "a saved game is set aside if its ghost looks a way that the room doesn't allow" {
  (gaze, is_allowed) = each(("west", true), ("southwest", false))
  tab = in_each_form(open_bare_vestibule())
  driver.forge(tab, `{"x":5,"y":3},"gaze":"west"`, `{"x":0,"y":3},"gaze":"` + gaze + `"`)
  tab.reload()
  expect tab.is_visible(damage_report) == not is_allowed
}

test "a saved game that's set aside doesn't take the player's stars with it" {
  winner = open_bare_vestibule()
  plan_vestibule_1(winner, "G6 G1 D1")
  click_through(winner, "Mute, then Set off for the door")
  tab = in_each_form(winner)
  driver.forge(tab, `"west"`, `"upward"`)
  tab.reload()
  tab.click("Rooms")
  expect tab.has_text(css("dialog"), "You have 3 of 24 stars.")
}

test "the page says when it can't save, and saves every room's progress once it can" {
  failure_report = "Your changes couldn't be saved on this device."
  tab = open_bare_vestibule()
  tab.click("Mute")
  tab.set_storage_full(true)
  plan_vestibule_1(tab, "G6 G1 D1")
  click_through(tab, "Set off for the door, then On to The Cloister")
  expect tab.count(css(".toast")) == 1 and tab.is_visible(failure_report)
  tab.set_storage_full(false)
  driver.tap(tab, "A1")
  wait(1s)
  expect not tab.is_visible(failure_report)
  tab.reload()
  expect drawn(tab, ".statue") == "A1"
  click_through(tab, "Rooms, then The Vestibule, 1 ghost, 3 of 3 stars")
  expect driver.status(tab) == "A flawless escape"
}

test "a move that couldn't be saved is never saved over another tab's later game" {
  sleeper = open_bare_vestibule()
  sleeper.set_storage_full(true)
  driver.tap(sleeper, "A1")
  driver.choose(sleeper, "The Cloister")
  sleeper.set_storage_full(false)
  newer = ring_elsewhere(sleeper, 1)
  driver.tap(sleeper, "B1")
  expect driver.saved_progress(sleeper).game_in(:vestibule) == newer
}

test "the game goes on when nothing can be saved" {
  tab = open_bare_vestibule()
  tab.set_storage_full(true)
  driver.tap(tab, "A1 B1")
  expect drawn(tab, ".statue") == "A1 B1"
  click_through(tab, "Mute, then Ring the bell, then New gallery, then Leave it")
  expect drawn(tab, ".clue") == ""
  driver.tap(tab, "C1")
  expect drawn(tab, ".statue") == "C1"
}

test "a hint can be taken when nothing can be saved" {
  tab = open_bare_vestibule()
  tab.set_storage_full(true)
  driver.tap(tab, "A1 B1")
  driver.take_hint(tab)
  expect drawn(tab, ".statue") == "A1 B1" and hint_words(tab).starts_with("In doubt")
  expect beside_par(tab) == "0 / par 4, hint taken"
}
