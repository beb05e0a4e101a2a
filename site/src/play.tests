import json
import test_tabs { BrowserTab, css, open_blank_tab, open_tab, wait }
import ./driver {
  beside_par, drawn, hint_words, open_bare_vestibule, open_with_old_save, plan_vestibule_1,
}
import ./rules/helpers { first_version_save, one_piece_save }

with test_tabs

test "a reload keeps the statues, clues, marks and path" {
  tab = open_tab("/")
  tab.click("Ring the bell")
  plan_vestibule_1(tab, "G6")
  tab.reload()
  expect drawn(tab, ".statue") == "F1 D3 B4" and drawn(tab, ".clue") == "F2 D3 B4"
  expect drawn(tab, ".mark:has(.looks-west)") == "F4" and drawn(tab, ".trail-end") == "G6"
  expect tab.is_visible("1 / par 4")
}

test "a reload during the walk doesn't give a second try" {
  tab = open_bare_vestibule()
  plan_vestibule_1(tab, "E4 D4 D1")
  tab.click("Set off for the door")
  tab.reload()
  expect tab.is_visible("Your statue froze on E5.")
}

test "two tabs play one game, and neither undoes the other's moves" {
  first = open_bare_vestibule()
  second = open_tab("/")
  driver.tap(first, "A1")
  driver.tap(second, "B1")
  driver.tap(first, "C1")
  expect drawn(first, ".statue") == "A1 B1 C1" and drawn(second, ".statue") == "A1 B1 C1"
}

test "a move in another tab doesn't take away the tool that's in use" {
  first = open_bare_vestibule()
  second = open_tab("/")
  first.click("2. Ghosts")
  driver.tap(second, "A1")
  driver.tap(first, "B1")
  expect drawn(first, ".mark") == "B1"
}

test "a tab keeps its tool for as long as it's in the same gallery" {
  first = open_bare_vestibule()
  second = open_tab("/")
  in_use = "{Int(each(Tool.all)) + 1}"
  first.press(in_use)
  for choice in Tool.all {
    second.press("{Int(choice) + 1}")
    driver.tap(second, "A1")
    expect driver.tool_in_use(first).starts_with(in_use)
  }

  click_through(
    second,
    "Mute, then 1. Statues, then Ring the bell, then New gallery, then Leave it",
  )
  expect first.is_visible("Ring the bell")
}

// Another tab rings a bell in this gallery of the Vestibule. The sleeper doesn't hear of it, as a
// tab doesn't while it's frozen or waiting behind the Back button.
fn ring_elsewhere(sleeper: BrowserTab, seed: Int) -> Game? {
  other = open_tab("/?room=vestibule&gallery={seed}", browser: "other")
  other.click("Mute")
  driver.tap(other, "A2 G2")
  other.click("Ring the bell")
  driver.pass_on(other, sleeper, is_heard: false)
  driver.saved_game(other)
}

test "a tab that slept through a bell doesn't erase its clues" {
  sleeper = open_bare_vestibule()
  _ = ring_elsewhere(sleeper, 1)
  driver.tap(sleeper, "A1")
  sleeper.reload()
  expect drawn(sleeper, ".clue") == "A2 G2"
}

test "whatever is pressed in a tab that has fallen behind, it catches up and loses nothing" {
  set_time_limit(240s)
  (before, after) = each(
    ("1. Statues", "A1"),
    ("1. Statues", "Gather"),
    ("1. Statues", "Ring the bell"),
    ("2. Ghosts", "Erase the mark"),
    ("3. Escape", "Clear the path"),
    ("3. Escape", "Set off for the door"),
    ("1. Statues", "New gallery, then Leave it, then Keep it"),
    ("Rooms", "The Vestibule, 1 ghost, 0 of 3 stars"),
    ("Set off for the door, then Rooms", "The Vestibule, 1 ghost, 3 of 3 stars"),
    ("Set off for the door", "Try a new gallery in this room, then Keep it"),
    (
      "Set off for the door, then On to The Cloister, then Rooms",
      "The Vestibule, 1 ghost, 3 of 3 stars",
    ),
  )

  sleeper = open_tab("/")
  sleeper.click("Mute")
  plan_vestibule_1(sleeper, "G6 G1 D1")
  click_through(sleeper, before)
  newer = ring_elsewhere(sleeper, each(1, 2))
  click_through(sleeper, after)
  expect driver.saved_game(sleeper) == newer
  expect drawn(sleeper, ".clue") == "A2 G2" and sleeper.count(css(".real")) == 0
}

test "missing a save in another room doesn't hold up a move, or lose that room's game" {
  sleeper = open_bare_vestibule()
  sleeper.click("Mute")
  plan_vestibule_1(sleeper, "G6 G1 D1")
  other = open_blank_tab(browser: "other")
  driver.pass_on(sleeper, other)
  other.visit("/?room=cloister&gallery=1")
  driver.tap(other, "A1")
  driver.pass_on(other, sleeper, is_heard: false)
  sleeper.click("Set off for the door")
  wait(1s)
  expect driver.status(sleeper) == "Hold your breath…"
  wait(3s)
  sleeper.click("On to The Cloister")
  expect drawn(sleeper, ".statue") == "A1"
}

fn click_through(tab: BrowserTab, controls: Str) {
  for control in controls.split_text(", then ") {
    tab.click(control)
    wait(4s)
  }
}

test "agreeing to leave a game doesn't throw away one that was begun after the question" {
  first = open_tab("/")
  first.click("Mute")
  first.click("Ring the bell")
  first.click("New gallery")
  second = open_tab("/?room=vestibule&gallery=2")
  second.click("Leave it")
  driver.tap(second, "A2 G2")
  second.click("Ring the bell")
  click_through(first, "Leave it")
  expect drawn(second, ".clue") == "A2 G2"
  first.click("Leave it")
  expect drawn(second, ".clue") == ""
}

test "a walk stops if another tab starts a new gallery" {
  first = open_bare_vestibule()
  second = open_tab("/")
  plan_vestibule_1(first, "G6 G1 D1")
  first.click("Set off for the door")
  wait(1s)
  second.click("Try a new gallery in this room")
  wait(4s)
  expect first.is_visible("Ring the bell") and first.count(css(".real")) == 0
}

test "a game that the page's first version saved still opens" {
  tab = open_with_old_save(first_version_save)
  expect drawn(tab, ".statue") == "F1 D3 B4" and drawn(tab, ".clue.watched") == "D3 B4"
}

test "a save in one piece opens whole, and is all still there after a move" {
  tab = open_with_old_save(one_piece_save)
  for statues in ["A1", "A1 B1"] {
    expect tab.texts(css(".placard h2")) == ["The Orangery"] and tab.count(css(".toast")) == 0
    expect drawn(tab, ".statue") == statues and drawn(tab, ".clue.watched") == "A1"
    expect beside_par(tab) == "1 / par 7, hint taken"
    tab.click("Rooms")
    expect tab.is_visible("The Vestibule, 1 ghost, 3 of 3 stars")
    tab.press("escape")
    driver.tap(tab, "B1")
    tab.reload()
  }

  driver.choose(tab, "The Vestibule")
  expect driver.status(tab) == "A flawless escape"
}

test "stars that an earlier version wins in a tab that's still open are kept" {
  tab = open_bare_vestibule()
  driver.tap(tab, "A1")
  driver.store_old_save(tab, one_piece_save)
  driver.tap(tab, "B1")
  tab.click("Rooms")
  expect tab.is_visible("The Vestibule, 1 ghost, 3 of 3 stars") and drawn(tab, ".statue") == "A1 B1"
}

const damage_report = "Some saved progress couldn't be read."

test "the page says that it has set some of a save aside, until a move has been saved" {
  tab = open_with_old_save(
    each(
      "hello",
      "",
      first_version_save.replace(`"west"`, `"north"`),
      first_version_save.replace(`"clues"`, `"hints"`),
      first_version_save.replace(`"best"`, `"worst"`),
    )
  )

  wait(1m)
  expect tab.is_visible(damage_report)
  tab.reload()
  expect tab.is_visible(damage_report)
  driver.tap(tab, "A1")
  tab.reload()
  expect not tab.is_visible(damage_report) and drawn(tab, ".statue").starts_with("A1")
}

test "a link, which saves as the page opens, doesn't hide that a save was set aside" {
  tab = open_with_old_save("hello", address: "/?room=cloister&gallery=1")
  expect tab.is_visible("The Cloister") and tab.is_visible(damage_report)
}

test "a room whose game is damaged goes back to the old save's, which is never written over" {
  tab = open_with_old_save(one_piece_save)
  driver.tap(tab, "B1")
  expect drawn(tab, ".statue") == "A1 B1"
  text = tab.stored(:local, "progress/orangery/played") else panic("that game was saved")
  tab.store(:local, "progress/orangery/played", text[..text.size - 5])
  tab.reload()
  expect tab.is_visible(damage_report) and tab.texts(css(".placard h2")) == ["The Orangery"]
  expect drawn(tab, ".statue") == "A1"
  tab.click("Rooms")
  expect tab.is_visible("The Vestibule, 1 ghost, 3 of 3 stars")
  expect driver.stored_old_save(tab) == one_piece_save
}

test "a first visit and a sound save bring no message" {
  tab = open_with_old_save(each(none, some(first_version_save)))
  expect tab.count(css(".toast")) == 0
}

// Returns a tab that has the same progress, either as it's saved now or in the old single piece.
fn in_each_form(tab: BrowserTab) -> BrowserTab {
  if each(true, false) { return tab }
  open_with_old_save(json.encode(driver.saved_progress(tab)), browser: "older")
}

test "a saved game that breaks the rules is set aside" {
  (honest, forged) = each((`"west"`, `"north"`), (`"is_watched":true`, `"is_watched":false`))
  tab = in_each_form(driver.open_muted_rung_vestibule())
  driver.forge(tab, honest, forged)
  tab.reload()
  expect drawn(tab, ".clue") == "" and tab.is_visible("0 / par 4")
}

test "a saved game is set aside if its ghost looks a way that the room doesn't allow" {
  (gaze, is_allowed) = each(("west", true), ("southwest", false))
  tab = in_each_form(open_bare_vestibule())
  driver.forge(tab, `{"x":5,"y":3},"gaze":"west"`, `{"x":0,"y":3},"gaze":"` + gaze + `"`)
  tab.reload()
  expect tab.is_visible(damage_report) == not is_allowed
}

test "a saved game that's set aside doesn't take the player's stars with it" {
  winner = open_bare_vestibule()
  plan_vestibule_1(winner, "G6 G1 D1")
  click_through(winner, "Mute, then Set off for the door")
  tab = in_each_form(winner)
  driver.forge(tab, `"west"`, `"upward"`)
  tab.reload()
  tab.click("Rooms")
  expect tab.has_text(css("dialog"), "You have 3 of 24 stars.")
}

// Three rooms with a win in the first, and a bell rung in each of the others.
fn play_three_rooms() -> BrowserTab {
  tab = open_bare_vestibule()
  plan_vestibule_1(tab, "G6 G1 D1")
  click_through(tab, "Mute, then Set off for the door")
  for place in ["orangery", "cloister"] {
    tab.visit("/?room={place}&gallery=1")
    driver.tap(tab, "A1")
    tab.click("Ring the bell")
  }

  tab
}

test "whatever is wrong with one room in an old save, the stars and the other rooms' games are kept" {
  set_time_limit(120s)

  // Without the Cloister's game to go back to, the page opens on the Vestibule's.
  (honest, damaged, opens_on) = each(
    (`"room":"cloister"`, `"room":"crypt"`, "The Vestibule"),
    (`"room":"cloister","seed":1`, `"room":"cloister","seed":"one"`, "The Vestibule"),
    (`"columns":7,"rows":7`, `"columns":7,"rows":2`, "The Vestibule"),
    (`["vestibule",3]`, `["vestibule",3],["cloister",4]`, "The Cloister"),
    (`["cloister",{`, `["crypt",{`, "The Cloister"),
    (`"latest_room":"cloister"`, `"latest_room":"attic"`, "The Vestibule"),
    (`"cloister"`, `"attic"`, "The Vestibule"),
  )

  text = json.encode(driver.saved_progress(play_three_rooms()))
  expect text.contains(honest)
  tab = open_with_old_save(text.replace(honest, damaged), browser: "older")
  expect tab.texts(css(".placard h2")) == [opens_on] and tab.is_visible(damage_report)
  tab.visit("/?room=orangery&gallery=1")
  expect drawn(tab, ".clue") == "A1"

  // They outlast the next save too, and what was set aside is still in the browser.
  driver.tap(tab, "B1")
  tab.reload()
  expect not tab.is_visible(damage_report)
  tab.click("Rooms")
  expect tab.has_text(css("dialog"), "You have 3 of 24 stars.")
  expect tab.stored_keys(:local).any(key => (tab.stored(:local, key) else "").contains(damaged))
}

test "a damaged part of a save is set aside, and costs nothing else" {
  set_time_limit(120s)
  (key, opens_on, stars) = each(
    ("progress/cloister/played", "The Vestibule", 3),
    ("progress/vestibule/played", "The Cloister", 3),
    ("progress/vestibule/won-3", "The Cloister", 0),
    ("progress/latest-room", "The Vestibule", 3),
  )

  tab = play_three_rooms()
  text = tab.stored(:local, key) else panic("that part was saved")
  misplaced = tab.stored(:local, "progress/orangery/played") else panic("that game was saved")
  damaged: Text = each(text[..text.size - 5], misplaced[..])
  tab.store(:local, key, damaged)
  tab.reload()
  expect tab.texts(css(".placard h2")) == [opens_on] and tab.is_visible(damage_report)
  tab.visit("/?room=orangery&gallery=1")
  expect drawn(tab, ".clue") == "A1" and tab.is_visible(damage_report)

  driver.tap(tab, "B1")
  tab.reload()
  expect not tab.is_visible(damage_report) and tab.stored(:local, "unread/{key}") == damaged
  tab.click("Rooms")
  expect tab.has_text(css("dialog"), "You have {stars} of 24 stars.")
}

test "the page says when it can't save, and saves every room's progress once it can" {
  failure_report = "Your changes couldn't be saved on this device."
  tab = open_bare_vestibule()
  tab.click("Mute")
  tab.set_storage_full(true)
  plan_vestibule_1(tab, "G6 G1 D1")
  click_through(tab, "Set off for the door, then On to The Cloister")
  expect tab.count(css(".toast")) == 1 and tab.is_visible(failure_report)
  tab.set_storage_full(false)
  driver.tap(tab, "A1")
  wait(1s)
  expect not tab.is_visible(failure_report)
  tab.reload()
  expect drawn(tab, ".statue") == "A1"
  click_through(tab, "Rooms, then The Vestibule, 1 ghost, 3 of 3 stars")
  expect driver.status(tab) == "A flawless escape"
}

test "a move that couldn't be saved is never saved over another tab's later game" {
  sleeper = open_bare_vestibule()
  sleeper.set_storage_full(true)
  driver.tap(sleeper, "A1")
  driver.choose(sleeper, "The Cloister")
  sleeper.set_storage_full(false)
  newer = ring_elsewhere(sleeper, 1)
  driver.tap(sleeper, "B1")
  expect driver.saved_progress(sleeper).game_in(:vestibule) == newer
}

test "the game goes on when nothing can be saved" {
  tab = open_bare_vestibule()
  tab.set_storage_full(true)
  driver.tap(tab, "A1 B1")
  expect drawn(tab, ".statue") == "A1 B1"
  click_through(tab, "Mute, then Ring the bell, then New gallery, then Leave it")
  expect drawn(tab, ".clue") == ""
  driver.tap(tab, "C1")
  expect drawn(tab, ".statue") == "C1"
}

test "a hint can be taken when nothing can be saved" {
  tab = open_bare_vestibule()
  tab.set_storage_full(true)
  driver.tap(tab, "A1 B1")
  driver.take_hint(tab)
  expect drawn(tab, ".statue") == "A1 B1" and hint_words(tab).starts_with("In doubt")
  expect beside_par(tab) == "0 / par 4, hint taken"
}

test "another tab hears that a hint was taken, and its bell takes the hint away" {
  first = driver.open_muted_link("cloister")
  second = open_tab("/")
  driver.take_hint(first)
  expect beside_par(second) == "0 / par 4, hint taken" and hint_words(second) == ""
  for tab in [first, second] { click_through(tab, "New gallery, then Keep it") }
  second.visit("/?room=cloister&gallery=2")
  second.click("Keep it")

  driver.tap(second, "A1")
  expect hint_words(first).starts_with("In doubt")
  second.click("Ring the bell")
  expect hint_words(first) == ""
}

test "a hint goes when another tab changes the marks or the gallery, or sets off" {
  first = driver.open_muted_rung_vestibule()
  plan_vestibule_1(first, "G6 G1 D1")
  driver.take_hint(first)
  second = open_tab("/")
  expect hint_words(first).starts_with("In doubt")
  click_through(
    second,
    each(
      "2. Ghosts, then Look north",
      "New gallery, then Leave it",
      "3. Escape, then Set off for the door",
    ),
  )
  expect hint_words(first) == ""
}

test "accepting a hint gives the one for the game as it is by then, and costs no other game a star" {
  set_time_limit(120s)
  (meanwhile, words, bells) = each(
    (
      "Hint, then Take the hint",
      "In doubt, so worth a test: A1, G1, B2, A3, A6.",
      "1 / par 4, hint taken",
    ),
    (
      "2. Ghosts, then Look north",
      "Your mark on F4, looking north, is wrong.",
      "1 / par 4, hint taken",
    ),
    (
      "Gather, then F4, marked ghost looking west, in a mark's sight, then Ring the bell",
      "Your marks are certain.",
      "2 / par 4",
    ),
    ("New gallery, then Leave it", "", "0 / par 4"),
    ("3. Escape, then Set off for the door", "", "1 / par 4"),
  )

  first = driver.open_muted_rung_vestibule()
  plan_vestibule_1(first, "G6 G1 D1")
  first.click("Hint")
  second = open_tab("/")
  click_through(second, meanwhile)
  first.click("Take the hint")
  expect (hint_words(first), beside_par(first), beside_par(second)) == (words, bells, bells)
}

test "a tab that has fallen behind catches up before it gives a hint, even a second one" {
  sleeper = open_bare_vestibule()
  driver.take_hint(sleeper)
  newer = ring_elsewhere(sleeper, each(1, 2))
  sleeper.click("Hint")
  expect drawn(sleeper, ".clue") == "A2 G2" and hint_words(sleeper) == ""
  sleeper.click("Not now")
  expect driver.saved_game(sleeper) == newer
}

test "a tab that slept through a hint can't earn three stars" {
  sleeper = driver.open_muted_rung_vestibule()
  plan_vestibule_1(sleeper, "G6 G1 D1")
  driver.forge(sleeper, `"is_hinted":false`, `"is_hinted":true`, is_heard: false)
  click_through(sleeper, "Set off for the door, then Set off for the door")
  expect sleeper.count(css(".won")) == 2
}

test "a hint doesn't outlast a fresh start in the same gallery, which hasn't paid for it" {
  tab = open_bare_vestibule()
  driver.take_hint(tab)
  driver.forge(tab, `"is_hinted":true`, `"is_hinted":false`)
  expect hint_words(tab) == "" and beside_par(tab) == "0 / par 4"
}
