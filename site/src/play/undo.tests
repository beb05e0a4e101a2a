import test_tabs { css, open_tab, role, wait }
import ../driver {
  beside_par, drawn, hint_words, mark, open_muted_link, open_muted_rung_vestibule, saved_game,
  status, tap, test_tiles, tool_in_use,
}

with test_tabs

test "Undo takes back one statue at a time, and returns one that was fetched" {
  tab = open_tab("/")
  expect tab.is_disabled("Undo")
  tap(tab, "A1 C1 G6")
  expect drawn(tab, ".statue") == "A1 C1 F2 D3 G6"
  for expected in ["A1 C1 F2 D3 B4", "A1 F2 D3 B4", "F2 D3 B4"] {
    tab.click("Undo")
    expect drawn(tab, ".statue") == expected
  }

  expect tab.is_visible(role(:img, "2 statues in hand")) and tab.is_disabled("Undo")
}

test "gathered statues come back in their poses" {
  tab = open_muted_rung_vestibule()
  for control in ["Gather", "Undo"] { tab.click(control) }
  expect drawn(tab, ".statue:has({driver.frozen_figure})") == "D3 B4"
  expect drawn(tab, ".pose-crept") == "F1"
  expect status(tab) == "Of the statues on the floor, 2 froze and 1 shuffled forward."
}

test "choosing a mark isn't a change, and the one that was current is current again" {
  tab = open_muted_link("orangery")
  tab.click("2. Ghosts")
  tap(tab, "E5 F3 E5")
  tab.press("x")
  for (marks, current) in [("F3 E5", "E5"), ("E5", "E5"), ("", "")] {
    tab.click("Undo")
    expect (drawn(tab, ".mark:has(.looks-south)"), drawn(tab, ".mark:has(.current)"))
      == (marks, current)
  }

  expect tab.is_disabled("Undo")
}

test "a mark is turned back and then moved back, and the report follows it" {
  tab = open_muted_rung_vestibule()
  test_tiles(tab, "D6")
  tab.click("2. Ghosts")
  tap(tab, "C1")
  report = "1 of 1 marked. Your marks fit the clues, but see the entrance, which no ghost does."
  expect status(tab) == report
  tap(tab, "F4 F4")
  expect status(tab) == "1 of 1 marked. Your marks are certain."
  tab.click("Undo")
  expect drawn(tab, ".mark:has(.looks-south)") == "F4"
  tab.click("Undo")
  expect drawn(tab, ".mark:has(.looks-south)") == "C1" and status(tab) == report
}

test "U brings up the tool for what it put back, which is saved, though the history isn't" {
  tab = open_tab("/")
  tap(tab, "A1")
  tab.click("2. Ghosts")
  tap(tab, "F4")
  driver.draw_path(tab, "G6")
  tab.click(each("1. Statues", "2. Ghosts", "3. Escape"))
  tab.press("u")
  expect (tool_in_use(tab), drawn(tab, ".trail-end"), drawn(tab, ".mark"))
    == ("3. Escape", "E6", "F4")
  tab.press("u")
  expect (tool_in_use(tab), drawn(tab, ".mark")) == ("2. Ghosts", "")

  tab.reload()
  expect (drawn(tab, ".statue"), drawn(tab, ".mark"), drawn(tab, ".trail-end"))
    == ("A1 F2 D3 B4", "", "E6")
  expect tab.is_disabled("Undo")
  tap(tab, "C1")
  for title in ["The Crypt", "The Vestibule"] {
    driver.choose(tab, title)
    expect tab.is_disabled("Undo")
  }
}

test "with nothing to undo, U does nothing" {
  tab = open_tab("/")
  tab.click("2. Ghosts")
  shown = tab.screen()
  tab.press("u")
  expect tab.screen() == shown and saved_game(tab) is none
}

test "Help explains Undo, and lists its key" {
  tab = open_tab("/")
  tab.click("Help")
  expect tab.has_text(css("dialog"), "Clues stay, and bells and hints still count.")
  tab.click(css("summary"))
  row = tab.texts(css("dialog dt")).find("Undo the last change") else panic("Undo isn't listed")
  expect tab.texts(css("dialog dd"))[row] == "U"
}

test "undoing a bell puts its statues back, but its clues stay and it's still counted" {
  tab = open_muted_rung_vestibule()
  mark(tab, "F4", "south")
  for _ in 0..2 { tab.click("Undo") }
  expect drawn(tab, ".pose-waiting") == "F2 D3 B4" and tool_in_use(tab) == "1. Statues"
  expect drawn(tab, ".clue") == "F2 D3 B4" and beside_par(tab) == "1 / par 4"
  expect tab.is_disabled("Ring the bell") and tab.is_disabled("Undo")
}

test "a hint isn't taken back, and shows until Undo changes the marks" {
  tab = open_muted_rung_vestibule()
  mark(tab, "A1", "south")
  tab.click("1. Statues")
  tap(tab, "G6")
  driver.take_hint(tab)
  tab.click("Undo")
  expect drawn(tab, ".statue") == "F1 D3 B4"
  expect hint_words(tab) == "Your mark on A1, looking south, is wrong."
  tab.click("Undo")
  expect hint_words(tab) == "" and beside_par(tab) == "1 / par 4, hint taken"
}

test "there's no Undo once the statue has set off" {
  tab = open_muted_link("vestibule")
  driver.plan_vestibule_1(tab, "E4 D4 D1")
  tab.click("Set off for the door")
  spent = saved_game(tab)
  for _ in 0..2 {
    tab.press("u")
    expect saved_game(tab) == spent and not tab.is_visible("Undo")
    wait(4s)
  }

  expect tab.is_visible("Your statue froze on E5.")
  tab.click("Try a new gallery in this room")
  expect tab.is_disabled("Undo")
}

test "each tab undoes only its own changes, and forgets them when it takes up another's move" {
  first = open_muted_link("cloister")
  second = open_tab("/?room=cloister&gallery=1")
  tap(first, "A1")
  expect drawn(second, ".statue") == "A1" and second.is_disabled("Undo")
  first.click("Undo")
  expect drawn(first, ".statue") == "" and drawn(second, ".statue") == ""

  tap(first, "A1")
  tap(second, "B1")
  expect first.is_disabled("Undo")
  second.click("Undo")
  for tab in [first, second] {
    expect drawn(tab, ".statue") == "A1" and tab.is_disabled("Undo")
  }
}

test "Undo in a tab that has fallen behind only catches it up" {
  sleeper = open_muted_link("cloister")
  tap(sleeper, "A1 B1")
  other = open_tab("/?room=cloister&gallery={each(1, 2)}", browser: "other")
  tap(other, "C1")
  driver.pass_on(other, sleeper, is_heard: false)
  sleeper.click("Undo")
  expect saved_game(sleeper) == saved_game(other)
  expect drawn(sleeper, ".statue") == "C1" and sleeper.is_disabled("Undo")
}

test "a new gallery has nothing to undo, whichever tab dealt it" {
  first = open_muted_link("cloister")
  second = open_tab("/")
  tap(first, "A1")
  dealer = if each(true, false) { first } else { second }
  for control in ["New gallery", "Leave it"] { dealer.click(control) }
  first.press("u")
  expect drawn(first, ".statue") == "" and first.is_disabled("Undo")
}

test "the history outlasts a move in another room, staying in this one, and full storage" {
  tab = open_muted_link("cloister")
  tap(tab, "A1 B1")
  other = open_tab("/?room=vestibule&gallery=1")
  tap(other, "C1")
  driver.choose(tab, "The Cloister")
  for control in ["New gallery", "Keep it"] { tab.click(control) }
  tab.set_storage_full(each(false, true))
  for expected in ["A1", ""] {
    tab.click("Undo")
    expect drawn(tab, ".statue") == expected
  }

  expect drawn(other, ".statue") == "C1" and not other.is_disabled("Undo")
}

test "missing a save in another room costs no history, and Undo keeps that room's game" {
  sleeper = open_muted_link("cloister")
  tap(sleeper, "A1 B1")
  other = open_tab("/", browser: "other")
  driver.pass_on(sleeper, other)
  other.visit("/?room=vestibule&gallery=2")
  tap(other, "C1")
  driver.pass_on(other, sleeper, is_heard: false)
  for expected in ["A1", ""] {
    sleeper.click("Undo")
    expect drawn(sleeper, ".statue") == expected
  }

  driver.choose(sleeper, "The Vestibule")
  expect drawn(sleeper, ".statue") == "C1"
}
