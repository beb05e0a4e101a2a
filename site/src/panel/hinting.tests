import test_tabs { BrowserTab, css, open_tab, wait }
import ../driver {
  beside_par, drawn, hint_words, leave_by, mark, open_muted_link, open_muted_rung_vestibule, status,
  take_hint, tap, test_tiles,
}
import ../rules/helpers { first_version_save }

with test_tabs

fn to_test(names: Str) -> Text { "In doubt, so worth a test: {names.replace(" ", ", ")}." }

// Presses Hint where it shouldn't ask anything.
fn free_hint(tab: BrowserTab) -> Text {
  tab.click("Hint")
  expect tab.count(css("dialog")) == 0
  hint_words(tab)
}

test "a hint that's declined shows and costs nothing" {
  tab = open_muted_rung_vestibule()
  (before, shown) = (driver.saved_game(tab), tab.screen())
  tab.press("h")
  expect tab.is_visible("Take a hint?") and hint_words(tab) == ""
  if each(false, true) { tab.press("escape") } else { tab.click("Not now") }
  expect driver.saved_game(tab) == before and tab.screen() == shown
  tab.press("h")
  expect tab.is_visible("Take a hint?")
}

test "hints lead through the Vestibule, and cost its third star but not one that was won" {
  set_time_limit(240s)
  has_won_before = each(false, true)
  tab = open_muted_rung_vestibule()
  if has_won_before {
    mark(tab, "F4", "west")
    leave_by(tab, "G6 G1 D1")
    tab.visit("/?room=vestibule&gallery=2")
    tab.visit("/?room=vestibule&gallery=1")
    test_tiles(tab, "B4 D3 F2")
  }

  tab.press("h")
  tab.click("Take the hint")
  expect hint_words(tab) == to_test("A1 G1 B2 A3 A6")
  expect beside_par(tab) == "1 / par 4, hint taken" and tab.count(css(".clue")) == 3
  tab.click("Gather")
  tap(tab, "A1 G1 B2 A3 A6")
  expect hint_words(tab) == to_test("A1 G1 B2 A3 A6")
  expect drawn(tab, ".hinted:has(.to-test)") == "A1 G1 B2 A3 A6"
  expect tab.is_visible("B2, statue, hint: test this tile")
  tab.click("Ring the bell")
  expect hint_words(tab) == "" and drawn(tab, ".hinted") == ""

  mark(tab, "E4", "west")
  expect free_hint(tab) == "Your mark on E4, looking west, is wrong."
  expect drawn(tab, ".hinted:has(.wrong)") == "E4"
  expect tab.count(css("{driver.tile_selector("E4")}[aria-label$='hint: this mark is wrong']")) == 1
  tab.click("Erase the mark")
  expect hint_words(tab) == "" and free_hint(tab) == to_test("B1 A2 C2 F4 D5")

  test_tiles(tab, "B1 A2 C2 F4 D5")
  expect free_hint(tab) == "There's sure to be a ghost on F4, looking west."
  expect drawn(tab, ".mark") == "" and drawn(tab, ".hinted:has(.sure .looks-west)") == "F4"
  expect tab.is_visible("F4, watched, statue, hint: a ghost looking west")
  mark(tab, "F4", "south")
  expect free_hint(tab) == "Your mark on F4, looking south, is wrong."
  tab.click("Look west")
  for title in ["The Crypt", "The Vestibule"] { driver.choose(tab, title) }
  tab.reload()
  leave_by(tab, "G6 G1 D1")
  expect tab.count(css(".won")) == 2 and beside_par(tab) == "3 / par 4, hint taken"
  expect tab.texts(css(".ending ul li:not(.won)"))
    == ["…in 4 bells or fewer (you rang 3), with no hint (a hint was taken)"]

  tab.click("Try a new gallery in this room")
  expect beside_par(tab) == "0 / par 4"
  tab.click("Rooms")
  expect tab.is_visible("The Vestibule, 1 ghost, {if has_won_before { 3 } else { 2 }} of 3 stars")
}

test "being told that the marks are certain is free" {
  tab = open_muted_rung_vestibule()
  mark(tab, "F4", "west")
  test_tiles(tab, "F4")
  expect free_hint(tab) == "Your marks are certain." and beside_par(tab) == "2 / par 4"
  expect drawn(tab, ".hinted:has(.certain)") == "F4"
  leave_by(tab, "G6 G1 D1")
  expect status(tab) == "A flawless escape" and not tab.screen().contains("hint was taken")
}

test "once the bells have lost the third star a hint asks nothing, and is still counted" {
  tab = open_muted_link("vestibule")
  test_tiles(tab, "A1, B1, C1, E1")
  tab.click("Hint")
  tab.click("Not now")
  test_tiles(tab, "F1")
  expect free_hint(tab).starts_with("In doubt") and beside_par(tab) == "5 / par 4, hint taken"
}

test "the button and the key work under every tool, and change nothing else" {
  (tool, is_by_key) = (each("1. Statues", "2. Ghosts", "3. Escape"), each(false, true))
  tab = open_muted_rung_vestibule()
  driver.plan_vestibule_1(tab, "G6")
  tab.click(tool)
  var expected = driver.saved_game(tab) else panic("moves were made")
  expected.take_hint()
  if is_by_key { tab.press("h") } else { tab.click("Hint") }
  tab.click("Take the hint")
  expect hint_words(tab) == to_test("A1 G1 B2 A3 A6") and driver.saved_game(tab) == expected
  expect driver.tool_in_use(tab) == tool
}

test "there are no hints once the statue has set off" {
  tab = open_muted_rung_vestibule()
  driver.plan_vestibule_1(tab, "G6 G1 D1")
  tab.click("Set off for the door")
  for _ in 0..2 {
    tab.press("h")
    expect tab.count(css("dialog")) == 0 and tab.count(css(".hinting")) == 0
    wait(4s)
  }

  expect status(tab) == "A flawless escape"
}

test "a hint is about the first wrong mark, and stays while that's chosen or a path is drawn" {
  set_time_limit(120s)
  tab = open_muted_link("orangery")
  test_tiles(tab, "B1 H1 A3 I4 G6, D3 F4 C5 A6 I7, C2 I2 H3 B4 E5")
  (first, second) = each(("G7", "A1"), ("A1", "G7"))
  for name in [first, second] { mark(tab, name, "south") }
  take_hint(tab)
  tap(tab, first)
  driver.draw_path(tab, "I7")
  expect hint_words(tab) == "Your mark on A1, looking south, is wrong."

  // It doesn't come back with the marks that it was about.
  for _ in 0..4 {
    tab.press("r")
    expect hint_words(tab) == ""
  }

  for key in ["x", "x"] { tab.press(key) }
  mark(tab, "D3", "south")
  mark(tab, "E5", "west")
  expect free_hint(tab) == to_test("D1 D2 E2 E3 F7")
}

test "if the marks are all in use, a hint that names a ghost says which to move" {
  tab = open_tab("/?room=orangery&gallery=2")
  tab.click("Mute")
  test_tiles(tab, "G1 A3 I4 E5 G7, A1 I1 B2 E2 C4, H2 G3 F4 A5 G5")
  mark(tab, "B6", "east")
  take_hint(tab)
  expect hint_words(tab) == "There's sure to be a ghost on B3, looking east."
  mark(tab, "E5", "south")
  expect free_hint(tab)
    == "There's sure to be a ghost on B3, looking east. Move your mark from E5 to there."
}

test "a hint goes with its gallery" {
  tab = open_muted_link("cloister")
  test_tiles(tab, "F1 A3 G4 D5 F7, A1 C3 E3 B4 A5")
  mark(tab, "A6", "northwest")
  take_hint(tab)
  expect hint_words(tab) == to_test("A6 A7")
  if each(false, true) {
    for title in ["The Crypt", "The Cloister"] { driver.choose(tab, title) }
  } else {
    for control in ["New gallery", "Leave it"] { tab.click(control) }
  }

  expect hint_words(tab) == ""
}

test "a game from before hints opens unhinted, and can earn three stars" {
  marked = `"marks":[{"tile":{"x":5,"y":3},"gaze":"west"}]`
  tab = driver.open_with_old_save(first_version_save.replace(`"marks":[]`, marked))
  tab.click("Mute")
  expect drawn(tab, ".clue") == "F2 D3 B4" and drawn(tab, ".mark") == "F4"
  expect tab.count(css(".toast")) == 0 and beside_par(tab) == "1 / par 4"
  leave_by(tab, "G6 G1 D1")
  expect status(tab) == "A flawless escape"
}

test "following the page's hints finds every ghost in the Hall of Eyes" {
  set_time_limit(240s)
  tab = open_muted_link("hall_of_eyes")
  take_hint(tab)
  expect hint_words(tab) == to_test("B1 E1 E4 K4 A6 G7 D9")
  var named = List<Text>()
  while hint_words(tab) != "Your marks are certain." {
    spots = drawn(tab, ".hinted")
    if hint_words(tab).strip_prefix("There's sure to be a ghost on {spots}, looking ")
        is some(rest) {
      named.push("{spots} {rest}")
      mark(tab, spots, rest.replace(".", ""))
    } else {
      expect hint_words(tab) == to_test(spots)
      test_tiles(tab, spots)
    }

    _ = free_hint(tab)
  }

  expect named.join(" ") == "G4 northeast. C5 north. E6 southwest. C4 southwest. H8 south."
  expect drawn(tab, ".hinted:has(.certain)") == "C4 G4 C5 E6 H8"
  expect status(tab) == "5 of 5 marked. Your marks are certain."
  expect beside_par(tab) == "6 / par 10, hint taken"
}
