import test_tabs { css, open_tab, wait }
import ./driver { drawn, status, tap }

with test_tabs

test "the first gallery is drawn with its pillars, its door and its entrance" {
  tab = open_tab("/")
  expect drawn(tab, ".pillar") == "C3 E3 B5 F5"
  expect driver.door(tab) == "D1" and drawn(tab, ".entrance") == "E6"
}

test "a newcomer can ring the bell at once" {
  tab = open_tab("/")
  tab.click("Ring the bell")
  expect drawn(tab, ".pose-frozen") == "D3 B4" and drawn(tab, ".pose-crept") == "F1"
}

test "the example in README.md plays as it's told" {
  tab = open_tab("/")
  tab.click("Ring the bell")
  expect drawn(tab, ".pose-frozen") == "D3 B4" and drawn(tab, ".clue") == "F2 D3 B4"
  tap(tab, "F4")
  tab.click("Ring the bell")
  expect drawn(tab, ".pose-frozen") == "D3 B4 F4"
  tab.click("2. Ghosts")
  tap(tab, "F4 F4")
  expect status(tab) == "1 of 1 marked. Your marks are certain."
  driver.draw_path(tab, "G6 G1 D1")
  expect status(tab) == "This path is sure to be safe."
  tab.click("Set off for the door")
  wait(4s)
  expect status(tab) == "A flawless escape" and tab.count(css(".won")) == 3
}

test "muting is remembered" {
  tab = open_tab("/")
  tab.click("Mute")
  tab.reload()
  tab.click("Unmute")
  expect tab.is_visible("Mute")
}

test "the help shows an example, and keeps its keys from the game behind it" {
  tab = open_tab("/")
  tab.click("Help")
  expect drawn(tab, "dialog g:has(.frozen)") == "D1 F3"
  expect drawn(tab, "dialog g:has({driver.free_figure})") == "G2 A3"
  expect tab.has_text(css("dialog"), "Taking one gives up that game's third star")
  for key in ["b", "h"] { tab.press(key) }
  tab.click("Back to the gallery")
  expect tab.count(css("dialog")) == 0 and tab.is_visible("0 / par 4")
}

test "the page survives random use" {
  set_time_limit(120s)
  open_tab("/").run_random_steps(150)
}

test "on a phone, the largest room's coordinates are large enough to read, and are on the board" {
  tab = open_tab("/?room=hall_of_eyes&gallery=1")
  (width, height) = each((320, 640), (390, 800), (844, 390))
  tab.resize(width, height)
  (board, labels) = (tab.bounding_box(css(".board")), tab.bounding_boxes(css(".coordinate")))
  expect labels.size == 20 and labels.all(label => label.height >= 12.0 and label.x >= board.x)
  expect labels.all(label => label.y + 0.85 * label.height <= board.y + board.height)
}
