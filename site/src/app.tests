import test_tabs { css, open_tab }
import ./driver { drawn }

with test_tabs

test "the first gallery is drawn with its pillars, its door and its entrance" {
  tab = open_tab("/")
  expect drawn(tab, ".pillar") == "C3 E3 B5 F5"
  expect driver.door(tab) == "D1" and drawn(tab, ".entrance") == "E6"
}

test "a newcomer can ring the bell at once" {
  tab = open_tab("/")
  tab.click("Ring the bell")
  expect drawn(tab, ".pose-frozen") == "D3 B4" and drawn(tab, ".pose-crept") == "F1"
}

test "muting is remembered" {
  tab = open_tab("/")
  tab.click("Mute")
  tab.reload()
  tab.click("Unmute")
  expect tab.is_visible("Mute")
}

test "the help shows an example, and keeps its keys from the game behind it" {
  tab = open_tab("/")
  tab.click("Help")
  expect drawn(tab, "dialog g:has(.frozen)") == "D1 F3"
  expect drawn(tab, "dialog g:has({driver.free_figure})") == "G2 A3"
  expect tab.has_text(css("dialog"), "Taking one gives up that game's third star")
  for key in ["b", "h"] { tab.press(key) }
  tab.click("Back to the gallery")
  expect tab.count(css("dialog")) == 0 and tab.is_visible("0 / par 4")
}

test "the page survives random use" {
  set_time_limit(120s)
  open_tab("/").run_random_steps(150)
}

test "on a phone, the largest room's coordinates are large enough to read, and are on the board" {
  tab = open_tab("/?room=hall_of_eyes&gallery=1")
  (width, height) = each((320, 640), (390, 800), (844, 390))
  tab.resize(width, height)
  (board, labels) = (tab.bounding_box(css(".board")), tab.bounding_boxes(css(".coordinate")))
  expect labels.size == 20 and labels.all(label => label.height >= 12.0 and label.x >= board.x)
  expect labels.all(label => label.y + 0.85 * label.height <= board.y + board.height)
}
