// The save as the page writes it today, with each part under a key of its own.
import test_tabs { css, open_blank_tab, open_tab }
import ./driver { choose, drawn, status }

with test_tabs

// A key and its text on each line, as a released page stored them.
const save_in_parts: Str = embed "save_in_parts.txt"

fn released_parts() -> Map<Text, Text?> {
  var parts = Map<Text, Text?>()
  for line in save_in_parts.lines() {
    (key, some(text)) = line.cut(' ') else panic("a line has a key and a text")
    parts[key] = Text(text)
  }

  parts
}

test "visits, moves and a win each store just their own parts, in the released form" {
  tab = open_tab("/")
  choose(tab, "The Crypt")
  expect tab.stored_keys(:local).sorted()
    == ["progress/crypt/offered", "progress/latest-room", "progress/vestibule/offered"]

  driver.tap(tab, "A1")
  choose(tab, "The Vestibule")
  driver.mark(tab, "F4", "west")
  driver.leave_by(tab, "G6 G1 D1")
  expect tab.stored(:local, "progress/vestibule/won-3") == `{"won":["vestibule",3]}`
  expect driver.stored(tab) == released_parts()
}

test "the parts that a released page stored open as they were left" {
  tab = open_blank_tab()
  for key, text in released_parts() { tab.store(:local, key, text) }
  tab.visit("/")
  expect status(tab) == "A flawless escape" and tab.count(css(".won")) == 3
  expect tab.count(css(".toast")) == 0
  tab.click("Rooms")
  expect tab.is_visible("The Vestibule, 1 ghost, 3 of 3 stars")
  tab.click("The Crypt, 4 ghosts, 0 of 3 stars")
  expect drawn(tab, ".statue") == "A1"
}
