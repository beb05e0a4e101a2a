import test_tabs { BrowserTab, css, open_blank_tab }
import ../driver { drawn, open_vestibule, tap, tile_selector }

with test_tabs

fn point(tab: BrowserTab, names: Str) {
  for name in names.words() { tab.point_at(css(tile_selector(name)), 20.0, 20.0) }
}

fn drag(tab: BrowserTab, from: Str, through: Str) {
  point(tab, from)
  tab.pointer_down()
  point(tab, through)
  tab.pointer_up()
}

test "a statue is dragged over a pillar and another statue, and the next tap still counts" {
  set_time_limit(120s)
  tab = open_vestibule()
  tap(tab, "A3 D3")
  drag(tab, "A3", "B3 C3 D3 E3 F3")
  expect drawn(tab, ".statue") == "D3 F3"
  tap(tab, "A1")
  expect drawn(tab, ".statue") == "A1 D3 F3"
}

test "a mark that's dragged away and back isn't turned" {
  set_time_limit(120s)
  tab = open_vestibule()
  tab.click("2. Ghosts")
  tap(tab, "B2")
  drag(tab, "B2", "C2 B2")
  expect drawn(tab, ".mark:has(.looks-south)") == "B2"
  drag(tab, "B2", "G6")
  expect drawn(tab, ".mark:has(.looks-south)") == "G6"
}

test "a drag that's let go outside the board is over" {
  set_time_limit(120s)
  tab = open_vestibule()
  tap(tab, "A1")
  point(tab, "A1")
  tab.pointer_down()
  point(tab, "B1")
  tab.point_at(css("h1"), 5.0, 5.0)
  tab.pointer_up()
  point(tab, "D2")
  expect drawn(tab, ".statue") == "B1"
}

test "a finger draws the path on a phone, and rubs it out by going back" {
  set_time_limit(120s)
  tab = open_blank_tab()
  tab.add_touch_screen()
  tab.resize(390, 800)
  tab.visit("/")
  tab.tap("3. Escape")
  tab.finger_down(css(tile_selector("E6")), 20.0, 20.0)
  for name in ["F6", "G6", "G5", "G4", "G5"] {
    tab.finger_move(css(tile_selector(name)), 20.0, 20.0)
  }

  tab.finger_up()
  expect tab.attribute(css(".trail"), "points") == "400,500 500,500 600,500 600,400"
  expect not tab.overflows_horizontally(css("html"))
}

test "a mark that's dragged against a pillar isn't turned" {
  set_time_limit(120s)
  tab = open_vestibule()
  tab.click("2. Ghosts")
  tap(tab, "B3")
  drag(tab, "B3", "C3")
  expect drawn(tab, ".mark:has(.looks-south)") == "B3"
}
