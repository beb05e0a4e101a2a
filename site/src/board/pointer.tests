import test_tabs { BrowserTab, css, open_blank_tab, open_tab, wait }
import ../driver { drawn, drawn_path, safe_way, open_bare_vestibule, tap, tile_selector }
import ../rules/game { Game }
import ../rules/helpers
import ../rules/sight

with test_tabs

fn point(tab: BrowserTab, names: Str) {
  for name in names.words() { tab.point_at(css(tile_selector(name)), 20.0, 20.0) }
}

fn drag(tab: BrowserTab, from: Str, through: Str) {
  point(tab, from)
  tab.pointer_down()
  point(tab, through)
  tab.pointer_up()
}

test "a statue is dragged over a pillar and another statue, and the next tap still counts" {
  set_time_limit(120s)
  tab = open_bare_vestibule()
  tap(tab, "A3 D3")
  drag(tab, "A3", "B3 C3 D3 E3 F3")
  expect drawn(tab, ".statue") == "D3 F3"
  tap(tab, "A1")
  expect drawn(tab, ".statue") == "A1 D3 F3"
}

test "a mark that's dragged away and back isn't turned" {
  set_time_limit(120s)
  tab = open_bare_vestibule()
  tab.click("2. Ghosts")
  tap(tab, "B2")
  drag(tab, "B2", "C2 B2")
  expect drawn(tab, ".mark:has(.looks-south)") == "B2"
  drag(tab, "B2", "G6")
  expect drawn(tab, ".mark:has(.looks-south)") == "G6"
}

test "a drag that's let go outside the board is over" {
  set_time_limit(120s)
  tab = open_bare_vestibule()
  tap(tab, "A1")
  point(tab, "A1")
  tab.pointer_down()
  point(tab, "B1")
  tab.point_at(css("h1"), 5.0, 5.0)
  tab.pointer_up()
  point(tab, "D2")
  expect drawn(tab, ".statue") == "B1"
}

test "a finger draws the path on a phone, and rubs it out by going back" {
  set_time_limit(120s)
  tab = driver.open_on_phone("/")
  tab.tap("3. Escape")
  tab.finger_down(css(tile_selector("E6")), 20.0, 20.0)
  for name in ["F6", "G6", "G5", "G4", "G5"] {
    tab.finger_move(css(tile_selector(name)), 20.0, 20.0)
  }

  tab.finger_up()
  expect drawn_path(tab) == "E6 F6 G6 G5"
  expect not tab.overflows_horizontally(css("html"))
}

test "a mark that's dragged against a pillar isn't turned" {
  set_time_limit(120s)
  tab = open_bare_vestibule()
  tab.click("2. Ghosts")
  tap(tab, "B3")
  drag(tab, "B3", "C3")
  expect drawn(tab, ".mark:has(.looks-south)") == "B3"
}

// The piece on B3 has another to its west and a pillar to its east, and B2 is empty.
test "a drag that has nothing to move, or nowhere to put it, changes nothing" {
  set_time_limit(120s)
  tab = open_tab("/?room=orangery&gallery=1")
  tab.click(each("1. Statues", "2. Ghosts"))
  tap(tab, "A3 B3")
  before = driver.saved_game(tab)
  for (from, through) in [("B3", "A3"), ("B3", "C3"), ("B3", "C3 B3"), ("B2", "C2")] {
    drag(tab, from, through)
    expect (from, through, driver.saved_game(tab) == before) == (from, through, true)
  }

  point(tab, "B3")
  tab.pointer_down()
  tab.point_at(css("h1"), 5.0, 5.0)
  tab.pointer_up()
  expect driver.saved_game(tab) == before
}

test "a click that slips a little is a tap, even over the tile's edge" {
  set_time_limit(120s)
  tab = open_bare_vestibule()
  square = css(tile_selector("B2"))
  for expected in ["B2", ""] {
    tab.point_at(square, 1.0, 20.0)
    tab.pointer_down()
    tab.point_at(square, -2.0, 20.0)
    tab.pointer_up()
    expect drawn(tab, ".statue") == expected
  }
}

// A screen reader can click a tile with no pointer, and a finger's drag ends with no click.
test "a click with no pointer is a tap, even after a finger's drag" {
  set_time_limit(120s)
  tab = open_bare_vestibule()
  tap(tab, "A1")
  tab.finger_down(css(tile_selector("A1")), 20.0, 20.0)
  tab.finger_move(css(tile_selector("B1")), 20.0, 20.0)
  tab.finger_up()
  wait(1s)
  tab.fire_event(css(tile_selector("D2")), "click")
  expect drawn(tab, ".statue") == "B1 D2"
}

// The search is slowest when the watched tiles have been tested, and hardly any safe ones.
test "a mark and the path follow a drag in a gallery where the search is at its slowest" {
  set_time_limit(240s)
  start = Game(:hall_of_eyes, 284)
  (plan, truth) = (start.gallery.floor, helpers.peek(start))
  watched = plan.open_tiles().filter(tile => sight.is_seen(tile, truth.ghosts, plan.pillars))
  var visit = helpers.tested(start, watched.map(tile => tile.name()).join(","))
  for ghost in truth.ghosts {
    visit.mark(ghost.tile)
    visit.aim_mark(ghost.gaze)
  }

  tab = driver.open_with_old_save(driver.old_save_of([visit]))
  tab.click("Hint")
  expect driver.hint_words(tab).starts_with("In doubt")

  tab.click("2. Ghosts")
  drag(tab, truth.ghosts[0].tile.name(), "A1 B1 C1 D1 {truth.ghosts[0].tile.name()}")
  expect driver.status(tab) == "5 of 5 marked. Your marks fit, but so would others."
  tab.click("3. Escape")
  drag(tab, plan.entrance.name(), truth.safe_route.map(tile => tile.name()).join(" "))
  expect driver.status(tab).starts_with("If your marks are right")
}

test "Undo restores a path that a tap cut back, and takes back a whole drag at once" {
  set_time_limit(120s)
  tab = driver.open_muted_rung_vestibule()
  driver.test_tiles(tab, "B1")
  driver.plan_vestibule_1(tab, "G6 G1 D1")
  report =
    "If your marks are right, nobody will see a thing. If not, 1 tile of this path may be watched."
  expect driver.status(tab) == report
  tap(tab, "G5")
  expect drawn(tab, ".trail-end") == "G5"
  tab.click("Undo")
  expect drawn_path(tab) == safe_way and driver.status(tab) == report

  tab.click("Clear the path")
  drag(tab, "E6", "F6 G6 G5 G4 G3")
  expect drawn(tab, ".trail-end") == "G3"
  for expected in ["E6", safe_way] {
    tab.click("Undo")
    expect drawn_path(tab) == expected
  }
}

test "each drag of a statue or a mark is one change, unless it comes back to where it began" {
  set_time_limit(120s)
  (tool, piece) = each(("1. Statues", ".statue"), ("2. Ghosts", ".mark"))
  tab = driver.open_muted_link("orangery")
  tab.click(tool)
  tap(tab, "A1 A2")
  tab.reload()
  tab.click(tool)
  drag(tab, "A1", "B1 C1 B1 A1")
  expect tab.is_disabled("Undo")

  drag(tab, "A1", "B1 C1")
  drag(tab, "C1", "D1 E1")
  drag(tab, "A2", "A3 A2")
  for expected in ["C1 A2", "A1 A2"] {
    tab.click("Undo")
    expect drawn(tab, piece) == expected
  }

  expect tab.is_disabled("Undo")
}

test "undoing the drag of another mark makes the one that was current so again" {
  set_time_limit(120s)
  tab = driver.open_muted_link("orangery")
  tab.click("2. Ghosts")
  tap(tab, "A1 A2")
  drag(tab, "A1", "B1 C1")
  tab.click("Undo")
  expect drawn(tab, ".mark") == "A1 A2" and drawn(tab, ".mark:has(.current)") == "A2"
}

test "a frozen statue that's dragged away and back has thawed, and Undo freezes it again" {
  set_time_limit(120s)
  tab = driver.open_muted_rung_vestibule()
  drag(tab, "B4", "A4 B4")
  expect drawn(tab, ".pose-frozen") == "D3"
  tab.click("Undo")
  expect drawn(tab, ".pose-frozen") == "D3 B4"
}

test "a key parts a drag only if it changes the pieces, and U takes back the drag so far" {
  set_time_limit(120s)
  (key, undone) =
    each(("2", ["A1 south"]), ("r", ["C1 west", "C1 south", "A1 south"]), ("u", List<Text>()))

  tab = driver.open_muted_link("orangery")
  tab.click("2. Ghosts")
  tap(tab, "A1")
  point(tab, "A1")
  tab.pointer_down()
  point(tab, "B1 C1")
  tab.press(key)
  point(tab, "D1 E1")
  tab.pointer_up()
  for expected in undone {
    tab.click("Undo")
    marks = driver.saved_game(tab)?.marks else []
    expect marks.map(mark => "{mark.tile.name()} {mark.gaze.name}") == [expected]
  }

  expect drawn(tab, ".mark") == "A1"
  tab.click("Undo")
  expect drawn(tab, ".mark") == "" and tab.is_disabled("Undo")
}

test "a finger's drag is one change" {
  set_time_limit(120s)
  tab = driver.open_on_phone("/")
  for names in ["B4 A4 A3", "A3 A2 A1"] {
    tab.finger_down(css(tile_selector(names[..2])), 20.0, 20.0)
    for name in names.words() { tab.finger_move(css(tile_selector(name)), 20.0, 20.0) }
    tab.finger_up()
  }

  for expected in ["F2 A3 D3", "F2 D3 B4"] {
    tab.tap("Undo")
    expect drawn(tab, ".statue") == expected
  }
}
