// What one pointer's taps and drags do, and how Undo counts them. If something else happens in the
// middle of a press, its test goes in interruptions.tests.
import random
import test_tabs { css, open_tab, wait }
import ../driver { drawn, open_bare_vestibule, safe_way, status }
import ../rules/game { Game }
import ../rules/helpers { tiles }
import ../rules/room { Room }
import ../rules/sight
import ./hand { Hand, Pointer, mouse_on, open_with, square }

with test_tabs

test "a statue is dragged over a pillar and another statue, and the next tap still counts" {
  set_time_limit(120s)
  hand = mouse_on(open_bare_vestibule())
  hand.tap("A3 D3")
  hand.drag("A3", "B3 C3 D3 E3 F3")
  expect drawn(hand.tab, ".statue") == "D3 F3"
  hand.tap("A1")
  expect drawn(hand.tab, ".statue") == "A1 D3 F3"
}

test "a mark that's dragged away and back isn't turned" {
  set_time_limit(120s)
  hand = mouse_on(open_bare_vestibule())
  hand.tab.click("2. Ghosts")
  hand.tap("B2")
  hand.drag("B2", "C2 B2")
  expect drawn(hand.tab, ".mark:has(.looks-south)") == "B2"
  hand.drag("B2", "G6")
  expect drawn(hand.tab, ".mark:has(.looks-south)") == "G6"
}

test "a drag that's let go outside the board is over" {
  set_time_limit(120s)
  hand = mouse_on(open_bare_vestibule())
  hand.tap("A1")
  hand.press("A1")
  hand.move("B1")
  hand.tab.point_at(css("h1"), 5.0, 5.0)
  hand.lift()
  hand.move("D2")
  expect drawn(hand.tab, ".statue") == "B1"
}

test "a finger draws the path on a phone, and rubs it out by going back" {
  set_time_limit(120s)
  hand = Hand { tab: driver.open_on_phone("/"), pointer: :finger }
  hand.tab.tap("3. Escape")
  hand.drag("E6", "F6 G6 G5 G4 G5")
  expect hand.path() == "E6 F6 G6 G5"
  expect not hand.tab.overflows_horizontally(css("html"))
}

test "a mark that's dragged against a pillar isn't turned" {
  set_time_limit(120s)
  hand = mouse_on(open_bare_vestibule())
  hand.tab.click("2. Ghosts")
  hand.tap("B3")
  hand.drag("B3", "C3")
  expect drawn(hand.tab, ".mark:has(.looks-south)") == "B3"
}

// The piece on B3 has another to its west and a pillar to its east, and B2 is empty.
test "a drag that has nothing to move, or nowhere to put it, changes nothing" {
  set_time_limit(120s)
  hand = mouse_on(open_tab("/?room=orangery&gallery=1"))
  hand.tab.click(each("1. Statues", "2. Ghosts"))
  hand.tap("A3 B3")
  before = driver.saved_game(hand.tab)
  for (from, through) in [("B3", "A3"), ("B3", "C3"), ("B3", "C3 B3"), ("B2", "C2")] {
    hand.drag(from, through)
    expect (from, through, driver.saved_game(hand.tab) == before) == (from, through, true)
  }

  hand.press("B3")
  hand.tab.point_at(css("h1"), 5.0, 5.0)
  hand.lift()
  expect driver.saved_game(hand.tab) == before
}

test "a click that slips a little is a tap, even over the tile's edge" {
  set_time_limit(120s)
  hand = mouse_on(open_bare_vestibule())
  for expected in ["B2", ""] {
    hand.tab.point_at(square("B2"), 1.0, 20.0)
    hand.tab.pointer_down()
    hand.tab.point_at(square("B2"), -2.0, 20.0)
    hand.lift()
    expect drawn(hand.tab, ".statue") == expected
  }
}

// A screen reader can click a tile with no pointer, and a finger's drag ends with no click.
test "a click with no pointer is a tap, even after a finger's drag" {
  set_time_limit(120s)
  hand = mouse_on(open_bare_vestibule())
  hand.tap("A1")
  Hand { ..hand, pointer: :finger }.drag("A1", "B1")
  wait(1s)
  hand.tab.fire_event(square("D2"), "click")
  expect drawn(hand.tab, ".statue") == "B1 D2"
}

// The search is slowest when the watched tiles have been tested, and hardly any safe ones.
test "a mark and the path follow a drag in a gallery where the search is at its slowest" {
  set_time_limit(240s)
  start = Game(:hall_of_eyes, 284)
  (plan, truth) = (start.gallery.floor, helpers.peek(start))
  watched = plan.open_tiles().filter(tile => sight.is_seen(tile, truth.ghosts, plan.pillars))
  var visit = helpers.tested(start, watched.map(tile => tile.name()).join(","))
  for ghost in truth.ghosts {
    visit.mark(ghost.tile)
    visit.aim_mark(ghost.gaze)
  }

  hand = mouse_on(driver.open_with_old_save(driver.old_save_of([visit])))
  hand.tab.click("Hint")
  expect driver.hint_words(hand.tab).starts_with("In doubt")

  hand.tab.click("2. Ghosts")
  hand.drag(truth.ghosts[0].tile.name(), "A1 B1 C1 D1 {truth.ghosts[0].tile.name()}")
  expect status(hand.tab) == "5 of 5 marked. Your marks fit, but so would others."
  hand.tab.click("3. Escape")
  hand.drag(plan.entrance.name(), truth.safe_route.map(tile => tile.name()).join(" "))
  expect status(hand.tab).starts_with("If your marks are right")
}

test "Undo restores a path that a tap cut back, and takes back a whole drag at once" {
  set_time_limit(120s)
  hand = mouse_on(driver.open_muted_rung_vestibule())
  driver.test_tiles(hand.tab, "B1")
  driver.plan_vestibule_1(hand.tab, "G6 G1 D1")
  report =
    "If your marks are right, nobody will see a thing. If not, 1 tile of this path may be watched."
  expect status(hand.tab) == report
  hand.tap("G5")
  expect drawn(hand.tab, ".trail-end") == "G5"
  hand.tab.click("Undo")
  expect hand.path() == safe_way and status(hand.tab) == report

  hand.tab.click("Clear the path")
  hand.drag("E6", "F6 G6 G5 G4 G3")
  expect drawn(hand.tab, ".trail-end") == "G3"
  for expected in ["E6", safe_way] {
    hand.tab.click("Undo")
    expect hand.path() == expected
  }
}

test "each drag of a statue or a mark is one change, unless it comes back to where it began" {
  set_time_limit(120s)
  (tool, piece) = each(("1. Statues", ".statue"), ("2. Ghosts", ".mark"))
  hand = mouse_on(driver.open_muted_link("orangery"))
  hand.tab.click(tool)
  hand.tap("A1 A2")
  hand.tab.reload()
  hand.tab.click(tool)
  hand.drag("A1", "B1 C1 B1 A1")
  expect hand.tab.is_disabled("Undo")

  hand.drag("A1", "B1 C1")
  hand.drag("C1", "D1 E1")
  hand.drag("A2", "A3 A2")
  for expected in ["C1 A2", "A1 A2"] {
    hand.tab.click("Undo")
    expect drawn(hand.tab, piece) == expected
  }

  expect hand.tab.is_disabled("Undo")
}

test "undoing the drag of another mark makes the one that was current so again" {
  set_time_limit(120s)
  hand = mouse_on(driver.open_muted_link("orangery"))
  hand.tab.click("2. Ghosts")
  hand.tap("A1 A2")
  hand.drag("A1", "B1 C1")
  hand.tab.click("Undo")
  expect drawn(hand.tab, ".mark") == "A1 A2" and drawn(hand.tab, ".mark:has(.current)") == "A2"
}

test "a frozen statue that's dragged away and back has thawed, and Undo freezes it again" {
  set_time_limit(120s)
  hand = mouse_on(driver.open_muted_rung_vestibule())
  hand.drag("B4", "A4 B4")
  expect drawn(hand.tab, ".pose-frozen") == "D3"
  hand.tab.click("Undo")
  expect drawn(hand.tab, ".pose-frozen") == "D3 B4"
}

test "a finger's drag is one change" {
  set_time_limit(120s)
  hand = Hand { tab: driver.open_on_phone("/"), pointer: :finger }
  for names in ["B4 A4 A3", "A3 A2 A1"] { hand.drag(names[..2], names) }
  for expected in ["F2 A3 D3", "F2 D3 B4"] {
    hand.tab.tap("Undo")
    expect drawn(hand.tab, ".statue") == expected
  }
}

test "a drag over the path's end and round a corner keeps to its tiles, and is one change" {
  set_time_limit(120s)
  hand = open_with(each(Pointer.all), "/?room=orangery&gallery=1", "2. Ghosts")
  for name in ["E5", "F3"] { driver.mark(hand.tab, name, "west") }
  hand.tab.click("3. Escape")
  hand.tap("E7")
  crossed = "E7 E6 F6 G6 G5 G4 H4 H3 H2 H1 G1 F1 E1"
  hand.drag("D7", crossed)
  expect hand.path() == "D7 {crossed}"
  if each(false, true) {
    hand.tab.click("Undo")
    expect hand.path() == "D7 E7"
  } else {
    hand.tab.click("Set off for the door")
    wait(5s)
    expect status(hand.tab) == "A flawless escape"
  }
}

test "a drag from the entrance over a tapped tile keeps that tile" {
  set_time_limit(120s)
  hand = open_with(each(Pointer.all), "/", "3. Escape")
  hand.tap("D6")
  hand.drag("E6", "D6 D5")
  expect hand.path() == "E6 D6 D5"
}

// A1 can't be reached without crossing the path, and F5 has a pillar.
test "taps are joined up, and one that the path can't reach is no change" {
  hand = open_with(:mouse, "/", "3. Escape")
  hand.tap("E5 E4 G4 G6")
  expect hand.path() == "E6 E5 E4 F4 G4 G5 G6"
  expect hand.tab.name_of(square("E5")) == "E5, on the path"
  hand.tap("A1 F5")
  expect hand.path() == "E6 E5 E4 F4 G4 G5 G6"
  hand.tab.click("Undo")
  expect hand.path() == "E6 E5 E4 F4 G4"
}

test "a right click is no tap, and begins no drag" {
  set_time_limit(120s)
  hand = open_with(:mouse, "/", "1. Statues")
  hand.tab.right_click(square("A1"))
  hand.tab.click("3. Escape")
  hand.tab.right_click(square("G6"))
  hand.move("G5")
  expect drawn(hand.tab, ".statue") == "F2 D3 B4" and hand.path() == "E6"
  expect hand.tab.is_disabled("Undo")
}

// The model has no search, so it can only add the tile that's under the pointer.
test "any drag from the path that goes a tile at a time adds only the tiles that it crosses" {
  set_time_limit(300s)
  (pointer, place) = each((Pointer.mouse, Room.orangery), (:mouse, :crypt), (:finger, :vestibule))
  hand = open_with(pointer, "/?room={place.name}&gallery=1", "3. Escape")
  floor = Game(place, 1).gallery.floor
  var rng = random.new(Int(place))
  for _ in 0..12 {
    open_tiles = floor.open_tiles()
    hand.tap(open_tiles[rng.below(open_tiles.size)].name())
    var expected = tiles(hand.path())
    expected.truncate(expected.size - rng.below(min(3, expected.size)))
    var here = expected[expected.size - 1]
    hand.press(here.name())
    for _ in 0..8 {
      neighbors = here.neighbors().filter(tile => floor.contains(tile))
      here = neighbors[rng.below(neighbors.size)]
      if expected.find(here) is some(index) {
        expected.truncate(index + 1)
      } else if floor.is_open(here) and here.steps_to(expected[expected.size - 1]) == 1 {
        expected.push(here)
      }

      hand.move(here.name())
      expect hand.path() == expected.map(tile => tile.name()).join(" ")
    }

    hand.lift()
  }
}

// F5 has a pillar.
test "the path waits for a drag that has crossed a pillar to come back" {
  set_time_limit(120s)
  hand = open_with(each(Pointer.all), "/", "3. Escape")
  hand.press("E6")
  hand.move("F6 F5 F4 G4 G5")
  expect hand.path() == "E6 F6"
  hand.move("G6 G5")
  expect hand.path() == "E6 F6 G6 G5"
}

test "a drag that skips tiles, or begins off the path, is joined up by a shortest way" {
  set_time_limit(120s)
  (from, through, expected) = each(
    ("E6", "G6 G3", "E6 F6 G6 G5 G4 G3"),
    ("G6", "G5", "E6 F6 G6 G5"),
    ("F5", "G5", "E6 F6 G6 G5"),
  )

  hand = open_with(:mouse, "/", "3. Escape")
  hand.drag(from, through)
  expect hand.path() == expected
}

test "a tile that a drag crosses in its first few pixels counts" {
  set_time_limit(120s)
  hand = open_with(:mouse, "/", "3. Escape")
  hand.tab.point_at(square("E6"), 1.0, 1.0)
  hand.tab.pointer_down()
  hand.tab.point_at(square("E6"), -2.0, 1.0)
  hand.move("D5")
  expect hand.path() == "E6 D6 D5"
}
