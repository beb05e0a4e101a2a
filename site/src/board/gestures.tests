// The pieces change only as the player's own taps and drags say.
import random
import test_tabs { BrowserTab, css, open_tab, wait }
import ../driver { drawn, safe_way, status }
import ../rules/game { Game }
import ../rules/helpers { tiles }
import ../rules/room { Room }
import ./hand { Pointer, mouse_on, open_with, square }

with test_tabs

test "a drag over the path's end and round a corner keeps to its tiles, and is one change" {
  set_time_limit(120s)
  hand = open_with(each(Pointer.all), "/?room=orangery&gallery=1", "2. Ghosts")
  for name in ["E5", "F3"] { driver.mark(hand.tab, name, "west") }
  hand.tab.click("3. Escape")
  hand.tap("E7")
  crossed = "E7 E6 F6 G6 G5 G4 H4 H3 H2 H1 G1 F1 E1"
  hand.drag("D7", crossed)
  expect hand.path() == "D7 {crossed}"
  if each(false, true) {
    hand.tab.click("Undo")
    expect hand.path() == "D7 E7"
  } else {
    hand.tab.click("Set off for the door")
    wait(5s)
    expect status(hand.tab) == "A flawless escape"
  }
}

test "a drag from the entrance over a tapped tile keeps that tile" {
  set_time_limit(120s)
  hand = open_with(each(Pointer.all), "/", "3. Escape")
  hand.tap("D6")
  hand.drag("E6", "D6 D5")
  expect hand.path() == "E6 D6 D5"
}

// A1 can't be reached without crossing the path, and F5 has a pillar.
test "taps are joined up, and one that the path can't reach is no change" {
  hand = open_with(:mouse, "/", "3. Escape")
  hand.tap("E5 E4 G4 G6")
  expect hand.path() == "E6 E5 E4 F4 G4 G5 G6"
  expect hand.tab.name_of(square("E5")) == "E5, on the path"
  hand.tap("A1 F5")
  expect hand.path() == "E6 E5 E4 F4 G4 G5 G6"
  hand.tab.click("Undo")
  expect hand.path() == "E6 E5 E4 F4 G4"
}

test "a right click is no tap, and begins no drag" {
  set_time_limit(120s)
  hand = open_with(:mouse, "/", "1. Statues")
  hand.tab.right_click(square("A1"))
  hand.tab.click("3. Escape")
  hand.tab.right_click(square("G6"))
  hand.move("G5")
  expect drawn(hand.tab, ".statue") == "F2 D3 B4" and hand.path() == "E6"
  expect hand.tab.is_disabled("Undo")
}

// The model has no search, so it can only add the tile that's under the pointer.
test "any drag from the path that goes a tile at a time adds only the tiles that it crosses" {
  set_time_limit(300s)
  (pointer, place) = each((Pointer.mouse, Room.orangery), (:mouse, :crypt), (:finger, :vestibule))
  hand = open_with(pointer, "/?room={place.name}&gallery=1", "3. Escape")
  floor = Game(place, 1).gallery.floor
  var rng = random.new(Int(place))
  for _ in 0..12 {
    open_tiles = floor.open_tiles()
    hand.tap(open_tiles[rng.below(open_tiles.size)].name())
    var expected = tiles(hand.path())
    expected.truncate(expected.size - rng.below(min(3, expected.size)))
    var here = expected[expected.size - 1]
    hand.press(here.name())
    for _ in 0..8 {
      neighbors = here.neighbors().filter(tile => floor.contains(tile))
      here = neighbors[rng.below(neighbors.size)]
      if expected.find(here) is some(index) {
        expected.truncate(index + 1)
      } else if floor.is_open(here) and here.steps_to(expected[expected.size - 1]) == 1 {
        expected.push(here)
      }

      hand.move(here.name())
      expect hand.path() == expected.map(tile => tile.name()).join(" ")
    }

    hand.lift()
  }
}

// F5 has a pillar.
test "the path waits for a drag that has crossed a pillar to come back" {
  set_time_limit(120s)
  hand = open_with(each(Pointer.all), "/", "3. Escape")
  hand.press("E6")
  hand.move("F6 F5 F4 G4 G5")
  expect hand.path() == "E6 F6"
  hand.move("G6 G5")
  expect hand.path() == "E6 F6 G6 G5"
}

test "a drag that skips tiles, or begins off the path, is joined up by a shortest way" {
  set_time_limit(120s)
  (from, through, expected) = each(
    ("E6", "G6 G3", "E6 F6 G6 G5 G4 G3"),
    ("G6", "G5", "E6 F6 G6 G5"),
    ("F5", "G5", "E6 F6 G6 G5"),
  )

  hand = open_with(:mouse, "/", "3. Escape")
  hand.drag(from, through)
  expect hand.path() == expected
}

test "a tile that a drag crosses in its first few pixels counts" {
  set_time_limit(120s)
  hand = open_with(:mouse, "/", "3. Escape")
  hand.tab.point_at(square("E6"), 1.0, 1.0)
  hand.tab.pointer_down()
  hand.tab.point_at(square("E6"), -2.0, 1.0)
  hand.move("D5")
  expect hand.path() == "E6 D6 D5"
}

// Enter taps the tile where the drag began, since that has the focus.
test "a drag doesn't join up a gap that a key has left behind it" {
  set_time_limit(120s)
  (key, expected) = each(("enter", "E6"), ("1", "E6 F6 G6"))
  hand = open_with(:mouse, "/", "3. Escape")
  hand.press("E6")
  hand.move("F6 G6")
  hand.tab.press(key)
  hand.move("G5 G4")
  hand.tab.press("3")
  hand.move("G3")
  hand.lift()
  expect hand.path() == expected
}

test "a drag ends when another tab changes the game under it" {
  set_time_limit(120s)
  hand = open_with(:mouse, "/", "3. Escape")
  other = mouse_on(open_tab("/"))
  other.tab.click("3. Escape")
  hand.tap("G6")
  hand.press("G6")
  other.tap("E6 D6")
  hand.move(each("", "G5 G4"))
  hand.lift()
  expect hand.path() == "E6 D6"
}

// Spreads two fingers up and down. The lower one lands this many pixels below its tile's middle.
fn pinch(tab: BrowserTab, upper: Str, lower: Str, below: F64) {
  middle = tab.bounding_box(square(upper)).width / 2.0
  tab.finger_down(square(upper), middle, middle)
  tab.finger_down(square(lower), middle, middle + below, finger: 2)

  // Each of these takes eight moves, of three pixels each.
  tab.finger_move(square(lower), middle, middle + below + 24.0, finger: 2)
  tab.finger_move(square(upper), middle, middle - 24.0)
  for finger in [1, 2] { tab.finger_up(finger: finger) }
}

test "a pinch leaves the path alone, and isn't a change" {
  set_time_limit(120s)
  hand = open_with(:finger, "/?room=vestibule&gallery=1", "3. Escape")
  hand.tap("G6 G1 D1")
  pinch(hand.tab, "G3", "G5", 10.0)
  expect hand.path() == safe_way
  hand.tab.tap("Undo")
  expect hand.path() == "E6 F6 G6 G5 G4 G3 G2 G1"
}

test "a pinch leaves a mark alone" {
  set_time_limit(120s)
  hand = open_with(:finger, "/?room=orangery&gallery=1", "2. Ghosts")
  hand.tap("E5")
  pinch(hand.tab, "E2", "E5", 12.0)
  expect drawn(hand.tab, ".mark:has(.looks-south)") == "E5"
}

test "a second finger off the board ends a drag, which stays as one change" {
  set_time_limit(120s)
  hand = open_with(:finger, "/", "3. Escape")
  hand.press("E6")
  hand.move("F6 G6")
  hand.tab.finger_down(css(".placard h2"), 10.0, 10.0, finger: 2)
  hand.move("G5 G4")
  for finger in [1, 2] { hand.tab.finger_up(finger: finger) }
  expect hand.path() == "E6 F6 G6"
  hand.tap("G5")
  expect hand.path() == "E6 F6 G6 G5"
  for _ in 0..2 { hand.tab.tap("Undo") }
  expect hand.path() == "E6"
}

// What happens once there are two fingers down.
type Sequel = both_lift | both_move | first_goes_on | second_goes_on | second_lands_again

test "from a second finger's landing until all are lifted, no piece changes" {
  set_time_limit(600s)
  hand = open_with(:finger, "/", each("1. Statues", "2. Ghosts", "3. Escape"))
  (tab, off_board) = (hand.tab, css(".placard h2"))
  hand.tap("G6")
  start = driver.saved_game(tab)
  for (first, dragged, second) in [
    (square("G6"), "", square("E6")),
    (square("E6"), "", square("G6")),
    (square("G6"), "G5", square("G3")),
    (square("G6"), "G5", off_board),
    (off_board, "", square("G6")),
  ] {
    for sequel in Sequel.all {
      tab.finger_down(first, 20.0, 10.0)
      hand.move(dragged)
      landed = driver.saved_game(tab)
      expect (landed == start) == dragged.is_empty()
      tab.finger_down(second, 20.0, 10.0, finger: 2)
      play_out(tab, sequel, first, second)
      expect (first, second, sequel, driver.saved_game(tab) == landed)
        == (first, second, sequel, true)
      if landed != start { tab.press("u") }
      expect driver.saved_game(tab) == start
    }
  }

  tab.press("u")
  expect tab.is_disabled("Undo")
}

// A finger that moves goes into the tile above the one where it landed.
fn play_out(tab: BrowserTab, sequel: Sequel, first: Str, second: Str) {
  match sequel {
    :both_lift => tab.finger_up()
    :both_move => {
      tab.finger_move(second, 20.0, -15.0, finger: 2)
      tab.finger_move(first, 20.0, -15.0)
      tab.finger_up()
    }
    :first_goes_on => {
      tab.finger_up(finger: 2)
      tab.finger_move(first, 20.0, -15.0)
      return tab.finger_up()
    }
    :second_goes_on => {
      tab.finger_up()
      tab.finger_move(second, 20.0, -15.0, finger: 2)
    }
    :second_lands_again => {
      tab.finger_move(second, 20.0, -15.0, finger: 2)
      tab.finger_up(finger: 2)
      tab.finger_down(square("G6"), 20.0, 10.0, finger: 2)
      tab.finger_move(square("G6"), 20.0, -15.0, finger: 2)
      tab.finger_up()
    }
  }

  tab.finger_up(finger: 2)
}

test "U ends a drag of the path" {
  set_time_limit(120s)
  hand = open_with(each(Pointer.all), "/", "3. Escape")
  hand.press("E6")
  hand.move("F6 G6 G5 G4 G3 G2")
  hand.tab.press("u")
  hand.move(each("G1", "G1 G6 F6"))
  hand.lift()
  expect hand.path() == "E6" and hand.tab.is_disabled("Undo")
  hand.tap("F6")
  expect hand.path() == "E6 F6"
}

// If the drag so far is no change, Undo takes back the tap before it.
test "after an Undo, a pointer that's still held changes nothing under any tool" {
  set_time_limit(300s)
  hand = open_with(each(Pointer.all), "/", each("1. Statues", "2. Ghosts", "3. Escape"))
  for before in ["", "G5", "G5 G6"] {
    for after in ["", "G5 G3", "G6 F6 D6"] {
      hand.tap("G6")
      hand.press("G6")
      hand.move(before)
      held = driver.saved_game(hand.tab)
      hand.tab.press("u")
      undone = driver.saved_game(hand.tab)
      expect undone != held
      hand.move(after)
      hand.lift()
      expect (before, after, driver.saved_game(hand.tab) == undone) == (before, after, true)
      while not hand.tab.is_disabled("Undo") { hand.tab.press("u") }
    }
  }
}

test "a drag goes on if U has nothing to take back" {
  set_time_limit(120s)
  hand = open_with(:mouse, "/", "3. Escape")
  hand.press("E6")
  hand.tab.press("u")
  hand.move("F6 G6")
  expect hand.path() == "E6 F6 G6"
}

// The page hears a press, but the mouse's button is never down, and so is never released.
fn miss_release(tab: BrowserTab, name: Str) { tab.fire_event(square(name), "pointerdown") }

test "hovering leaves the path alone after a release that the page missed" {
  set_time_limit(120s)
  hand = open_with(:mouse, "/", "3. Escape")
  hand.tap("G6 G1 D1")
  miss_release(hand.tab, "D1")
  hand.move("G4")
  expect hand.path() == safe_way
  hand.tap("G4")
  expect hand.path() == "E6 F6 G6 G5 G4"
}

test "after a missed release, only a new press on a tile changes anything, under any tool" {
  set_time_limit(300s)
  tool = each("1. Statues", "2. Ghosts", "3. Escape")
  hand = open_with(:mouse, "/", tool)
  hand.tap("G6")
  start = driver.saved_game(hand.tab)
  miss_release(hand.tab, "G6")

  // The mouse may have left the board unseen, and come back with its button down.
  is_pressed_elsewhere = each(false, true)
  if is_pressed_elsewhere {
    hand.tab.point_at(css("h1"), 5.0, 5.0)
    hand.tab.pointer_down()
  }

  hand.move("G5 G3 F6 E6")
  if is_pressed_elsewhere { hand.lift() }
  expect driver.saved_game(hand.tab) == start

  // The next click does what it would have done anyway, and is a change of its own.
  hand.tap("G5")
  tapped = driver.saved_game(hand.tab)
  hand.tab.click("Undo")
  expect tapped != start and driver.saved_game(hand.tab) == start
  hand.tap("G5")
  expect driver.saved_game(hand.tab) == tapped
}

test "a finger ends a mouse's drag too, and letting go of the mouse isn't a tap" {
  set_time_limit(120s)
  hand = open_with(:mouse, "/", "3. Escape")
  hand.press("E6")
  hand.move("F6 G6")
  hand.tab.finger_down(each(square("A1"), css("h1")), 20.0, 10.0)
  hand.move("G5")
  hand.lift()
  expect hand.path() == "E6 F6 G6"
}
