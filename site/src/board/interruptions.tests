// What becomes of a drag when something else happens before it's let go: a key, Undo, another tab,
// a second finger or a release that the page missed. Tests of a press by itself go in
// pointer.tests.
import test_tabs { BrowserTab, css, open_tab }
import ../driver { drawn, safe_way }
import ./hand { Pointer, mouse_on, open_with, square }

with test_tabs

test "a key parts a drag only if it changes the pieces, and U takes back the drag so far" {
  set_time_limit(120s)
  (key, undone) =
    each(("2", ["A1 south"]), ("r", ["C1 west", "C1 south", "A1 south"]), ("u", List<Text>()))

  hand = mouse_on(driver.open_muted_link("orangery"))
  hand.tab.click("2. Ghosts")
  hand.tap("A1")
  hand.press("A1")
  hand.move("B1 C1")
  hand.tab.press(key)
  hand.move("D1 E1")
  hand.lift()
  for expected in undone {
    hand.tab.click("Undo")
    marks = driver.saved_game(hand.tab)?.marks else []
    expect marks.map(mark => "{mark.tile.name()} {mark.gaze.name}") == [expected]
  }

  expect drawn(hand.tab, ".mark") == "A1"
  hand.tab.click("Undo")
  expect drawn(hand.tab, ".mark") == "" and hand.tab.is_disabled("Undo")
}

// Enter taps the tile where the drag began, since that has the focus.
test "a drag doesn't join up a gap that a key has left behind it" {
  set_time_limit(120s)
  (key, expected) = each(("enter", "E6"), ("1", "E6 F6 G6"))
  hand = open_with(:mouse, "/", "3. Escape")
  hand.press("E6")
  hand.move("F6 G6")
  hand.tab.press(key)
  hand.move("G5 G4")
  hand.tab.press("3")
  hand.move("G3")
  hand.lift()
  expect hand.path() == expected
}

test "a drag ends when another tab changes the game under it" {
  set_time_limit(120s)
  hand = open_with(:mouse, "/", "3. Escape")
  other = mouse_on(open_tab("/"))
  other.tab.click("3. Escape")
  hand.tap("G6")
  hand.press("G6")
  other.tap("E6 D6")
  hand.move(each("", "G5 G4"))
  hand.lift()
  expect hand.path() == "E6 D6"
}

// Spreads two fingers up and down. The lower one lands this many pixels below its tile's middle.
fn pinch(tab: BrowserTab, upper: Str, lower: Str, below: F64) {
  middle = tab.bounding_box(square(upper)).width / 2.0
  tab.finger_down(square(upper), middle, middle)
  tab.finger_down(square(lower), middle, middle + below, finger: 2)

  // Each of these takes eight moves, of three pixels each.
  tab.finger_move(square(lower), middle, middle + below + 24.0, finger: 2)
  tab.finger_move(square(upper), middle, middle - 24.0)
  for finger in [1, 2] { tab.finger_up(finger: finger) }
}

test "a pinch leaves the path alone, and isn't a change" {
  set_time_limit(120s)
  hand = open_with(:finger, "/?room=vestibule&gallery=1", "3. Escape")
  hand.tap("G6 G1 D1")
  pinch(hand.tab, "G3", "G5", 10.0)
  expect hand.path() == safe_way
  hand.tab.tap("Undo")
  expect hand.path() == "E6 F6 G6 G5 G4 G3 G2 G1"
}

test "a pinch leaves a mark alone" {
  set_time_limit(120s)
  hand = open_with(:finger, "/?room=orangery&gallery=1", "2. Ghosts")
  hand.tap("E5")
  pinch(hand.tab, "E2", "E5", 12.0)
  expect drawn(hand.tab, ".mark:has(.looks-south)") == "E5"
}

test "a second finger off the board ends a drag, which stays as one change" {
  set_time_limit(120s)
  hand = open_with(:finger, "/", "3. Escape")
  hand.press("E6")
  hand.move("F6 G6")
  hand.tab.finger_down(css(".placard h2"), 10.0, 10.0, finger: 2)
  hand.move("G5 G4")
  for finger in [1, 2] { hand.tab.finger_up(finger: finger) }
  expect hand.path() == "E6 F6 G6"
  hand.tap("G5")
  expect hand.path() == "E6 F6 G6 G5"
  for _ in 0..2 { hand.tab.tap("Undo") }
  expect hand.path() == "E6"
}

// What happens once there are two fingers down.
type Sequel = both_lift | both_move | first_goes_on | second_goes_on | second_lands_again

test "from a second finger's landing until all are lifted, no piece changes" {
  set_time_limit(600s)
  hand = open_with(:finger, "/", each("1. Statues", "2. Ghosts", "3. Escape"))
  (tab, off_board) = (hand.tab, css(".placard h2"))
  hand.tap("G6")
  start = driver.saved_game(tab)
  for (first, dragged, second) in [
    (square("G6"), "", square("E6")),
    (square("E6"), "", square("G6")),
    (square("G6"), "G5", square("G3")),
    (square("G6"), "G5", off_board),
    (off_board, "", square("G6")),
  ] {
    for sequel in Sequel.all {
      tab.finger_down(first, 20.0, 10.0)
      hand.move(dragged)
      landed = driver.saved_game(tab)
      expect (landed == start) == dragged.is_empty()
      tab.finger_down(second, 20.0, 10.0, finger: 2)
      play_out(tab, sequel, first, second)
      expect (first, second, sequel, driver.saved_game(tab) == landed)
        == (first, second, sequel, true)
      if landed != start { tab.press("u") }
      expect driver.saved_game(tab) == start
    }
  }

  tab.press("u")
  expect tab.is_disabled("Undo")
}

// A finger that moves goes into the tile above the one where it landed.
fn play_out(tab: BrowserTab, sequel: Sequel, first: Str, second: Str) {
  match sequel {
    :both_lift => tab.finger_up()
    :both_move => {
      tab.finger_move(second, 20.0, -15.0, finger: 2)
      tab.finger_move(first, 20.0, -15.0)
      tab.finger_up()
    }
    :first_goes_on => {
      tab.finger_up(finger: 2)
      tab.finger_move(first, 20.0, -15.0)
      return tab.finger_up()
    }
    :second_goes_on => {
      tab.finger_up()
      tab.finger_move(second, 20.0, -15.0, finger: 2)
    }
    :second_lands_again => {
      tab.finger_move(second, 20.0, -15.0, finger: 2)
      tab.finger_up(finger: 2)
      tab.finger_down(square("G6"), 20.0, 10.0, finger: 2)
      tab.finger_move(square("G6"), 20.0, -15.0, finger: 2)
      tab.finger_up()
    }
  }

  tab.finger_up(finger: 2)
}

test "U ends a drag of the path" {
  set_time_limit(120s)
  hand = open_with(each(Pointer.all), "/", "3. Escape")
  hand.press("E6")
  hand.move("F6 G6 G5 G4 G3 G2")
  hand.tab.press("u")
  hand.move(each("G1", "G1 G6 F6"))
  hand.lift()
  expect hand.path() == "E6" and hand.tab.is_disabled("Undo")
  hand.tap("F6")
  expect hand.path() == "E6 F6"
}

// If the drag so far is no change, Undo takes back the tap before it.
test "after an Undo, a pointer that's still held changes nothing under any tool" {
  set_time_limit(300s)
  hand = open_with(each(Pointer.all), "/", each("1. Statues", "2. Ghosts", "3. Escape"))
  for before in ["", "G5", "G5 G6"] {
    for after in ["", "G5 G3", "G6 F6 D6"] {
      hand.tap("G6")
      hand.press("G6")
      hand.move(before)
      held = driver.saved_game(hand.tab)
      hand.tab.press("u")
      undone = driver.saved_game(hand.tab)
      expect undone != held
      hand.move(after)
      hand.lift()
      expect (before, after, driver.saved_game(hand.tab) == undone) == (before, after, true)
      while not hand.tab.is_disabled("Undo") { hand.tab.press("u") }
    }
  }
}

test "a drag goes on if U has nothing to take back" {
  set_time_limit(120s)
  hand = open_with(:mouse, "/", "3. Escape")
  hand.press("E6")
  hand.tab.press("u")
  hand.move("F6 G6")
  expect hand.path() == "E6 F6 G6"
}

// The page hears a press, but the mouse's button is never down, and so is never released.
fn miss_release(tab: BrowserTab, name: Str) { tab.fire_event(square(name), "pointerdown") }

test "hovering leaves the path alone after a release that the page missed" {
  set_time_limit(120s)
  hand = open_with(:mouse, "/", "3. Escape")
  hand.tap("G6 G1 D1")
  miss_release(hand.tab, "D1")
  hand.move("G4")
  expect hand.path() == safe_way
  hand.tap("G4")
  expect hand.path() == "E6 F6 G6 G5 G4"
}

test "after a missed release, only a new press on a tile changes anything, under any tool" {
  set_time_limit(300s)
  tool = each("1. Statues", "2. Ghosts", "3. Escape")
  hand = open_with(:mouse, "/", tool)
  hand.tap("G6")
  start = driver.saved_game(hand.tab)
  miss_release(hand.tab, "G6")

  // The mouse may have left the board unseen, and come back with its button down.
  is_pressed_elsewhere = each(false, true)
  if is_pressed_elsewhere {
    hand.tab.point_at(css("h1"), 5.0, 5.0)
    hand.tab.pointer_down()
  }

  hand.move("G5 G3 F6 E6")
  if is_pressed_elsewhere { hand.lift() }
  expect driver.saved_game(hand.tab) == start

  // The next click does what it would have done anyway, and is a change of its own.
  hand.tap("G5")
  tapped = driver.saved_game(hand.tab)
  hand.tab.click("Undo")
  expect tapped != start and driver.saved_game(hand.tab) == start
  hand.tap("G5")
  expect driver.saved_game(hand.tab) == tapped
}

test "a finger ends a mouse's drag too, and letting go of the mouse isn't a tap" {
  set_time_limit(120s)
  hand = open_with(:mouse, "/", "3. Escape")
  hand.press("E6")
  hand.move("F6 G6")
  hand.tab.finger_down(each(square("A1"), css("h1")), 20.0, 10.0)
  hand.move("G5")
  hand.lift()
  expect hand.path() == "E6 F6 G6"
}
