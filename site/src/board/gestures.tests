// The pieces change only as the player's own taps and drags say.
import test_tabs { BrowserTab, css, open_blank_tab, wait }
import ../driver { status, tile_selector }
import ../rules/tile { Tile }

with test_tabs

// A finger is on a phone.
type Pointer = mouse | finger
data Hand { tab: BrowserTab, pointer: Pointer }

fn open_with(pointer: Pointer, address: Str, tool: Str) -> Hand {
  tab = open_blank_tab()
  if pointer == :finger {
    tab.add_touch_screen()
    tab.resize(390, 800)
  }

  tab.visit(address)
  tab.click("Mute")
  tab.click(tool)
  Hand { tab, pointer }
}

fn square(name: Str) -> Text { css(tile_selector(name)) }

fn Hand.press(self, name: Str) {
  if @pointer == :finger { return @tab.finger_down(square(name), 20.0, 20.0) }
  @tab.point_at(square(name), 20.0, 20.0)
  @tab.pointer_down()
}

fn Hand.move(self, names: Str) {
  for name in names.words() {
    match @pointer {
      :mouse => @tab.point_at(square(name), 20.0, 20.0)
      :finger => @tab.finger_move(square(name), 20.0, 20.0)
    }
  }
}

fn Hand.lift(self) {
  if @pointer == :finger { @tab.finger_up() } else { @tab.pointer_up() }
}

fn Hand.tap(self, names: Str) {
  for name in names.words() {
    if @pointer == :finger { @tab.tap(square(name)) } else { @tab.click(square(name)) }
  }
}

fn Hand.drag(self, from: Str, through: Str) {
  @press(from)
  @move(through)
  @lift()
}

// The path as it's drawn.
fn Hand.path(self) -> Text {
  points = @tab.attribute(css(".trail"), "points") else panic("the path is a line")
  points.words()
    .list()
    .map(point => {
      [some(x), some(y)] =
        point.split(',').list().map(it => it.to_int())[..] else panic("not a point")
      Tile { x: x / 100, y: y / 100 }.name()
    })
    .join(" ")
}

test "a drag over the path's end and round a corner keeps to its tiles, and is one change" {
  set_time_limit(120s)
  hand = open_with(each(Pointer.all), "/?room=orangery&gallery=1", "2. Ghosts")
  for name in ["E5", "F3"] { driver.mark(hand.tab, name, "west") }
  hand.tab.click("3. Escape")
  hand.tap("E7")
  crossed = "E7 E6 F6 G6 G5 G4 H4 H3 H2 H1 G1 F1 E1"
  hand.drag("D7", crossed)
  expect hand.path() == "D7 {crossed}"
  if each(false, true) {
    hand.tab.click("Undo")
    expect hand.path() == "D7 E7"
  } else {
    hand.tab.click("Set off for the door")
    wait(5s)
    expect status(hand.tab) == "A flawless escape"
  }
}

test "a drag from the entrance over a tapped tile keeps that tile" {
  set_time_limit(120s)
  hand = open_with(each(Pointer.all), "/", "3. Escape")
  hand.tap("D6")
  hand.drag("E6", "D6 D5")
  expect hand.path() == "E6 D6 D5"
}
