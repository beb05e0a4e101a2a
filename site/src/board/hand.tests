// A player's hand on the board, for the tests of pointer input. This has no tests of its own.
import test_tabs { BrowserTab, css, open_tab }
import ../driver { drawn_path, open_on_phone, tile_selector }

// A finger is on a phone.
pub type Pointer = mouse | finger
pub data Hand { tab: BrowserTab, pointer: Pointer }

// Opens the page muted, and with this tool in use.
pub fn open_with(pointer: Pointer, address: Str, tool: Str) -> Hand {
  tab = if pointer == :finger { open_on_phone(address) } else { open_tab(address) }
  tab.click("Mute")
  tab.click(tool)
  Hand { tab, pointer }
}

pub fn mouse_on(tab: BrowserTab) -> Hand { Hand { tab, pointer: :mouse } }

pub fn square(name: Str) -> Text { css(tile_selector(name)) }

pub fn Hand.press(self, name: Str) {
  if @pointer == :finger { return @tab.finger_down(square(name), 20.0, 20.0) }
  @tab.point_at(square(name), 20.0, 20.0)
  @tab.pointer_down()
}

pub fn Hand.move(self, names: Str) {
  for name in names.words() {
    match @pointer {
      :mouse => @tab.point_at(square(name), 20.0, 20.0)
      :finger => @tab.finger_move(square(name), 20.0, 20.0)
    }
  }
}

pub fn Hand.lift(self) {
  if @pointer == :finger { @tab.finger_up() } else { @tab.pointer_up() }
}

pub fn Hand.tap(self, names: Str) {
  for name in names.words() {
    if @pointer == :finger { @tab.tap(square(name)) } else { @tab.click(square(name)) }
  }
}

pub fn Hand.drag(self, from: Str, through: Str) {
  @press(from)
  @move(through)
  @lift()
}

pub fn Hand.path(self) -> Text { drawn_path(@tab) }
