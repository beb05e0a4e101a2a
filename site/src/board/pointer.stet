// Tells a tap on the board from a drag across it.
import ../play { Tool }
import ../rules/tile { Tile }
import ./layout

// A tap can slip by this many pixels, even over its tile's edge.
const slack = 5.0

// The click that ends a press comes within this many milliseconds of its release.
const click_delay = 400.0

// `tile` is where the piece that's held stands now, which lags the pointer while that's over a
// pillar. `x` and `y` are where in the window the pointer was pressed.
type Grip { pointer: Int, tool: Tool, tile: Tile, x: F64, y: F64 }

var grip: Grip? = none
var has_dragged = false
var released_at = 0.0

pub fn press(event: PointerEvent, tile: Tile) {
  if event.button != 0 { return }

  // Drags are parted here, and not at a release, since a second finger can take over without one.
  play.end_drag()
  @grip = Grip { pointer: event.id, tool: play.tool, tile, x: event.client_x, y: event.client_y }
  @has_dragged = false
}

// The event has to be measured from the whole picture.
pub fn move(event: PointerEvent) {
  held = @grip else return
  if held.pointer != event.id or held.tool != play.tool { return }
  floor = play.game.gallery.floor
  under = layout.tile_at(floor, event.x / event.width, event.y / event.height)
  has_only_slipped = (event.client_x - held.x).hypot(event.client_y - held.y) <= slack
  if under == held.tile or (has_only_slipped and not @has_dragged) { return }

  // It's a drag now, whether or not anything can follow the pointer.
  @has_dragged = true
  if under is some(tile) and play.drag(held.tile, tile) { @grip = Grip { ..held, tile } }
}

pub fn release(event: PointerEvent) {
  @grip = none
  @released_at = event.time_stamp
}

// A drag with a mouse ends in a click on the tile where it began, and that isn't a tap. A finger's
// drag ends in none, and the next click may be a screen reader's, which comes with no press.
pub fn click(event: PointerEvent, tile: Tile) {
  if not @has_dragged or event.time_stamp - @released_at > click_delay { play.tap(tile) }
  @has_dragged = false
}
