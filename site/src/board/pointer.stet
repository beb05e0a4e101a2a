// Tells a tap on the board from a drag across it.
import ../play { Tool }
import ../rules/tile { Tile }
import ./layout

// `tile` is where the piece that's held stands now, which lags the pointer while that's over a
// pillar.
type Grip { pointer: Int, tool: Tool, tile: Tile }

var grip: Grip? = none
var has_dragged = false

pub fn press(event: PointerEvent, tile: Tile) {
  if event.button != 0 { return }
  @grip = Grip { pointer: event.id, tool: play.tool, tile }
  @has_dragged = false
}

// The event has to be measured from the whole picture.
pub fn move(event: PointerEvent) {
  held = @grip else return
  if held.pointer != event.id or held.tool != play.tool { return }
  floor = play.game.gallery.floor
  tile = layout.tile_at(floor, event.x / event.width, event.y / event.height) else return
  if tile != held.tile and play.drag(held.tile, tile) {
    @grip = Grip { ..held, tile }
    @has_dragged = true
  }
}

pub fn release() { @grip = none }

// A drag with a mouse ends in a click on the tile where it began, and that isn't a tap.
pub fn click(tile: Tile) {
  if not @has_dragged { play.tap(tile) }
  @has_dragged = false
}
