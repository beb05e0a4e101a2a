// Tells a tap on the board from a drag across it.
import browser
import ../play/play
import ../rules/tile { Tile }
import ./layout

// A tap can slip by this many pixels, even over its tile's edge.
const slack = 5.0

// The click that ends a press comes within this many milliseconds of its release.
const click_delay = 400.0

// `tile` is the one that was pressed, and `x` and `y` are where in the window.
type Grip { pointer: Int, tile: Tile, x: F64, y: F64 }

var grip: Grip? = none

// The tiles that the pointer has crossed within the slack, which count if it goes further.
var slipped_over = List<Tile>()
var has_dragged = false
var released_at = 0.0

task hear_other_presses {
  // A press anywhere ends the last drag, whose release the page may have missed.
  window.on_pointerdown(_ => play.end_drag(), capture: true)

  // A second finger's touch comes just after its press, so this ends the drag that it has begun.
  // Pointer events can't count fingers, since the browser cancels a pinch's while they're down.
  window.on_touchstart(touch => if touch.touches.size > 1 { play.end_drag() }, passive: true)
}

pub fn press(event: PointerEvent, tile: Tile) {
  if event.button != 0 { return }
  play.begin_drag(tile)
  @grip = Grip { pointer: event.id, tile, x: event.client_x, y: event.client_y }
  @slipped_over.clear()
  @has_dragged = false
}

// The event has to be measured from the whole picture.
pub fn move(event: PointerEvent) {
  held = @grip else return
  if held.pointer != event.id { return }
  if is_hovering(event) { return release(event) }
  floor = play.game.gallery.floor
  under = layout.tile_at(floor, event.x / event.width, event.y / event.height)
  if not @has_dragged {
    if under == held.tile { return @slipped_over.clear() }
    if (event.client_x - held.x).hypot(event.client_y - held.y) <= slack {
      if under is some(tile) { @slipped_over.push(tile) }
      return
    }

    // It's a drag now, whether or not anything can follow the pointer.
    @has_dragged = true
    for tile in @slipped_over { play.drag_to(tile) }
  }

  if under is some(tile) { play.drag_to(tile) }
}

// Whether the main button is up. The event's pressure won't tell, since some mice never give any.
fn is_hovering(event: PointerEvent) -> Bool {
  buttons = browser.event_of(event.handle)?.as<MouseEvent>()?.buttons
  not event.touch and buttons is some(down) and (down & 1) == 0
}

pub fn release(event: PointerEvent) {
  // Letting go of a drag that something else has ended isn't a tap.
  if @grip is some(held) and (held.pointer != event.id or not play.is_dragging) {
    @has_dragged = true
  }

  play.end_drag()
  @grip = none
  @released_at = event.time_stamp
}

// A drag with a mouse ends in a click on the tile where it began, and that isn't a tap. A finger's
// drag ends in none, and the next click may be a screen reader's, which comes with no press.
pub fn click(event: PointerEvent, tile: Tile) {
  ends_press = @grip is not none or event.time_stamp - @released_at <= click_delay
  if not (@has_dragged and ends_press) { play.tap(tile) }
  @has_dragged = false
}
