// Passes the browser's pointer events on to play/gesture.stet, and keeps nothing of them.
import browser
import ../play/gesture { Point }
import ../play/play
import ../rules/tile { Tile }
import ./layout

task hear_other_presses {
  // A press anywhere ends the last drag, whose release the page may have missed.
  window.on_pointerdown(_ => gesture.end_drag(), capture: true)

  // A second finger's touch comes just after its press, so this ends the drag that it has begun.
  // Pointer events can't count fingers, since the browser cancels a pinch's while they're down.
  window.on_touchstart(touch => if touch.touches.size > 1 { gesture.end_drag() }, passive: true)
}

pub fn press(event: PointerEvent, tile: Tile) {
  if event.button == 0 { gesture.press(point_of(event), tile) }
}

// The event has to be measured from the whole picture.
pub fn move(event: PointerEvent) {
  if not gesture.is_pressed_by(event.id) { return }
  if is_hovering(event) { return release(event) }
  floor = play.game.gallery.floor
  under = layout.tile_at(floor, event.x / event.width, event.y / event.height)
  gesture.move(point_of(event), under)
}

pub fn release(event: PointerEvent) { gesture.release(event.id, event.time_stamp) }

pub fn click(event: PointerEvent, tile: Tile) { gesture.click(tile, event.time_stamp) }

fn point_of(event: PointerEvent) -> Point {
  Point { pointer: event.id, x: event.client_x, y: event.client_y }
}

// Whether the main button is up. The event's pressure won't tell, since some mice never give any.
fn is_hovering(event: PointerEvent) -> Bool {
  buttons = browser.event_of(event.handle)?.as<MouseEvent>()?.buttons
  not event.touch and buttons is some(down) and (down & 1) == 0
}
