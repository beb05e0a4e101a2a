// Tells a tap on the board from a drag across it. All that the page knows of either is in `state`.
import ../rules/drag { Drag }
import ../rules/game { Game }
import ../rules/tile { Tile }
import ./bell
import ./moves
import ./play
import ./undo

// A tap can slip by this many pixels, even over its tile's edge.
const slack = 5.0

// The click that ends a press comes within this many milliseconds of its release.
const click_delay = 400.0

// Which pointer it is, and where in the window.
pub data Point { pointer: Int, x: F64, y: F64 }

type Press {
  first_point: Point,
  first_tile: Tile,
  // Until the pointer has left both its tile and the slack, the press may still be a tap.
  has_strayed: Bool = false,
  // The tiles that it has crossed within the slack, which count if it goes further.
  slipped_over: List<Tile> = [],
  // What follows the pointer once it has strayed. This is none after `end_drag`.
  drag: Drag?,
}

type State =
  | idle
  | pressed(Press)
  // A press that wasn't a tap has been let go. A mouse still ends it with a click. A finger
  // doesn't, and the next click may be a screen reader's, which comes with no press.
  | ignoring_click(released_at: F64)

var state = State.idle

internal live drag_has_changed_pieces =
  @state is :pressed(held) and held.drag is some(drag) and drag.has_changed_pieces(play.game)

pub fn is_pressed_by(pointer: Int) -> Bool {
  @state is :pressed(held) and held.first_point.pointer == pointer
}

pub fn press(point: Point, tile: Tile) {
  end_drag()
  @state = :pressed(Press { first_point: point, first_tile: tile, drag: Drag(play.tool, tile) })
}

// The pointer that's pressed has moved. `under` is none while it's off the floor.
pub fn move(point: Point, under: Tile?) {
  :pressed(held) = edit @state else return
  if not held.has_strayed {
    if under == held.first_tile { return held.slipped_over.clear() }
    if (point.x - held.first_point.x).hypot(point.y - held.first_point.y) <= slack {
      if under is some(tile) { held.slipped_over.push(tile) }
      return
    }

    // It's no tap now, whether or not anything can follow the pointer.
    held.has_strayed = true
    for tile in copy held.slipped_over { drag_to(tile) }
  }

  if under is some(tile) { drag_to(tile) }
}

fn drag_to(tile: Tile) {
  if edit @state is :pressed(held) and edit held.drag is some(drag) and tile != drag.pointer_at {
    var next = copy play.game
    drag.move_to(tile, play.tool, edit next)
    if play.advance(next) and play.tool == :statues { bell.make_ready() }
  }
}

// Any pointer's release ends the press, which is only a tap if it's that one's and was left alone.
pub fn release(pointer: Int, time: F64) {
  ignores_click = match @state {
    :idle => false
    :pressed(held) => held.has_strayed or held.drag is none or not is_pressed_by(pointer)
    :ignoring_click(_) => true
  }

  end_drag()
  @state = if ignores_click { :ignoring_click(time) } else { :idle }
}

// A click is a tap unless it's the one that ends a drag, whose release the page may have missed.
pub fn click(tile: Tile, time: F64) {
  is_tap = match @state {
    :idle => true
    :pressed(held) => not held.has_strayed
    :ignoring_click(released_at) => time - released_at > click_delay
  }

  if is_tap { moves.tap(tile) }

  // Only one click is ignored.
  if edit @state is :pressed(held) { held.has_strayed = false } else { @state = :idle }
}

// Every drag ends here: at a release, another press or a second finger, at an Undo, or as the page
// switches to another game. What it has moved stays, as one change. Only the press is left, so that
// letting go isn't taken for a tap.
pub fn end_drag() {
  if edit @state is :pressed(held) and held.drag.take() is some(ended) { undo.record_drag(ended) }
}

// Returns the drag so far, if this other move parts it.
internal fn part_drag(before: Game, after: Game) -> Drag? {
  if edit @state is :pressed(held) and edit held.drag is some(drag) {
    return drag.part_at(before, after)
  }

  none
}
