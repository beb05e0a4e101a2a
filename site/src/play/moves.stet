// The moves that taps, keys and buttons make.
import ../rules/game { Game }
import ../rules/tile { Tile }
import ./bell
import ./play
import ./undo

// Saves and shows a move, and remembers it for Undo. Returns false if it did nothing, or was
// dropped because this tab had fallen behind.
pub fn make(move: fn(edit Game)) -> ignorable Bool {
  before = copy play.game
  var after = copy before
  move(edit after)
  if not play.advance(after) { return false }
  undo.record_move(before, after)
  true
}

pub fn tap(tile: Tile) {
  match play.tool {
    :statues if play.game.statue_at(tile) is none => if make(it => it.set_out(tile)) {
      bell.make_ready()
    }
    :statues => make(it => it.pick_up(tile))
    :ghosts if play.game.mark_at(tile) is none => make(it => it.mark(tile))
    :ghosts if play.game.marks.last()?.tile == tile => make(it => it.turn_mark())
    :ghosts => make(it => it.choose_mark(tile))
    :escape => make(it => it.lead_to(tile))
  }
}
