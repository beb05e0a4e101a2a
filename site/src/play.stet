// The game that's on the screen, and what the player's taps and drags do to it.
import ./rules/game { Game }
import ./rules/tile { Tile }

pub var game = Game(:vestibule, 1)

// Every move goes through here.
pub fn make_move(move: fn(edit Game)) {
  var next = copy @game
  move(edit next)
  @game = next
}

pub fn tap(tile: Tile) {
  if @game.statue_at(tile) is none {
    make_move(it => it.set_out(tile))
  } else {
    make_move(it => it.pick_up(tile))
  }
}

pub fn ring() { make_move(it => it.ring()) }
