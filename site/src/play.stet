// The game that's on the screen, and what the player's taps and drags do to it.
import ./rules/game { Game }
import ./rules/tile { Tile }

pub table Tool | label: Str {
  statues      | "Statues"
  ghosts       | "Ghosts"
}

pub var game = Game(:vestibule, 1)
pub var tool = Tool.statues

pub fn choose_tool(choice: Tool) { @tool = choice }

// Every move goes through here.
pub fn make_move(move: fn(edit Game)) {
  var next = copy @game
  move(edit next)
  @game = next
}

pub fn tap(tile: Tile) {
  match @tool {
    :statues if @game.statue_at(tile) is none => make_move(it => it.set_out(tile))
    :statues => make_move(it => it.pick_up(tile))
    :ghosts if @game.mark_at(tile) is none => make_move(it => it.mark(tile))
    :ghosts if @game.marks.last()?.tile == tile => make_move(it => it.turn_mark())
    :ghosts => make_move(it => it.choose_mark(tile))
  }
}

pub fn ring() { make_move(it => it.ring()) }
