// What Undo takes back, whatever is in the history already. Nothing calls these functions, which
// are here to be proved.
import ../drag { Drag }
import ../game { Game }
import ../history { History }
import ../tile { Tile }
import ../tool { Tool }

// One Undo takes back just the last change, and the next takes back the one before.
pub fn changes_are_taken_back_in_turn(
  edit history: History,
  first: Game,
  second: Game,
  third: Game,
) -> (Game?, Game?) {
  proved require not second.has_same_pieces(first) and not third.has_same_pieces(second)
  claim result.0 == second and result.1 == first

  history.record(first, second)
  history.record(second, third)
  last = history.take_last(third)
  (last, history.take_last(second))
}

// A drag is one change however many tiles it crosses, and whichever tool is in use at each.
pub fn a_drag_is_taken_back_whole(
  edit history: History,
  edit game: Game,
  tool: Tool,
  from: Tile,
  stops: [(Tile, Tool)],
) -> Game? {
  claim if not game.has_same_pieces(old game) { result == old game }

  spec start = game
  var drag = Drag(tool, from)
  for (tile, tool_in_use) in stops {
    invariant (drag.start else game) == start

    drag.move_to(tile, tool_in_use, edit game)
  }

  history.record_drag(drag, game)
  history.take_last(game)
}
